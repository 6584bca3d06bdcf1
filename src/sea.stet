// The sea's temperature through the year, which sets how fast the fish grow.
import math
import time { Date }

pub type Celsius = F64 where 0.0 < it <= 25.0

// One temperature for each month, January first.
pub data Sea { monthly: List<Celsius> } where monthly.size == 12

pub Sea is Shown {
  fn text(self) -> Text { @monthly.map(celsius => "{celsius}").join(",") }
}

pub Sea is FromText {
  misfit = "must be 12 monthly temperatures with commas between, each above 0 and at most 25"

  fn read(text: Str) -> Sea? {
    var monthly = List<Celsius>()
    for part in text.split(',') { monthly.push(try Celsius.of(try part.trim().to_float())) }
    if monthly.size == 12 { Sea { monthly } } else { none }
  }
}

// Each day adds its month's temperature, counting `from` and not `to`.
pub fn Sea.degree_days(self, from: Date, to: Date) -> F64 {
  require from <= to

  days = from.through(to)
  math.sum_of(days[..days.size - 1], day => @monthly[day.month - 1])
}
