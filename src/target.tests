import ./classes { Boundaries }
import ./fixtures { day, forecast_of, four_weeks, history_of, seasons, steady }

test "a target is written like one boundary" {
  text = each(
    "4.5",
    "4.5000",
    " 4 ",
    "+4",
    ".5",
    "0.001",
    "4.5001",
    "0.0004",
    "0",
    "-1",
    "",
    "4,5",
    "4kg",
    "nan",
    "inf",
    "99999999999999999",
  )
  expected = if Boundaries.read(text)?.kg is some([kg]) { some(Target { kg }) } else { none }
  expect Target.read(text) == expected
}

// These fish weigh 2.16 kg on February 1, and 3.43 kg on March 1, which is the last date allowed.
test "the first day that reaches the target is found, whichever day is forecast" {
  found = forecast_of(four_weeks, each("2027-02-01", "2027-02-15", "2027-03-01"))
  expect Target { kg: 0.001 }.arrival(found) == :already_by(day("2027-02-01"))
  expect Target { kg: 2.16 }.arrival(found) == :already_by(day("2027-02-01"))
  expect Target { kg: 2.161 }.arrival(found) == :on(day("2027-02-02"))
  expect Target { kg: 3.379 }.arrival(found) == :on(day("2027-03-01"))
  expect Target { kg: 3.43 }.arrival(found) == :on(day("2027-03-01"))
}

test "a mean is taken to the nearest gram before it's compared" {
  found = forecast_of(four_weeks, "2027-02-01")

  // The line gives 2.1988 kg on February 2, and 3.3778 kg on the 28th.
  expect Target { kg: 2.199 }.arrival(found) == :on(day("2027-02-02"))
  expect Target { kg: 2.2 }.arrival(found) == :on(day("2027-02-03"))
  expect Target { kg: 3.378 }.arrival(found) == :on(day("2027-02-28"))
}

test "no date is given past the surveys' reach, which old and withheld ones don't lengthen" {
  other = each(("2026-11-02", 10, 0.5), ("2026-12-01", 9, 0.5), ("2027-02-20", 9, 0.7))
  found = forecast_of(four_weeks + [other], "2027-02-20")
  kg = Kilograms.units(each(3431, Int.max_value()))
  expect Target { kg }.arrival(found) == :not_by(day("2027-03-01"))
}

test "the line decides what's already reached, and not the latest survey's own mean" {
  // The line is at 65 cm, or 2.746 kg, on the day of a survey of 60 cm, or 2.16 kg.
  above: List<(Str, Size, F64)> = [
    ("2027-01-04", 10, 0.5),
    ("2027-01-11", 10, 0.7),
    ("2027-01-18", 10, 0.6),
  ]
  expect Target { kg: 2.746 }.arrival(forecast_of(above, "2027-01-18"))
    == :already_by(day("2027-01-18"))

  // It's at 65 cm again, but the survey is of 70 cm, or 3.43 kg.
  below: List<(Str, Size, F64)> = [
    ("2027-01-04", 10, 0.6),
    ("2027-01-11", 10, 0.5),
    ("2027-01-18", 10, 0.7),
  ]
  expect Target { kg: 3.43 }.arrival(forecast_of(below, "2027-01-18")) == :on(day("2027-01-25"))
}

test "the search ends with the calendar" {
  found = forecast_of([("9999-11-01", 10, 0.5), ("9999-12-30", 10, 0.6)], "9999-12-30")
  expect Target { kg: 2.161 }.arrival(found) == :on(day("9999-12-31"))
  expect Target { kg: 2.2 }.arrival(found) == :not_by(day("9999-12-31"))
}

test "a mean that's too large to hold reaches any target" {
  var frozen = copy steady
  frozen.monthly[0] = each(1e-9, 1e-320)
  found = forecast_of(four_weeks, "2027-02-01", frozen)
  expect Target { kg: Kilograms.units(Int.max_value()) }.arrival(found) == :on(day("2027-02-02"))
}

type Days = Int where 1 <= it <= 90
type Grams = Int where 2100 <= it <= 3600

test "it finds the day that the crew would, by forecasting one day after another" (
  span: Days,
  grams: Grams,
) {
  dates = day("2027-12-01").through(day("2028-12-01"))
  used = history_of([("2027-12-01", 10, 0.5), ("{dates[span]}", 10, 0.6)]).used()
  target = Target { kg: Kilograms.units(grams) }
  arrival = target.arrival(Forecast(used, dates[span], seasons, 1, Boundaries { kg: [] }))
  for waited, date in dates[span..] {
    found = Forecast(used, date, seasons, 1, Boundaries { kg: [] }) catch refusal {
      expect refusal is :too_far_ahead(last) and arrival == :not_by(last)
      return
    }

    if found.mean.best >= target.kg {
      expect arrival == if waited == 0 { :already_by(date) } else { :on(date) }
      return
    }
  }

  panic("a year is too far ahead")
}
