// Finds the day on which a forecast's mean reaches a target weight.
import time { Date }
import ./classes { Kilograms, short_text }
import ./forecast { Forecast }

pub data Target { kg: Kilograms } where kg > 0

pub Target is Shown {
  fn text(self) -> Text { short_text(@kg) }
}

pub Target is FromText {
  misfit = "must be one weight in kg, above 0 and in whole grams, such as 4.5"

  fn read(text: Str) -> Target? {
    kg = try Kilograms.read(text.trim())
    if kg > 0 { Target { kg } } else { none }
  }
}

pub type Arrival = already_by(latest_survey: Date) | on(Date) | not_by(last_allowed: Date)

// A target's date is a forecast too, so the search stops at the last date allowed for one.
pub fn Target.arrival(self, forecast: Forecast) -> Arrival {
  trend = forecast.trend
  for date in trend.latest.through(trend.last_allowed()) {
    grown = trend.on(date) else panic("a forecast's line rises")

    // The grams stay a float, since a later day's mean may be too large for an Int.
    if (1000.0 * grown.mean_kg).round() >= F64(@kg.units) {
      return if date == trend.latest { :already_by(date) } else { :on(date) }
    }
  }

  :not_by(trend.last_allowed())
}
