// Finds the day on which a forecast's mean reaches a target weight.
import time { Date, days_between }
import ./classes { Kilograms, short_text }
import ./figure { nearest_gram }
import ./forecast { Forecast }
import ./trend { Trend }

pub data Target { kg: Kilograms } where kg > 0

pub Target is Shown {
  fn text(self) -> Text { short_text(@kg) }
}

pub Target is FromText {
  misfit = "must be one weight in kg, above 0 and in whole grams, such as 4.5"

  fn read(text: Str) -> Target? {
    kg = try Kilograms.read(text.trim())
    if kg > 0 { Target { kg } } else { none }
  }
}

pub type Arrival = already_by(latest_survey: Date) | on(Date) | not_by(last_allowed: Date)

spec fn Target.is_reached(self, trend: Trend, date: Date) -> Bool {
  (1000.0 * trend.on(date).mean_kg).round() >= F64(@kg.units)
}

// A target's date is a forecast too, so the search stops at the last date allowed for one.
pub fn Target.arrival(self, forecast: Forecast) -> Arrival {
  spec latest = forecast.trend.period.latest
  spec reach = days_between(forecast.trend.period.first, latest)

  // The day that's named reaches the target, unless it's the last one that may be looked at.
  claim match result {
    :already_by(day) => day == latest and @is_reached(forecast.trend, day)
    :on(day) => day > latest and @is_reached(forecast.trend, day)
    :not_by(day) => not @is_reached(forecast.trend, day)
      and (days_between(latest, day) == reach or day.plus_days(1) is none)
  }

  // No earlier day reaches it, so the crew isn't told to wait for fish that are ready.
  claim result is :already_by(day) | :on(day) | :not_by(day) and every earlier: Date {
    if latest <= earlier < day { not @is_reached(forecast.trend, earlier) }
  }

  // No buyer is given a date that's further ahead than the surveys reach back.
  claim result is :already_by(day) | :on(day) | :not_by(day)
    and 0 <= days_between(latest, day) <= reach

  period = forecast.trend.period
  for date in period.latest.through(period.last_allowed()) {
    if nearest_gram(forecast.trend.on(date).mean_kg) >= F64(@kg.units) {
      return if date == period.latest { :already_by(date) } else { :on(date) }
    }
  }

  :not_by(period.last_allowed())
}
