// A pen's growth line, read by date.
import time { Date, days_between }
import ./growth { Point }
import ./history { GoodSurvey }
import ./sea { Sea }

const calendar_end = Date { year: 9999, month: 12, day: 31 }

// `first` and `latest` are the dates of the oldest and the newest survey.
pub type Trend {
  pub readonly first: Date,
  pub readonly latest: Date,
  sea: Sea,
  points: List<Point>,
} where @first <= @latest

// `used` is oldest first.
pub fn Trend.new(used: [GoodSurvey], sea: Sea) -> Trend {
  require used.size >= 2

  first = used[0].date
  points = used.map(one => Point {
    degree_days: sea.degree_days(first, one.date),
    mean_kg: F64(one.found.mean.best.units) / 1000.0,
    sampling: one.found.margins.sampling,
  })

  Trend { first, latest: used[used.size - 1].date, sea, points }
}

// The line may be carried as far ahead as its surveys reach back.
pub fn Trend.last_allowed(self) -> Date {
  @latest.plus_days(days_between(@first, @latest)) else calendar_end
}

// Returns none if the line doesn't rise, which is the same for every date.
pub fn Trend.on(self, date: Date) -> Point? {
  growth.project(@points, @sea.degree_days(@first, date))
}
