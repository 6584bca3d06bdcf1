// A pen's growth line, read by date.
import time { Date, days_between }
import ./growth { Line, Point }
import ./history { GoodSurvey }
import ./sea { Sea }

const calendar_end = Date { year: 9999, month: 12, day: 31 }

// The dates of the oldest and the newest survey that a forecast uses.
pub data Period { first: Date, latest: Date } where first <= latest

// A forecast may reach as far ahead as its surveys reach back.
pub fn Period.last_allowed(self) -> Date {
  @latest.plus_days(days_between(@first, @latest)) else calendar_end
}

pub type Trend { pub readonly period: Period, sea: Sea, line: Line }

// `used` is the period's surveys, oldest first. Returns none if the line through them doesn't rise.
pub fn Trend.fit(period: Period, used: [GoodSurvey], sea: Sea) -> Trend? {
  require used.size >= 2

  points = used.map(one => Point {
    degree_days: sea.degree_days(period.first, one.date),
    mean_kg: F64(one.found.mean.best.units) / 1000.0,
    sampling: one.found.margins.sampling,
  })

  Trend { period, sea, line: try growth.fit(points) }
}

pub fn Trend.on(self, date: Date) -> Point { @line.at(@sea.degree_days(@period.first, date)) }
