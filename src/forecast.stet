// Decides whether the surveys can be carried forward to a date, and forecasts the pen if so.
import time { Date, days_between }
import ./classes { Boundaries, SizeClass, Stock }
import ./figure { Figure }
import ./history { GoodSurvey }
import ./population { Margins }
import ./sea { Sea }
import ./trend { Period, Trend }
import ./warning { Warning }

pub type Refusal =
  | too_few_surveys
  | too_far_ahead(last_allowed: Date)
  | not_rising
  | out_of_scale  // The figures are too large to hold, or the latest mean is 0.

pub type Forecast {
  pub readonly date: Date,
  pub readonly survey_count: Size,
  pub readonly stock: Stock,
  pub readonly mean: Figure,
  pub readonly biomass: Figure,
  pub readonly classes: List<SizeClass>,
  pub readonly margins: Margins,
  pub readonly warnings: Set<Warning>,
  pub readonly trend: Trend,
}
  claim @classes.sum(class => class.count) == @stock
  claim every class in @classes { 0 <= class.count }
  claim @biomass.best.units == @mean.best.units * @stock
  claim 0 <= @mean.low <= @mean.best <= @mean.high
  claim 0 <= @biomass.low <= @biomass.best <= @biomass.high

  // The mean is the trend's on that date, to the nearest gram.
  claim (1000.0 * @trend.on(@date).mean_kg).round().to_int() == @mean.best.units

// `used` is oldest first. It can't hold a withheld survey, which has no Estimate.
pub fn Forecast.new(
  used: [GoodSurvey],
  date: Date,
  sea: Sea,
  stock: Stock,
  boundaries: Boundaries,
) -> Forecast {
  require every one in used { used[0].date <= one.date <= date }

  claim (fails Refusal.too_few_surveys) == (used.size < 2)
  claim if succeeds { result.date == date and result.stock == stock }
  claim if succeeds {
    result.trend.period.first == used[0].date
      and result.trend.period.latest == used[used.size - 1].date
  }

  // It's refused as too far ahead just if it reaches further ahead than its surveys reach back.
  claim if used is [oldest, .., newest] {
    ahead = days_between(newest.date, date)
    back = days_between(oldest.date, newest.date)
    (if succeeds { ahead <= back }) and (fails Refusal.too_far_ahead(_)) == (ahead > back)
  }

  // The latest survey is off the line just if the line's grams on its date are outside its
  // interval.
  claim if succeeds {
    newest = used[used.size - 1]
    grams = (1000.0 * result.trend.on(newest.date).mean_kg).round()
    result.warnings.has(:off_line)
      == not (F64(newest.found.mean.low.units) <= grams <= F64(newest.found.mean.high.units))
  }

  [first, .., latest] = used else fail Refusal.too_few_surveys
  period = Period { first: first.date, latest: latest.date }
  if date > period.last_allowed() { fail Refusal.too_far_ahead(period.last_allowed()) }
  trend = Trend.fit(period, used, sea) else fail Refusal.not_rising
  grown = trend.on(date)

  // The curve and the calibration are the same in every survey, so their errors don't average away.
  margins = Margins { ..latest.found.margins, sampling: grown.sampling }
  mean = Figure.around(grown.mean_kg, margins.total()) else fail Refusal.out_of_scale
  biomass = mean.times(stock) else fail Refusal.out_of_scale
  if latest.found.mean.best == 0 { fail Refusal.out_of_scale }
  pen = latest.found.pen.grown_by(F64(mean.best.units) / F64(latest.found.mean.best.units))

  var warnings = Set<Warning>()
  for one in used {
    invariant not warnings.has(:off_line)

    warnings.add_all(one.found.pen.warnings)
  }

  if not latest.found.mean.covers(trend.on(latest.date).mean_kg) { warnings.add(:off_line) }
  Forecast {
    date,
    survey_count: used.size,
    stock,
    mean,
    biomass,
    classes: classes.divide(pen, boundaries, stock),
    margins,
    warnings,
    trend,
  }
}
