import ./fixtures {
  cube_law, day, forecast_of, four_weeks, plain_rig, seasons, side_on, steady, three_and_four,
}
import ./census { Census }
import ./curve { Curve }
import ./estimate { Estimate, Standards }
import ./measure { Tolerances }
import ./survey { Survey }

test "fish that grew from 50 to 60 cm reach 70 cm in as many degree-days again" {
  found = forecast_of(four_weeks, "2027-03-01")
  expect (found.mean.best, found.biomass.best) == (3.43, 3430)
  expect found.classes.map(class => class.count) == [0, 1000, 0]

  // February is a sixth colder than January, so they only reach 68.33 cm.
  expect forecast_of(four_weeks, "2027-03-01", seasons).mean.best == 3.191
  expect forecast_of(four_weeks, "2027-02-01").mean.best == 2.16
}

test "the first refusal that applies is the one that's given" {
  expect forecast_of([], "2027-03-01") fails :too_few_surveys
  expect forecast_of([("2026-10-01", 10, 0.5), four_weeks[1]], "2028-01-01") fails :too_few_surveys

  no_growth = [four_weeks[1], ("2027-01-04", 10, each(0.6, 0.7))]
  expect forecast_of(no_growth, "2027-03-02") fails :too_far_ahead(last)
    and last == day("2027-03-01")
  expect forecast_of(no_growth, "2027-03-01") fails :not_rising
}

test "a survey that's too old, or withheld, doesn't lengthen the reach" {
  other = each(("2026-11-02", 10, 0.5), ("2026-12-01", 9, 0.5), ("2027-02-20", 9, 0.7))
  expect forecast_of(four_weeks + [other], "2027-03-02") fails :too_far_ahead(_)
}

test "the calendar's last days can be forecast" {
  expect forecast_of([("9999-11-01", 10, 0.5), ("9999-12-30", 10, 0.6)], "9999-12-31") succeeds
}

fn good(date: Str, length_m: F64, curve: Curve = cube_law) -> GoodSurvey {
  seen = Survey(plain_rig, [side_on(length_m, "a"), side_on(length_m, "b")], Tolerances {})
  found = Estimate(plain_rig, Census(seen, curve), 1, three_and_four, Standards { min_fish: 2 })
  GoodSurvey { date: day(date), found }
}

test "figures that are too large to hold give no forecast" {
  expect forecast_of(four_weeks, "2027-03-01", stock: Int.max_value() / 3000) fails :out_of_scale

  var frozen = copy steady
  frozen.monthly[0] = each(1e-9, 1e-320)
  expect forecast_of(four_weeks, "2027-03-01", frozen) fails :out_of_scale
}

test "a latest mean of 0 can't be scaled, even if the line rises" {
  weightless = Curve { ..cube_law, center_log_kg: -20.0 }
  used = [
    good("2027-01-01", 0.6, weightless),
    good("2027-01-30", 0.6),
    good("2027-01-31", 0.6, weightless),
  ]
  expect Forecast(used, day("2027-02-01"), steady, 1, three_and_four) fails :out_of_scale
}

test "the warning about the longest fish comes from any used survey" {
  warned = each(0..3)
  used = List.filled_by(2, at => good("2027-01-0{at + 1}", 0.6 + 0.1 * F64(at), Curve {
    ..cube_law,
    longest_m: if at == warned { 1.6 } else { 0.8 },
  }))

  expect Forecast(used, day("2027-01-03"), steady, 1, three_and_four).warnings.has(:view_too_small)
    == (warned < 2)
}

type DaysLater = Int where 0 <= it <= 150
type TooFew = Int where 0 <= it <= 9

test "withheld surveys change nothing, wherever they fall" (
  first: (DaysLater, TooFew),
  second: (DaysLater, TooFew),
) {
  var rows = copy four_weeks
  dates = day("2026-12-20")
    .through(day("2027-06-01"))
    .map(date => "{date}")
    .filter(date => four_weeks.all(row => row.0 != date))
  rows.push((dates[first.0], first.1, 0.8))
  if second.0 != first.0 { rows.push((dates[second.0], 10 + second.1, 0.9)) }
  expect forecast_of(rows, "2027-02-20", seasons) == forecast_of(four_weeks, "2027-02-20", seasons)
}
