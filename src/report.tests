import vectors { vec3 }
import ./classes { Boundaries }
import ./curve { Sample }
import ./fixtures { cube_law, day, history_of, plain_rig, seasons, sighting_of }
import ./measure { Tolerances }

test "the range that's printed is the one that fish are judged by, even for half millimeters" {
  for mm in 400..600 {
    fitted = curve.fit([
      Sample { length_cm: (F64(mm) + 0.5) / 10.0, weight_kg: 1.0 },
      Sample { length_cm: 70.0, weight_kg: 3.0 },
      Sample { length_cm: 80.0, weight_kg: 5.0 },
    ])
    printed_cm = centimeters(fitted.shortest_m).to_float() else panic("it's a number")
    expect fitted.covers(printed_cm / 100.0) and not fitted.covers((printed_cm - 0.1) / 100.0)
  }
}

test "each source of uncertainty is printed under its own name" {
  expect sources(Margins { sampling: 0.01, curve: 0.02, calibration: 0.03 })
    == "sampling 1.0%, curve 2.0%, calibration 3.0%"
}

test "a share that's over its limit is always printed as over it, and to within a tenth" {
  for limit in 0..100 {
    standards = Standards { max_extrapolated_percent: limit, max_giants_percent: limit }
    for excess in [1e-13, 0.001, 0.049, 0.05, 0.11, 0.99] {
      share = F64(limit) + excess
      for reason in [Withheld.too_much_extrapolated(share), :too_much_from_giants(share, [])] {
        message = why_withheld(reason, standards)
        printed = message.cut('%').0.to_float() else panic("it starts with the share")
        expect printed > F64(limit) and printed.is_near(share, 0.1)
      }
    }
  }
}

test "pooled giants are named with their recordings, which settle a tie" {
  giant = sighting_of(vec3(0.75, 0.0, 1.45), vec3(-0.55, 0.0, 1.45), "7")
  part = Survey(plain_rig, [giant], Tolerances {})
  pooled = survey.pool(Map.of_pairs([("pm.csv", part), ("am.csv", part)]))
  expect giant_tracks(Census(pooled, cube_law).giants())
    == "7 (130.0 cm) in am.csv, 7 (130.0 cm) in pm.csv"
}

test "the list of surveys marks those that a forecast leaves out" {
  history = history_of([("2027-01-04", 10, 0.5), ("2027-05-03", 1200, 0.6), ("2027-05-10", 9, 0.7)])
  expect survey_list(history) == """
    Surveys        2027-01-04: 10 fish, 1.250 kg (95% interval 1.250 to 1.250), too old
                   2027-05-03: 1,200 fish, 2.160 kg (95% interval 2.160 to 2.160)
                   2027-05-10: 9 fish, withheld

    """
}

type Millimeters = Int where 0 <= it <= 40
type DaysAhead = Int where 0 <= it <= 21

// The fish grow by 45 mm a week, give or take, so a survey may be above the line or below it.
test "a forecast warns just if, on the latest survey's date, it would contradict that survey" (
  offsets: [Millimeters; 4],
  spread: Millimeters,
  ahead: DaysAhead,
) {
  var rows = List<(Str, Size, F64)>()
  for week, date in ["2027-01-04", "2027-01-11", "2027-01-18", "2027-01-25"] {
    mm = 550 + 45 * week + offsets[week]
    for length in [mm - spread, mm + spread] { rows.push((date, 5, F64(length) / 1000.0)) }
  }

  used = history_of(rows + [("2027-01-26", 9, 0.5)]).used()
  [then, later] = [0, ahead].map(days => {
    date = day("2027-01-25").plus_days(days) else panic("it's in the calendar")
    Forecast(used, date, seasons, 1000, Boundaries { kg: [] })
  }) else panic("there are two dates")

  measured = used[3].found.mean
  expect forecast_figures(later).contains("the latest survey is off the line")
    == (then.mean.best < measured.low or then.mean.best > measured.high)
}
