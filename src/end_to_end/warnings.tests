// The three warnings, in an estimate and in a forecast.
import server/scenarios { CommandResult, run_command, write_file }
import ../main {
  estimate_command, february, forecast_on, four_fish, january, january_again, pen_options,
  roomy_rig, roomy_row, shoal, steady, thirty_command, weighed_50_to_80, weighed_54_to_84,
  with_files, with_roomy_rig, with_surveys, with_three_fish, write_recording,
}

// The longest of these would never fit in view.
const weighed_to_400 = "length_cm,weight_kg\n50,1.25\n60,2.16\n400,640\n"

const marks_warning =
  "Warning        the marks are too unsteady at this distance, so these figures may be high\n"

// The right camera marks each nose 8 pixels low, and each tail 8 pixels high.
fn shaken(rows: [Text]) -> List<Text> {
  rows.map(row => {
    var cells = row.split(',').map(cell => "{cell}")
    (cells[5], cells[9]) = ("608", "592")
    cells.join(",")
  })
}

fn evenly_spread(shortest_mm: Int) -> List<Text> {
  shoal(List.filled_by(21, n => shortest_mm + 3 * n))
}

// A survey each week from January 4, in the recordings w0, w1 and so on.
fn with_weekly_surveys(shortest_mm: [Int], scene: fn()) {
  dates = ["01-04", "01-11", "01-18", "01-25", "02-01", "02-08", "02-15"]
  with_surveys(List.filled_by(shortest_mm.size, at => "2027-{dates[at]},w{at}").join(" "), () => {
    for at, mm in shortest_mm { write_recording("w{at}", evenly_spread(mm)) }

    scene()
  })
}

test "a hand-weighed fish that wouldn't fit in view brings a warning" with scenarios {
  with_three_fish(() => {
    outcome = run_command("{estimate_command} --min-fish 2")
    expect outcome.exit_code == 0 and not outcome.stdout.contains("Warning")
    write_file("weighed", weighed_50_to_80 + "160,40.96\n")
    expect run_command("{estimate_command} --min-fish 2").stdout
      .contains("these figures may be low")
  })
}

test "a forecast's warning follows its uncertainty" with scenarios {
  with_surveys("2027-01-04,jan 2027-02-01,feb", () => {
    write_file("weighed", weighed_to_400)
    expect forecast_on("2027-03-01").stdout.contains(
      "not included\nWarning        the longest fish hardly ever fit in view, so these figures may be low\n\n"
    )
  })
}

// The cameras are 12 cm apart and see to 3 m, and the marks are off by a couple of pixels.
const unsteady: [u8] = embed "../../test/unsteady.csv"
const unsteady_rig = roomy_rig.replace("-0.2", "-0.12").replace(`"far_m": 2`, `"far_m": 3`)

test "unsteady marks on distant fish bring a warning" with scenarios {
  expected = """
    Sightings      33 used, 127 rejected
                   too near or too far: 1
                   badly angled: 11
                   bent: 115
    Fish measured  33
    Hand-weighed   6 fish, 54.0 to 84.0 cm
                   measured fish outside that range: 0
    Weight curve   kg = 11.983 * meters^2.954, with 2.1% scatter

    Mean weight    3.888 kg (95% interval 3.509 to 4.307)
                   3.859 kg before correcting for fish that didn't fit
    Biomass        194,400 kg (95% interval 175,450 to 215,350)
    Uncertainty    sampling 10.0%, curve 2.4%, calibration not included
    Warning        the marks are too unsteady at this distance, so these figures may be high

    Size class     Share    Fish      95% interval
    under 3 kg     19.9%   9,951   4,694 to 18,277
    3 to 4 kg      45.0%  22,495  14,667 to 30,842
    4 to 5 kg      17.3%   8,675   3,977 to 16,757
    5 kg and over  17.8%   8,879   4,095 to 16,999
    Stock                 50,000

    """
  with_files(unsteady_rig, weighed_54_to_84, () => {
    write_file("seen", unsteady)
    expect run_command(thirty_command) == CommandResult { stdout: expected }
  })
}

test "unsteady marks on fish that are too small bring no warning" with scenarios {
  lumps = shaken([roomy_row("lump1", 150.0), roomy_row("lump2", 200.0)])
  with_roomy_rig(weighed_54_to_84, () => {
    write_recording("seen", january + lumps)
    outcome = run_command("estimate seen {pen_options}")
    expect outcome.exit_code == 0 and outcome.stdout.contains("and left out: 2\n")
    expect not outcome.stdout.contains("Warning")
  })
}

test "a forecast warns of the marks if a used survey does, but not an old or a withheld one"
    with scenarios {
  (name, rows) =
    each(("old", january_again), ("jan", january), ("feb", february), ("short", four_fish))
  with_surveys("2026-10-01,old 2027-01-04,jan 2027-02-01,feb 2027-02-08,short", () => {
    write_recording("old", january_again)
    write_recording(name, shaken(rows))
    outcome = forecast_on("2027-03-01")
    expect outcome.exit_code == 0
    expect outcome.stdout.contains(marks_warning) == (name is "jan" | "feb")
  })
}

test "a forecast warns of a grading that its latest survey measured" with scenarios {
  expected = """
    Surveys        2027-01-04: 21 fish, 3.216 kg (95% interval 3.070 to 3.370)
                   2027-01-11: 21 fish, 3.367 kg (95% interval 3.216 to 3.525)
                   2027-01-18: 21 fish, 3.522 kg (95% interval 3.367 to 3.684)
                   2027-01-25: 21 fish, 3.682 kg (95% interval 3.522 to 3.848)
                   2027-02-01: 21 fish, 3.846 kg (95% interval 3.681 to 4.018)
                   2027-02-08: 21 fish, 4.015 kg (95% interval 3.845 to 4.193)
                   2027-02-15: 21 fish, 3.276 kg (95% interval 3.128 to 3.431)

    Forecast       2027-02-22, from 7 surveys
    Mean weight    3.813 kg (95% interval 3.663 to 3.969)
    Biomass        3,813 kg (95% interval 3,663 to 3,969)
    Uncertainty    sampling 3.1%, curve 2.5%, calibration not included
    Warning        the latest survey is off the line, so if the pen was graded, drop the surveys before that

    Size class     Share   Fish
    under 3 kg      0.0%      0
    3 to 4 kg      67.5%    675
    4 to 5 kg      32.5%    325
    5 kg and over   0.0%      0
    Stock                 1,000

    """
  with_weekly_surveys([610, 620, 630, 640, 650, 660, 614], () => {
    expect forecast_on("2027-02-22") == CommandResult { stdout: expected }
  })
}

test "a dip that leaves the line inside the latest interval brings no warning" with scenarios {
  expected = """
    Surveys        2027-01-04: 21 fish, 3.216 kg (95% interval 3.070 to 3.370)
                   2027-01-11: 21 fish, 3.444 kg (95% interval 3.291 to 3.604)
                   2027-01-18: 21 fish, 3.682 kg (95% interval 3.522 to 3.848)
                   2027-01-25: 21 fish, 3.617 kg (95% interval 3.460 to 3.782)

    Forecast       2027-02-01, from 4 surveys
    Mean weight    3.863 kg (95% interval 3.671 to 4.065)
    Biomass        3,863 kg (95% interval 3,671 to 4,065)
    Uncertainty    sampling 4.5%, curve 2.4%, calibration not included

    Size class     Share   Fish
    under 3 kg      0.0%      0
    3 to 4 kg      63.3%    633
    4 to 5 kg      36.7%    367
    5 kg and over   0.0%      0
    Stock                 1,000

    Target         6 kg not reached by 2027-02-15, the last date allowed

    """
  with_weekly_surveys([610, 625, 640, 636], () => {
    expect forecast_on("2027-02-01", "{steady} --target 6") == CommandResult { stdout: expected }
  })
}

test "the warnings come in order: the longest fish, the marks, and the line" with scenarios {
  both = "not included\n"
    + "Warning        the longest fish hardly ever fit in view, so these figures may be low\n"
    + marks_warning
  with_weekly_surveys([610, 620, 630, 640, 650, 660, 614], () => {
    write_file("weighed", weighed_to_400)
    write_recording("w0", shaken(january))
    expect run_command("estimate w0 {pen_options}").stdout.contains("{both}\n")
    expect forecast_on("2027-02-22").stdout
      .contains("{both}Warning        the latest survey is off")
  })
}

test "a forecast with all three warnings prints the whole report" with scenarios {
  expected = """
    Surveys        2027-01-04: 21 fish, 2.741 kg (95% interval 2.636 to 2.850)
                   2027-01-11: 21 fish, 3.294 kg (95% interval 3.175 to 3.418)
                   2027-01-18: 21 fish, 3.900 kg (95% interval 3.767 to 4.038)
                   2027-01-25: 21 fish, 3.017 kg (95% interval 2.904 to 3.133)

    Forecast       2027-02-01, from 4 surveys
    Mean weight    3.597 kg (95% interval 3.444 to 3.758)
    Biomass        3,597 kg (95% interval 3,444 to 3,758)
    Uncertainty    sampling 4.4%, curve 0.0%, calibration not included
    Warning        the longest fish hardly ever fit in view, so these figures may be low
    Warning        the marks are too unsteady at this distance, so these figures may be high
    Warning        the latest survey is off the line, so if the pen was graded, drop the surveys before that

    Size class     Share   Fish
    under 3 kg      0.0%      0
    3 to 4 kg      90.3%    903
    4 to 5 kg       9.7%     97
    5 kg and over   0.0%      0
    Stock                 1,000

    """
  with_weekly_surveys([620, 660, 700, 640], () => {
    write_file("weighed", weighed_to_400)
    write_recording("w0", shaken(evenly_spread(620)))
    expect forecast_on("2027-02-01") == CommandResult { stdout: expected }
  })
}
