// The line that `--target` adds to a forecast.
import server/scenarios { CommandResult, run_command }
import ../main {
  estimate_command, forecast_on, january_again, pen_options, pooled_options, refusal, seasonal,
  steady, with_old_and_withheld_surveys, with_pooled_surveys, with_surveys, with_three_fish,
  write_recording,
}

// The target adds `verdict` to a successful run, and changes nothing else.
fn expect_target(command: Str, kg: Str, verdict: Str) {
  without = run_command(command)
  expect run_command("{command} --target {kg}") == CommandResult {
    stdout: "{without.stdout}\nTarget         {verdict}\n",
    stderr: without.stderr,
  }
}

test "a target's line ends the report" with scenarios {
  expected = """
    Surveys        2027-01-04: 22 fish, 3.341 kg (95% interval 3.065 to 3.641)
                   2027-02-01: 24 fish, 3.926 kg (95% interval 3.675 to 4.194)

    Forecast       2027-02-22, from 2 surveys
    Mean weight    4.407 kg (95% interval 3.907 to 4.972)
    Biomass        4,407 kg (95% interval 3,907 to 4,972)
    Uncertainty    sampling 11.8%, curve 2.4%, calibration not included

    Size class     Share   Fish
    under 3 kg      0.0%      0
    3 to 4 kg      25.1%    251
    4 to 5 kg      57.0%    570
    5 kg and over  17.9%    179
    Stock                 1,000

    Target         4.25 kg on 2027-02-16

    """
  with_surveys("2027-01-04,jan 2027-02-01,feb", () => {
    expect forecast_on("2027-02-22", "{steady} --target 4.25") == CommandResult { stdout: expected }
  })
}

test "a target's date may be after --on, up to the last date allowed" with scenarios {
  (kg, verdict) = each(
    ("4.50", "4.5 kg on 2027-02-26"),
    ("4.576", "4.576 kg on 2027-03-01"),
    ("4.577", "4.577 kg not reached by 2027-03-01, the last date allowed"),
    ("100.0", "100 kg not reached by 2027-03-01, the last date allowed"),
  )
  with_surveys("2027-01-04,jan 2027-02-01,feb", () => {
    expect_target("forecast surveys --on 2027-02-08 {steady} {pen_options}", kg, verdict)
  })
}

// The latest survey's own mean is 4.138 kg.
test "a target is compared with the line, to the gram" with scenarios {
  (kg, verdict) = each(
    ("4.296", "4.296 kg on 2028-03-04"),
    ("4.297", "4.297 kg on 2028-03-05"),
    ("4.15", "4.15 kg already by 2028-02-21"),
  )
  with_pooled_surveys(() => {
    expect_target("forecast pen/surveys --on 2028-03-20 {pooled_options}", kg, verdict)
  })
}

test "a target's days are counted from the latest good survey, not a withheld one" with scenarios {
  options = "{seasonal} {pen_options} --stock 999 --classes 4,5"
  with_old_and_withheld_surveys(() => {
    expect_target("forecast surveys --on 2027-07-01 {options}", "4.1", "4.1 kg on 2027-06-04")
  })
}

test "with no forecast there's no target line, even for a weight that's reached" with scenarios {
  (latest, date) = each(("short", "2027-02-15"), ("feb", "2027-03-02"), ("level", "2027-02-15"))
  with_surveys("2027-01-04,jan 2027-02-01,{latest}", () => {
    write_recording("level", january_again)
    without = forecast_on(date, seasonal)
    expect without.exit_code == 1
    expect forecast_on(date, "{seasonal} --target 3") == without
  })
}

test "a target that isn't one weight above 0, in whole grams, is bad input" with scenarios {
  why = "--target must be one weight in kg, above 0 and in whole grams, such as 4.5 (see --help)"
  with_surveys("2027-01-04,jan 2027-02-01,feb", () => {
    for kg in ["0", "-1", "4.0005", "4,5", "5kg", "nan", "99999999999999999"] {
      expect forecast_on("2027-03-01", "{steady} --target {kg}") == refusal(why)
    }
  })
}

test "only forecast takes a target" with scenarios {
  command = each(estimate_command, "lengths seen --rig rig")
  with_three_fish(() => {
    outcome = run_command("{command} --target 5")
    expect (outcome.exit_code, outcome.stdout) == (2, "")
    expect outcome.stderr.contains("--target")
  })
}
