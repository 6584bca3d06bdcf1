// Fish that are too small to be salmon, such as cleaner fish.
import server/scenarios { CommandResult, run_command }
import ../main {
  february, forecast_on, roomy_row, thirty_command, thirty_fish, with_recording, with_surveys,
  write_recording,
}

// The shortest hand-weighed fish is 55.0 cm.
test "a fish that's under half as long as the shortest hand-weighed is left out" with scenarios {
  expected = """
    Sightings      33 used, 0 rejected
    Fish measured  33
    Hand-weighed   5 fish, 55.0 to 80.0 cm
                   measured fish outside that range: 3
                   too small to be salmon, and left out: 2
    Weight curve   kg = 12.095 * meters^2.982, with 2.2% scatter

    Mean weight    3.877 kg (95% interval 3.450 to 4.357)
                   3.826 kg before correcting for fish that didn't fit
    Biomass        193,850 kg (95% interval 172,500 to 217,850)
    Uncertainty    sampling 11.2%, curve 3.3%, calibration not included

    Size class     Share    Fish     95% interval
    under 3 kg     25.0%  12,483  6,312 to 21,347
    3 to 4 kg      29.0%  14,523  7,937 to 23,394
    4 to 5 kg      25.3%  12,641  6,540 to 21,436
    5 kg and over  20.7%  10,353  4,497 to 19,247
    Stock                 50,000

    """
  small = [roomy_row("lump1", 274.0), roomy_row("lump2", 200.0), roomy_row("runt1", 275.0)]
  with_recording(thirty_fish + small, () => {
    expect run_command(thirty_command) == CommandResult { stdout: expected }
    expect run_command("lengths seen --rig rig").stdout.contains("\nlump1,27.4,1\nlump2,20.0,1\n")
  })
}

test "fish that are too small don't count towards --min-fish, whose reason says so" with scenarios {
  summary = """
    Sightings      31 used, 0 rejected
    Fish measured  31
    Hand-weighed   5 fish, 55.0 to 80.0 cm
                   measured fish outside that range: 2
                   too small to be salmon, and left out: 2
    Weight curve   kg = 12.095 * meters^2.982, with 2.2% scatter

    """
  why = "fewer than 30 fish were measured (--min-fish), "
    + "after leaving out 2 as too small to be salmon"
  with_recording(thirty_fish[..29] + [roomy_row("lump1", 180.0), roomy_row("lump2", 200.0)], () => {
    expect run_command(thirty_command)
      == CommandResult { exit_code: 1, stdout: summary, stderr: "penweight: no biomass: {why}\n" }
  })
}

test "the count of fish that are too small follows that of the giants" with scenarios {
  with_recording(thirty_fish + [roomy_row("lump", 200.0), roomy_row("shadow7", 1001.0)], () => {
    expect run_command(thirty_command).stdout
      .contains("giants among them: 1\n               too small to be salmon, and left out: 1\n")
  })
}

test "fish that are too small change nothing in a forecast, or in its list" with scenarios {
  with_surveys("2027-01-04,jan 2027-02-01,feb", () => {
    without = forecast_on("2027-03-01")
    write_recording("feb", february + [roomy_row("lump1", 150.0), roomy_row("lump2", 220.0)])
    expect forecast_on("2027-03-01") == without
  })
}
