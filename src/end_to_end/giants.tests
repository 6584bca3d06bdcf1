// Fish that are over a quarter longer than any hand-weighed one.
import server/scenarios { CommandResult, run_command }
import ../main { roomy_row, thirty_command, thirty_fish, with_recording }

// The longest hand-weighed fish is 80.0 cm, so this one is a giant by a millimeter.
const thirty_and_a_giant = thirty_fish + [roomy_row("shadow7", 1001.0)]

const giant_summary = """
  Sightings      31 used, 0 rejected
  Fish measured  31
  Hand-weighed   5 fish, 55.0 to 80.0 cm
                 measured fish outside that range: 1
                 giants among them: 1
  Weight curve   kg = 12.095 * meters^2.982, with 2.2% scatter

  """

test "one false giant withholds the biomass, however lax the other limits are" with scenarios {
  options = each("", "--max-outside 100 --max-extrapolated 100")
  why = "10.9% of it would come from giants, which is over 2% (--max-giants), "
    + "so check the footage of: shadow7 (100.1 cm)"
  with_recording(thirty_and_a_giant, () => {
    expect run_command("{thirty_command} {options}") == CommandResult {
      exit_code: 1,
      stdout: giant_summary,
      stderr: "penweight: no biomass: {why}\n",
    }
  })
}

test "a fish that's just a quarter longer than the longest hand-weighed isn't a giant"
    with scenarios {
  expected = """
    Sightings      31 used, 0 rejected
    Fish measured  31
    Hand-weighed   5 fish, 55.0 to 80.0 cm
                   measured fish outside that range: 1
    Weight curve   kg = 12.095 * meters^2.982, with 2.2% scatter

    Mean weight    4.287 kg (95% interval 3.600 to 5.105)
                   4.208 kg before correcting for fish that didn't fit
    Biomass        214,350 kg (95% interval 180,000 to 255,250)
    Uncertainty    sampling 17.1%, curve 3.6%, calibration not included

    Size class     Share    Fish     95% interval
    under 3 kg     22.0%  11,010  5,256 to 19,769
    3 to 4 kg      28.7%  14,353  7,810 to 23,219
    4 to 5 kg      25.0%  12,494  6,436 to 21,279
    5 kg and over  24.3%  12,143  5,806 to 21,167
    Stock                 50,000

    """
  with_recording(thirty_fish + [roomy_row("shadow7", 1000.0)], () => {
    expect run_command(thirty_command) == CommandResult { stdout: expected }
  })
}

test "within --max-giants, a giant is listed and counts like any other fish" with scenarios {
  figures = """
    Mean weight    4.288 kg (95% interval 3.599 to 5.110)
                   4.209 kg before correcting for fish that didn't fit
    Biomass        214,400 kg (95% interval 179,950 to 255,500)
    Uncertainty    sampling 17.1%, curve 3.6%, calibration not included

    Size class     Share    Fish     95% interval
    under 3 kg     22.0%  11,010  5,256 to 19,769
    3 to 4 kg      28.7%  14,352  7,809 to 23,218
    4 to 5 kg      25.0%  12,494  6,436 to 21,279
    5 kg and over  24.3%  12,144  5,806 to 21,168
    Stock                 50,000

    """
  with_recording(thirty_and_a_giant, () => {
    expect run_command("lengths seen --rig rig").stdout.ends_with("\nshadow7,100.1,1\n")
    for limit in [11, 20, 100] {
      expect run_command("{thirty_command} --max-giants {limit}")
        == CommandResult { stdout: "{giant_summary}\n{figures}" }
    }

    for limit in [0, 10] {
      outcome = run_command("{thirty_command} --max-giants {limit}")
      expect (outcome.exit_code, outcome.stdout) == (1, giant_summary)
      expect outcome.stderr.contains("which is over {limit}% (--max-giants)")
    }

    for limit in ["-1", "101", "2.5"] {
      expect run_command("{thirty_command} --max-giants {limit}").exit_code == 2
    }
  })
}

test "the other three limits come before the one on giants" with scenarios {
  (option, limit) = each(("--min-fish", 32), ("--max-outside", 3), ("--max-extrapolated", 10))
  with_recording(thirty_and_a_giant, () => {
    outcome = run_command("{thirty_command} {option} {limit}")
    expect (outcome.exit_code, outcome.stdout) == (1, giant_summary)
    expect outcome.stderr.ends_with("({option})\n")
  })
}

test "ten giants are named, longest first and then by name, and the rest are counted"
    with scenarios {
  // The first three are all 120.0 cm.
  longest = [roomy_row("c", 1200.4), roomy_row("a", 1199.6), roomy_row("b", 1200.0)]
  (others, ending) = each((7, ""), (8, ", and 1 more"), (20, ", and 13 more"))
  named = "g0 (120.1 cm), a (120.0 cm), b (120.0 cm), c (120.0 cm), g1 (119.1 cm), "
    + "g2 (118.1 cm), g3 (117.1 cm), g4 (116.1 cm), g5 (115.1 cm), g6 (114.1 cm)"
  rows = thirty_fish + longest + List.filled_by(others, n => roomy_row("g{n}", F64(1201 - 10 * n)))
  with_recording(each(rows, rows.reversed()), () => {
    outcome = run_command("{thirty_command} --max-outside 100 --max-extrapolated 100")
    expect outcome.stdout.contains("giants among them: {3 + others}\n")
    expect outcome.stderr.ends_with("footage of: {named}{ending}\n")
  })
}

test "a giant's name can't send commands to the terminal" with scenarios {
  escape = Char(u8(27))
  with_recording(thirty_fish + [roomy_row("b{escape}[2J", 1001.0)], () => {
    reason = run_command(thirty_command).stderr
    expect reason.ends_with("[2J (100.1 cm)\n") and not reason.contains("{escape}")
  })
}
