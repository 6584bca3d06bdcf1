// The report that `estimate` prints, and the limits that withhold it. Giants have their own file.
import server/scenarios { CommandResult, run_command, write_file }
import ../fixtures { plain_rig_json }
import ../main {
  shoal, thirty_command, with_recording, estimate_command, plain_header, with_three_fish,
}

// A hundred fish of 60 cm.
fn uniform_shoal() -> Text {
  rows = List.filled_by(100, n => "{n},1,1000,400,400,400,800,400,200,400")
  "{plain_header}\n{rows.join("\n")}"
}

test "estimate prints the whole report" with scenarios {
  expected = """
    Sightings      100 used, 0 rejected
    Fish measured  100
                   not checked for a bend (no mid-body point): 100
    Hand-weighed   3 fish, 50.0 to 80.0 cm
                   measured fish outside that range: 0
    Weight curve   kg = 10.000 * meters^3.000, with 0.0% scatter

    Mean weight    2.160 kg (95% interval 2.096 to 2.225)
                   2.160 kg before correcting for fish that didn't fit
    Biomass        2,162 kg (95% interval 2,098 to 2,227)
    Uncertainty    sampling 0.0%, curve 0.0%, calibration 3.0%

    Size class        Share   Fish  95% interval
    under 2 kg         0.0%      0       0 to 37
    2 to 2.5 kg      100.0%  1,001  964 to 1,001
    2.5 kg and over    0.0%      0       0 to 37
    Stock                    1,001

    """
  with_three_fish(() => {
    write_file("seen", uniform_shoal())
    write_file("rig", plain_rig_json.replace(`"near_m"`, `"scale_error_percent": 1, "near_m"`))
    expect run_command("{estimate_command} --classes 2,2.5") == CommandResult { stdout: expected }
  })
}

// Each fish is followed for one, two or three frames, at 40 cm a frame.
fn slow_video() -> List<Text> {
  var rows = List<Text>()
  for n in 0..24 {
    for frame in 1..=1 + n % 3 {
      (middle, half) = (F64(300 + 400 * frame), F64(580 + 9 * n) / 2.0)
      marks = [middle + half, middle - half, middle].map(x => "{x},600,{x - 200.0},600")
      rows.push("f{n + 1},{frame},{marks.join(",")}")
    }
  }

  rows
}

test "fish that are followed through slow video count once each" with scenarios {
  expected = """
    Sightings      48 used, 0 rejected
    Fish measured  24
    Hand-weighed   5 fish, 55.0 to 80.0 cm
                   measured fish outside that range: 0
    Weight curve   kg = 12.095 * meters^2.982, with 2.2% scatter

    Mean weight    4.010 kg (95% interval 3.558 to 4.520)
                   3.984 kg before correcting for fish that didn't fit
    Biomass        200,500 kg (95% interval 177,900 to 226,000)
    Uncertainty    sampling 11.5%, curve 3.3%, calibration not included

    Size class     Share    Fish     95% interval
    under 3 kg     22.9%  11,456  5,074 to 21,495
    3 to 4 kg      29.1%  14,539  7,322 to 24,615
    4 to 5 kg      25.1%  12,566  5,940 to 22,590
    5 kg and over  22.9%  11,439  4,816 to 21,635
    Stock                 50,000

    """
  with_recording(slow_video(), () => {
    expect run_command("{thirty_command} --min-fish 20") == CommandResult { stdout: expected }
  })
}

test "the biomass is printed to the nearest kilogram" with scenarios {
  (stock, kg) = each((3, 6), (4, 9))  // 6.48 and 8.64 kg
  with_three_fish(() => {
    write_file("seen", uniform_shoal())
    expect run_command("{estimate_command} --stock {stock}").stdout
      .contains("Biomass        {kg} kg (95% interval {kg} to {kg})\n")
  })
}

test "a withheld estimate says why, and prints no weight of the pen" with scenarios {
  (options, why) = each(
    ("", "fewer than 100 fish were measured (--min-fish)"),
    ("--min-fish 2", "over 10% of the fish are outside the hand-weighed range (--max-outside)"),
    (
      "--min-fish 2 --max-outside 100",
      "100.0% of it would come from fish outside the hand-weighed range, which is over 25% (--max-extrapolated)",
    ),
    (
      "--min-fish 2 --max-outside 99",
      "over 99% of the fish are outside the hand-weighed range (--max-outside)",
    ),
    (
      "--min-fish 2 --max-outside 100 --max-extrapolated 100 --stock {Int.max_value()}",
      "the figures are too large to be real, so check the samples and the stock count",
    ),
  )
  with_three_fish(() => {
    write_file("weighed", "length_cm,weight_kg\n70,3.43\n80,5.12\n100,10\n")
    outcome = run_command("{estimate_command} {options}")
    expect (outcome.exit_code, outcome.stderr) == (1, "penweight: no biomass: {why}\n")
    expect outcome.stdout.ends_with(
      "range: 2\nWeight curve   kg = 10.000 * meters^3.000, with 0.0% scatter\n"
    )
  })
}

test "a few fish outside the range withhold the biomass, by their number or by their weight"
    with scenarios {
  (rows, outside, limit) = each(
    (shoal(List.filled_by(26, n => 580 + 7 * n) + [549, 801, 810]), 3, "--max-outside"),
    (shoal(List.filled_by(18, n => 560 + 3 * n) + [960, 990]), 2, "--max-extrapolated"),
  )
  summary = """
    Sightings      {rows.size} used, 0 rejected
    Fish measured  {rows.size}
    Hand-weighed   5 fish, 55.0 to 80.0 cm
                   measured fish outside that range: {outside}
    Weight curve   kg = 12.095 * meters^2.982, with 2.2% scatter

    """
  with_recording(rows, () => {
    outcome = run_command("{thirty_command} --min-fish 20")
    expect (outcome.exit_code, outcome.stdout) == (1, summary)
    expect outcome.stderr.ends_with("({limit})\n")
  })
}

// Fish b is outside the range. By hand, the rig has room 0.4817 for it and 0.4074 for fish a, so
// its 1.25 kg against 2.16 kg is 32.9% of the biomass.
test "--max-extrapolated moves its limit, up or down" with scenarios {
  command = "{estimate_command} --min-fish 2 --max-outside 50"
  with_three_fish(() => {
    write_file("weighed", "length_cm,weight_kg\n60,2.16\n70,3.43\n80,5.12\n")
    for limit in [34, 100] {
      expect run_command("{command} --max-extrapolated {limit}").stdout.contains("Biomass")
    }

    for limit in [0, 32] {
      outcome = run_command("{command} --max-extrapolated {limit}")
      expect outcome.exit_code == 1 and not outcome.stdout.contains("Biomass")
      expect outcome.stderr.ends_with("which is over {limit}% (--max-extrapolated)\n")
    }
  })
}

test "a share that's just over its limit isn't printed as the limit itself" with scenarios {
  with_three_fish(() => {
    write_file("weighed", "length_cm,weight_kg\n60,2.16\n70,3.43\n80,9.5\n")
    expect run_command("{estimate_command} --min-fish 2 --max-outside 50").stderr
      .starts_with("penweight: no biomass: 25.1% of it")
  })
}
