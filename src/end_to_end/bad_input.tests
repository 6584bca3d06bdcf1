// Options and files that are refused with exit code 2. Copied recordings have their own file.
import server/scenarios { run_command, write_file }
import ../main {
  shoal, with_recording, estimate_command, february, forecast_on, pen_options, refusal, steady,
  three_fish, weighed_54_to_84, with_roomy_rig, with_surveys, with_three_fish, write_recording,
}

test "bad input is refused, with its file and place" with scenarios {
  with_three_fish(() => {
    expect run_command("lengths nope --rig rig") == refusal("nope: no such file or folder")
    write_file("twice", three_fish.replace("a,2", "a,1"))
    expect run_command("lengths twice --rig rig")
      == refusal("twice: line 4 has the same track and frame as line 2")
    expect run_command("lengths seen --rig rig --max-angle 91").exit_code == 2
    expect run_command("lengths seen --rig seen").exit_code == 2
  })
}

test "bad samples, stock counts and classes are refused" with scenarios {
  with_three_fish(() => {
    for option in [
      "--stock 0", "--min-fish 1", "--classes 3,2", "--classes 2,2", "--classes 0,1", "--classes x",
    ] {
      expect run_command("{estimate_command} {option}").exit_code == 2
    }

    write_file("weighed", "length_cm,weight_kg\n70,3.43\n")
    expect run_command(estimate_command)
      == refusal("weighed: at least 3 hand-weighed fish are needed")
  })
}

test "a typing slip in the samples is refused, with its line" with scenarios {
  (rows, place) = each(
    ("55,2.05 60,2.6 68,39 74,4.8 80,6.3", "line 4 has a fish of 68 cm and 39 kg"),
    ("55,2.05 6.0,2.6 68,3.9 74,4.8 80,6.3", "line 3 has a fish of 6 cm and 2.6 kg"),
    ("55,2050 60,2600 68,3900 74,4800 80,6300", "line 2 has a fish of 55 cm and 2050 kg"),
    ("76.4,6.08 68.4,362 61.6,2.80", "line 3 has a fish of 68.4 cm and 362 kg"),
    ("76.4,6.08 6.84,3.62 61.6,2.80", "line 3 has a fish of 6.84 cm and 3.62 kg"),
  )
  why = "whose condition factor is outside 0.5 to 2.5, so check for centimeters and kilograms"
  with_three_fish(() => {
    write_file("weighed", "length_cm,weight_kg\n{rows.replace(" ", "\n")}")
    expect run_command("{estimate_command} --min-fish 2 --max-outside 100 --max-extrapolated 100")
      == refusal("weighed: {place}, {why}")
  })
}

test "condition factors of exactly 0.5 and 2.5 are accepted" with scenarios {
  with_three_fish(() => {
    write_file("weighed", "length_cm,weight_kg\n50,0.625\n70,4.2\n100,25\n")
    outcome = run_command(estimate_command)
    expect outcome.exit_code == 1 and outcome.stderr.contains("--min-fish")
    expect outcome.stdout.ends_with("kg = 26.056 * meters^5.319, with 9.3% scatter\n")
  })
}

test "a row of spaces is refused in the samples, though a row of empty cells isn't" with scenarios {
  with_recording(shoal([600, 620]), () => {
    write_file("weighed", "length_cm,weight_kg\n55,2.05\n,\n60,2.6\n , \n68,3.9\n")
    outcome = run_command(estimate_command)
    expect (outcome.exit_code, outcome.stdout) == (2, "") and outcome.stderr.contains("line 5")
  })
}

test "a row of spaces is skipped in a list and in a recording, but counts as a line"
    with scenarios {
  with_roomy_rig(weighed_54_to_84, () => {
    write_file("surveys", "date,sightings\n2027-01-04,a\n , \n2027-01-11,b\n2027-02-30,a\n")
    write_recording("a", shoal([600, 620]))
    write_recording("b", shoal([640, 660]) + [" ,".repeat(13) + " "] + shoal([700]))
    expect forecast_on("2027-02-01")
      == refusal("surveys: line 4: b: line 5 has the same track and frame as line 2")
  })
}

test "an impossible date is refused, with its line" with scenarios {
  with_surveys("2027-01-04,jan 2027-02-29,feb", () => {
    expect forecast_on("2027-03-15")
      == refusal("surveys: date: must be a date, such as 2026-01-02, on line 3")
  })
}

test "the first bad row is the one that's named, whatever is wrong with each" with scenarios {
  faults = [
    "2027-02-30,feb", "2027-02-01,nope", "2027-02-01,weighed", "2027-02-01,jan", "2027-02-01",
  ]
  (first, second) = (each(faults), each(faults))
  with_surveys("2027-01-04,jan {first} 2027-01-11,short {second}", () => {
    outcome = forecast_on("2027-01-01")
    expect (outcome.exit_code, outcome.stdout) == (2, "")
    expect outcome.stderr.lines() is [only]
      and only.contains("line 3")
      and not only.contains("line 5")
  })
}

test "a bad recording's fault follows the line that lists it" with scenarios {
  with_surveys("2027-01-04,jan 2027-02-01,feb", () => {
    write_recording("feb", february.map(row => row.replace("f3,", "f1,")))
    expect forecast_on("2027-03-01")
      == refusal("surveys: line 3: feb: line 4 has the same track and frame as line 2")
  })
}

test "a bad sea, date or samples file is refused before any survey is listed" with scenarios {
  with_surveys("2027-02-08,short 2027-01-04,jan 2027-02-01,feb", () => {
    for option in [
      "--sea 10",
      "{steady},10",
      steady.replace(" 10", " 0"),
      steady.replace(" 10", " 25.1"),
      "--on 2027-02-29",
      "--on 2027-3-1",
      "--samples jan",
    ] {
      outcome = forecast_on("2027-03-01", "{steady} {option}")
      expect (outcome.exit_code, outcome.stdout) == (2, "")
    }

    expect forecast_on("2027-02-07")
      == refusal("--on is before the latest survey, which is on 2027-02-08")
    expect forecast_on("2027-02-08").exit_code == 0
  })
}

test "a list that's missing, or isn't text, is refused" with scenarios {
  with_roomy_rig(weighed_54_to_84, () => {
    expect run_command("forecast nope --on 2027-03-01 {steady} {pen_options}")
      == refusal("nope: no such file or folder")
    write_file("surveys", [u8(255)])
    expect forecast_on("2027-03-01") == refusal("surveys: it isn't UTF-8 text")
  })
}
