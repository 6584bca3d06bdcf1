// How sightings become fish, as `lengths` and the summary show it.
import server/scenarios { CommandResult, run_command, write_file }
import ../main {
  estimate_command, plain_header, roomy_row, three_fish, with_recording, with_three_fish,
}

test "lengths lists each fish once, and accounts for every sighting" with scenarios {
  summary = """
    Sightings      3 used, 2 rejected
                   badly angled: 1
                   bent: 1
    Fish measured  2
                   not checked for a bend (no mid-body point): 2

    """
  with_three_fish(() => {
    expect run_command("lengths seen --rig rig")
      == CommandResult { stdout: "track,length_cm,frames\na,60.0,2\nb,50.0,1\n", stderr: summary }
    expect run_command("lengths seen --rig rig --max-angle 35 --max-shortfall 11").stdout
      == "track,length_cm,frames\na,60.0,3\nb,50.0,1\nc,36.1,1\n"
  })
}

// Each fish is 60 cm long, and is named for its flaw: a bulge in percent, or a mismatch in pixels.
const flawed = """
  {plain_header},left_mid_x,left_mid_y,right_mid_x,right_mid_y
  bulge 7.5,1,1000,400,400,400,800,400,200,400,700,445,500,445
  bulge 8.5,1,1000,400,400,400,800,400,200,400,700,451,500,451
  mismatch 4.5,1,1000,400,400,400,800,409,200,400,,,,
  mismatch 5.5,1,1000,400,400,400,800,411,200,400,,,,
  """

test "--max-bend and --max-mismatch each move their own limit, up or down" with scenarios {
  (options, kept) = each(
    ("", "bulge 7.5, mismatch 4.5"),
    ("--max-bend 9", "bulge 7.5, bulge 8.5, mismatch 4.5"),
    ("--max-bend 7", "mismatch 4.5"),
    ("--max-mismatch 5.6", "bulge 7.5, mismatch 4.5, mismatch 5.5"),
    ("--max-mismatch 4.4", "bulge 7.5"),
  )
  with_three_fish(() => {
    write_file("seen", flawed)
    listed = run_command("lengths seen --rig rig {options}").stdout
    expect listed.lines()[1..].map(row => row.cut(',').0).join(", ") == kept
    summary = run_command("{estimate_command} {options}").stdout
    expect summary.contains("Fish measured  {kept.split(',').count()}\n")
  })
}

// Fish a is short in its third frame, and h in its first. Fish b is turned by 25 degrees, and c by
// 34. Fish d bulges, the cameras disagree on e, f is too far away, and g's nose is out of frame.
const mixed_sightings = """
  a,1,1400,600,1200,600,800,600,600,600,1100,600,900,600
  a,2,1505,600,1305,600,895,600,695,600,1200,600,1000,600
  a,3,1580,600,1380,600,1020,600,820,600,1300,600,1100,600
  a,4,1703,600,1503,600,1097,600,897,600,1400,600,1200,600
  b,1,1363.45,600,1189.22,600,745.09,600,510.37,600,1100,600,900,600
  c,1,1312.62,600,1143.38,600,792.93,600,548.51,600,1100,600,900,600
  d,1,1420,600,1220,600,780,600,580,600,1100,657.6,900,657.6
  e,1,1460,600,1260,611,740,600,540,589,1100,600,900,600
  f,1,1200,600,1109.09,600,890.91,600,800,600,1045.45,600,954.55,600
  g,1,2100,600,1900,600,1300,600,1100,600,1700,600,1500,600
  h,1,1410,600,1210,600,790,600,590,600,1100,600,900,600
  h,2,1530,600,1330,600,870,600,670,600,1200,600,1000,600
  """

test "the four limits on a sighting can be raised together" with scenarios {
  (options, listed, counts) = each(
    ("", "a,60.6,3 b,70.0,1 h,66.0,1", "5 used, 7 rejected"),
    (
      "--max-angle 35 --max-bend 10 --max-shortfall 10 --max-mismatch 6",
      "a,60.3,4 b,70.0,1 c,65.0,1 d,64.0,1 e,71.8,1 h,64.0,2",
      "10 used, 2 rejected",
    ),
  )
  with_recording([mixed_sightings], () => {
    outcome = run_command("lengths seen --rig rig {options}")
    expect outcome.exit_code == 0 and outcome.stderr.contains(counts)
    expect outcome.stdout == "track,length_cm,frames\n{listed.replace(" ", "\n")}\n"
  })
}

test "a wide lens behind a flat port measures a fish in the corner of its frame" with scenarios {
  camera = `{"width": 1920, "height": 1080, "fx": 900, "fy": 900, "cx": 960, "cy": 540, `
    + `"k1": 0.4, "k2": 0.3, "k3": 0.3}`
  wide_rig = """
    \{"left": {camera}, "right": {camera}, "translation_m": [-0.2, 0, 0], "near_m": 0.5, "far_m": 1.5}
    """

  // Both fish are 60 cm long, and a meter away.
  marks = """
    {plain_header}
    center,1,1346.2,540.0,777.0,540.0,1143.0,540.0,573.8,540.0
    corner,1,1881.4,923.9,1072.9,822.3,1520.3,863.2,885.0,821.2
    """
  with_three_fish(() => {
    write_file("rig", wide_rig)
    write_file("seen", marks)
    expect run_command("lengths seen --rig rig").stdout
      == "track,length_cm,frames\ncenter,60.0,1\ncorner,60.0,1\n"
  })
}

// Fish b has a mid-body point in one of its frames. Fish d's only one is in a frame that's bent.
test "both commands count each fish with no mid-body point in its used frames" with scenarios {
  summary = """
    Sightings      7 used, 1 rejected
                   bent: 1
    Fish measured  5
                   not checked for a bend (no mid-body point): 3

    """
  rows = [
    roomy_row("a", 600.0, 1, ",,,"),
    roomy_row("a", 600.0, 2, ",,,"),
    roomy_row("b", 700.0, 1, ",,,"),
    roomy_row("b", 700.0, 2),
    roomy_row("c", 650.0, 1, ",,,"),
    roomy_row("d", 750.0, 1, ",,,"),
    roomy_row("d", 750.0, 2, "1100,690,900,690"),
    roomy_row("e", 660.0),
  ]
  with_recording(rows, () => {
    expect run_command("lengths seen --rig rig").stderr == summary
    expect run_command(estimate_command).stdout.starts_with("{summary}Hand-weighed")
  })
}

test "a track's name can't send commands to the terminal" with scenarios {
  with_three_fish(() => {
    escape = Char(u8(27))
    write_file("seen", three_fish.replace("b,1", "b{escape}[2J,1"))
    listed = run_command("lengths seen --rig rig").stdout
    expect listed.ends_with("[2J,50.0,1\n") and not listed.contains("{escape}")
  })
}
