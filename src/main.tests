// These tests run the real main on a simulated machine.
import random
import server/scenarios { CommandResult, run_command, write_file }
import ./fixtures { plain_rig_json }

// Runs `scene` on a machine that has the files `rig` and `weighed`.
fn with_files(rig_json: Str, samples: Str, scene: fn()) {
  scenarios.run(main, autostart: false, files: [("rig", rig_json), ("weighed", samples)], scene)
}

fn refusal(message: Str) -> CommandResult {
  CommandResult { exit_code: 2, stderr: "penweight: {message}\n" }
}

pub const estimate_command = "estimate seen --rig rig --samples weighed --stock 1001"

// The hand-weighed fish, named for their range in centimeters.
const weighed_50_to_80 = "length_cm,weight_kg\n50,1.25\n60,2.16\n80,5.12\n"
const weighed_55_to_80 = "length_cm,weight_kg\n55,2.05\n60,2.6\n68,3.9\n74,4.8\n80,6.3\n"
const weighed_54_to_84 = "length_cm,weight_kg\n54,1.95\n60,2.6\n66,3.6\n72,4.45\n78,5.85\n84,7.1\n"

// The plain rig, whose sightings have no mid-body points.

pub const plain_header = "track,frame,left_nose_x,left_nose_y,left_tail_x,left_tail_y,"
  + "right_nose_x,right_nose_y,right_tail_x,right_tail_y"

// Fish a is 60 cm long, and is bent in its third frame. Fish b is 50 cm long. Fish c is turned by
// 34 degrees.
pub const three_fish = """
  {plain_header}
  a,1,1000,400,400,400,800,400,200,400
  b,1,900,300,400,300,700,300,200,300
  a,2,1000,400,400,400,800,400,200,400
  a,3,940,400,400,400,740,400,200,400
  c,3,900,400,600,400,700,400,350,400
  """

pub fn with_three_fish(scene: fn()) {
  with_files(plain_rig_json, weighed_50_to_80, () => {
    write_file("seen", three_fish)
    scene()
  })
}

// The roomy rig, which has space for a giant.

const wide_camera = `{"width": 2000, "height": 1200, "fx": 1000, "fy": 1000, "cx": 1000, "cy": 600}`

// A meter from this rig, a pixel is a millimeter.
const roomy_rig = """
  \{"left": {wide_camera}, "right": {wide_camera}, "translation_m": [-0.2, 0, 0], "near_m": 0.6, "far_m": 2}
  """

const roomy_header = "track,frame,left_nose_x,left_nose_y,right_nose_x,right_nose_y,"
  + "left_tail_x,left_tail_y,right_tail_x,right_tail_y,left_mid_x,left_mid_y,right_mid_x,right_mid_y"

pub fn roomy_row(track: Str, mm: F64, frame: Int = 1, mid: Str = "1100,600,900,600") -> Text {
  (nose, tail) = (1100.0 + mm / 2.0, 1100.0 - mm / 2.0)
  "{track},{frame},{nose},600,{nose - 200.0},600,{tail},600,{tail - 200.0},600,{mid}"
}

// A row for each length, with the tracks f1, f2 and so on.
fn shoal(lengths_mm: [Int]) -> List<Text> {
  List.filled_by(lengths_mm.size, at => roomy_row("f{at + 1}", F64(lengths_mm[at])))
}

pub fn write_recording(name: Str, rows: [Text]) {
  write_file(name, "{roomy_header}\n{rows.join("\n")}\n")
}

fn with_roomy_rig(samples: Str, scene: fn()) { with_files(roomy_rig, samples, scene) }

// One recording, for `estimate` or `lengths`.

pub const thirty_fish = shoal(List.filled_by(30, n => 580 + 7 * n))
pub const thirty_command = "{estimate_command} --stock 50000 --min-fish 30 --classes 3,4,5"

pub fn with_recording(rows: [Text], scene: fn()) {
  with_roomy_rig(weighed_55_to_80, () => {
    write_recording("seen", rows)
    scene()
  })
}

// A list of surveys, for `forecast`.

const january = shoal([
  682, 602, 626, 662, 614, 648, 656, 620, 604, 656, 684, 628, 638, 708, 630, 632, 734, 596, 678,
  580, 630, 702,
])

// Other fish, which are just as long as January's.
const january_again = january.reversed().map(row => "g{row[1..]}")

pub const february = shoal([
  726, 730, 682, 654, 642, 682, 644, 630, 686, 684, 700, 648, 680, 678, 628, 698, 692, 764, 688,
  674, 724, 686, 712, 668,
])

// Too few for a survey.
const four_fish = shoal([700, 660, 694, 754])

const steady = "--sea 10,10,10,10,10,10,10,10,10,10,10,10"
const seasonal = "--sea 6,5,5.5,6,9,12,14,15,13,11,9,7"
const pen_options = "--rig rig --samples weighed --stock 1000 --min-fish 20 --classes 3,4,5"

// `rows` is the list, with spaces between its rows. It may name `jan`, `feb` and `short`, or
// recordings that the scene writes.
pub fn with_surveys(rows: Str, scene: fn()) {
  with_roomy_rig(weighed_54_to_84, () => {
    write_file("surveys", "date,sightings\n{rows.replace(" ", "\n")}\n")
    write_recording("jan", january)
    write_recording("feb", february)
    write_recording("short", four_fish)
    scene()
  })
}

pub fn forecast_on(date: Str, options: Str = steady) -> CommandResult {
  run_command("forecast surveys --on {date} {pen_options} {options}")
}

const pooled_options = "{seasonal} {pen_options} --stock 1501 --classes 4,4.5,5,6"

// Three surveys, whose latest is pooled from two recordings. They're in a folder with their list.
fn with_pooled_surveys(scene: fn()) {
  with_roomy_rig(weighed_54_to_84, () => {
    write_file("rig", roomy_rig.replace(`"near_m"`, `"scale_error_percent": 1, "near_m"`))
    write_file(
      "pen/surveys",
      "date,sightings\n2028-02-21,am\n2027-12-20,dec\n2028-01-17,jan\n2028-02-21,pm\n",
    )
    write_recording("pen/dec", shoal([
      742, 636, 674, 666, 690, 610, 646, 634, 622, 630, 642, 650, 628, 674, 640, 550, 702, 646, 634,
      670, 668,
    ]))
    write_recording("pen/jan", shoal([
      684, 724, 648, 714, 670, 670, 746, 686, 678, 706, 720, 678, 700, 646, 668, 664, 634, 628, 624,
      672, 674, 668,
    ]))
    write_recording("pen/am", shoal([702, 716, 684, 712, 732, 714, 754, 670, 702, 676, 672, 694]))
    write_recording("pen/pm", shoal([658, 660, 724, 620, 694, 622, 738, 708, 748, 682, 714]))
    scene()
  })
}

// Survey a is a day too old. Survey c has too few fish, and e has a giant.
fn with_old_and_withheld_surveys(scene: fn()) {
  with_surveys("2027-03-02,a 2027-03-03,b 2027-04-20,c 2027-06-01,d 2027-06-08,e", () => {
    write_recording("a", shoal([
      570, 628, 610, 604, 654, 622, 610, 684, 602, 576, 572, 602, 644, 650, 660, 684, 680, 644, 668,
      644,
    ]))
    write_recording("b", shoal([
      616, 674, 592, 558, 630, 644, 636, 640, 618, 602, 596, 616, 610, 656, 646, 580, 648, 622, 662,
      676, 644,
    ]))
    write_recording("c", shoal([692, 684, 602, 582, 646]))
    write_recording("d", shoal([
      696, 688, 688, 670, 696, 690, 728, 654, 780, 576, 692, 722, 682, 662, 688, 716, 734, 634, 698,
      666, 728, 670,
    ]))
    write_recording(
      "e",
      shoal([
        674, 730, 666, 718, 656, 728, 698, 750, 730, 702, 690, 716, 698, 670, 722, 616, 698, 774,
        718, 652, 738, 706, 680, 680, 704, 730, 696, 762, 678,
      ]) + [roomy_row("shadow", 1100.0)],
    )
    scene()
  })
}

test "bad input is refused, with its file and place" with scenarios {
  with_three_fish(() => {
    expect run_command("lengths nope --rig rig") == refusal("nope: no such file or folder")
    write_file("twice", three_fish.replace("a,2", "a,1"))
    expect run_command("lengths twice --rig rig")
      == refusal("twice: line 4 has the same track and frame as line 2")
    expect run_command("lengths seen --rig rig --max-angle 91").exit_code == 2
    expect run_command("lengths seen --rig seen").exit_code == 2
  })
}

test "a hand-weighed fish that wouldn't fit in view brings a warning" with scenarios {
  with_three_fish(() => {
    outcome = run_command("{estimate_command} --min-fish 2")
    expect outcome.exit_code == 0 and not outcome.stdout.contains("Warning")
    write_file("weighed", weighed_50_to_80 + "160,40.96\n")
    expect run_command("{estimate_command} --min-fish 2").stdout
      .contains("these figures may be low")
  })
}

test "bad samples, stock counts and classes are refused" with scenarios {
  with_three_fish(() => {
    for option in [
      "--stock 0", "--min-fish 1", "--classes 3,2", "--classes 2,2", "--classes 0,1", "--classes x",
    ] {
      expect run_command("{estimate_command} {option}").exit_code == 2
    }

    write_file("weighed", "length_cm,weight_kg\n70,3.43\n")
    expect run_command(estimate_command)
      == refusal("weighed: at least 3 hand-weighed fish are needed")
  })
}

test "a typing slip in the samples is refused, with its line" with scenarios {
  (rows, place) = each(
    ("55,2.05 60,2.6 68,39 74,4.8 80,6.3", "line 4 has a fish of 68 cm and 39 kg"),
    ("55,2.05 6.0,2.6 68,3.9 74,4.8 80,6.3", "line 3 has a fish of 6 cm and 2.6 kg"),
    ("55,2050 60,2600 68,3900 74,4800 80,6300", "line 2 has a fish of 55 cm and 2050 kg"),
    ("76.4,6.08 68.4,362 61.6,2.80", "line 3 has a fish of 68.4 cm and 362 kg"),
    ("76.4,6.08 6.84,3.62 61.6,2.80", "line 3 has a fish of 6.84 cm and 3.62 kg"),
  )
  why = "whose condition factor is outside 0.5 to 2.5, so check for centimeters and kilograms"
  with_three_fish(() => {
    write_file("weighed", "length_cm,weight_kg\n{rows.replace(" ", "\n")}")
    expect run_command("{estimate_command} --min-fish 2 --max-outside 100 --max-extrapolated 100")
      == refusal("weighed: {place}, {why}")
  })
}

test "condition factors of exactly 0.5 and 2.5 are accepted" with scenarios {
  with_three_fish(() => {
    write_file("weighed", "length_cm,weight_kg\n50,0.625\n70,4.2\n100,25\n")
    outcome = run_command(estimate_command)
    expect outcome.exit_code == 1 and outcome.stderr.contains("--min-fish")
    expect outcome.stdout.ends_with("kg = 26.056 * meters^5.319, with 9.3% scatter\n")
  })
}

const two_surveys = """
  Surveys        2027-01-04: 22 fish, 3.341 kg (95% interval 3.065 to 3.641)
                 2027-02-01: 24 fish, 3.926 kg (95% interval 3.675 to 4.194)

  """

const too_few_fish = "is withheld: fewer than 20 fish were measured (--min-fish)"

test "forecast prints the whole report" with scenarios {
  expected = """
    Surveys        2027-01-04: 22 fish, 3.341 kg (95% interval 3.065 to 3.641)
                   2027-02-01: 24 fish, 3.926 kg (95% interval 3.675 to 4.194)

    Forecast       2027-03-01, from 2 surveys
    Mean weight    4.576 kg (95% interval 3.975 to 5.267)
    Biomass        4,576 kg (95% interval 3,975 to 5,267)
    Uncertainty    sampling 13.9%, curve 2.4%, calibration not included

    Size class     Share   Fish
    under 3 kg      0.0%      0
    3 to 4 kg      22.4%    224
    4 to 5 kg      56.1%    561
    5 kg and over  21.5%    215
    Stock                 1,000

    """
  with_surveys("2027-01-04,jan 2027-02-01,feb", () => {
    expect forecast_on("2027-03-01") == CommandResult { stdout: expected }
  })
}

test "recordings are found beside their list, and pooled by date" with scenarios {
  expected = """
    Surveys        2027-12-20: 21 fish, 3.402 kg (95% interval 3.117 to 3.713)
                   2028-01-17: 22 fish, 3.823 kg (95% interval 3.555 to 4.111)
                   2028-02-21: 23 fish, 4.138 kg (95% interval 3.846 to 4.453)

    Forecast       2028-04-10, from 3 surveys
    Mean weight    4.763 kg (95% interval 4.221 to 5.375)
    Biomass        7,149 kg (95% interval 6,336 to 8,068)
    Uncertainty    sampling 11.5%, curve 2.4%, calibration 2.9%

    Size class     Share   Fish
    under 4 kg     11.7%    176
    4 to 4.5 kg    23.4%    351
    4.5 to 5 kg    26.0%    390
    5 to 6 kg      36.3%    545
    6 kg and over   2.6%     39
    Stock                 1,501

    """
  with_pooled_surveys(() => {
    expect run_command("forecast pen/surveys --on 2028-04-10 {pooled_options}")
      == CommandResult { stdout: expected }
  })
}

test "old and withheld surveys are listed, and left out of the forecast" with scenarios {
  expected = """
    Surveys        2027-03-02: 20 fish, 3.103 kg (95% interval 2.857 to 3.372), too old
                   2027-03-03: 21 fish, 3.043 kg (95% interval 2.839 to 3.262)
                   2027-04-20: 5 fish, withheld
                   2027-06-01: 22 fish, 4.038 kg (95% interval 3.734 to 4.367)
                   2027-06-08: 30 fish, withheld

    Forecast       2027-07-01, from 2 surveys
    Mean weight    4.706 kg (95% interval 4.178 to 5.302)
    Biomass        4,701 kg (95% interval 4,174 to 5,297)
    Uncertainty    sampling 11.7%, curve 2.4%, calibration not included

    Size class     Share  Fish
    under 4 kg     11.6%   116
    4 to 5 kg      60.2%   601
    5 kg and over  28.2%   282
    Stock                  999

    """
  with_old_and_withheld_surveys(() => {
    expect forecast_on("2027-07-01", "{seasonal} --stock 999 --classes 4,5") == CommandResult {
      stdout: expected,
      stderr: "penweight: 2027-04-20 {too_few_fish}\n"
        + "penweight: 2027-06-08 is withheld: 13.9% of it would come from giants, "
        + "which is over 2% (--max-giants), so check the footage of: shadow (110.0 cm) in e\n",
    }
  })
}

test "a date that's too far ahead is refused, with the last one allowed" with scenarios {
  with_surveys("2027-01-04,jan 2027-02-01,feb 2027-02-08,short", () => {
    expect forecast_on("2027-03-02") == CommandResult {
      exit_code: 1,
      stdout: "{two_surveys}               2027-02-08: 4 fish, withheld\n",
      stderr: "penweight: 2027-02-08 {too_few_fish}\n"
        + "penweight: no forecast: it would reach further ahead than the surveys reach back, "
        + "so the last date allowed is 2027-03-01\n",
    }
  })
}

test "one good survey gives no forecast" with scenarios {
  with_surveys("2027-01-04,jan 2027-02-01,short", () => {
    expect forecast_on("2027-02-01") == CommandResult {
      exit_code: 1,
      stdout: "{two_surveys.lines()[0]}\n               2027-02-01: 4 fish, withheld\n",
      stderr: "penweight: 2027-02-01 {too_few_fish}\n"
        + "penweight: no forecast: fewer than two surveys can be used\n",
    }
  })
}

test "equal means give no forecast" with scenarios {
  expected = """
    Surveys        2027-01-04: 22 fish, 3.341 kg (95% interval 3.065 to 3.641)
                   2027-02-01: 22 fish, 3.341 kg (95% interval 3.065 to 3.641)

    """
  with_surveys("2027-01-04,jan 2027-02-01,feb", () => {
    write_recording("feb", january_again)
    expect forecast_on("2027-02-15", seasonal) == CommandResult {
      exit_code: 1,
      stdout: expected,
      stderr: "penweight: no forecast: the line through the surveys' mean weights doesn't rise\n",
    }
  })
}

test "a copied recording is refused, whatever its name and date" with scenarios {
  (date, name) = (each("2027-02-01", "2026-01-01"), each("copy", "feb", "./feb"))
  why = "{name} has the same sightings as an earlier row's feb, so its fish would count twice"
  with_surveys("2027-01-04,jan 2027-02-01,feb {date},{name}", () => {
    write_recording("copy", february)
    expect forecast_on("2027-02-15") == refusal("surveys: line 4: {why}")
  })
}

test "a copy is refused though it was saved another way" with scenarios {
  rows = january[..11]
  saved = List.filled_by(11, at => "{at + 1},{rows[10 - at].replace(",600", ",600.0")}\r\n")
  with_surveys("2027-01-04,jan 2027-02-01,feb 2027-01-04,saved", () => {
    write_recording("jan", rows)
    write_file("saved", "row,{roomy_header}\r\n{saved.join("")}")
    outcome = forecast_on("2027-03-01")
    expect (outcome.exit_code, outcome.stdout) == (2, "")
    expect outcome.stderr.contains("line 4: saved has the same")
  })
}

test "a copy with its rows reversed is refused, with or without a target" with scenarios {
  why = "feb has the same sightings as an earlier row's jan, so its fish would count twice"
  with_surveys("2027-01-04,jan 2027-02-01,feb", () => {
    write_recording("feb", january.reversed())
    expect forecast_on("2027-02-15", each(seasonal, "{seasonal} --target 3"))
      == refusal("surveys: line 3: {why}")
  })
}

test "a recording with no sightings is never a copy" with scenarios {
  second = each("murky1", "murky2")
  with_surveys("2027-01-04,jan 2027-01-11,murky1 2027-01-18,{second} 2027-02-01,feb", () => {
    for name in ["murky1", "murky2"] { write_recording(name, []) }
    outcome = forecast_on("2027-03-01")
    expect outcome.exit_code == 0
    expect outcome.stdout.contains(
      "01-11: 0 fish, withheld\n               2027-01-18: 0 fish, withheld\n"
    )
    expect outcome.stdout.contains("Mean weight    4.576 kg (95% interval 3.975 to 5.267)")
  })
}

type Digit = Int where 0 <= it <= 9

// A track, a frame and twelve marks. With so few values, rows are often much alike.
data DrawnRow { track: Digit, frame: Digit, marks: [Digit?; 12] }

// Writes the rows with their order, their columns' order and their spelling all left to chance.
fn saved_any_way(rows: [DrawnRow], edit rng: random.Rng) -> Text {
  var table: List<List<Text>> = rows.map(row => {
    marks = row.marks.map(mark => {
      n = mark else return ""
      spellings: List<Text> = [
        "{n}",
        "{n}.00",
        " {n} ",
        "\"{n}\"",
        "{n}0e-1",
        if n == 0 { "-0.0" } else { "+{n}" },
      ]
      spellings[rng.below(6)]
    })

    ["f{row.track}", row.frame.zero_pad(rng.below(3))] + marks + ["{rng.below(99)}"]
  })

  rng.shuffle(edit table)
  table.insert(0, "{roomy_header},note".split(',').map(name => "{name}"))
  var columns = List.filled_by(14 + rng.below(2), at => at)
  rng.shuffle(edit columns)
  line_end = ["\n", "\r\n"][rng.below(2)]
  table.map(cells => columns.map(at => cells[at][..]).join(",")).join(line_end)
    + line_end.repeat(rng.below(3))
}

// The two recordings share their rows, except that one cell of the second may be changed.
test "a recording is refused just if an earlier one has its rows, however each was saved" (
  drawn: List<DrawnRow>,
  is_changed: Bool,
  seed: u32,
) with scenarios {
  first = Map.of(drawn, row => ((row.track, row.frame), row)).values()
  var second = copy first, rng = random.new(seed)
  if is_changed and not second.is_empty() {
    edit row = second[rng.below(second.size)]
    at = rng.below(12)
    match rng.below(3) {
      0 => row.track = (row.track + 1) % 10
      1 => row.frame = (row.frame + 1) % 10
      else => row.marks[at] = if row.marks[at] == 0 { none } else { 0 }
    }
  }

  second = Map.of(second, row => ((row.track, row.frame), row)).values()
  with_surveys("2027-01-04,first 2027-01-{["04", "11"][rng.below(2)]},second", () => {
    write_file("first", saved_any_way(first, edit rng))
    write_file("second", saved_any_way(second, edit rng))
    outcome = forecast_on("2027-03-01")
    if first == second and not first.is_empty() {
      expect outcome.exit_code == 2 and outcome.stderr.contains("line 3: second has the same")
    } else {
      expect outcome.exit_code == 1
    }
  })
}

test "an impossible date is refused, with its line" with scenarios {
  with_surveys("2027-01-04,jan 2027-02-29,feb", () => {
    expect forecast_on("2027-03-15")
      == refusal("surveys: date: must be a date, such as 2026-01-02, on line 3")
  })
}

test "the first bad row is the one that's named, whatever is wrong with each" with scenarios {
  faults = [
    "2027-02-30,feb", "2027-02-01,nope", "2027-02-01,weighed", "2027-02-01,jan", "2027-02-01",
  ]
  (first, second) = (each(faults), each(faults))
  with_surveys("2027-01-04,jan {first} 2027-01-11,short {second}", () => {
    outcome = forecast_on("2027-01-01")
    expect (outcome.exit_code, outcome.stdout) == (2, "")
    expect outcome.stderr.lines() is [only]
      and only.contains("line 3")
      and not only.contains("line 5")
  })
}

test "a bad recording's fault follows the line that lists it" with scenarios {
  with_surveys("2027-01-04,jan 2027-02-01,feb", () => {
    write_recording("feb", february.map(row => row.replace("f3,", "f1,")))
    expect forecast_on("2027-03-01")
      == refusal("surveys: line 3: feb: line 4 has the same track and frame as line 2")
  })
}

test "a bad sea, date or samples file is refused before any survey is listed" with scenarios {
  with_surveys("2027-02-08,short 2027-01-04,jan 2027-02-01,feb", () => {
    for option in [
      "--sea 10",
      "{steady},10",
      steady.replace(" 10", " 0"),
      steady.replace(" 10", " 25.1"),
      "--on 2027-02-29",
      "--on 2027-3-1",
      "--samples jan",
    ] {
      outcome = forecast_on("2027-03-01", "{steady} {option}")
      expect (outcome.exit_code, outcome.stdout) == (2, "")
    }

    expect forecast_on("2027-02-07")
      == refusal("--on is before the latest survey, which is on 2027-02-08")
    expect forecast_on("2027-02-08").exit_code == 0
  })
}

test "a list that's missing, or isn't text, is refused" with scenarios {
  with_roomy_rig(weighed_54_to_84, () => {
    expect run_command("forecast nope --on 2027-03-01 {steady} {pen_options}")
      == refusal("nope: no such file or folder")
    write_file("surveys", [u8(255)])
    expect forecast_on("2027-03-01") == refusal("surveys: it isn't UTF-8 text")
  })
}

test "a list with no rows gives no forecast" with scenarios {
  with_surveys("", () => {
    expect forecast_on("2027-03-01") == CommandResult {
      exit_code: 1,
      stderr: "penweight: no forecast: fewer than two surveys can be used\n",
    }
  })
}

test "each survey is measured and judged by estimate's options" with scenarios {
  (option, listed) = each(
    ("", "27 fish, withheld"),
    ("--max-giants 100", "27 fish, 4."),
    ("--max-giants 100 --max-extrapolated 5", "27 fish, withheld"),
    ("--max-giants 100 --max-outside 3", "27 fish, withheld"),
    ("--max-giants 100 --min-fish 28", "27 fish, withheld"),
    ("--max-bend 4", "26 fish, withheld"),
  )
  rows = [
    roomy_row("a", 1100.0),
    roomy_row("b", 700.0),
    roomy_row("c", 700.0, 1, "1100,635,900,635"),
  ]
  with_surveys("2027-02-01,feb", () => {
    write_recording("feb", february + rows)
    expect forecast_on("2027-02-01", "{steady} {option}").stdout.contains("2027-02-01: {listed}")
  })
}

// The longest of these would never fit in view.
const weighed_to_400 = "length_cm,weight_kg\n50,1.25\n60,2.16\n400,640\n"

test "a forecast's warning follows its uncertainty" with scenarios {
  with_surveys("2027-01-04,jan 2027-02-01,feb", () => {
    write_file("weighed", weighed_to_400)
    expect forecast_on("2027-03-01").stdout.contains(
      "not included\nWarning        the longest fish hardly ever fit in view, so these figures may be low\n\n"
    )
  })
}

test "a target's line ends the report" with scenarios {
  expected = """
    Surveys        2027-01-04: 22 fish, 3.341 kg (95% interval 3.065 to 3.641)
                   2027-02-01: 24 fish, 3.926 kg (95% interval 3.675 to 4.194)

    Forecast       2027-02-22, from 2 surveys
    Mean weight    4.407 kg (95% interval 3.907 to 4.972)
    Biomass        4,407 kg (95% interval 3,907 to 4,972)
    Uncertainty    sampling 11.8%, curve 2.4%, calibration not included

    Size class     Share   Fish
    under 3 kg      0.0%      0
    3 to 4 kg      25.1%    251
    4 to 5 kg      57.0%    570
    5 kg and over  17.9%    179
    Stock                 1,000

    Target         4.25 kg on 2027-02-16

    """
  with_surveys("2027-01-04,jan 2027-02-01,feb", () => {
    expect forecast_on("2027-02-22", "{steady} --target 4.25") == CommandResult { stdout: expected }
  })
}

// The target adds `verdict` to a successful run, and changes nothing else.
fn expect_target(command: Str, kg: Str, verdict: Str) {
  without = run_command(command)
  expect run_command("{command} --target {kg}") == CommandResult {
    stdout: "{without.stdout}\nTarget         {verdict}\n",
    stderr: without.stderr,
  }
}

test "a target's date may be after --on, up to the last date allowed" with scenarios {
  (kg, verdict) = each(
    ("4.50", "4.5 kg on 2027-02-26"),
    ("4.576", "4.576 kg on 2027-03-01"),
    ("4.577", "4.577 kg not reached by 2027-03-01, the last date allowed"),
    ("100.0", "100 kg not reached by 2027-03-01, the last date allowed"),
  )
  with_surveys("2027-01-04,jan 2027-02-01,feb", () => {
    expect_target("forecast surveys --on 2027-02-08 {steady} {pen_options}", kg, verdict)
  })
}

// The latest survey's own mean is 4.138 kg.
test "a target is compared with the line, to the gram" with scenarios {
  (kg, verdict) = each(
    ("4.296", "4.296 kg on 2028-03-04"),
    ("4.297", "4.297 kg on 2028-03-05"),
    ("4.15", "4.15 kg already by 2028-02-21"),
  )
  with_pooled_surveys(() => {
    expect_target("forecast pen/surveys --on 2028-03-20 {pooled_options}", kg, verdict)
  })
}

test "a target's days are counted from the latest good survey, not a withheld one" with scenarios {
  options = "{seasonal} {pen_options} --stock 999 --classes 4,5"
  with_old_and_withheld_surveys(() => {
    expect_target("forecast surveys --on 2027-07-01 {options}", "4.1", "4.1 kg on 2027-06-04")
  })
}

test "with no forecast there's no target line, even for a weight that's reached" with scenarios {
  (latest, date) = each(("short", "2027-02-15"), ("feb", "2027-03-02"), ("level", "2027-02-15"))
  with_surveys("2027-01-04,jan 2027-02-01,{latest}", () => {
    write_recording("level", january_again)
    without = forecast_on(date, seasonal)
    expect without.exit_code == 1
    expect forecast_on(date, "{seasonal} --target 3") == without
  })
}

test "a target that isn't one weight above 0, in whole grams, is bad input" with scenarios {
  why = "--target must be one weight in kg, above 0 and in whole grams, such as 4.5 (see --help)"
  with_surveys("2027-01-04,jan 2027-02-01,feb", () => {
    for kg in ["0", "-1", "4.0005", "4,5", "5kg", "nan", "99999999999999999"] {
      expect forecast_on("2027-03-01", "{steady} --target {kg}") == refusal(why)
    }
  })
}

test "only forecast takes a target" with scenarios {
  command = each(estimate_command, "lengths seen --rig rig")
  with_three_fish(() => {
    outcome = run_command("{command} --target 5")
    expect (outcome.exit_code, outcome.stdout) == (2, "")
    expect outcome.stderr.contains("--target")
  })
}

// A survey each week from January 4, of 21 fish that are 3 mm apart.
fn with_weekly_surveys(shortest_mm: [Int], scene: fn()) {
  dates = ["01-04", "01-11", "01-18", "01-25", "02-01", "02-08", "02-15"]
  with_surveys(List.filled_by(shortest_mm.size, at => "2027-{dates[at]},w{at}").join(" "), () => {
    for at, mm in shortest_mm {
      write_recording("w{at}", shoal(List.filled_by(21, n => mm + 3 * n)))
    }

    scene()
  })
}

test "a forecast warns of a grading that its latest survey measured" with scenarios {
  expected = """
    Surveys        2027-01-04: 21 fish, 3.216 kg (95% interval 3.070 to 3.370)
                   2027-01-11: 21 fish, 3.367 kg (95% interval 3.216 to 3.525)
                   2027-01-18: 21 fish, 3.522 kg (95% interval 3.367 to 3.684)
                   2027-01-25: 21 fish, 3.682 kg (95% interval 3.522 to 3.848)
                   2027-02-01: 21 fish, 3.846 kg (95% interval 3.681 to 4.018)
                   2027-02-08: 21 fish, 4.015 kg (95% interval 3.845 to 4.193)
                   2027-02-15: 21 fish, 3.276 kg (95% interval 3.128 to 3.431)

    Forecast       2027-02-22, from 7 surveys
    Mean weight    3.813 kg (95% interval 3.663 to 3.969)
    Biomass        3,813 kg (95% interval 3,663 to 3,969)
    Uncertainty    sampling 3.1%, curve 2.5%, calibration not included
    Warning        the latest survey is off the line, so if the pen was graded, drop the surveys before that

    Size class     Share   Fish
    under 3 kg      0.0%      0
    3 to 4 kg      67.5%    675
    4 to 5 kg      32.5%    325
    5 kg and over   0.0%      0
    Stock                 1,000

    """
  with_weekly_surveys([610, 620, 630, 640, 650, 660, 614], () => {
    expect forecast_on("2027-02-22") == CommandResult { stdout: expected }
  })
}

test "a dip that leaves the line inside the latest interval brings no warning" with scenarios {
  expected = """
    Surveys        2027-01-04: 21 fish, 3.216 kg (95% interval 3.070 to 3.370)
                   2027-01-11: 21 fish, 3.444 kg (95% interval 3.291 to 3.604)
                   2027-01-18: 21 fish, 3.682 kg (95% interval 3.522 to 3.848)
                   2027-01-25: 21 fish, 3.617 kg (95% interval 3.460 to 3.782)

    Forecast       2027-02-01, from 4 surveys
    Mean weight    3.863 kg (95% interval 3.671 to 4.065)
    Biomass        3,863 kg (95% interval 3,671 to 4,065)
    Uncertainty    sampling 4.5%, curve 2.4%, calibration not included

    Size class     Share   Fish
    under 3 kg      0.0%      0
    3 to 4 kg      63.3%    633
    4 to 5 kg      36.7%    367
    5 kg and over   0.0%      0
    Stock                 1,000

    Target         6 kg not reached by 2027-02-15, the last date allowed

    """
  with_weekly_surveys([610, 625, 640, 636], () => {
    expect forecast_on("2027-02-01", "{steady} --target 6") == CommandResult { stdout: expected }
  })
}

// The cameras are 12 cm apart and see to 3 m, and the marks are off by a couple of pixels.
const unsteady: [u8] = embed "../test/unsteady.csv"
const unsteady_rig = roomy_rig.replace("-0.2", "-0.12").replace(`"far_m": 2`, `"far_m": 3`)

test "unsteady marks on distant fish bring a warning" with scenarios {
  expected = """
    Sightings      33 used, 127 rejected
                   too near or too far: 1
                   badly angled: 11
                   bent: 115
    Fish measured  33
    Hand-weighed   6 fish, 54.0 to 84.0 cm
                   measured fish outside that range: 0
    Weight curve   kg = 11.983 * meters^2.954, with 2.1% scatter

    Mean weight    3.888 kg (95% interval 3.509 to 4.307)
                   3.859 kg before correcting for fish that didn't fit
    Biomass        194,400 kg (95% interval 175,450 to 215,350)
    Uncertainty    sampling 10.0%, curve 2.4%, calibration not included
    Warning        the marks are too unsteady at this distance, so these figures may be high

    Size class     Share    Fish      95% interval
    under 3 kg     19.9%   9,951   4,694 to 18,277
    3 to 4 kg      45.0%  22,495  14,667 to 30,842
    4 to 5 kg      17.3%   8,675   3,977 to 16,757
    5 kg and over  17.8%   8,879   4,095 to 16,999
    Stock                 50,000

    """
  with_files(unsteady_rig, weighed_54_to_84, () => {
    write_file("seen", unsteady)
    expect run_command(thirty_command) == CommandResult { stdout: expected }
  })
}

const marks_warning =
  "Warning        the marks are too unsteady at this distance, so these figures may be high\n"

// The right camera marks each nose 8 pixels low, and each tail 8 pixels high.
fn shaken(rows: [Text]) -> List<Text> {
  rows.map(row => {
    var cells = row.split(',').map(cell => "{cell}")
    (cells[5], cells[9]) = ("608", "592")
    cells.join(",")
  })
}

test "a forecast warns of the marks if a used survey does, but not an old or a withheld one"
    with scenarios {
  (name, rows) =
    each(("old", january_again), ("jan", january), ("feb", february), ("short", four_fish))
  with_surveys("2026-10-01,old 2027-01-04,jan 2027-02-01,feb 2027-02-08,short", () => {
    write_recording("old", january_again)
    write_recording(name, shaken(rows))
    outcome = forecast_on("2027-03-01")
    expect outcome.exit_code == 0
    expect outcome.stdout.contains(marks_warning) == (name is "jan" | "feb")
  })
}

test "the warnings come in order: the longest fish, the marks, and the line" with scenarios {
  both = "not included\n"
    + "Warning        the longest fish hardly ever fit in view, so these figures may be low\n"
    + marks_warning
  with_weekly_surveys([610, 620, 630, 640, 650, 660, 614], () => {
    write_file("weighed", weighed_to_400)
    write_recording("w0", shaken(january))
    expect run_command("estimate w0 {pen_options}").stdout.contains("{both}\n")
    expect forecast_on("2027-02-22").stdout
      .contains("{both}Warning        the latest survey is off")
  })
}

test "unsteady marks on fish that are too small bring no warning" with scenarios {
  lumps = shaken([roomy_row("lump1", 150.0), roomy_row("lump2", 200.0)])
  with_roomy_rig(weighed_54_to_84, () => {
    write_recording("seen", january + lumps)
    outcome = run_command("estimate seen {pen_options}")
    expect outcome.exit_code == 0 and outcome.stdout.contains("and left out: 2\n")
    expect not outcome.stdout.contains("Warning")
  })
}
