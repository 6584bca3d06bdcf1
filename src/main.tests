// These tests run the real main on a simulated machine.
import random
import server/scenarios { CommandResult, run_command, write_file }
import ./fixtures { plain_rig_json }

// Runs `scene` on a machine that has the files `rig` and `weighed`.
pub fn with_files(rig_json: Str, samples: Str, scene: fn()) {
  scenarios.run(main, autostart: false, files: [("rig", rig_json), ("weighed", samples)], scene)
}

pub fn refusal(message: Str) -> CommandResult {
  CommandResult { exit_code: 2, stderr: "penweight: {message}\n" }
}

pub const estimate_command = "estimate seen --rig rig --samples weighed --stock 1001"

// The hand-weighed fish, named for their range in centimeters.
pub const weighed_50_to_80 = "length_cm,weight_kg\n50,1.25\n60,2.16\n80,5.12\n"
const weighed_55_to_80 = "length_cm,weight_kg\n55,2.05\n60,2.6\n68,3.9\n74,4.8\n80,6.3\n"

pub const weighed_54_to_84 =
  "length_cm,weight_kg\n54,1.95\n60,2.6\n66,3.6\n72,4.45\n78,5.85\n84,7.1\n"

// The plain rig, whose sightings have no mid-body points.

pub const plain_header = "track,frame,left_nose_x,left_nose_y,left_tail_x,left_tail_y,"
  + "right_nose_x,right_nose_y,right_tail_x,right_tail_y"

// Fish a is 60 cm long, and is bent in its third frame. Fish b is 50 cm long. Fish c is turned by
// 34 degrees.
pub const three_fish = """
  {plain_header}
  a,1,1000,400,400,400,800,400,200,400
  b,1,900,300,400,300,700,300,200,300
  a,2,1000,400,400,400,800,400,200,400
  a,3,940,400,400,400,740,400,200,400
  c,3,900,400,600,400,700,400,350,400
  """

pub fn with_three_fish(scene: fn()) {
  with_files(plain_rig_json, weighed_50_to_80, () => {
    write_file("seen", three_fish)
    scene()
  })
}

// The roomy rig, which has space for a giant.

const wide_camera = `{"width": 2000, "height": 1200, "fx": 1000, "fy": 1000, "cx": 1000, "cy": 600}`

// A meter from this rig, a pixel is a millimeter.
pub const roomy_rig = """
  \{"left": {wide_camera}, "right": {wide_camera}, "translation_m": [-0.2, 0, 0], "near_m": 0.6, "far_m": 2}
  """

const roomy_header = "track,frame,left_nose_x,left_nose_y,right_nose_x,right_nose_y,"
  + "left_tail_x,left_tail_y,right_tail_x,right_tail_y,left_mid_x,left_mid_y,right_mid_x,right_mid_y"

pub fn roomy_row(track: Str, mm: F64, frame: Int = 1, mid: Str = "1100,600,900,600") -> Text {
  (nose, tail) = (1100.0 + mm / 2.0, 1100.0 - mm / 2.0)
  "{track},{frame},{nose},600,{nose - 200.0},600,{tail},600,{tail - 200.0},600,{mid}"
}

// A row for each length, with the tracks f1, f2 and so on.
pub fn shoal(lengths_mm: [Int]) -> List<Text> {
  List.filled_by(lengths_mm.size, at => roomy_row("f{at + 1}", F64(lengths_mm[at])))
}

pub fn write_recording(name: Str, rows: [Text]) {
  write_file(name, "{roomy_header}\n{rows.join("\n")}\n")
}

pub fn with_roomy_rig(samples: Str, scene: fn()) { with_files(roomy_rig, samples, scene) }

// One recording, for `estimate` or `lengths`.

pub const thirty_fish = shoal(List.filled_by(30, n => 580 + 7 * n))
pub const thirty_command = "{estimate_command} --stock 50000 --min-fish 30 --classes 3,4,5"

pub fn with_recording(rows: [Text], scene: fn()) {
  with_roomy_rig(weighed_55_to_80, () => {
    write_recording("seen", rows)
    scene()
  })
}

// A list of surveys, for `forecast`.

pub const january = shoal([
  682, 602, 626, 662, 614, 648, 656, 620, 604, 656, 684, 628, 638, 708, 630, 632, 734, 596, 678,
  580, 630, 702,
])

// Other fish, which are just as long as January's.
pub const january_again = january.reversed().map(row => "g{row[1..]}")

pub const february = shoal([
  726, 730, 682, 654, 642, 682, 644, 630, 686, 684, 700, 648, 680, 678, 628, 698, 692, 764, 688,
  674, 724, 686, 712, 668,
])

// Too few for a survey.
pub const four_fish = shoal([700, 660, 694, 754])

pub const steady = "--sea 10,10,10,10,10,10,10,10,10,10,10,10"
const seasonal = "--sea 6,5,5.5,6,9,12,14,15,13,11,9,7"
pub const pen_options = "--rig rig --samples weighed --stock 1000 --min-fish 20 --classes 3,4,5"

// `rows` is the list, with spaces between its rows. It may name `jan`, `feb` and `short`, or
// recordings that the scene writes.
pub fn with_surveys(rows: Str, scene: fn()) {
  with_roomy_rig(weighed_54_to_84, () => {
    write_file("surveys", "date,sightings\n{rows.replace(" ", "\n")}\n")
    write_recording("jan", january)
    write_recording("feb", february)
    write_recording("short", four_fish)
    scene()
  })
}

pub fn forecast_on(date: Str, options: Str = steady) -> CommandResult {
  run_command("forecast surveys --on {date} {pen_options} {options}")
}

const pooled_options = "{seasonal} {pen_options} --stock 1501 --classes 4,4.5,5,6"

// Three surveys, whose latest is pooled from two recordings. They're in a folder with their list.
fn with_pooled_surveys(scene: fn()) {
  with_roomy_rig(weighed_54_to_84, () => {
    write_file("rig", roomy_rig.replace(`"near_m"`, `"scale_error_percent": 1, "near_m"`))
    write_file(
      "pen/surveys",
      "date,sightings\n2028-02-21,am\n2027-12-20,dec\n2028-01-17,jan\n2028-02-21,pm\n",
    )
    write_recording("pen/dec", shoal([
      742, 636, 674, 666, 690, 610, 646, 634, 622, 630, 642, 650, 628, 674, 640, 550, 702, 646, 634,
      670, 668,
    ]))
    write_recording("pen/jan", shoal([
      684, 724, 648, 714, 670, 670, 746, 686, 678, 706, 720, 678, 700, 646, 668, 664, 634, 628, 624,
      672, 674, 668,
    ]))
    write_recording("pen/am", shoal([702, 716, 684, 712, 732, 714, 754, 670, 702, 676, 672, 694]))
    write_recording("pen/pm", shoal([658, 660, 724, 620, 694, 622, 738, 708, 748, 682, 714]))
    scene()
  })
}

// Survey a is a day too old. Survey c has too few fish, and e has a giant.
fn with_old_and_withheld_surveys(scene: fn()) {
  with_surveys("2027-03-02,a 2027-03-03,b 2027-04-20,c 2027-06-01,d 2027-06-08,e", () => {
    write_recording("a", shoal([
      570, 628, 610, 604, 654, 622, 610, 684, 602, 576, 572, 602, 644, 650, 660, 684, 680, 644, 668,
      644,
    ]))
    write_recording("b", shoal([
      616, 674, 592, 558, 630, 644, 636, 640, 618, 602, 596, 616, 610, 656, 646, 580, 648, 622, 662,
      676, 644,
    ]))
    write_recording("c", shoal([692, 684, 602, 582, 646]))
    write_recording("d", shoal([
      696, 688, 688, 670, 696, 690, 728, 654, 780, 576, 692, 722, 682, 662, 688, 716, 734, 634, 698,
      666, 728, 670,
    ]))
    write_recording(
      "e",
      shoal([
        674, 730, 666, 718, 656, 728, 698, 750, 730, 702, 690, 716, 698, 670, 722, 616, 698, 774,
        718, 652, 738, 706, 680, 680, 704, 730, 696, 762, 678,
      ]) + [roomy_row("shadow", 1100.0)],
    )
    scene()
  })
}

const two_surveys = """
  Surveys        2027-01-04: 22 fish, 3.341 kg (95% interval 3.065 to 3.641)
                 2027-02-01: 24 fish, 3.926 kg (95% interval 3.675 to 4.194)

  """

const too_few_fish = "is withheld: fewer than 20 fish were measured (--min-fish)"

test "forecast prints the whole report" with scenarios {
  expected = """
    Surveys        2027-01-04: 22 fish, 3.341 kg (95% interval 3.065 to 3.641)
                   2027-02-01: 24 fish, 3.926 kg (95% interval 3.675 to 4.194)

    Forecast       2027-03-01, from 2 surveys
    Mean weight    4.576 kg (95% interval 3.975 to 5.267)
    Biomass        4,576 kg (95% interval 3,975 to 5,267)
    Uncertainty    sampling 13.9%, curve 2.4%, calibration not included

    Size class     Share   Fish
    under 3 kg      0.0%      0
    3 to 4 kg      22.4%    224
    4 to 5 kg      56.1%    561
    5 kg and over  21.5%    215
    Stock                 1,000

    """
  with_surveys("2027-01-04,jan 2027-02-01,feb", () => {
    expect forecast_on("2027-03-01") == CommandResult { stdout: expected }
  })
}

test "recordings are found beside their list, and pooled by date" with scenarios {
  expected = """
    Surveys        2027-12-20: 21 fish, 3.402 kg (95% interval 3.117 to 3.713)
                   2028-01-17: 22 fish, 3.823 kg (95% interval 3.555 to 4.111)
                   2028-02-21: 23 fish, 4.138 kg (95% interval 3.846 to 4.453)

    Forecast       2028-04-10, from 3 surveys
    Mean weight    4.763 kg (95% interval 4.221 to 5.375)
    Biomass        7,149 kg (95% interval 6,336 to 8,068)
    Uncertainty    sampling 11.5%, curve 2.4%, calibration 2.9%

    Size class     Share   Fish
    under 4 kg     11.7%    176
    4 to 4.5 kg    23.4%    351
    4.5 to 5 kg    26.0%    390
    5 to 6 kg      36.3%    545
    6 kg and over   2.6%     39
    Stock                 1,501

    """
  with_pooled_surveys(() => {
    expect run_command("forecast pen/surveys --on 2028-04-10 {pooled_options}")
      == CommandResult { stdout: expected }
  })
}

test "old and withheld surveys are listed, and left out of the forecast" with scenarios {
  expected = """
    Surveys        2027-03-02: 20 fish, 3.103 kg (95% interval 2.857 to 3.372), too old
                   2027-03-03: 21 fish, 3.043 kg (95% interval 2.839 to 3.262)
                   2027-04-20: 5 fish, withheld
                   2027-06-01: 22 fish, 4.038 kg (95% interval 3.734 to 4.367)
                   2027-06-08: 30 fish, withheld

    Forecast       2027-07-01, from 2 surveys
    Mean weight    4.706 kg (95% interval 4.178 to 5.302)
    Biomass        4,701 kg (95% interval 4,174 to 5,297)
    Uncertainty    sampling 11.7%, curve 2.4%, calibration not included

    Size class     Share  Fish
    under 4 kg     11.6%   116
    4 to 5 kg      60.2%   601
    5 kg and over  28.2%   282
    Stock                  999

    """
  with_old_and_withheld_surveys(() => {
    expect forecast_on("2027-07-01", "{seasonal} --stock 999 --classes 4,5") == CommandResult {
      stdout: expected,
      stderr: "penweight: 2027-04-20 {too_few_fish}\n"
        + "penweight: 2027-06-08 is withheld: 13.9% of it would come from giants, "
        + "which is over 2% (--max-giants), so check the footage of: shadow (110.0 cm) in e\n",
    }
  })
}

test "a date that's too far ahead is refused, with the last one allowed" with scenarios {
  with_surveys("2027-01-04,jan 2027-02-01,feb 2027-02-08,short", () => {
    expect forecast_on("2027-03-02") == CommandResult {
      exit_code: 1,
      stdout: "{two_surveys}               2027-02-08: 4 fish, withheld\n",
      stderr: "penweight: 2027-02-08 {too_few_fish}\n"
        + "penweight: no forecast: it would reach further ahead than the surveys reach back, "
        + "so the last date allowed is 2027-03-01\n",
    }
  })
}

test "one good survey gives no forecast" with scenarios {
  with_surveys("2027-01-04,jan 2027-02-01,short", () => {
    expect forecast_on("2027-02-01") == CommandResult {
      exit_code: 1,
      stdout: "{two_surveys.lines()[0]}\n               2027-02-01: 4 fish, withheld\n",
      stderr: "penweight: 2027-02-01 {too_few_fish}\n"
        + "penweight: no forecast: fewer than two surveys can be used\n",
    }
  })
}

test "equal means give no forecast" with scenarios {
  expected = """
    Surveys        2027-01-04: 22 fish, 3.341 kg (95% interval 3.065 to 3.641)
                   2027-02-01: 22 fish, 3.341 kg (95% interval 3.065 to 3.641)

    """
  with_surveys("2027-01-04,jan 2027-02-01,feb", () => {
    write_recording("feb", january_again)
    expect forecast_on("2027-02-15", seasonal) == CommandResult {
      exit_code: 1,
      stdout: expected,
      stderr: "penweight: no forecast: the line through the surveys' mean weights doesn't rise\n",
    }
  })
}

test "a copied recording is refused, whatever its name and date" with scenarios {
  (date, name) = (each("2027-02-01", "2026-01-01"), each("copy", "feb", "./feb"))
  why = "{name} has the same sightings as an earlier row's feb, so its fish would count twice"
  with_surveys("2027-01-04,jan 2027-02-01,feb {date},{name}", () => {
    write_recording("copy", february)
    expect forecast_on("2027-02-15") == refusal("surveys: line 4: {why}")
  })
}

test "a copy is refused though it was saved another way" with scenarios {
  rows = january[..11]
  saved = List.filled_by(11, at => "{at + 1},{rows[10 - at].replace(",600", ",600.0")}\r\n")
  with_surveys("2027-01-04,jan 2027-02-01,feb 2027-01-04,saved", () => {
    write_recording("jan", rows)
    write_file("saved", "row,{roomy_header}\r\n{saved.join("")}")
    outcome = forecast_on("2027-03-01")
    expect (outcome.exit_code, outcome.stdout) == (2, "")
    expect outcome.stderr.contains("line 4: saved has the same")
  })
}

test "a copy with its rows reversed is refused, with or without a target" with scenarios {
  why = "feb has the same sightings as an earlier row's jan, so its fish would count twice"
  with_surveys("2027-01-04,jan 2027-02-01,feb", () => {
    write_recording("feb", january.reversed())
    expect forecast_on("2027-02-15", each(seasonal, "{seasonal} --target 3"))
      == refusal("surveys: line 3: {why}")
  })
}

test "a recording with no sightings is never a copy" with scenarios {
  second = each("murky1", "murky2")
  with_surveys("2027-01-04,jan 2027-01-11,murky1 2027-01-18,{second} 2027-02-01,feb", () => {
    for name in ["murky1", "murky2"] { write_recording(name, []) }
    outcome = forecast_on("2027-03-01")
    expect outcome.exit_code == 0
    expect outcome.stdout.contains(
      "01-11: 0 fish, withheld\n               2027-01-18: 0 fish, withheld\n"
    )
    expect outcome.stdout.contains("Mean weight    4.576 kg (95% interval 3.975 to 5.267)")
  })
}

type Digit = Int where 0 <= it <= 9

// A track, a frame and twelve marks. With so few values, rows are often much alike.
data DrawnRow { track: Digit, frame: Digit, marks: [Digit?; 12] }

// Writes the rows with their order, their columns' order and their spelling all left to chance.
fn saved_any_way(rows: [DrawnRow], edit rng: random.Rng) -> Text {
  var table: List<List<Text>> = rows.map(row => {
    marks = row.marks.map(mark => {
      n = mark else return ""
      spellings: List<Text> = [
        "{n}",
        "{n}.00",
        " {n} ",
        "\"{n}\"",
        "{n}0e-1",
        if n == 0 { "-0.0" } else { "+{n}" },
      ]
      spellings[rng.below(6)]
    })

    ["f{row.track}", row.frame.zero_pad(rng.below(3))] + marks + ["{rng.below(99)}"]
  })

  rng.shuffle(edit table)
  table.insert(0, "{roomy_header},note".split(',').map(name => "{name}"))
  var columns = List.filled_by(14 + rng.below(2), at => at)
  rng.shuffle(edit columns)
  line_end = ["\n", "\r\n"][rng.below(2)]
  table.map(cells => columns.map(at => cells[at][..]).join(",")).join(line_end)
    + line_end.repeat(rng.below(3))
}

// The two recordings share their rows, except that one cell of the second may be changed.
test "a recording is refused just if an earlier one has its rows, however each was saved" (
  drawn: List<DrawnRow>,
  is_changed: Bool,
  seed: u32,
) with scenarios {
  first = Map.of(drawn, row => ((row.track, row.frame), row)).values()
  var second = copy first, rng = random.new(seed)
  if is_changed and not second.is_empty() {
    edit row = second[rng.below(second.size)]
    at = rng.below(12)
    match rng.below(3) {
      0 => row.track = (row.track + 1) % 10
      1 => row.frame = (row.frame + 1) % 10
      else => row.marks[at] = if row.marks[at] == 0 { none } else { 0 }
    }
  }

  second = Map.of(second, row => ((row.track, row.frame), row)).values()
  with_surveys("2027-01-04,first 2027-01-{["04", "11"][rng.below(2)]},second", () => {
    write_file("first", saved_any_way(first, edit rng))
    write_file("second", saved_any_way(second, edit rng))
    outcome = forecast_on("2027-03-01")
    if first == second and not first.is_empty() {
      expect outcome.exit_code == 2 and outcome.stderr.contains("line 3: second has the same")
    } else {
      expect outcome.exit_code == 1
    }
  })
}

test "a list with no rows gives no forecast" with scenarios {
  with_surveys("", () => {
    expect forecast_on("2027-03-01") == CommandResult {
      exit_code: 1,
      stderr: "penweight: no forecast: fewer than two surveys can be used\n",
    }
  })
}

test "each survey is measured and judged by estimate's options" with scenarios {
  (option, listed) = each(
    ("", "27 fish, withheld"),
    ("--max-giants 100", "27 fish, 4."),
    ("--max-giants 100 --max-extrapolated 5", "27 fish, withheld"),
    ("--max-giants 100 --max-outside 3", "27 fish, withheld"),
    ("--max-giants 100 --min-fish 28", "27 fish, withheld"),
    ("--max-bend 4", "26 fish, withheld"),
  )
  rows = [
    roomy_row("a", 1100.0),
    roomy_row("b", 700.0),
    roomy_row("c", 700.0, 1, "1100,635,900,635"),
  ]
  with_surveys("2027-02-01,feb", () => {
    write_recording("feb", february + rows)
    expect forecast_on("2027-02-01", "{steady} {option}").stdout.contains("2027-02-01: {listed}")
  })
}

test "a target's line ends the report" with scenarios {
  expected = """
    Surveys        2027-01-04: 22 fish, 3.341 kg (95% interval 3.065 to 3.641)
                   2027-02-01: 24 fish, 3.926 kg (95% interval 3.675 to 4.194)

    Forecast       2027-02-22, from 2 surveys
    Mean weight    4.407 kg (95% interval 3.907 to 4.972)
    Biomass        4,407 kg (95% interval 3,907 to 4,972)
    Uncertainty    sampling 11.8%, curve 2.4%, calibration not included

    Size class     Share   Fish
    under 3 kg      0.0%      0
    3 to 4 kg      25.1%    251
    4 to 5 kg      57.0%    570
    5 kg and over  17.9%    179
    Stock                 1,000

    Target         4.25 kg on 2027-02-16

    """
  with_surveys("2027-01-04,jan 2027-02-01,feb", () => {
    expect forecast_on("2027-02-22", "{steady} --target 4.25") == CommandResult { stdout: expected }
  })
}

// The target adds `verdict` to a successful run, and changes nothing else.
fn expect_target(command: Str, kg: Str, verdict: Str) {
  without = run_command(command)
  expect run_command("{command} --target {kg}") == CommandResult {
    stdout: "{without.stdout}\nTarget         {verdict}\n",
    stderr: without.stderr,
  }
}

test "a target's date may be after --on, up to the last date allowed" with scenarios {
  (kg, verdict) = each(
    ("4.50", "4.5 kg on 2027-02-26"),
    ("4.576", "4.576 kg on 2027-03-01"),
    ("4.577", "4.577 kg not reached by 2027-03-01, the last date allowed"),
    ("100.0", "100 kg not reached by 2027-03-01, the last date allowed"),
  )
  with_surveys("2027-01-04,jan 2027-02-01,feb", () => {
    expect_target("forecast surveys --on 2027-02-08 {steady} {pen_options}", kg, verdict)
  })
}

// The latest survey's own mean is 4.138 kg.
test "a target is compared with the line, to the gram" with scenarios {
  (kg, verdict) = each(
    ("4.296", "4.296 kg on 2028-03-04"),
    ("4.297", "4.297 kg on 2028-03-05"),
    ("4.15", "4.15 kg already by 2028-02-21"),
  )
  with_pooled_surveys(() => {
    expect_target("forecast pen/surveys --on 2028-03-20 {pooled_options}", kg, verdict)
  })
}

test "a target's days are counted from the latest good survey, not a withheld one" with scenarios {
  options = "{seasonal} {pen_options} --stock 999 --classes 4,5"
  with_old_and_withheld_surveys(() => {
    expect_target("forecast surveys --on 2027-07-01 {options}", "4.1", "4.1 kg on 2027-06-04")
  })
}

test "with no forecast there's no target line, even for a weight that's reached" with scenarios {
  (latest, date) = each(("short", "2027-02-15"), ("feb", "2027-03-02"), ("level", "2027-02-15"))
  with_surveys("2027-01-04,jan 2027-02-01,{latest}", () => {
    write_recording("level", january_again)
    without = forecast_on(date, seasonal)
    expect without.exit_code == 1
    expect forecast_on(date, "{seasonal} --target 3") == without
  })
}

test "a target that isn't one weight above 0, in whole grams, is bad input" with scenarios {
  why = "--target must be one weight in kg, above 0 and in whole grams, such as 4.5 (see --help)"
  with_surveys("2027-01-04,jan 2027-02-01,feb", () => {
    for kg in ["0", "-1", "4.0005", "4,5", "5kg", "nan", "99999999999999999"] {
      expect forecast_on("2027-03-01", "{steady} --target {kg}") == refusal(why)
    }
  })
}

test "only forecast takes a target" with scenarios {
  command = each(estimate_command, "lengths seen --rig rig")
  with_three_fish(() => {
    outcome = run_command("{command} --target 5")
    expect (outcome.exit_code, outcome.stdout) == (2, "")
    expect outcome.stderr.contains("--target")
  })
}
