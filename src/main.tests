// What the tests in end_to_end/ share. They run the real main on a simulated machine, and have a
// file for each subject.
import server/scenarios { CommandResult, run_command, write_file }
import ./fixtures { plain_rig_json }

// Runs `scene` on a machine that has the files `rig` and `weighed`.
pub fn with_files(rig_json: Str, samples: Str, scene: fn()) {
  scenarios.run(main, autostart: false, files: [("rig", rig_json), ("weighed", samples)], scene)
}

pub fn refusal(message: Str) -> CommandResult {
  CommandResult { exit_code: 2, stderr: "penweight: {message}\n" }
}

pub const estimate_command = "estimate seen --rig rig --samples weighed --stock 1001"

// The hand-weighed fish, named for their range in centimeters.
pub const weighed_50_to_80 = "length_cm,weight_kg\n50,1.25\n60,2.16\n80,5.12\n"
const weighed_55_to_80 = "length_cm,weight_kg\n55,2.05\n60,2.6\n68,3.9\n74,4.8\n80,6.3\n"

pub const weighed_54_to_84 =
  "length_cm,weight_kg\n54,1.95\n60,2.6\n66,3.6\n72,4.45\n78,5.85\n84,7.1\n"

// The plain rig, whose sightings have no mid-body points.

pub const plain_header = "track,frame,left_nose_x,left_nose_y,left_tail_x,left_tail_y,"
  + "right_nose_x,right_nose_y,right_tail_x,right_tail_y"

// Fish a is 60 cm long, and is bent in its third frame. Fish b is 50 cm long. Fish c is turned by
// 34 degrees.
pub const three_fish = """
  {plain_header}
  a,1,1000,400,400,400,800,400,200,400
  b,1,900,300,400,300,700,300,200,300
  a,2,1000,400,400,400,800,400,200,400
  a,3,940,400,400,400,740,400,200,400
  c,3,900,400,600,400,700,400,350,400
  """

pub fn with_three_fish(scene: fn()) {
  with_files(plain_rig_json, weighed_50_to_80, () => {
    write_file("seen", three_fish)
    scene()
  })
}

// The roomy rig, which has space for a giant.

const wide_camera = `{"width": 2000, "height": 1200, "fx": 1000, "fy": 1000, "cx": 1000, "cy": 600}`

// A meter from this rig, a pixel is a millimeter.
pub const roomy_rig = """
  \{"left": {wide_camera}, "right": {wide_camera}, "translation_m": [-0.2, 0, 0], "near_m": 0.6, "far_m": 2}
  """

pub const roomy_header = "track,frame,left_nose_x,left_nose_y,right_nose_x,right_nose_y,"
  + "left_tail_x,left_tail_y,right_tail_x,right_tail_y,left_mid_x,left_mid_y,right_mid_x,right_mid_y"

pub fn roomy_row(track: Str, mm: F64, frame: Int = 1, mid: Str = "1100,600,900,600") -> Text {
  (nose, tail) = (1100.0 + mm / 2.0, 1100.0 - mm / 2.0)
  "{track},{frame},{nose},600,{nose - 200.0},600,{tail},600,{tail - 200.0},600,{mid}"
}

// A row for each length, with the tracks f1, f2 and so on.
pub fn shoal(lengths_mm: [Int]) -> List<Text> {
  List.filled_by(lengths_mm.size, at => roomy_row("f{at + 1}", F64(lengths_mm[at])))
}

pub fn write_recording(name: Str, rows: [Text]) {
  write_file(name, "{roomy_header}\n{rows.join("\n")}\n")
}

pub fn with_roomy_rig(samples: Str, scene: fn()) { with_files(roomy_rig, samples, scene) }

// One recording, for `estimate` or `lengths`.

pub const thirty_fish = shoal(List.filled_by(30, n => 580 + 7 * n))
pub const thirty_command = "{estimate_command} --stock 50000 --min-fish 30 --classes 3,4,5"

pub fn with_recording(rows: [Text], scene: fn()) {
  with_roomy_rig(weighed_55_to_80, () => {
    write_recording("seen", rows)
    scene()
  })
}

// A list of surveys, for `forecast`.

pub const january = shoal([
  682, 602, 626, 662, 614, 648, 656, 620, 604, 656, 684, 628, 638, 708, 630, 632, 734, 596, 678,
  580, 630, 702,
])

// Other fish, which are just as long as January's.
pub const january_again = january.reversed().map(row => "g{row[1..]}")

pub const february = shoal([
  726, 730, 682, 654, 642, 682, 644, 630, 686, 684, 700, 648, 680, 678, 628, 698, 692, 764, 688,
  674, 724, 686, 712, 668,
])

// Too few for a survey.
pub const four_fish = shoal([700, 660, 694, 754])

pub const steady = "--sea 10,10,10,10,10,10,10,10,10,10,10,10"
pub const seasonal = "--sea 6,5,5.5,6,9,12,14,15,13,11,9,7"
pub const pen_options = "--rig rig --samples weighed --stock 1000 --min-fish 20 --classes 3,4,5"

// `rows` is the list, with spaces between its rows. It may name `jan`, `feb` and `short`, or
// recordings that the scene writes.
pub fn with_surveys(rows: Str, scene: fn()) {
  with_roomy_rig(weighed_54_to_84, () => {
    write_file("surveys", "date,sightings\n{rows.replace(" ", "\n")}\n")
    write_recording("jan", january)
    write_recording("feb", february)
    write_recording("short", four_fish)
    scene()
  })
}

pub fn forecast_on(date: Str, options: Str = steady) -> CommandResult {
  run_command("forecast surveys --on {date} {pen_options} {options}")
}

pub const pooled_options = "{seasonal} {pen_options} --stock 1501 --classes 4,4.5,5,6"

// Three surveys, whose latest is pooled from two recordings. They're in a folder with their list.
pub fn with_pooled_surveys(scene: fn()) {
  with_roomy_rig(weighed_54_to_84, () => {
    write_file("rig", roomy_rig.replace(`"near_m"`, `"scale_error_percent": 1, "near_m"`))
    write_file(
      "pen/surveys",
      "date,sightings\n2028-02-21,am\n2027-12-20,dec\n2028-01-17,jan\n2028-02-21,pm\n",
    )
    write_recording("pen/dec", shoal([
      742, 636, 674, 666, 690, 610, 646, 634, 622, 630, 642, 650, 628, 674, 640, 550, 702, 646, 634,
      670, 668,
    ]))
    write_recording("pen/jan", shoal([
      684, 724, 648, 714, 670, 670, 746, 686, 678, 706, 720, 678, 700, 646, 668, 664, 634, 628, 624,
      672, 674, 668,
    ]))
    write_recording("pen/am", shoal([702, 716, 684, 712, 732, 714, 754, 670, 702, 676, 672, 694]))
    write_recording("pen/pm", shoal([658, 660, 724, 620, 694, 622, 738, 708, 748, 682, 714]))
    scene()
  })
}

// Survey a is a day too old. Survey c has too few fish, and e has a giant.
pub fn with_old_and_withheld_surveys(scene: fn()) {
  with_surveys("2027-03-02,a 2027-03-03,b 2027-04-20,c 2027-06-01,d 2027-06-08,e", () => {
    write_recording("a", shoal([
      570, 628, 610, 604, 654, 622, 610, 684, 602, 576, 572, 602, 644, 650, 660, 684, 680, 644, 668,
      644,
    ]))
    write_recording("b", shoal([
      616, 674, 592, 558, 630, 644, 636, 640, 618, 602, 596, 616, 610, 656, 646, 580, 648, 622, 662,
      676, 644,
    ]))
    write_recording("c", shoal([692, 684, 602, 582, 646]))
    write_recording("d", shoal([
      696, 688, 688, 670, 696, 690, 728, 654, 780, 576, 692, 722, 682, 662, 688, 716, 734, 634, 698,
      666, 728, 670,
    ]))
    write_recording(
      "e",
      shoal([
        674, 730, 666, 718, 656, 728, 698, 750, 730, 702, 690, 716, 698, 670, 722, 616, 698, 774,
        718, 652, 738, 706, 680, 680, 704, 730, 696, 762, 678,
      ]) + [roomy_row("shadow", 1100.0)],
    )
    scene()
  })
}
