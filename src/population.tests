import vectors { vec3 }
import ./fixtures { cube_law, is_in_both_frames, plain_rig, side_on, sighting_of, unlike_rigs }
import ./measure { Tolerances }
import ./sightings { Sighting }
import ./survey { Survey }

fn small_and_large(cameras: Rig = plain_rig) -> Population {
  measured = Survey(cameras, [side_on(0.9, "large"), side_on(0.5, "small")], Tolerances {})
  Population(cameras, measured.fish, cube_law)
}

// Integrating by hand, the plain rig has room 0.4817 for the small fish and 0.2132 for the large.
test "the large fish stands for more of the pen, which raises the mean" {
  pen = small_and_large()
  expect pen.members[1].share.is_near(0.693, 0.003)
  expect pen.uncorrected_mean_kg().is_near(4.27, 1e-9)
  expect pen.mean_kg().is_near(5.437, 0.02)
  expect pen.extrapolated_percent().is_near(92.9, 0.2)
}

test "with equal shares, the sampling margin is the textbook t interval" {
  members =
    [1.0, 2.0, 3.0, 4.0, 5.0].map(kg => Member { length_m: F64.cbrt(kg / 10.0), share: 0.2 })
  pen = Population { members, curve: cube_law }
  expect (pen.margins().sampling * pen.mean_kg()).is_near(1.963, 0.001)
  expect pen.effective_size().is_near(5.0, 1e-9)
}

// The mean is 3 kg, so the squared errors add up to 1/24, and the standard error is a quarter.
test "a fish with a larger share adds more to the sampling margin" {
  members = [(2.0, 0.25), (2.0, 0.25), (4.0, 0.5)].map(((kg, share)) => Member {
    length_m: F64.cbrt(kg / 10.0),
    share,
  })

  expect Population { members, curve: cube_law }.margins().sampling.is_near(4.3027 / 4.0, 1e-9)
}

test "independent margins add as squares" {
  expect Margins { sampling: 0.03, curve: 0.04, calibration: 0.12 }.total().is_near(0.13, 1e-12)
}

test "the exponent's margin counts for as much as it would move the mean" {
  pen = Population { ..small_and_large(), curve: Curve { ..cube_law, exponent_margin: 0.001 } }
  steeper = Population { ..pen, curve: Curve { ..cube_law, exponent: 3.001 } }
  expect pen.margins().curve.is_near((steeper.mean_kg() / pen.mean_kg()).ln(), 1e-7)
}

test "the curve's margin grows away from the hand-weighed fish" {
  unsure = Curve { ..cube_law, level_margin: 0.03, exponent_margin: 0.2 }
  (offset, margin) = each((0.0, 0.03), (0.2, 0.05), (-0.2, 0.05))
  member = Member { length_m: (unsure.center_log_m + offset).exp(), share: 0.5 }
  expect Population { members: [member, member], curve: unsure }.margins()
    .total()
    .is_near(margin, 1e-9)
}

test "a scale error of 1% is 3% in weight" {
  pen = small_and_large(Rig { ..plain_rig, scale_error_percent: 1.0 })
  expect pen.margins().calibration.is_near(0.03, 0.0002)
}

// A fish that's followed for up to 8 frames, at up to 30 cm a frame, on any heading.
data Swimmer { length_cm: Centimeters, frames: Frames, step_cm: Step, heading: Turn }
type Centimeters = Int where 20 <= it <= 160
type Frames = Int where 1 <= it <= 8
type Step = Int where 0 <= it <= 30
type Turn = Int where 0 <= it <= 11
type RigNumber = Int where 0 <= it <= 4

fn shoal_of(swimmers: [Swimmer]) -> List<Fish> {
  List.filled_by(swimmers.size, at => {
    one = swimmers[at]
    slope = F64(30 * one.heading).to_radians()
    Fish {
      track: "{at}",
      length_m: F64(one.length_cm) / 100.0,
      frames: one.frames,
      heading: vec3(0.96 * slope.cos(), 0.96 * slope.sin(), 0.28),
      travel_m: F64((one.frames - 1) * one.step_cm) / 100.0,
      is_bend_checked: true,
    }
  })
}

test "a longer fish never has a smaller share, so correcting never makes the pen lighter" (
  first: Swimmer,
  second: Swimmer,
  rest: List<Swimmer>,
  rig_number: RigNumber,
) {
  cameras = unlike_rigs.get(rig_number) else plain_rig
  fish = shoal_of([first, second] + rest)
  pen = Population(cameras, fish, cube_law)
  expect pen.members.map(member => member.length_m)
    == fish.map(one => one.length_m).sorted_by(m => m)
  expect math.sum_of(pen.members, member => member.share).is_near(1.0, 1e-12)
  for one in pen.members {
    expect one.share > 0.0
    expect pen.members.all(other => other.length_m < one.length_m or other.share >= one.share)
  }

  expect pen.mean_kg() >= pen.uncorrected_mean_kg() - 1e-12
  expect Population(cameras, fish.reversed(), cube_law) == pen
}

test "the warning about the marks changes nothing else in a pen" (
  first: Swimmer,
  second: Swimmer,
  rest: List<Swimmer>,
) {
  fish = shoal_of([first, second] + rest)
  steady = Population(plain_rig, fish, cube_law)
  expect not steady.warnings.has(:unsteady_marks)
  expect Population(plain_rig, fish.map(one => Fish { ..one, depth_noise_m: 0.5 }), cube_law)
    == Population { ..steady, warnings: steady.warnings.union(Set.of([Warning.unsteady_marks])) }
}

// Generated shoals seldom have two lengths close together, where a small dip would show.
test "in video, the shares rise with every millimeter, however long each fish was followed" {
  step_m = each(0.02, 0.12, 0.4)
  fish = List.filled_by(1400, n => Fish {
    track: "{n}",
    length_m: F64(200 + n) / 1000.0,
    frames: 2 + n % 3,
    heading: vec3(1.0, 0.0, 0.0),
    travel_m: step_m * F64(1 + n % 3),
    is_bend_checked: true,
  })

  members = Population(unlike_rigs[each(0..4)], fish, cube_law).members
  for at in 1..members.size { expect members[at - 1].share <= members[at].share }
  expect members[0].share < members[600].share
}

test "the mean and the extrapolated part are made from those shares" (
  first: Swimmer,
  second: Swimmer,
  rest: List<Swimmer>,
) {
  pen = Population(plain_rig, shoal_of([first, second] + rest), cube_law)
  var all_kg = 0.0, outside_kg = 0.0
  for member in pen.members {
    kg = member.share * 10.0 * member.length_m.powi(3)
    all_kg += kg
    if member.length_m < 0.495 or member.length_m > 0.805 { outside_kg += kg }
  }

  expect pen.mean_kg().is_near(all_kg, 1e-9)
  expect pen.extrapolated_percent().is_near(100.0 * outside_kg / all_kg, 1e-9)
}

test "a measured fish that hardly ever fits shows that the view is too small" {
  usual = Swimmer { length_cm: 60, frames: 1, step_cm: 0, heading: 0 }
  length_cm: Centimeters = each(120, 155)
  pen = Population(plain_rig, shoal_of([Swimmer { ..usual, length_cm }, usual]), cube_law)
  expect pen.warnings.has(:view_too_small) == (length_cm == 155)
}

type StepCentimeters = Int where 5 <= it <= 100
type FramesTaken = Int where 1 <= it <= 20

// Takes some frames of fish that swim in files, a frame's swim apart, so that each moves up to the
// place of the one ahead. Steps of irrational size spread the files evenly through the water.
fn filmed(length_m: F64, step_m: F64, frames: Int) -> List<Sighting> {
  half = vec3(length_m / 2.0, 0.0, 0.0)
  var seen = List<Sighting>()
  for n in 0..2000 {
    parts = [0.8191725134, 0.6710436067, 0.5497004779].map(step => F64(n) * step % 1.0)
    for place in 0..25 {
      middle = vec3(step_m * (F64(place) + parts[0]) - 0.5, 1.2 * parts[1] - 0.6, parts[2] + 0.5)
      (nose, tail) = (middle + half, middle - half)
      if not [nose, tail].all(end => is_in_both_frames(end, plain_rig)) { continue }
      for frame in 0..frames {
        seen.push(sighting_of(nose, tail, "{length_m} {n} {place - frame}", frame))
      }
    }
  }

  seen
}

// One frame is a still, a few are a burst, and in many the fish swim right past.
test "a pen's mean is found, however fast the frames come and however many are taken" (
  step_cm: StepCentimeters,
  frames: FramesTaken,
) {
  set_time_limit(120s)
  lengths_m = [0.55, 0.68, 0.81]
  seen = lengths_m.flat_map(length_m => filmed(length_m, F64(step_cm) / 100.0, frames))
  pen = Population(plain_rig, Survey(plain_rig, seen, Tolerances {}).fish, cube_law)
  true_kg = math.sum_of(lengths_m, length_m => 10.0 * length_m.powi(3)) / 3.0
  expect (pen.mean_kg() / true_kg).is_near(1.0, 0.005)
}
