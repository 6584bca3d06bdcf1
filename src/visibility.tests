import vectors { vec3 }
import ./fixtures { is_in_both_frames, plain_camera, plain_rig, unlike_rigs }
import ./rig { Camera, Vector }

fn fish(travel_m: F64, heading: Vector = vec3(1.0, 0.0, 0.0)) -> Fish {
  Fish { track: "a", length_m: 0.6, frames: 1, heading, travel_m, is_bend_checked: true }
}

// Adds up over the distances z, at each of which the plain rig sees 1.2 z - 0.2 by 0.8 z meters.
fn over_distances(f: fn(F64, F64) -> F64) -> F64 {
  distances = List.filled_by(1000, step => 0.5005 + F64(step) / 1000.0)
  math.sum_of(distances, z => f(1.2 * z - 0.2, 0.8 * z))
}

test "in stills, the chance is the share of the view in which the fish fits" {
  level = Visibility(plain_rig, [fish(0.0)])
  diving = Visibility(plain_rig, [fish(0.0, vec3(0.0, 1.0, 0.0))])
  volume = over_distances((width, height) => width * height)
  for length in [0.0, 0.3, 0.6, 0.9, 1.2, 2.0] {
    level_room = over_distances((width, height) => max(width - length, 0.0) * height)
    diving_room = over_distances((width, height) => width * max(height - length, 0.0))
    expect level.chance(length).is_near(level_room / volume, 0.005)
    expect diving.chance(length).is_near(diving_room / volume, 0.005)
  }
}

test "fish that swim different ways each count toward the chance" {
  (level, diving) = (fish(0.0), fish(0.0, vec3(0.0, 1.0, 0.0)))
  mixed = Visibility(plain_rig, [level, level, level, diving])
  expected = 0.75 * Visibility(plain_rig, [level]).chance(0.6)
    + 0.25 * Visibility(plain_rig, [diving]).chance(0.6)
  expect mixed.chance(0.6).is_near(expected, 0.005)
}

fn is_in_view(point: Vector, cameras: Rig) -> Bool {
  cameras.near_m <= point.z <= cameras.far_m and is_in_both_frames(point, cameras)
}

// Places spread evenly through a box that holds the view. Steps of irrational size keep them from
// lining up with its walls.
fn places_in_view(cameras: Rig) -> List<Vector> {
  List
    .filled_by(60_000, n => {
      parts = [0.8191725134, 0.6710436067, 0.5497004779].map(step => F64(n) * step % 1.0)
      vec3(2.0 * parts[0] - 1.0, 2.0 * parts[1] - 1.0, parts[2] + 0.5)
    })
    .filter(place => is_in_view(place, cameras))
}

test "with unlike cameras, the chance is found by trying the fish all over the view" {
  var cameras = unlike_rigs[each(0..4)]
  (cameras.left.k1, cameras.right.k1) = each((0.0, 0.0), (0.25, 0.1))
  places = places_in_view(cameras)
  for heading in [vec3(1.0, 0.0, 0.0), vec3(0.0, 1.0, 0.0), vec3(0.8, -0.48, 0.36)] {
    stills = Visibility(cameras, [fish(0.0, heading)])
    for length in [0.3, 0.6, 0.9] {
      half = heading * (length / 2.0)
      fits = places.count(at => is_in_view(at + half, cameras) and is_in_view(at - half, cameras))
      expect stills.chance(length).is_near(F64(fits) / F64(places.size), 0.008)
    }
  }
}

fn opening(length: F64) -> F64 {
  over_distances((width, height) => if width > length { height } else { 0.0 })
}

test "a fish that swims right across is only missed where the view is narrower than it" {
  video = Visibility(plain_rig, [fish(1.0)])
  for length in [0.3, 0.9, 1.2] {
    expect (video.chance(length) / video.chance(0.6)).is_near(opening(length) / opening(0.6), 0.01)
  }
}

fn room(length: F64) -> F64 {
  over_distances((width, height) => max(width - length, 0.0) * height)
}

test "fish that are followed halfway across get a correction halfway between the two" {
  halfway = [0.3, 0.6, 0.7].map(length_m => Fish {
    ..fish(room(length_m) / opening(length_m) / 2.0),
    length_m,
  })

  video = Visibility(plain_rig, halfway)
  for length in [0.3, 0.9, 1.2] {
    expected = (room(length) / room(0.6) + opening(length) / opening(0.6)) / 2.0
    expect (video.chance(length) / video.chance(0.6)).is_near(expected, 0.01)
  }
}

test "a fish that only fits between two frames is missed too" {
  video = Visibility(plain_rig, [Fish { ..fish(0.9), frames: 4 }])
  for length in [0.3, 0.9, 1.2] {
    expected = caught_every(0.3, length) / caught_every(0.3, 0.6)
    expect (video.chance(length) / video.chance(0.6)).is_near(expected, 0.01)
  }
}

fn caught_every(step: F64, length: F64) -> F64 {
  over_distances((width, height) => height * ((width - length) / step).clamp(0.0, 1.0))
}

type Tenths = Int where -10 <= it <= 10

test "a longer fish never counts for less" (
  distortion: Tenths,
  turn: Tenths,
  yaw: Tenths,
  travel: Tenths,
  frames: Tenths,
) {
  camera = Camera { ..plain_camera, k1: F64(distortion) / 10.0 }
  cameras = Rig { ..plain_rig, left: camera, right: camera, rotation: [0.0, F64(turn) / 10.0, 0.0] }
  heading = vec3(F64(yaw).cos(), 0.0, F64(yaw).sin())
  followed = Fish { ..fish(F64(travel.abs()) / 10.0, heading), frames: 1 + frames.abs() }
  visibility = Visibility(cameras, [followed])
  for cm in 1..250 {
    shorter = visibility.weighting(F64(cm) / 100.0)
    expect 0.0 < shorter <= visibility.weighting(F64(cm + 1) / 100.0) <= 100.0
  }
}

test "a lens whose model folds back at the edges still gets a correction" {
  wide = Camera { ..plain_camera, k1: -0.5 }
  visibility = Visibility(Rig { ..plain_rig, left: wide, right: wide }, [fish(0.0)])
  expect 0.5 < visibility.chance(0.6) < 0.65
}

test "a fish that hardly ever fits can't be corrected for" {
  stills = Visibility(plain_rig, [fish(0.0)])
  expect stills.can_correct(1.3)
  expect not stills.can_correct(1.55)
}

test "a chance under 1% is taken as 1%" {
  expect Visibility(plain_rig, [fish(0.0)]).weighting(each(1.55, 3.0)) == 100.0
}
