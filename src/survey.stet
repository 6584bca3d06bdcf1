// Combines the sightings of each track into one measured fish.
import sorted
import ./measure { Pose, Rejection, Tolerances }
import ./rig { Rig, Vector }
import ./sightings { Sighting }

pub data Fish {
  track: Text,
  length_m: F64,
  frames: Size,     // how many sightings the length comes from
  heading: Vector,  // a unit vector from tail to nose
  travel_m: F64,    // how far it was followed
  is_bend_checked: Bool,
}

// `rejections` has the reason for each sighting that wasn't used.
pub type Survey { pub readonly fish: List<Fish>, pub readonly rejections: List<Rejection> }
  // No fish counts twice.
  claim every i in 0..@fish.size {
    every j in 0..i { @fish[i].track != @fish[j].track }
  }

pub fn Survey.new(rig: Rig, sightings: [Sighting], tolerances: Tolerances) -> Survey {
  // Every sighting is either used or rejected.
  claim result.fish.sum(fish => fish.frames) + result.rejections.size == sightings.size

  tracks = sightings.group_by(sighting => sighting.track)
  proof sum_by_groups(sightings, sighting => sighting.track, tracks, _ => 1)
  var fish = List<Fish>(), rejections = List<Rejection>()
  for name, track in tracks {
    invariant every one in fish { not _rest.has(one.track) }

    invariant fish.sum(one => one.frames)
        + rejections.size
        + _rest.entry_list().sum(entry => entry.value.sum(_ => 1))
      == sightings.size

    poses = usable_poses(rig, track, tolerances, edit rejections)
    if not poses.is_empty() { fish.push(combine(name, poses)) }
  }

  Survey { fish, rejections }
}

// Returns a track's good poses in the order of their frames, and adds a reason for each other one.
fn usable_poses(
  rig: Rig,
  track: [Sighting],
  tolerances: Tolerances,
  edit rejections: List<Rejection>,
) -> List<Pose> {
  claim result.size + rejections.size == track.size + old rejections.size

  var poses = List<Pose>()
  for sighting in track.sorted_by(sighting => sighting.frame) {
    poses.push(measure.pose(rig, sighting, tolerances)) catch reason { rejections.push(reason) }
  }

  straight = without_short_poses(poses, tolerances)
  rejections.grow_by(poses.size - straight.size, :bent)
  straight
}

// Bending brings the nose and tail closer, so a pose that's much shorter than the rest of its track
// is bent. The yardstick is the upper median and not the longest, which one bad mark would set.
fn without_short_poses(poses: [Pose], tolerances: Tolerances) -> List<Pose> {
  if poses.is_empty() { return [] }
  typical_m = poses.sorted_by(pose => pose.length_m())[poses.size / 2].length_m()
  shortest_m = typical_m * (1.0 - F64(tolerances.shortfall_percent) / 100.0)
  poses.filter(pose => pose.length_m() >= shortest_m)
}

fn combine(track: Str, poses: [Pose]) -> Fish {
  require not poses.is_empty()
  claim result.track == track and result.frames == poses.size

  middle = poses[poses.size / 2]
  Fish {
    track,
    length_m: median(poses.map(pose => pose.length_m())),
    frames: poses.size,
    heading: (middle.nose - middle.tail) / middle.length_m(),
    travel_m: travel_m(poses),
    is_bend_checked: poses.size > 1 or middle.mid is not none,
  }
}

// On average a fish is in view for half a step before its first frame, and half after its last.
fn travel_m(poses: [Pose]) -> F64 {
  [first, .., last] = poses else return 0.0
  (last.nose - first.nose).length() * F64(poses.size) / F64(poses.size - 1)
}

pub fn median(lengths: [F64]) -> F64 {
  (sorted.quantiles(lengths, [0.5]) else panic("there's a length, and none is NaN"))[0]
}
