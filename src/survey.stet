// Combines the sightings of each track into one measured fish.
import math
import sorted
import ./measure { Percent, Pose, Rejection, Tolerances, good_pose }
import ./rig { Rig, Vector }
import ./sightings { Sighting }

pub data Fish {
  track: Text,
  length_m: F64,
  frames: Size,     // how many sightings the length comes from
  heading: Vector,  // a unit vector from tail to nose
  travel_m: F64,    // from its first used frame to its last
  is_bend_checked: Bool,
  depth_noise_m: F64 = 0.0,  // the root mean square of its poses' own
  recording: Text? = none,   // which of a pooled survey's recordings it's from
}

// Settles a tie in the order of a survey's fish: by track, and then by recording if it's pooled.
pub fn Fish.tiebreak(self) -> (Str, Str) { (@track, @recording else "") }

// `rejections` has the reason for each sighting that wasn't used.
pub type Survey { pub readonly fish: List<Fish>, pub readonly rejections: List<Rejection> }
  // No fish counts twice. A track name means one fish only within its own recording.
  claim every i in 0..@fish.size {
    every j in 0..i {
      @fish[i].track != @fish[j].track or @fish[i].recording != @fish[j].recording
    }
  }

// The good poses that aren't much shorter than the upper median of them all.
spec fn full_length(good: [Pose], tolerances: Tolerances) -> [Pose] {
  if good.is_empty() { return [] }
  least_m = upper_median_m(good) * (1.0 - F64(tolerances.shortfall_percent) / 100.0)
  good.filter(pose => pose.length_m() >= least_m)
}

// The poses that a track's length may come from.
spec fn trusted(rig: Rig, track: [Sighting], tolerances: Tolerances) -> [Pose] {
  in_order = in_frame_order(track)
  full_length(in_order.filter_map(sighting => good_pose(rig, sighting, tolerances)), tolerances)
}

spec fn Fish.is_measured_from(self, poses: [Pose]) -> Bool {
  0 < poses.size
    and @frames == poses.size
    and identical(@length_m, median(poses.map(pose => pose.length_m())))
    and @is_bend_checked == (any pose in poses { pose.mid is not none })
}

pub fn Survey.new(rig: Rig, sightings: [Sighting], tolerances: Tolerances) -> Survey {
  // It's of one recording, so no track gives two fish.
  claim every fish in result.fish { fish.recording is none }

  // Every sighting is either used or rejected.
  claim result.fish.sum(fish => fish.frames) + result.rejections.size == sightings.size

  // A length comes from all of its track's trusted poses, and from nothing else. The fish counts as
  // checked for a bend just if one of those has a mid-body point.
  claim every fish in result.fish {
    fish.is_measured_from(
      trusted(rig, sightings.filter(seen => seen.track == fish.track), tolerances)
    )
  }

  // A track gives a fish if it has a good sighting, and never otherwise.
  claim every seen in sightings {
    if good_pose(rig, seen, tolerances) is not none {
      result.fish.any(fish => fish.track == seen.track)
    }
  }

  claim every fish in result.fish {
    sightings.any(seen => seen.track == fish.track and good_pose(rig, seen, tolerances) is not none)
  }

  tracks = sightings.group_by(sighting => sighting.track)
  proof sum_by_groups(sightings, sighting => sighting.track, tracks, _ => 1)
  var fish = List<Fish>(), rejections = List<Rejection>()
  for name, track in tracks {
    invariant every one in fish { not _rest.has(one.track) and one.recording is none }
    invariant every one in fish {
      one.is_measured_from(
        trusted(rig, sightings.filter(seen => seen.track == one.track), tolerances)
      )
    }

    invariant every seen in sightings {
      if good_pose(rig, seen, tolerances) is not none {
        _rest.has(seen.track) or fish.any(one => one.track == seen.track)
      }
    }

    invariant every one in fish {
      sightings.any(
        seen => seen.track == one.track and good_pose(rig, seen, tolerances) is not none
      )
    }

    invariant fish.sum(one => one.frames)
        + rejections.size
        + _rest.entry_list().sum(entry => entry.value.sum(_ => 1))
      == sightings.size

    poses = usable_poses(rig, track, tolerances, edit rejections)
    if not poses.is_empty() { fish.push(combine(name, poses)) }
  }

  Survey { fish, rejections }
}

// Joins the surveys of several recordings, which are given by name.
pub fn pool(recordings: Map<Text, Survey>) -> Survey {
  require every _, part in recordings { part.fish.all(fish => fish.recording is none) }

  // No fish is lost, even if another recording has a track of the same name.
  claim result.fish.size == recordings.values().sum(part => part.fish.size)

  var fish = List<Fish>(), rejections = List<Rejection>()
  for recording, part in recordings {
    invariant every one in fish { one.recording is some(name) and not _rest.has(name) }

    fish.append(part.fish.map(one => Fish { ..one, recording }))
    rejections.extend(part.rejections)
  }

  Survey { fish, rejections }
}

fn in_frame_order(track: [Sighting]) -> List<Sighting> {
  claim is_permutation(result, track)

  track.sorted_by(sighting => sighting.frame)
}

// Returns a track's good poses in the order of their frames, and adds a reason for each other one.
fn usable_poses(
  rig: Rig,
  track: [Sighting],
  tolerances: Tolerances,
  edit rejections: List<Rejection>,
) -> List<Pose> {
  claim result.size + rejections.size == track.size + old rejections.size
  claim identical(result, trusted(rig, track, tolerances))
  claim result.is_empty() == track.all(seen => good_pose(rig, seen, tolerances) is none)

  in_order = in_frame_order(track)
  var poses = List<Pose>()
  for at, sighting in in_order {
    invariant identical(poses, in_order[..at].filter_map(seen => good_pose(rig, seen, tolerances)))

    poses.push(measure.pose(rig, sighting, tolerances)) catch reason { rejections.push(reason) }
  }

  prove every pose in poses { 0.0 < pose.length_m() < F64.infinity() }
  prove poses.is_empty() == in_order.all(seen => good_pose(rig, seen, tolerances) is none)
  straight = without_short_poses(poses, tolerances)
  rejections.grow_by(poses.size - straight.size, :bent)
  straight
}

// Bending brings the nose and tail closer, so a pose that's much shorter than the rest of its track
// is bent. The yardstick is the upper median and not the longest, which one bad mark would set.
fn without_short_poses(poses: [Pose], tolerances: Tolerances) -> List<Pose> {
  claim identical(result, full_length(poses, tolerances))
  claim if every pose in poses { 0.0 < pose.length_m() < F64.infinity() } {
    result.is_empty() == poses.is_empty()
  }

  if poses.is_empty() { return [] }
  typical_m = upper_median_m(poses)
  shortest_m = typical_m * (1.0 - F64(tolerances.shortfall_percent) / 100.0)
  proof typical_is_long_enough(typical_m, tolerances.shortfall_percent)
  poses.filter(pose => pose.length_m() >= shortest_m)
}

fn upper_median_m(poses: [Pose]) -> F64 {
  require not poses.is_empty()
  claim any pose in poses { identical(pose.length_m(), result) }

  poses.sorted_by(pose => pose.length_m())[poses.size / 2].length_m()
}

proof fn typical_is_long_enough(length_m: F64, shortfall: Percent) {
  claim if 0.0 < length_m < F64.infinity() { length_m >= length_m * (1.0 - F64(shortfall) / 100.0) }
}

fn combine(track: Str, poses: [Pose]) -> Fish {
  require not poses.is_empty()
  claim result.track == track and result.recording is none and result.is_measured_from(poses)

  middle = poses[poses.size / 2]
  Fish {
    track,
    length_m: median(poses.map(pose => pose.length_m())),
    frames: poses.size,
    heading: (middle.nose - middle.tail) / middle.length_m(),
    travel_m: travel_m(poses),
    is_bend_checked: poses.any(pose => pose.mid is not none),
    depth_noise_m: (
      math.sum_of(poses, pose => pose.depth_noise_m.powi(2)) / F64(poses.size)
    ).sqrt(),
  }
}

fn travel_m(poses: [Pose]) -> F64 {
  [first, .., last] = poses else return 0.0
  (last.nose - first.nose).length()
}

pub fn median(lengths: [F64]) -> F64 {
  (sorted.quantiles(lengths, [0.5]) else panic("there's a length, and none is NaN"))[0]
}
