// Turns one sighting into the pose of a fish, or says why it can't be trusted for a length.
import ./rig { Camera, Pixel, PixelPair, Positive, Rig, Triangulated, Vector }
import ./sightings { Sighting }

pub table Rejection | description: Str {
  out_of_frame      | "not wholly in both frames"
  mismatched        | "the cameras disagree"
  out_of_range      | "too near or too far"
  angled            | "badly angled"
  bent              | "bent"
}

pub type Degrees = F64 where 0.0 <= it <= 90.0, "must be from 0 to 90"
pub type Percent = Int where 0 <= it <= 100

pub data Tolerances {
  mismatch_px: Positive = 5.0,
  angle_degrees: Degrees = 30.0,
  // How far the mid-body point may be from the line between nose and tail, in percent of the
  // length. An arc that bulges by 8% measures about 1.7% short.
  bend_percent: Percent = 8,
  // How much shorter than the rest of its track a sighting may be.
  shortfall_percent: Percent = 5,
}

// `depth_noise_m` is a sample of the error in how much further away the nose is than the tail.
pub data Pose { nose: Vector, tail: Vector, mid: Vector?, depth_noise_m: F64 }

// A slip that both ends share, as from a camera that has sagged, isn't noise, and cancels out.
fn Pose.new(nose: Triangulated, tail: Triangulated, mid: Vector?) -> Pose {
  claim identical(result.nose, nose.point) and identical(result.tail, tail.point)
  claim identical(result.mid, mid)

  depth_noise_m = nose.depth_slip_m - tail.depth_slip_m
  Pose { nose: nose.point, tail: tail.point, mid, depth_noise_m }
}

pub fn Pose.length_m(self) -> F64 { (@nose - @tail).length() }

// The angle between the fish and the left camera's image plane: 0 is side-on, and 90 is head-on.
fn Pose.angle_degrees(self) -> F64 {
  body = @nose - @tail
  body.z.abs().atan2(body.xy().length()).to_degrees()
}

fn Pose.bend_percent(self) -> F64? {
  body = @nose - @tail
  100.0 * ((try @mid) - @tail).cross(body).length() / body.length_squared()
}

fn locate(rig: Rig, marked: PixelPair?, tolerances: Tolerances) -> Triangulated {
  pixels = marked else fail Rejection.out_of_frame
  if not (rig.left.has_in_frame(pixels.left) and rig.right.has_in_frame(pixels.right)) {
    fail Rejection.out_of_frame
  }

  found = rig.triangulate(pixels) else fail Rejection.mismatched
  if not (found.mismatch_px <= tolerances.mismatch_px) { fail Rejection.mismatched }
  found
}

// The rules for a sighting, as the claims use them. They take triangulation as given.

spec fn is_in_frame(camera: Camera, pixel: Pixel) -> Bool {
  0.0 <= pixel.x <= F64(camera.width) and 0.0 <= pixel.y <= F64(camera.height)
}

// Where a mark is, if it's in both frames and the cameras agree on it.
spec fn agreed_point(rig: Rig, marked: PixelPair?, tolerances: Tolerances) -> Triangulated? {
  pixels = try marked
  found = try rig.triangulate(pixels)
  is_seen = is_in_frame(rig.left, pixels.left) and is_in_frame(rig.right, pixels.right)
  if is_seen and found.mismatch_px <= tolerances.mismatch_px { found } else { none }
}

spec fn is_measurable(rig: Rig, nose: Vector, tail: Vector) -> Bool {
  0.0 < (nose - tail).length() < F64.infinity()
    and rig.near_m <= nose.z <= rig.far_m
    and rig.near_m <= tail.z <= rig.far_m
}

spec fn is_side_on(body: Vector, tolerances: Tolerances) -> Bool {
  body.z.abs().atan2(body.xy().length()).to_degrees() <= tolerances.angle_degrees
}

spec fn is_straight(body: Vector, to_mid: Vector, tolerances: Tolerances) -> Bool {
  100.0 * to_mid.cross(body).length() / body.length_squared() <= F64(tolerances.bend_percent)
}

// The pose of a sighting that's well marked, in range, side-on and straight, and none for any
// other.
pub spec fn good_pose(rig: Rig, sighting: Sighting, tolerances: Tolerances) -> Pose? {
  nose = try agreed_point(rig, sighting.nose, tolerances)
  tail = try agreed_point(rig, sighting.tail, tolerances)
  body = nose.point - tail.point
  if not (is_measurable(rig, nose.point, tail.point) and is_side_on(body, tolerances)) {
    return none
  }

  if sighting.mid is none { return Pose(nose, tail, none) }
  mid = (try agreed_point(rig, sighting.mid, tolerances)).point
  if is_straight(body, mid - tail.point, tolerances) { Pose(nose, tail, mid) } else { none }
}

// Fails with the first Rejection that applies. Each test is written so that a NaN fails it.
pub fn pose(rig: Rig, sighting: Sighting, tolerances: Tolerances) -> Pose {
  // Every good sighting gives its pose, and no other gives any.
  claim match good_pose(rig, sighting, tolerances) {
    some(good) => succeeds and identical(result, good)
    none => fails
  }

  found = Pose(
    locate(rig, sighting.nose, tolerances),
    locate(rig, sighting.tail, tolerances),
    sighting.mid.map(pixels => locate(rig, pixels, tolerances).point),
  )

  if not (0.0 < found.length_m() < F64.infinity()) { fail Rejection.mismatched }
  if not [found.nose, found.tail].all(end => rig.near_m <= end.z <= rig.far_m) {
    fail Rejection.out_of_range
  }

  if not (found.angle_degrees() <= tolerances.angle_degrees) { fail Rejection.angled }
  if found.bend_percent() is some(bend) and not (bend <= F64(tolerances.bend_percent)) {
    fail Rejection.bent
  }

  found
}
