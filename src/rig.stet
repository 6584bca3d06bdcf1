// Two calibrated cameras, and the geometry that turns a pair of pixels into a point in the water.
//
// The conventions are OpenCV's. Points are in meters from the left camera, with x to its right,
// y down and z straight ahead.
import json { Json }
import vectors { Vec2, Vec3, vec2, vec3 }
import extra/space { Quat }

pub type Pixel = Vec2<F64>
pub type Vector = Vec3<F64>
pub type Finite = F64 where it.is_finite(), "must be a finite number"
pub type Positive = F64 where it > 0.0 and it.is_finite(), "must be above 0"
pub type ScaleError = F64 where 0.0 <= it <= 100.0, "must be from 0 to 100"
pub type PixelCount = Int where it >= 1

// A pinhole camera, with radial (k) and tangential (p) lens distortion.
pub data Camera {
  width: PixelCount,
  height: PixelCount,
  fx: Positive,
  fy: Positive,
  cx: Finite,
  cy: Finite,
  k1: Finite = 0.0,
  k2: Finite = 0.0,
  k3: Finite = 0.0,
  p1: Finite = 0.0,
  p2: Finite = 0.0,
}

pub data Rig {
  left: Camera,
  right: Camera,
  // The right camera sees a point p at R p + T. `rotation` is R as a rotation vector, in radians.
  rotation: [Finite; 3] = [0.0, 0.0, 0.0],
  translation_m: [Finite; 3],
  // The distances ahead of the left camera between which fish are reliably spotted.
  near_m: Positive,
  far_m: Positive,
  // The calibration's 95% margin: by how much it may stretch or shrink every length alike.
  scale_error_percent: ScaleError = 0.0,
}
  where near_m < far_m, "near_m must be less than far_m",
    translation_m.any(part => part != 0.0), "the two cameras can't be in the same place"

pub Rig is Json

// One spot on a fish, as each camera saw it.
pub data PixelPair { left: Pixel, right: Pixel }

// `mismatch_px` is how far the point appears from where it was marked, in the worse camera.
pub data Triangulated { point: Vector, mismatch_px: F64 }

pub fn parse(text: Str) -> Rig { json.decode_strict<Rig>(text) }

pub fn Camera.has_in_frame(self, pixel: Pixel) -> Bool {
  0.0 <= pixel.x <= F64(@width) and 0.0 <= pixel.y <= F64(@height)
}

// The lens moves a point p on the plane z = 1 to `p * scale + shift`. Returns (scale, shift).
fn Camera.distortion(self, p: Vec2<F64>) -> (F64, Vec2<F64>) {
  r2 = p.length_squared()
  shift_x = 2.0 * @p1 * p.x * p.y + @p2 * (r2 + 2.0 * p.x * p.x)
  shift_y = 2.0 * @p2 * p.x * p.y + @p1 * (r2 + 2.0 * p.y * p.y)
  (1.0 + r2 * (@k1 + r2 * (@k2 + r2 * @k3)), vec2(shift_x, shift_y))
}

// Takes a point in this camera's own axes. Returns none unless it's in front of the camera.
fn Camera.project(self, point: Vector) -> Pixel? {
  if not (point.z > 0.0) { return none }
  ideal = point.xy() / point.z
  (scale, shift) = @distortion(ideal)
  seen = ideal * scale + shift
  vec2(@fx * seen.x + @cx, @fy * seen.y + @cy)
}

// Returns the direction in which a pixel looks, in this camera's own axes and with z = 1.
// Distortion has no inverse in closed form, so this iterates. It returns none if that doesn't
// settle, as in the corners of a wide lens, where the calibration's polynomial folds back.
pub fn Camera.ray(self, pixel: Pixel) -> Vector? {
  seen = vec2((pixel.x - @cx) / @fx, (pixel.y - @cy) / @fy)
  var ideal = copy seen
  for _ in 0..100 {
    (scale, shift) = @distortion(ideal)
    if not (scale > 0.0) { return none }
    previous = replace(edit ideal, (seen - shift) / scale)
    if (ideal - previous).max_abs_component() < 1e-10 { return Vec3.of(ideal, 1.0) }
  }

  none
}

fn to_vector(parts: [Finite; 3]) -> Vector { vec3<F64>(parts[0], parts[1], parts[2]) }

fn Rig.turn(self) -> Quat<F64> { Quat.from_rotation_vector(to_vector(@rotation)) }

fn Rig.point_to_right(self, point: Vector) -> Vector {
  @turn().rotate(point) + to_vector(@translation_m)
}

pub fn Rig.direction_from_right(self, direction: Vector) -> Vector {
  @turn().inverse().rotate(direction)
}

pub fn Rig.right_position(self) -> Vector {
  @direction_from_right(to_vector(@translation_m) * -1.0)
}

// Finds the point midway between the two lines of sight, where they pass closest. Returns none if
// they're parallel, or meet behind a camera.
pub fn Rig.triangulate(self, pixels: PixelPair) -> Triangulated? {
  left_ray = try @left.ray(pixels.left)
  right_ray = @direction_from_right(try @right.ray(pixels.right))
  baseline = @right_position()
  normal = left_ray.cross(right_ray)
  on_left = left_ray * (baseline.cross(right_ray).dot(normal) / normal.length_squared())
  on_right = baseline + right_ray * (baseline.cross(left_ray).dot(normal) / normal.length_squared())
  point = on_left.mix(on_right, 0.5)
  if not point.is_finite() { return none }

  left_error = (try @left.project(point)) - pixels.left
  right_error = (try @right.project(@point_to_right(point))) - pixels.right
  Triangulated { point, mismatch_px: max(left_error.length(), right_error.length()) }
}
