// Two calibrated cameras, and the geometry that turns a pair of pixels into a point in the water.
//
// The conventions are OpenCV's. Points are in meters from the left camera, with x to its right,
// y down and z straight ahead.
import json { Json }
import vectors { Vec2, Vec3, vec2, vec3 }
import extra/space { Quat }

pub type Pixel = Vec2<F64>
pub type Vector = Vec3<F64>
pub type Finite = F64 where it.is_finite(), "must be a finite number"
pub type Positive = F64 where it > 0.0 and it.is_finite(), "must be above 0"
pub type ScaleError = F64 where 0.0 <= it <= 100.0, "must be from 0 to 100"
pub type PixelCount = Int where it >= 1

// Where a lens squeezes the picture more than this, a pixel's error in a mark would spoil a length.
const least_stretch = 0.15

// A pinhole camera, with radial (k) and tangential (p) lens distortion.
pub data Camera {
  width: PixelCount,
  height: PixelCount,
  fx: Positive,
  fy: Positive,
  cx: Finite,
  cy: Finite,
  k1: Finite = 0.0,
  k2: Finite = 0.0,
  k3: Finite = 0.0,
  p1: Finite = 0.0,
  p2: Finite = 0.0,
}

pub data Rig {
  left: Camera,
  right: Camera,
  // The right camera sees a point p at R p + T. `rotation` is R as a rotation vector, in radians.
  rotation: [Finite; 3] = [0.0, 0.0, 0.0],
  translation_m: [Finite; 3],
  // The distances ahead of the left camera between which fish are reliably spotted.
  near_m: Positive,
  far_m: Positive,
  // The calibration's 95% margin: by how much it may stretch or shrink every length alike.
  scale_error_percent: ScaleError = 0.0,
}
  where near_m < far_m, "near_m must be less than far_m",
    translation_m.any(part => part != 0.0), "the two cameras can't be in the same place"

pub Rig is Json

// One spot on a fish, as each camera saw it.
pub data PixelPair { left: Pixel, right: Pixel }

// `mismatch_px` is how far the point appears from where it was marked, in the worse camera.
//
// Noise across the plane of the two lines of sight makes them miss each other. Noise along it can't
// be seen, and moves the point nearer or further. `depth_slip_m` is how far it would move the point
// if it were as large as the miss. Its sign says which line passes above the other.
pub data Triangulated { point: Vector, mismatch_px: F64, depth_slip_m: F64 }

pub fn parse(text: Str) -> Rig { json.decode_strict<Rig>(text) }

pub fn Camera.has_in_frame(self, pixel: Pixel) -> Bool {
  0.0 <= pixel.x <= F64(@width) and 0.0 <= pixel.y <= F64(@height)
}

fn Camera.radial_scale(self, r2: F64) -> F64 { 1.0 + r2 * (@k1 + r2 * (@k2 + r2 * @k3)) }

// Where the lens moves a point on the plane z = 1.
fn Camera.distort(self, p: Vec2<F64>) -> Vec2<F64> {
  r2 = p.length_squared()
  shift_x = 2.0 * @p1 * p.x * p.y + @p2 * (r2 + 2.0 * p.x * p.x)
  shift_y = 2.0 * @p2 * p.x * p.y + @p1 * (r2 + 2.0 * p.y * p.y)
  p * @radial_scale(r2) + vec2(shift_x, shift_y)
}

// The derivatives of `distort`, by x and by y.
fn Camera.slopes(self, p: Vec2<F64>) -> (Vec2<F64>, Vec2<F64>) {
  r2 = p.length_squared()
  scale = @radial_scale(r2)
  growth = 2.0 * @k1 + r2 * (4.0 * @k2 + r2 * 6.0 * @k3)
  xx = scale + growth * p.x * p.x + 2.0 * @p1 * p.y + 6.0 * @p2 * p.x
  yy = scale + growth * p.y * p.y + 6.0 * @p1 * p.y + 2.0 * @p2 * p.x
  xy = growth * p.x * p.y + 2.0 * @p1 * p.x + 2.0 * @p2 * p.y
  (vec2(xx, xy), vec2(xy, yy))
}

// Whether the slopes stretch every direction by more than `least`.
fn stretches_over(least: F64, by_x: Vec2<F64>, by_y: Vec2<F64>) -> Bool {
  by_x.x > least and (by_x.x - least) * (by_y.y - least) > by_x.y * by_y.x
}

// Takes a point in this camera's own axes. Returns none unless it's in front of the camera.
fn Camera.project(self, point: Vector) -> Pixel? {
  if not (point.z > 0.0) { return none }
  seen = @distort(point.xy() / point.z)
  vec2(@fx * seen.x + @cx, @fy * seen.y + @cy)
}

// Returns the direction in which a pixel looks, in this camera's own axes and with z = 1, or none
// where the calibration's polynomial has folded back or nearly so, as in a wide lens's corners.
// Distortion has no inverse in closed form, so this uses Newton's method. It walks out from the
// center in short steps, since a long one could leap a fold and find a false direction beyond it.
pub fn Camera.ray(self, pixel: Pixel) -> Vector? {
  seen = vec2((pixel.x - @cx) / @fx, (pixel.y - @cy) / @fy)
  var ideal = vec2(0.0, 0.0)
  for _ in 0..100 {
    (by_x, by_y) = @slopes(ideal)
    if not stretches_over(0.0, by_x, by_y) { return none }
    miss = seen - @distort(ideal)
    step = vec2(miss.cross(by_y), by_x.cross(miss)) / by_x.cross(by_y)
    if step.length() < 1e-10 {
      if not stretches_over(least_stretch, by_x, by_y) { return none }
      return Vec3.of(ideal + step, 1.0)
    }

    longest_step = 0.1 * (1.0 + ideal.length())
    ideal += step * min(1.0, longest_step / step.length())
  }

  none
}

fn to_vector(parts: [Finite; 3]) -> Vector { vec3<F64>(parts[0], parts[1], parts[2]) }

fn Rig.turn(self) -> Quat<F64> { Quat.from_rotation_vector(to_vector(@rotation)) }

fn Rig.point_to_right(self, point: Vector) -> Vector {
  @turn().rotate(point) + to_vector(@translation_m)
}

pub fn Rig.direction_from_right(self, direction: Vector) -> Vector {
  @turn().inverse().rotate(direction)
}

pub fn Rig.right_position(self) -> Vector {
  @direction_from_right(to_vector(@translation_m) * -1.0)
}

// Finds the point midway between the two lines of sight, where they pass closest. Returns none if
// they're parallel, or meet behind a camera.
pub fn Rig.triangulate(self, pixels: PixelPair) -> Triangulated? {
  left_ray = try @left.ray(pixels.left)
  right_ray = @direction_from_right(try @right.ray(pixels.right))
  baseline = @right_position()
  normal = left_ray.cross(right_ray)
  on_left = left_ray * (baseline.cross(right_ray).dot(normal) / normal.length_squared())
  on_right = baseline + right_ray * (baseline.cross(left_ray).dot(normal) / normal.length_squared())
  point = on_left.mix(on_right, 0.5)
  if not point.is_finite() { return none }

  left_error = (try @left.project(point)) - pixels.left
  right_error = (try @right.project(@point_to_right(point))) - pixels.right
  miss_m = baseline.dot(normal) / normal.length()
  sine_between = normal.length() / (left_ray.length() * right_ray.length())
  Triangulated {
    point,
    mismatch_px: max(left_error.length(), right_error.length()),
    depth_slip_m: miss_m / sine_between,
  }
}
