import random
import ./fixtures { pixels_of, plain_camera, plain_rig, plain_rig_json, tall_camera }

const lens = Camera { ..plain_camera, k1: 0.2, k2: -0.04, k3: 0.01, p1: 0.002, p2: -0.003 }
const other_lens = Camera { ..tall_camera, k1: -0.1, k2: 0.03, k3: -0.005, p1: -0.001, p2: 0.004 }

test "a disparity of 200 pixels is a meter away" {
  pixels = PixelPair { left: vec2(700.0, 450.0), right: vec2(500.0, 450.0) }
  found = plain_rig.triangulate(pixels) else panic("the rays meet")
  expect (found.point - vec3(0.1, 0.05, 1.0)).length() < 1e-12
  expect found.mismatch_px < 1e-9
}

test "rays that are parallel or meet behind the cameras give no point" {
  right = vec2(each(700.0, 900.0), 400.0)
  expect plain_rig.triangulate(PixelPair { left: vec2(700.0, 400.0), right }) is none
}

test "marks 20 rows apart are each about 10 pixels from the point" {
  var pixels = pixels_of(vec3(0.1, 0.0, 1.0))
  pixels.right.y += 20.0
  expect plain_rig.triangulate(pixels) is some(found) and found.mismatch_px.is_near(10.0, 0.1)
}

// The lines of sight pass 2 cm apart, a meter away, so the point is 1 cm from each.
test "the mismatch is that of the camera with the finer pixels, on either side" {
  fine = Camera { ..plain_camera, fy: 2000.0 }
  cameras = each(Rig { ..plain_rig, left: fine }, Rig { ..plain_rig, right: fine })
  pixels = PixelPair {
    left: pixels_of(vec3(0.1, 0.01, 1.0), cameras).left,
    right: pixels_of(vec3(0.1, -0.01, 1.0), cameras).right,
  }

  expect cameras.triangulate(pixels) is some(found) and found.mismatch_px.is_near(20.0, 0.2)
}

test "distortion follows OpenCV's formula, worked by hand" {
  pixel = lens.project(vec3(0.8, 0.6, 2.0)) else panic("it's in front")
  expect (pixel - vec2(1017.8325, 714.436875)).length() < 1e-9
}

test "a point is found again through distorting lenses that are turned inward" (seed: u32) {
  var rng = random.new(seed)
  point = vec3(rng.float() - 0.4, rng.float() * 0.6 - 0.3, 1.0 + rng.float())
  (sin, cos) = (F64.sin(0.1), F64.cos(0.1))
  from_right =
    vec3(cos * point.x + sin * point.z - 0.2, point.y + 0.01, cos * point.z - sin * point.x + 0.02)
  turned = Rig {
    ..plain_rig,
    left: lens,
    right: each(lens, other_lens),
    rotation: [0.0, 0.1, 0.0],
    translation_m: [-0.2, 0.01, 0.02],
  }

  left = lens.project(point) else panic("it's in front")
  right = turned.right.project(from_right) else panic("it's in front")
  found = turned.triangulate(PixelPair { left, right }) else panic("the rays meet")
  expect (found.point - point).length() < 1e-8
  expect found.mismatch_px < 1e-6
}

test "a rig file is read" { expect parse(plain_rig_json) == plain_rig }

test "an impossible or misspelled calibration is refused" {
  (good, bad) = each(
    (`"fx": 1000`, `"fx": 0`),
    (`"width": 1200`, `"width": 0`),
    (`"cx": 600`, `"cx": 1e999`),
    (`"cx": 600`, `"cx": 600, "kl": 0.1`),
    ("-0.2", "0"),
    (`"far_m": 1.5`, `"far_m": 0.5`),
  )
  expect parse(plain_rig_json.replace(good, bad)) fails json.Error { .. }
}

test "a pixel that the lens model can't reach has no ray" {
  wide = Camera { ..plain_camera, k1: -0.5 }
  expect wide.ray(vec2(0.0, 0.0)) is none
  expect wide.ray(vec2(200.0, 400.0)) is not none
}

// Draws a lens from strong barrel to strong pincushion, or a mixture. Each term may be left out.
fn any_lens(edit rng: random.Rng) -> Camera {
  var terms = List<F64>()
  for reach in [1.0, 2.0, 5.0, 0.01, 0.01] {
    terms.push(reach * (2.0 * rng.float() - 1.0) * [0.0, 0.1, 1.0, 1.0][rng.below(4)])
  }

  Camera { ..tall_camera, k1: terms[0], k2: terms[1], k3: terms[2], p1: terms[3], p2: terms[4] }
}

fn Camera.pixel_of(self, ideal: Vec2<F64>) -> Pixel {
  @project(Vec3.of(ideal, 1.0)) else panic("it's in front")
}

// Walks out from the center to 56 degrees, or until the lens folds the picture back. `stretch` is
// how far a tiny step moves the pixel, against how far it would with no lens.
test "every direction is found again from its pixel, unless it's squeezed to under 15%" (
  seed: u32,
) {
  var rng = random.new(seed)
  for _ in 0..20 {
    camera = any_lens(edit rng)
    bearing = 6.3 * rng.float()
    outward = vec2(bearing.cos(), bearing.sin())
    for count in 0..150 {
      ideal = outward * (F64(count) / 100.0)
      pixel = camera.pixel_of(ideal)
      moved = camera.pixel_of(ideal + outward * 1e-6) - pixel
      stretch = moved.over(vec2(camera.fx, camera.fy)).dot(outward) / 1e-6
      if stretch < 0.1 { break }
      if camera.ray(pixel) is some(ray) {
        expect stretch > 0.149 and (ray - Vec3.of(ideal, 1.0)).length() < 1e-8
      } else {
        expect stretch < 0.17  // With p1 and p2, it may be squeezed a little more at a slant.
      }
    }
  }
}

test "a ray always leads back to its pixel, whatever the lens" (seed: u32) {
  var rng = random.new(seed)
  for _ in 0..100 {
    camera = any_lens(edit rng)
    pixel = vec2(3000.0 * rng.float() - 1000.0, 3000.0 * rng.float() - 1000.0)
    if camera.ray(pixel) is some(ray) { expect (camera.pixel_of(ray.xy()) - pixel).length() < 1e-5 }
  }
}
