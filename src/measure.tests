import vectors { vec2, vec3 }
import ./fixtures { is_in_both_frames, pixels_of, plain_rig, side_on, sighting_of, unlike_rigs }

fn length_of(sighting: Sighting) -> F64 { pose(plain_rig, sighting, Tolerances {}).length_m() }

// A fish of 60 cm that's turned away from side-on by `yaw`, and climbs across the image at `roll`.
fn turned(yaw_degrees: F64, roll_degrees: F64) -> Sighting {
  (yaw, roll) = (yaw_degrees.to_radians(), roll_degrees.to_radians())
  half = vec3(yaw.cos() * roll.cos(), yaw.cos() * roll.sin(), yaw.sin()) * 0.3
  center = vec3(0.1, 0.0, 1.1)
  sighting_of(center + half, center - half)
}

test "a fish within the angle has its true length, whichever way it swims" {
  expect length_of(turned(each(0.0, 29.9, -29.9, 150.1, 180.0), each(0.0, 45.0, 90.0)))
    .is_near(0.6, 1e-9)
}

test "a fish beyond the angle is rejected, whichever way it swims" {
  expect length_of(turned(each(30.1, -30.1, 90.0, 149.9), each(0.0, 45.0, 90.0))) fails :angled
}

test "a bend is found whether it's across the image or toward the cameras" {
  direction = each(vec3(0.0, 1.0, 0.0), vec3(0.0, 0.0, 1.0), vec3(0.0, 0.6, -0.8))
  center = vec3(0.1, 0.0, 1.0)
  expect length_of(Sighting { ..side_on(0.5), mid: pixels_of(center + direction * 0.039) })
    .is_near(0.5, 1e-9)
  expect length_of(Sighting {
    ..side_on(0.5),
    mid: pixels_of(center + direction * 0.041),
  }) fails :bent
}

test "a fish that's cut off in either frame is rejected" {
  expect length_of(side_on(0.6, x: each(0.31, -0.11))) fails :out_of_frame
  expect length_of(Sighting { ..side_on(0.6), tail: none }) fails :out_of_frame
}

test "with unlike cameras, each mark has to be in its own camera's frame" {
  cameras = unlike_rigs[each(0..4)]
  inside = vec3(0.101, 0.001, 1.0)
  for x in -70..=70 by 2 {
    for y in -60..=60 by 2 {
      end = vec3(F64(x) / 100.0 + 0.0005, F64(y) / 100.0 + 0.0005, 1.0)
      for (nose, tail) in [(end, inside), (inside, end)] {
        seen = Sighting {
          ..side_on(0.6),
          nose: pixels_of(nose, cameras),
          tail: pixels_of(tail, cameras),
        }

        if is_in_both_frames(end, cameras) {
          expect pose(cameras, seen, Tolerances {})
            .length_m()
            .is_near((end - inside).length(), 1e-9)
        } else {
          expect pose(cameras, seen, Tolerances {}) fails :out_of_frame
        }
      }
    }
  }
}

test "a fish with an end outside the working distances is rejected" {
  (nose_z, tail_z) = each((0.49, 0.51), (1.49, 1.51))
  expect length_of(sighting_of(vec3(0.2, 0.0, nose_z), vec3(0.0, 0.0, tail_z))) fails :out_of_range
}

test "marks that can't be of one fish are rejected" {
  var nose = pixels_of(vec3(0.4, 0.0, 1.0))
  swapped = PixelPair { left: nose.right, right: nose.left }
  expect length_of(Sighting { ..side_on(0.6), nose: swapped }) fails :mismatched
  nose.right.y += 9.0
  expect length_of(Sighting { ..side_on(0.6), nose }).is_near(0.6, 0.001)
  nose.right.y += 2.0
  expect length_of(Sighting { ..side_on(0.6), nose }) fails :mismatched
  expect length_of(side_on(0.0)) fails :mismatched
}

test "a length that overflows is rejected" {
  vast = Rig { ..plain_rig, translation_m: [-1e154, 0.0, 0.0], far_m: 1e200 }
  expect pose(vast, side_on(0.6), Tolerances {}) fails :mismatched
}

test "the noise in depth is what the marks' miss would do if it were sideways" {
  depth_m = each(0.8, 1.4)
  exact = sighting_of(vec3(0.2, 0.0, depth_m), vec3(0.0, 0.0, depth_m))
  (some(nose), some(tail)) = (exact.nose, exact.tail) else panic("both are marked")
  [low_nose, low_tail, sideways] = [(nose, 0.0, 1.0), (tail, 0.0, 1.0), (nose, 1.0, 0.0)].map(
    ((marks, x, y)) => PixelPair { ..marks, right: marks.right + vec2(x, y) }
  ) else panic("there are three")

  moved_m = pose(plain_rig, Sighting { ..exact, nose: sideways }, Tolerances {}).nose.z - depth_m
  noisy = pose(plain_rig, Sighting { ..exact, nose: low_nose }, Tolerances {})
  expect (noisy.depth_noise_m.abs() / moved_m).is_near(1.0, 0.05)

  sagged = pose(plain_rig, Sighting { ..exact, nose: low_nose, tail: low_tail }, Tolerances {})
  expect sagged.depth_noise_m.abs() < 0.05 * moved_m
}
