// A simple rig for the tests, whose pixels are worked out without the program's own geometry.
import vectors { vec2, vec3 }
import ./curve { Sample }
import ./rig { Camera, PixelPair, Rig, Vector }
import ./sightings { Sighting }

pub const plain_camera = Camera {
  width: 1200,
  height: 800,
  fx: 1000.0,
  fy: 1000.0,
  cx: 600.0,
  cy: 400.0,
}

// Two parallel cameras, 20 cm apart.
pub const plain_rig = Rig {
  left: plain_camera,
  right: plain_camera,
  translation_m: [-0.2, 0.0, 0.0],
  near_m: 0.5,
  far_m: 1.5,
}

pub const plain_rig_json = """
  \{
    "left": \{"width": 1200, "height": 800, "fx": 1000, "fy": 1000, "cx": 600, "cy": 400},
    "right": \{"width": 1200, "height": 800, "fx": 1000, "fy": 1000, "cx": 600, "cy": 400},
    "translation_m": [-0.2, 0, 0], "near_m": 0.5, "far_m": 1.5
  }
  """

pub fn pixels_of(point: Vector) -> PixelPair {
  y = 400.0 + 1000.0 * point.y / point.z
  PixelPair {
    left: vec2(600.0 + 1000.0 * point.x / point.z, y),
    right: vec2(600.0 + 1000.0 * (point.x - 0.2) / point.z, y),
  }
}

pub fn sighting_of(nose: Vector, tail: Vector, track: Str = "a", frame: Int = 1) -> Sighting {
  Sighting { track, frame, nose: pixels_of(nose), tail: pixels_of(tail), mid: none }
}

// A level fish a meter from the cameras, with its middle at `x`.
pub fn side_on(length_m: F64, track: Str = "a", frame: Int = 1, x: F64 = 0.1) -> Sighting {
  sighting_of(vec3(x + length_m / 2.0, 0.0, 1.0), vec3(x - length_m / 2.0, 0.0, 1.0), track, frame)
}

// Exactly 10 kg times the cube of the length in meters, hand-weighed from 50 to 80 cm.
pub const cube_law = curve.fit([
  Sample { length_cm: 50.0, weight_kg: 1.25 },
  Sample { length_cm: 60.0, weight_kg: 2.16 },
  Sample { length_cm: 80.0, weight_kg: 5.12 },
]) catch _ {
  panic("these fit")
}
