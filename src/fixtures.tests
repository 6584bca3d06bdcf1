// Rigs, fish and surveys for the tests. Their pixels are worked out without the program's own
// geometry.
import time { Date }
import vectors { vec2, vec3 }
import ./classes { Boundaries, Stock }
import ./curve { Sample }
import ./estimate { Standards }
import ./forecast { Forecast }
import ./history { History, SurveysByDate }
import ./measure { Tolerances }
import ./rig { Camera, Pixel, PixelPair, Rig, Vector }
import ./sea { Sea }
import ./sightings { Sighting }
import ./survey { Survey }

pub const plain_camera = Camera {
  width: 1200,
  height: 800,
  fx: 1000.0,
  fy: 1000.0,
  cx: 600.0,
  cy: 400.0,
}

// Two parallel cameras, 20 cm apart.
pub const plain_rig = Rig {
  left: plain_camera,
  right: plain_camera,
  translation_m: [-0.2, 0.0, 0.0],
  near_m: 0.5,
  far_m: 1.5,
}

// It differs from the plain camera in every figure. Its frame is narrower, and taller.
pub const tall_camera = Camera {
  width: 900,
  height: 1100,
  fx: 1150.0,
  fy: 1050.0,
  cx: 430.0,
  cy: 570.0,
}

// The two unlike cameras each way round, parallel or turned inward, and not quite in line.
pub const unlike_rigs = [
  Rig { ..plain_rig, right: tall_camera },
  Rig { ..plain_rig, left: tall_camera },
  Rig {
    ..plain_rig,
    right: tall_camera,
    rotation: [0.0, 0.15, 0.0],
    translation_m: [-0.2, 0.05, 0.03],
  },
  Rig {
    ..plain_rig,
    left: tall_camera,
    rotation: [0.0, 0.15, 0.0],
    translation_m: [-0.2, -0.05, -0.03],
  },
]

pub const plain_rig_json = """
  \{
    "left": \{"width": 1200, "height": 800, "fx": 1000, "fy": 1000, "cx": 600, "cy": 400},
    "right": \{"width": 1200, "height": 800, "fx": 1000, "fy": 1000, "cx": 600, "cy": 400},
    "translation_m": [-0.2, 0, 0], "near_m": 0.5, "far_m": 1.5
  }
  """

fn pixel_in(camera: Camera, x: F64, y: F64, z: F64) -> Pixel {
  stretch = 1.0 + camera.k1 * (x * x + y * y) / (z * z)
  vec2(camera.cx + camera.fx * x / z * stretch, camera.cy + camera.fy * y / z * stretch)
}

// The rig's only distortion may be k1, and it may only be turned about the vertical.
pub fn pixels_of(point: Vector, rig: Rig = plain_rig) -> PixelPair {
  (sin, cos) = (rig.rotation[1].sin(), rig.rotation[1].cos())
  PixelPair {
    left: pixel_in(rig.left, point.x, point.y, point.z),
    right: pixel_in(
      rig.right,
      cos * point.x + sin * point.z + rig.translation_m[0],
      point.y + rig.translation_m[1],
      cos * point.z - sin * point.x + rig.translation_m[2],
    ),
  }
}

fn is_on_sensor(camera: Camera, pixel: Pixel) -> Bool {
  min(pixel.x, pixel.y) >= 0.0 and pixel.x <= F64(camera.width) and pixel.y <= F64(camera.height)
}

pub fn is_in_both_frames(point: Vector, rig: Rig) -> Bool {
  pixels = pixels_of(point, rig)
  is_on_sensor(rig.left, pixels.left) and is_on_sensor(rig.right, pixels.right)
}

pub fn sighting_of(nose: Vector, tail: Vector, track: Str = "a", frame: Int = 1) -> Sighting {
  Sighting { track, frame, nose: pixels_of(nose), tail: pixels_of(tail), mid: none }
}

// A level fish a meter from the cameras, with its middle at `x`.
pub fn side_on(length_m: F64, track: Str = "a", frame: Int = 1, x: F64 = 0.1) -> Sighting {
  sighting_of(vec3(x + length_m / 2.0, 0.0, 1.0), vec3(x - length_m / 2.0, 0.0, 1.0), track, frame)
}

// Exactly 10 kg times the cube of the length in meters, hand-weighed from 50 to 80 cm.
pub const cube_law = curve.fit([
  Sample { length_cm: 50.0, weight_kg: 1.25 },
  Sample { length_cm: 60.0, weight_kg: 2.16 },
  Sample { length_cm: 80.0, weight_kg: 5.12 },
]) catch _ {
  panic("these fit")
}

pub const steady = Sea { monthly: List.filled(12, 10.0) }

pub const seasons = Sea {
  monthly: [6.0, 5.0, 5.5, 6.0, 9.0, 12.0, 14.0, 15.0, 13.0, 11.0, 9.0, 7.0],
}

pub fn day(text: Str) -> Date { Date.parse(text) else panic("it's a date") }

// Each row is a recording: its date, how many fish it has, and their length. A survey needs ten.
pub fn history_of(rows: [(Str, Size, F64)]) -> History {
  var measured = SurveysByDate()
  for at, (date, count, length_m) in rows {
    seen = List.filled_by(count, n => side_on(length_m, "{n}"))
    measured.get_or_insert(day(date), Map()).put("{at}", Survey(plain_rig, seen, Tolerances {}))
  }

  History(plain_rig, measured, cube_law, 1000, Boundaries { kg: [] }, Standards { min_fish: 10 })
}

pub const three_and_four = Boundaries { kg: [3, 4] }

// The rows are those of `history_of`.
pub fn forecast_of(
  rows: [(Str, Size, F64)],
  date: Str,
  sea: Sea = steady,
  stock: Stock = 1000,
) -> Forecast {
  Forecast(history_of(rows).used(), day(date), sea, stock, three_and_four)
}

// Under the cube law, a line through the cube roots is a line through the lengths.
pub const four_weeks: List<(Str, Size, F64)> = [("2027-01-04", 10, 0.5), ("2027-02-01", 10, 0.6)]
