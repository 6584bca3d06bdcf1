// The body of water that both cameras see, and how much room it leaves for a fish.
import math
import random
import vectors { vec2, vec3 }
import ./rig { Camera, Pixel, Rig, Vector }

// Enough to put a chance of fitting within about half a percentage point.
const trial_places = 20_000

// A flat side of the view. `normal` points inward.
data Wall { normal: Vector, through: Vector }

// A frame's edges on the plane z = 1. A lens curves them, so each is put at its average position.
data Frame { left: F64, right: F64, top: F64, bottom: F64 }

// Returns the ray of a pixel on the frame's edge, or of the nearest one further in that has a ray.
fn outermost_ray(camera: Camera, edge: Pixel) -> Vector {
  center = vec2<F64>(camera.cx, camera.cy)
  for percent in 0..100 {
    if camera.ray(edge.mix(center, F64(percent) / 100.0)) is some(ray) { return ray }
  }

  vec3(0.0, 0.0, 1.0)  // This is the center's own ray.
}

fn average_ray(camera: Camera, from: Pixel, to: Pixel) -> Vector {
  rays = List.filled_by(16, step => outermost_ray(camera, from.mix(to, (F64(step) + 0.5) / 16.0)))
  vec3(math.sum_of(rays, ray => ray.x) / 16.0, math.sum_of(rays, ray => ray.y) / 16.0, 1.0)
}

fn Frame.new(camera: Camera) -> Frame {
  (width, height) = (F64(camera.width), F64(camera.height))
  Frame {
    left: average_ray(camera, vec2(0.0, 0.0), vec2(0.0, height)).x,
    right: average_ray(camera, vec2(width, 0.0), vec2(width, height)).x,
    top: average_ray(camera, vec2(0.0, 0.0), vec2(width, 0.0)).y,
    bottom: average_ray(camera, vec2(0.0, height), vec2(width, height)).y,
  }
}

fn Frame.normals(self) -> [Vector; 4] {
  [vec3(1.0, 0.0, -@left), vec3(-1.0, 0.0, @right), vec3(0.0, 1.0, -@top), vec3(0.0, -1.0, @bottom)]
}

fn walls_of(rig: Rig) -> List<Wall> {
  ahead = vec3(0.0, 0.0, 1.0)
  var walls: List<Wall> = [
    Wall { normal: ahead, through: ahead * rig.near_m },
    Wall { normal: ahead * -1.0, through: ahead * rig.far_m },
  ]
  for normal in Frame(rig.left).normals() {
    walls.push(Wall { normal, through: vec3(0.0, 0.0, 0.0) })
  }

  for normal in Frame(rig.right).normals() {
    walls.push(Wall { normal: rig.direction_from_right(normal), through: rig.right_position() })
  }

  walls
}

fn Wall.clearance(self, place: Vector) -> F64 { @normal.dot(place - @through) }

fn distance_to_wall(walls: [Wall], place: Vector, heading: Vector) -> F64 {
  var nearest = F64.infinity()
  for wall in walls {
    approach = -wall.normal.dot(heading)
    if approach > 0.0 { nearest = min(nearest, wall.clearance(place) / approach) }
  }

  nearest
}

fn between(edit rng: random.Rng, low: F64, high: F64) -> F64 { low + (high - low) * rng.float() }

// Picks places evenly through the view, and measures the view from wall to wall through each, along
// one of the `headings`. The seed is fixed, so that the same input always gives the same report.
pub fn sample_spans_m(rig: Rig, headings: [Vector]) -> List<F64> {
  require not headings.is_empty()

  walls = walls_of(rig)
  frame = Frame(rig.left)
  var rng = random.new(1), spans = List<F64>()
  for trial in 0..trial_places {
    ray = vec3(
      between(edit rng, frame.left, frame.right),
      between(edit rng, frame.top, frame.bottom),
      1.0,
    )
    place = ray * between(edit rng, rig.near_m.powi(3), rig.far_m.powi(3)).cbrt()
    if not walls.all(wall => wall.clearance(place) > 0.0) { continue }
    heading = headings[trial * headings.size / trial_places]
    spans.push(
      distance_to_wall(walls, place, heading) + distance_to_wall(walls, place, heading * -1.0)
    )
  }

  spans
}
