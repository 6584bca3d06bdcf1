import vectors { vec3 }
import ./fixtures { cube_law, plain_rig, side_on, sighting_of }
import ./measure { Tolerances }

test "a giant is a salmon and a fish that's too small isn't, but both are outside the range" {
  giant = sighting_of(vec3(0.75, 0.0, 1.45), vec3(-0.55, 0.0, 1.45), "giant")
  seen = [side_on(0.2, "lump"), side_on(0.3, "runt"), side_on(0.6, "usual"), giant]
  counted = Census(Survey(plain_rig, seen, Tolerances {}), cube_law)
  expect counted.salmon.map(fish => fish.track) == ["runt", "usual", "giant"]
  expect counted.giants().map(fish => fish.track) == ["giant"]
  expect (counted.too_small, counted.outside) == (1, 3)
}

test "a fish is too small by whole millimeters, its own and the shortest hand-weighed one's" {
  (shortest_m, too_small_m, salmon_m) =
    each((0.55, 0.2744, 0.2746), (0.5504, 0.2744, 0.2746), (0.5506, 0.2754, 0.2756))
  curve = Curve { ..cube_law, shortest_m }
  expect curve.is_too_small(too_small_m) and not curve.is_too_small(salmon_m)
}
