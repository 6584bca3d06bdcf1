import vectors { vec3 }
import ./curve { Curve }
import ./fixtures { cube_law, plain_rig, side_on, sighting_of }
import ./measure { Tolerances }
import ./sightings { Sighting }
import ./survey { Survey }

fn shoal(count: Size, length_m: F64) -> List<Sighting> {
  List.filled_by(count, n => side_on(length_m, "{length_m} {n}"))
}

fn estimate_of(
  seen: [Sighting],
  standards: Standards = Standards {},
  stock: Stock = 50_000,
) -> Estimate {
  survey = Survey(plain_rig, seen, Tolerances {})
  Estimate(plain_rig, Census(survey, cube_law), stock, Boundaries { kg: [2, 3] }, standards)
}

test "a pen of identical fish weighs their number times one's weight" {
  found = estimate_of(shoal(100, 0.6))
  expect found.mean == Figure { low: 2.16, best: 2.16, high: 2.16 }
  expect found.biomass == Figure { low: 108_000, best: 108_000, high: 108_000 }
  expect found.classes.map(class => class.count) == [0, 50_000, 0]
}

// By hand, the rig has room 0.4817 for a fish of 1.25 kg and 0.2726 for one of 5.12 kg, so the
// large ones are 63.9% of this pen.
test "the mean, the biomass and the classes all make up for the large fish that didn't fit" {
  found = estimate_of(shoal(50, 0.5) + shoal(50, 0.8), stock: 1000)
  expect found.uncorrected_mean_kg.is_near(3.185, 1e-9)
  expect (found.mean.best.units - 3722).abs() <= 12
  expect (found.biomass.best.units - 3_722_000).abs() <= 12_000
  expect (found.classes[2].count - 639).abs() <= 3
}

test "too few fish give no biomass, however many frames they're in" {
  expect estimate_of(shoal(each(0, 1, 99), 0.6)) fails :too_few_fish(0)
  expect estimate_of(List.filled_by(500, frame => side_on(0.6, "a", frame))) fails :too_few_fish(0)
  expect estimate_of(shoal(99, 0.6) + [side_on(0.6, "cut off", x: 0.5)]) fails :too_few_fish(0)
}

test "a tenth of the fish may be outside the hand-weighed range, counting both ends" {
  expect estimate_of(shoal(90, 0.7) + shoal(5, 0.49) + shoal(5, 0.81)).stock == 50_000
  expect estimate_of(shoal(98, 0.7) + shoal(6, 0.49) + shoal(5, 0.81)) fails :too_many_outside
}

test "one very long fish is enough to break the limit on extrapolation" {
  long = sighting_of(vec3(0.75, 0.0, 1.45), vec3(-0.55, 0.0, 1.45), "long")
  expect estimate_of(shoal(200, 0.6) + [long]) fails :too_much_extrapolated(_)
}

// Nine fish of 1.25 kg to one of 7.29 kg. Integrating by hand, the plain rig has room 0.4817 for a
// small one and 0.2132 for a large one, so the large are 20.1% of the pen and 59.4% of its biomass.
test "the extrapolated part goes by corrected weight, and is withheld just past its limit" {
  seen = shoal(90, 0.5) + shoal(10, 0.9)
  expect estimate_of(seen, Standards { max_extrapolated_percent: 60 }) succeeds
  expect estimate_of(seen, Standards { max_extrapolated_percent: 59 }) fails :too_much_extrapolated(
    _
  )
}

// In the same way, four large fish make up 24.8% beside 160 small ones, and 25.3% beside 156.
test "a quarter of the biomass may be extrapolated" {
  expect estimate_of(shoal(160, 0.5) + shoal(4, 0.9)) succeeds
  expect estimate_of(shoal(156, 0.5) + shoal(4, 0.9)) fails :too_much_extrapolated(_)
}

test "a limit of 0 allows a pen with nothing extrapolated, and one of 100 allows any" {
  strict = Standards { max_extrapolated_percent: 0 }
  expect estimate_of(shoal(100, 0.6), strict) succeeds
  expect estimate_of(shoal(100, 0.6) + shoal(1, 0.49), strict) fails :too_much_extrapolated(_)
  lax = Standards { max_outside_percent: 100, max_extrapolated_percent: 100 }
  expect estimate_of(shoal(50, 0.3) + shoal(50, 0.9), lax) succeeds
}

test "weights that overflow are withheld, and don't slip under the limit" {
  survey = Survey(plain_rig, shoal(95, 0.6) + shoal(5, 0.9), Tolerances {})
  curve = Curve { ..cube_law, center_log_kg: each(-800.0, 50.0, 800.0) }
  standards = Standards { max_extrapolated_percent: 100 }
  expect Estimate(
    plain_rig,
    Census(survey, curve),
    1,
    Boundaries { kg: [] },
    standards,
  ) fails :out_of_scale
}

test "a biomass that's too large to hold is withheld" {
  expect estimate_of(shoal(100, 0.6), stock: Int.max_value()) fails :out_of_scale
}

test "a fish that lingers, or rows in another order, change nothing" {
  seen = shoal(60, 0.55) + shoal(40, 0.7) + [side_on(0.8, "tame", 0)]
  lingering = List.filled_by(300, frame => side_on(0.8, "tame", frame + 1))
  expect estimate_of(seen + lingering) == estimate_of(seen)
  expect estimate_of(seen.reversed()) == estimate_of(seen)
}

test "four times the fish halve the interval" {
  few = estimate_of(shoal(50, 0.55) + shoal(50, 0.75)).biomass
  many = estimate_of(shoal(200, 0.55) + shoal(200, 0.75)).biomass
  expect few.best == many.best
  expect (F64((few.high - few.low).units) / F64((many.high - many.low).units)).is_near(2.0, 0.05)
}

// The cube law's longest fish is 800 mm, so giants start at 1,001.
type LongMillimeters = Int where 990 <= it <= 1300
type Dozens = Int where 1 <= it <= 40
type SmallLimit = Int where 0 <= it <= 30

// The claim shares its sum with the code, so this works it out from the fish's shares of the pen.
test "a biomass is given just when giants make up no more of it than the limit" (
  long: List<LongMillimeters>,
  dozens: Dozens,
  limit: SmallLimit,
) {
  seen = shoal(12 * dozens, 0.7) + List.filled_by(long.size, at => {
    half_m = F64(long[at]) / 2000.0
    sighting_of(vec3(0.1 + half_m, 0.0, 1.45), vec3(0.1 - half_m, 0.0, 1.45), "long {at}")
  })

  fish = Survey(plain_rig, seen, Tolerances {}).fish
  expect fish.size == seen.size
  var all_kg = 0.0, giant_kg = 0.0
  for member in Population(plain_rig, fish, cube_law).members {
    kg = member.share * 10.0 * member.length_m.powi(3)
    all_kg += kg
    if member.length_m > 1.0005 { giant_kg += kg }
  }

  standards = Standards {
    min_fish: 2,
    max_outside_percent: 100,
    max_extrapolated_percent: 100,
    max_giants_percent: limit,
  }

  if 100.0 * giant_kg <= F64(limit) * all_kg {
    expect estimate_of(seen, standards) succeeds
  } else {
    expect estimate_of(seen, standards) fails :too_much_from_giants(_, _)
  }
}

test "the order of pooled recordings changes nothing, even if their names and lengths are alike" {
  [level, diving] = [vec3(0.3125, 0.0, 0.0), vec3(0.1875, 0.25, 0.0)].map(half => {
    center = vec3(0.125, 0.0, 1.0)
    seen = List.filled_by(50, n => sighting_of(center + half, center - half, "{n}"))
    Survey(plain_rig, seen + shoal(1, 0.5), Tolerances {})
  }) else panic("there are two headings")

  expect level.fish[0].length_m == diving.fish[0].length_m
  forward = survey.pool(Map.of_pairs([("a", level), ("b", diving)]))
  backward = survey.pool(Map.of_pairs([("b", diving), ("a", level)]))
  expect Population(plain_rig, forward.fish, cube_law)
    == Population(plain_rig, backward.fish, cube_law)
}

// The cube law's shortest fish is 500 mm, so salmon start at 250.
type SmallMillimeters = Int where 10 <= it <= 249
type Frames = Int where 1 <= it <= 4

// They dive, and may be followed, so they'd also change the correction for the salmon.
test "however they swim, fish that are too small leave an estimate as it was" (
  small: List<(SmallMillimeters, Frames)>,
  salmon_frames: Frames,
) {
  var salmon = shoal(1, 0.25), others = List<Sighting>()
  for n in 0..20 {
    for frame in 0..salmon_frames {
      salmon.push(side_on(0.5 + 0.01 * F64(n), "{n}", frame, 0.03 * F64(frame)))
    }
  }

  for at, (mm, frames) in small {
    for frame in 0..frames {
      tail = vec3(0.1, 0.1 * F64(frame) - 0.3, 1.0)
      others.push(sighting_of(tail + vec3(0.0, F64(mm) / 1000.0, 0.0), tail, "small {at}", frame))
    }
  }

  standards = Standards { min_fish: 21, max_outside_percent: 100, max_extrapolated_percent: 1 }
  expect estimate_of(others + salmon, standards) == estimate_of(salmon, standards)
  expect estimate_of(others + salmon, Standards { ..standards, min_fish: 22 }) fails :too_few_fish(
    left_out
  ) and left_out == small.size
}

test "fish that are too small still count as outside the range, among all that were measured" {
  expect estimate_of(shoal(108, 0.6) + shoal(12, 0.2)) succeeds
  expect estimate_of(shoal(107, 0.6) + shoal(12, 0.2)) fails :too_many_outside
}
