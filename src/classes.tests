import ./fixtures { cube_law, three_and_four }
import ./population { Member }

fn pen_of(weights_kg: [F64], curve: Curve = cube_law) -> Population {
  share = 1.0 / F64(weights_kg.size)
  Population {
    members: weights_kg.map(kg => Member { length_m: (kg / 10.0).cbrt(), share }),
    curve,
  }
}

fn counts_of(pen: Population, stock: Stock) -> List<Int> {
  divide_with_intervals(pen, three_and_four, stock).map(class => class.count)
}

test "thirds of a stock add up, and a tie goes to the lighter class" {
  pen = pen_of([2.5, 3.5, 4.5])
  expect counts_of(pen, 100) == [34, 33, 33]
  expect counts_of(pen, 1) == [1, 0, 0]
  expect counts_of(pen, Int.max_value()).sum() == Int.max_value()
}

test "the classes go by each fish's share, and so does the width of their intervals" {
  light = Member { length_m: 0.6, share: 0.1 }
  heavy = Member { length_m: 0.8, share: 0.3 }
  pen = Population { members: [light, light, light, light, heavy, heavy], curve: cube_law }
  expect counts_of(pen, 1000) == [400, 0, 600]

  // These six tell as much as 1 / 0.22 equal fish, and Wilson's limit for none of those is 45.8%.
  expect divide_with_intervals(pen, three_and_four, 1000)[1].interval?.most == 458
}

test "a fish on a boundary is in the heavier class" {
  expect counts_of(
    pen_of([2.999, 3.0, 4.0, 4.0], Curve { ..cube_law, scatter: each(0.0, 1e-15) }),
    4,
  ) == [1, 1, 2]
}

// The boundaries are 1.5432 standard deviations below 3.5 kg, and 1.3341 above it.
test "fish of one length spread over the classes as the hand-weighed ones scatter" {
  expect counts_of(pen_of([3.5, 3.5], Curve { ..cube_law, scatter: 0.1 }), 1000) == [61, 848, 91]
}

test "a class in which no fish was seen may still have some" {
  expect divide_with_intervals(pen_of(List.filled(20, 3.5)), three_and_four, 1000) == [
    SizeClass { from: none, below: 3, count: 0, interval: Interval { fewest: 0, most: 161 } },
    SizeClass { from: 3, below: 4, count: 1000, interval: Interval { fewest: 839, most: 1000 } },
    SizeClass { from: 4, below: none, count: 0, interval: Interval { fewest: 0, most: 161 } },
  ]
}

test "fish near a boundary may be across it, if the curve or the calibration is unsure" {
  (kg, own, across) = each((3.98, 1, 2), (4.02, 2, 1))
  near = pen_of(List.filled(20, kg))
  pen = each(
    Population { ..near, curve: Curve { ..cube_law, level_margin: 0.02 } },
    Population { ..near, curve: Curve { ..cube_law, exponent_margin: 0.2 } },
    Population { ..near, scale_margin: 0.005 },
  )
  classes = divide_with_intervals(pen, three_and_four, 1000)
  expect classes[across].interval?.most == 1000 and classes[own].interval?.fewest == 0
}

test "each count is within one fish of its exact share" (
  first: u8,
  second: u8,
  rest: List<u8>,
  extra: u16,
) {
  fiftieths = rest + [first, second]
  stock = Int(extra) + 1
  counts = counts_of(pen_of(fiftieths.map(n => F64(n) / 50.0 + 0.01)), stock)
  for at, (from, below) in [(0, 150), (150, 200), (200, 256)] {
    seen = fiftieths.count(n => from <= n < below)
    expect (counts[at] * fiftieths.size - seen * stock).abs() < fiftieths.size
  }
}
