fn weekly(means_kg: [F64], celsius: F64 = 10.0) -> List<Point> {
  List.filled_by(means_kg.size, week => Point {
    degree_days: F64(7 * week) * celsius,
    mean_kg: means_kg[week],
    sampling: 0.05,
  })
}

fn project(points: [Point], degree_days: F64) -> Point {
  (fit(points) else panic("it rises")).at(degree_days)
}

// The roots are 1 and 2, so the line reaches 3, as twice the second less the first.
test "two surveys are carried on by their cube roots, however cold the sea is" {
  celsius = each(10.0, 1e-200)
  ahead = project(weekly([1.0, 8.0], celsius), 14.0 * celsius)
  expect ahead.mean_kg.is_near(27.0, 1e-12)
  expect ahead.sampling.is_near(0.05 * F64.sqrt(17.0) / 3.0, 1e-12)
}

// The roots 1, 3 and 2 have the line 1.5 + 0.5 a week.
test "the line needn't pass through the latest survey" {
  ahead = project(weekly([1.0, 27.0, 8.0]), 140.0)
  expect ahead.mean_kg.is_near(2.5 * 2.5 * 2.5, 1e-12)
}

type Grams = Int where 500 <= it <= 9000
type Tenths = Int where 1 <= it <= 250

test "a level line never rises by rounding, and one more gram always lifts it" (
  first: Grams,
  rest: List<Grams>,
  tenths: Tenths,
) {
  half = ([first] + rest).map(grams => F64(grams) / 1000.0)
  celsius = F64(tenths) / 10.0
  for level in [half + half.reversed(), List.filled(half.size + 1, half[0])] {
    expect fit(weekly(level, celsius)) is none

    var tilted = copy level
    tilted[level.size - 1] += 0.001
    expect fit(weekly(tilted, celsius)) is not none
    expect fit(weekly(tilted.reversed(), celsius)) is none
  }
}

// The coefficient of a root is how far the line moves when that root does.
test "the margin is made of how far each survey's own margin would move the forecast" {
  points = [
    Point { degree_days: 0.0, mean_kg: 3.0, sampling: 0.08 },
    Point { degree_days: 50.0, mean_kg: 3.3, sampling: 0.02 },
    Point { degree_days: 300.0, mean_kg: 3.7, sampling: 0.11 },
    Point { degree_days: 420.0, mean_kg: 4.3, sampling: 0.05 },
  ]
  ahead = project(points, 700.0)
  var squares = 0.0
  for at, point in points {
    var moved = copy points
    moved[at].mean_kg *= (1.0 + point.sampling).powi(3)
    other = project(moved, 700.0)
    squares += ((other.mean_kg / ahead.mean_kg).cbrt() - 1.0).powi(2)
  }

  expect ahead.sampling.is_near(squares.sqrt(), 1e-12)
}
