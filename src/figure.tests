test "an interval covers both its ends, to the nearest gram" {
  figure = Figure { low: 2.856, best: 2.974, high: 3.096 }
  expect figure.covers(each(2.8556, 2.856, 3.096, 3.0964))
  expect not figure.covers(each(2.8554, 3.0966, -3.0, 1e300))
}
