// The statistics behind 95% confidence intervals.

const normal_quantile = 1.959963984540054

pub type DegreesOfFreedom = Int where it >= 1

// Student's t: how many standard errors an interval reaches on each side.
pub table student_t(freedom: DegreesOfFreedom) -> F64 {
  1    => 12.7062
  2    => 4.3027
  3    => 3.1824
  4    => 2.7764
  else => student_t_series(F64(freedom))
}

// Abramowitz and Stegun 26.7.5, which is within 0.001 from five degrees of freedom.
fn student_t_series(n: F64) -> F64 {
  normal_quantile + (2.372271 + (2.822499 + (2.555850 + 1.589534 / n) / n) / n) / n
}

// Wilson's interval for a share of a sample, which stays sensible for shares near 0 and 1.
pub fn wilson_interval(share: F64, sample_size: F64) -> (F64, F64) {
  pull = normal_quantile * normal_quantile / sample_size
  center = share + pull / 2.0
  reach = (pull * share * (1.0 - share) + pull * pull / 4.0).sqrt()
  ((center - reach) / (1.0 + pull), (center + reach) / (1.0 + pull))
}

test "t matches the published table" {
  (freedom, published) = each(
    (1, 12.706),
    (2, 4.303),
    (3, 3.182),
    (4, 2.776),
    (5, 2.571),
    (10, 2.228),
    (30, 2.042),
    (1000, 1.962),
  )
  expect student_t(freedom).is_near(published, 0.001)
}

test "Wilson's interval matches Newcombe's examples (1998)" {
  (hits, size, low, high) = each((81.0, 263.0, 0.2553, 0.3662), (0.0, 20.0, 0.0, 0.1611))
  found = wilson_interval(hits / size, size)
  expect found.0.is_near(low, 0.0001) and found.1.is_near(high, 0.0001)
}
