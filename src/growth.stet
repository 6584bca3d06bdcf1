// The growth line: the cube root of the mean weight against degree-days, by ordinary least squares.
import math
import ./curve { centered }

// A mean weight, and its 95% sampling margin, so many degree-days after the first survey.
pub data Point { degree_days: F64, mean_kg: F64, sampling: F64 }

// Rounding can tilt a level line by under this much of its height. A gram in 5 kg is 7e-5.
const rounding_error = 1e-12

// Carries the line through the points, which are oldest first, on to a later time. Returns none if
// it doesn't rise.
pub fn project(points: [Point], degree_days: F64) -> Point? {
  require points.size >= 2

  // Time is counted in spans of the surveys, so that the slope is the rise across them.
  span = points[points.size - 1].degree_days
  (center, times) = centered(points.map(point => point.degree_days / span))
  (height, rises) = centered(points.map(point => point.mean_kg.cbrt()))
  spread = math.dot(times, times)
  slope = math.dot(times, rises) / spread
  if not (slope > rounding_error * height) { return none }

  ahead = degree_days / span - center
  root = height + slope * ahead
  squared_margin = math.sum_of_pairs(points, times, (point, time) => {
    coefficient = 1.0 / F64(points.size) + ahead * time / spread
    (coefficient * point.mean_kg.cbrt() * point.sampling).powi(2)
  })

  Point { degree_days, mean_kg: root.powi(3), sampling: squared_margin.sqrt() / root }
}
