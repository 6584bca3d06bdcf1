// The growth line: the cube root of the mean weight against degree-days, by ordinary least squares.
import math
import ./curve { centered }

// A mean weight, and its 95% sampling margin, so many degree-days after the first survey.
pub data Point { degree_days: F64, mean_kg: F64, sampling: F64 }

// Rounding can tilt a level line by under this much of its height. A gram in 5 kg is 7e-5.
const rounding_error = 1e-12

// A line that rises. Its time is counted in spans of the surveys, from their center, so that the
// slope is the rise across them.
pub type Line {
  points: List<Point>,
  span: F64,         // the degree-days from the first point to the last
  center: F64,       // the points' mean time, in spans from the first
  times: List<F64>,  // each point's time
  height: F64,       // the cube root of the weight at the center
  slope: F64,
}

// The points are oldest first. Returns none if the line through them doesn't rise.
pub fn fit(points: [Point]) -> Line? {
  require points.size >= 2

  span = points[points.size - 1].degree_days
  (center, times) = centered(points.map(point => point.degree_days / span))
  (height, rises) = centered(points.map(point => point.mean_kg.cbrt()))
  slope = math.dot(times, rises) / math.dot(times, times)
  if not (slope > rounding_error * height) { return none }
  Line { points, span, center, times, height, slope }
}

// The line's mean at that time, with the points' margins carried through to it.
pub fn Line.at(self, degree_days: F64) -> Point {
  ahead = degree_days / @span - @center
  root = @height + @slope * ahead
  spread = math.dot(@times, @times)
  squared_margin = math.sum_of_pairs(@points, @times, (point, time) => {
    coefficient = 1.0 / F64(@points.size) + ahead * time / spread
    (coefficient * point.mean_kg.cbrt() * point.sampling).powi(2)
  })

  Point { degree_days, mean_kg: root.powi(3), sampling: squared_margin.sqrt() / root }
}
