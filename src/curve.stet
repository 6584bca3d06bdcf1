// The power curve, weight = a * length^b, fitted to hand-weighed fish by least squares on
// logarithms.
import csv
import math
import ./confidence
import ./rig { Positive }
import ./sheet

pub data Sample { length_cm: Positive, weight_kg: Positive }

Sample is csv.Csv

// Floats can't hold most decimals exactly, so 18.225 kg at 90 cm comes out just over 2.5.
const rounding_error = 1e-14

fn Sample.is_plausible(self) -> Bool {
  condition_factor = 100_000.0 * @weight_kg / (@length_cm * @length_cm * @length_cm)
  0.5 - rounding_error <= condition_factor <= 2.5 + rounding_error
}

pub data ImplausibleSample { line: Int, sample: Sample }

pub ImplausibleSample is Shown {
  fn text(self) -> Text {
    "line {@line} has a fish of {@sample.length_cm} cm and {@sample.weight_kg} kg, "
      + "whose condition factor is outside 0.5 to 2.5, so check for centimeters and kilograms"
  }
}

pub table FitProblem | message: LogLine {
  too_few_samples    | "at least 3 hand-weighed fish are needed"
  one_length         | "the hand-weighed fish are all the same length"
  not_rising         | "the hand-weighed fish don't get heavier as they get longer"
}

pub FitProblem is Shown {
  fn text(self) -> LogLine { @message }
}

// The line is held by its center, where the errors in its level and its slope are independent.
pub data Curve {
  center_log_m: F64,
  center_log_kg: F64,
  exponent: F64,
  scatter: F64,          // the standard deviation of log weight among fish of one length
  level_margin: F64,     // the 95% margin of `center_log_kg`
  exponent_margin: F64,  // the 95% margin of `exponent`
  sample_count: Size,
  shortest_m: F64,
  longest_m: F64,
}

// A row of spaces is refused here, unlike in the sightings and the list of surveys.
pub fn parse(text: Str) -> Curve {
  var samples = List<Sample>()
  sheet.for_each_row<Sample>(text, :empty_rows, (line, sample) => {
    if not sample.is_plausible() { fail ImplausibleSample { line, sample } }
    samples.push(sample)
  })

  fit(samples)
}

// The 1e-14 allows for decimals that floats can't hold exactly.
spec fn could_be_a_salmon(length_cm: F64, weight_kg: F64) -> Bool {
  0.5 - 1e-14 <= 100_000.0 * weight_kg / (length_cm * length_cm * length_cm) <= 2.5 + 1e-14
}

pub fn fit(samples: [Sample]) -> Curve {
  // No curve is fitted to a fish whose condition factor is outside 0.5 to 2.5.
  proved require every sample in samples { could_be_a_salmon(sample.length_cm, sample.weight_kg) }

  // The range runs from the shortest hand-weighed fish to the longest.
  claim if succeeds {
    any shortest in samples {
      result.shortest_m == shortest.length_cm / 100.0
        and every other in samples { shortest.length_cm <= other.length_cm }
    }
  }

  claim if succeeds {
    any longest in samples {
      result.longest_m == longest.length_cm / 100.0
        and every other in samples { other.length_cm <= longest.length_cm }
    }
  }

  // Two fish would give a curve, but no measure of how wrong it might be.
  if samples.size < 3 { fail FitProblem.too_few_samples }
  by_length = samples.sorted_by(sample => sample.length_cm)
  shortest_m = by_length[0].length_cm / 100.0
  longest_m = by_length[samples.size - 1].length_cm / 100.0
  if millimeters(shortest_m) == millimeters(longest_m) { fail FitProblem.one_length }

  (center_log_m, xs) = centered(by_length.map(sample => (sample.length_cm / 100.0).ln()))
  (center_log_kg, ys) = centered(by_length.map(sample => sample.weight_kg.ln()))
  exponent = math.dot(xs, ys) / math.dot(xs, xs)
  if ys.all(y => y == ys[0]) or not (exponent > 0.0) { fail FitProblem.not_rising }

  squared_error = math.sum_of_pairs(xs, ys, (x, y) => (y - exponent * x).powi(2))
  scatter = (squared_error / F64(samples.size - 2)).sqrt()
  margin = confidence.student_t(samples.size - 2) * scatter
  Curve {
    center_log_m,
    center_log_kg,
    exponent,
    scatter,
    level_margin: margin / F64(samples.size).sqrt(),
    exponent_margin: margin / math.dot(xs, xs).sqrt(),
    sample_count: samples.size,
    shortest_m,
    longest_m,
  }
}

// Returns the mean, and each value's difference from it.
pub fn centered(values: [F64]) -> (F64, List<F64>) {
  mean = math.sum(values) / F64(values.size)
  (mean, values.map(value => value - mean))
}

pub fn millimeters(length_m: F64) -> F64 { (length_m * 1000.0).round() }

// Whether a length is in the hand-weighed range, to the millimeter that lengths are printed in.
pub fn Curve.covers(self, length_m: F64) -> Bool {
  millimeters(@shortest_m) <= millimeters(length_m) <= millimeters(@longest_m)
}

// Whether a length is over a quarter longer than the longest hand-weighed fish, to the millimeter.
pub fn Curve.is_giant(self, length_m: F64) -> Bool {
  millimeters(length_m) > 1.25 * millimeters(@longest_m)
}

// Whether a length is under half that of the shortest hand-weighed fish, to the millimeter.
pub fn Curve.is_too_small(self, length_m: F64) -> Bool {
  2.0 * millimeters(length_m) < millimeters(@shortest_m)
}

// The logarithm of the median weight of fish of this length.
pub fn Curve.log_kg(self, length_m: F64) -> F64 {
  @center_log_kg + @exponent * (length_m.ln() - @center_log_m)
}

// Weights at one length are lognormal, so their mean is above the fitted median.
pub fn Curve.mean_kg(self, length_m: F64) -> F64 {
  (@log_kg(length_m) + @scatter * @scatter / 2.0).exp()
}

// The share of the fish of this length that weigh less than `kg`.
pub fn Curve.share_lighter_than(self, kg: F64, length_m: F64) -> F64 {
  excess = @log_kg(length_m) - kg.ln()
  if @scatter == 0.0 {
    return if excess < 0.0 { 1.0 } else { 0.0 }
  }

  (excess / (@scatter * F64.sqrt(2.0))).erfc() / 2.0
}
