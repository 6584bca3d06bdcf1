// Divides the pen's stock among weight classes.
import ./confidence
import ./curve { Curve }
import ./population { Population }

pub type Kilograms = Decimal(3)
pub type Stock = Int where it >= 1

// The weights at which one class ends and the next begins, written as in 3,4,4.5.
pub data Boundaries { kg: List<Kilograms> } where are_rising(kg)

fn are_rising(weights: [Kilograms]) -> Bool {
  every at, weight in weights { weight > 0 and (at == 0 or weights[at - 1] < weight) }
}

pub Boundaries is Shown {
  fn text(self) -> Text { @kg.map(short_text).join(",") }
}

pub Boundaries is FromText {
  misfit = "must be rising weights in kg, such as 3,4,4.5"

  fn read(text: Str) -> Boundaries? {
    var kg = List<Kilograms>()
    for part in text.split(',') { kg.push(try Kilograms.read(part.trim())) }
    if are_rising(kg) { Boundaries { kg } } else { none }
  }
}

pub fn short_text(weight: Kilograms) -> Text { weight.text().without_trailing_zeros() }

// The 95% interval of a number of fish.
pub data Interval { fewest: Int, most: Int }

// The fish that weigh at least `from` and less than `below`. The end classes are open, so every
// fish is in one. A forecast's classes have no interval.
pub data SizeClass { from: Kilograms?, below: Kilograms?, count: Int, interval: Interval? = none }

pub fn divide(pen: Population, boundaries: Boundaries, stock: Stock) -> List<SizeClass> {
  claim result.sum(class => class.count) == stock
  claim every class in result { 0 <= class.count <= stock }

  by_shares(class_shares(pen, pen.curve, boundaries), boundaries, stock)
}

pub fn divide_with_intervals(
  pen: Population,
  boundaries: Boundaries,
  stock: Stock,
) -> List<SizeClass> {
  claim result.sum(class => class.count) == stock
  claim every class in result {
    class.interval is some(interval)
      and 0 <= interval.fewest <= class.count <= interval.most <= stock
  }

  shares = class_shares(pen, pen.curve, boundaries)
  shifts = curve_shifts(pen, boundaries, shares)
  effective_size = pen.effective_size()
  var classes = by_shares(shares, boundaries, stock)
  for at, edit class in classes {
    (low, high) = confidence.wilson_interval(shares[at], effective_size)
    fewer = (shares[at] - low).hypot(shifts[at]) * F64(stock)
    more = (high - shares[at]).hypot(shifts[at]) * F64(stock)

    // A class can't have fewer than no fish, or more than all of them.
    class.interval = Interval {
      fewest: class.count - fewer.round().to_int_clamped(0, class.count),
      most: class.count + more.round().to_int_clamped(0, stock - class.count),
    }
  }

  classes
}

fn by_shares(shares: [F64], boundaries: Boundaries, stock: Stock) -> List<SizeClass> {
  var classes = List<SizeClass>()
  for at, count in apportion(stock, shares) {
    classes.push(SizeClass { from: boundaries.kg.get(at - 1), below: boundaries.kg.get(at), count })
  }

  classes
}

type WholeFish = Decimal(0)

// Rounds the shares to whole fish, by the largest remainder method.
fn apportion(stock: Stock, shares: [F64]) -> List<Int> {
  claim result.sum() == stock
  claim every count in result { 0 <= count <= stock }

  // The split takes whole numbers. Billionths keep a share to far less than one fish of any real
  // pen, and drop the floats' own error, so that equal shares tie and none is a hair below 0.
  billionths = shares.map(share => (share * 1e9).round().to_int() else panic("a share is finite"))
  counts = WholeFish.units(stock).split_by_weights(billionths) else panic("the shares add up to 1")
  counts.map(count => count.units)
}

fn class_shares(pen: Population, curve: Curve, boundaries: Boundaries) -> List<F64> {
  var shares = List<F64>(), lighter = 0.0
  for boundary in boundaries.kg {
    // A weight is taken to the nearest gram, so one that rounds to the boundary is above it.
    kg = (F64(boundary.units) - 0.5) / 1000.0
    below = pen.average(length => curve.share_lighter_than(kg, length))
    shares.push(below - lighter)
    lighter = below
  }

  shares + [1.0 - lighter]
}

// How far each class's share can move, if the curve's level or its exponent is off by its margin.
fn curve_shifts(pen: Population, boundaries: Boundaries, shares: [F64]) -> List<F64> {
  curve = pen.curve
  level = curve.level_margin.hypot(pen.calibration_margin())
  moved = [
    Curve { ..curve, center_log_kg: curve.center_log_kg - level },
    Curve { ..curve, center_log_kg: curve.center_log_kg + level },
    Curve { ..curve, exponent: curve.exponent - curve.exponent_margin },
    Curve { ..curve, exponent: curve.exponent + curve.exponent_margin },
  ].map(other => class_shares(pen, other, boundaries))

  List.filled_by(shares.size, at => {
    shifts = moved.map(other => (other[at] - shares[at]).abs())
    max(shifts[0], shifts[1]).hypot(max(shifts[2], shifts[3]))
  })
}
