// Weights as they're printed and compared, in whole grams.
import ./classes { Kilograms, Stock }

// A weight, and its 95% interval.
pub data Figure { low: Kilograms, best: Kilograms, high: Kilograms }

fn grams(kg: F64) -> F64 { 1000.0 * kg }

// What a mean is printed as, and so what it's compared by. The grams stay a float, since a
// forecast's mean may be too large for an Int.
pub fn nearest_gram(kg: F64) -> F64 { grams(kg).round() }

// `margin` applies to the logarithm, so the interval never goes below 0.
pub fn Figure.around(kg: F64, margin: F64) -> Figure? {
  claim if result is some(figure) { 0 <= figure.low <= figure.best <= figure.high }

  // Scaling the kilograms instead would change the last digits of a very large figure's ends.
  high = try (grams(kg) * margin.exp()).round().to_int(0)
  best = try nearest_gram(kg).to_int(0, high)
  low = try (grams(kg) / margin.exp()).round().to_int(0, best)
  Figure { low: Kilograms.units(low), best: Kilograms.units(best), high: Kilograms.units(high) }
}

// Whether a weight, to the nearest gram, is in the interval or on either end of it.
pub fn Figure.covers(self, kg: F64) -> Bool {
  F64(@low.units) <= nearest_gram(kg) <= F64(@high.units)
}

pub fn Figure.times(self, stock: Stock) -> Figure? {
  high = Kilograms.units(try @high.units.checked_mul(stock))
  Figure { low: @low * stock, best: @best * stock, high }
}
