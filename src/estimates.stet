// Exact arithmetic on amounts that are only known to lie in a range.
import ./statics { Weight, max_grams }

pub type Amount = i128 where it >= 0

pub data Estimate { low: Amount, expected: Amount, high: Amount } where low <= expected <= high

pub fn Estimate.exactly(amount: Amount) -> Estimate {
  Estimate { low: amount, expected: amount, high: amount }
}

// Returns none if the product is too large.
pub fn Estimate.times(self, other: Estimate) -> Estimate? {
  claim (result is none) == (@high * other.high > i128.max_value())
  claim if result is some(product) {
    product.low == @low * other.low
      and product.expected == @expected * other.expected
      and product.high == @high * other.high
  }

  high = try @high.checked_mul(other.high)
  Estimate { low: @low * other.low, expected: @expected * other.expected, high }
}

pub proof fn a_product_covers_every_case(a: Estimate, b: Estimate, x: Int, y: Int) {
  require a.low <= x <= a.high, b.low <= y <= b.high

  claim if a.times(b) is some(product) { product.low <= x * y <= product.high }
}

// Converts from units of which `per_gram` make a gram. Returns none if that's too heavy.
pub fn Estimate.to_weight(self, per_gram: Int) -> Weight? {
  require per_gram >= 1

  claim (result is none) == (@high > max_grams * per_gram)

  // Each end moves outward by less than a gram, and the expected weight is the nearest gram.
  claim if result is some(weight) {
    weight.low * per_gram <= @low < (weight.low + 1) * per_gram
      and (weight.high - 1) * per_gram < @high <= weight.high * per_gram
      and -per_gram <= 2 * (weight.expected * per_gram - @expected) <= per_gram
  }

  high = @high.div_round(per_gram, :ceiling) else never
  if high > max_grams { return none }

  low = @low.div_round(per_gram, :floor) else never
  expected = @expected.div_round(per_gram, :half_up) else never
  Weight { low: Int(low), expected: Int(expected), high: Int(high) }
}
