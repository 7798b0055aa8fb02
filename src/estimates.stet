// Exact arithmetic on amounts that are only known to lie in a range.
import ./statics { Weight, max_grams }

pub type Amount = i128 where it >= 0

pub data Estimate { low: Amount, expected: Amount, high: Amount } where low <= expected <= high

pub fn Estimate.exactly(amount: Amount) -> Estimate {
  Estimate { low: amount, expected: amount, high: amount }
}

pub fn Estimate.at_most(self, limit: Estimate) -> Estimate {
  Estimate {
    low: min(@low, limit.low),
    expected: min(@expected, limit.expected),
    high: min(@high, limit.high),
  }
}

// Returns none if the product is too large.
pub fn Estimate.times(self, other: Estimate) -> Estimate? {
  claim (result is none) == (@high * other.high > i128.max_value())
  claim if result is some(product) {
    product.low == @low * other.low
      and product.expected == @expected * other.expected
      and product.high == @high * other.high
  }

  high = try @high.checked_mul(other.high)
  Estimate { low: @low * other.low, expected: @expected * other.expected, high }
}

pub proof fn a_product_covers_every_case(a: Estimate, b: Estimate, x: Int, y: Int) {
  require a.low <= x <= a.high, b.low <= y <= b.high

  claim if a.times(b) is some(product) { product.low <= x * y <= product.high }
}

// Converts from units of which `per_gram` make a gram. Returns none if that's too heavy.
pub fn Estimate.to_weight(self, per_gram: Int) -> Weight? {
  require per_gram >= 1

  claim (result is none) == (@high > max_grams * per_gram)

  // Each end moves outward by less than a gram, and the expected weight is the nearest gram.
  claim if result is some(weight) {
    weight.low * per_gram <= @low < (weight.low + 1) * per_gram
      and (weight.high - 1) * per_gram < @high <= weight.high * per_gram
      and -per_gram <= 2 * (weight.expected * per_gram - @expected) <= per_gram
  }

  high = @high.div_round(per_gram, :ceiling) else never
  if high > max_grams { return none }

  low = @low.div_round(per_gram, :floor) else never
  expected = @expected.div_round(per_gram, :half_up) else never
  Weight { low: Int(low), expected: Int(expected), high: Int(high) }
}

// A weight that's the product of `factors`, in units of which `per_gram` make a gram.
pub data Formula { factors: List<Estimate>, per_gram: Int } where per_gram >= 1

spec fn Formula.exact(self, copies: Int, count: Int, end: fn(Estimate) -> Int) -> Int {
  if not 0 < count <= @factors.size { return copies }
  @exact(copies, count - 1, end) * end(@factors[count - 1])
}

// Each end of the exact product moves outward by less than a gram, and its expected value moves to
// the nearest gram.
pub spec fn Formula.rounds_to(self, weight: Weight, copies: Int) -> Bool {
  low = @exact(copies, @factors.size, factor => factor.low)
  expected = @exact(copies, @factors.size, factor => factor.expected)
  high = @exact(copies, @factors.size, factor => factor.high)
  weight.low * @per_gram <= low < (weight.low + 1) * @per_gram
    and (weight.high - 1) * @per_gram < high <= weight.high * @per_gram
    and -@per_gram <= 2 * (weight.expected * @per_gram - expected) <= @per_gram
}

// Returns the weight of all the copies, or none if that's too large. Rounding comes last, so 1,000
// screws of 0.4 g weigh 400 g.
pub fn Formula.weight(self, copies: Amount) -> Weight? {
  claim if result is some(weight) { @rounds_to(weight, copies) }
  claim if result is none {
    @exact(copies, @factors.size, factor => factor.high) > max_grams * @per_gram
      or any count in 1..=@factors.size {
        @exact(copies, count, factor => factor.high) > i128.max_value()
      }
  }

  var product = Estimate.exactly(copies)
  for done, factor in @factors {
    invariant product.low == @exact(copies, done, each => each.low)
    invariant product.expected == @exact(copies, done, each => each.expected)
    invariant product.high == @exact(copies, done, each => each.high)

    product = try product.times(factor)
  }

  product.to_weight(@per_gram)
}
