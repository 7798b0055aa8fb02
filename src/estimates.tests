test "a product multiplies like ends" {
  a = Estimate { low: 1, expected: 2, high: 3 }
  b = Estimate { low: 10, expected: 20, high: 40 }
  expect a.times(b) == Estimate { low: 10, expected: 40, high: 120 }
  expect a.times(Estimate.exactly(i128.max_value())) is none
}

test "a fraction of a gram widens the estimate" {
  expect Estimate.exactly(2000).to_weight(1000) == Weight { low: 2, expected: 2, high: 2 }
  expect Estimate.exactly(2499).to_weight(1000) == Weight { low: 2, expected: 2, high: 3 }
  expect Estimate.exactly(2500).to_weight(1000) == Weight { low: 2, expected: 3, high: 3 }
}

test "a weight that's too large is refused" {
  expect Estimate.exactly(max_grams).to_weight(1) is not none
  expect Estimate.exactly(max_grams + 1).to_weight(1) is none
}
