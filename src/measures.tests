import ./outline { Mistake }

fn read(text: Str, dimension: Dimension = :mass) -> (i128, i128, i128) {
  statements = outline.parse("value {text}")
  var line = statements[0].line()
  (_, estimate) = read_estimate(edit line, [dimension])
  line.expect_end()
  (estimate.low, estimate.expected, estimate.high)
}

fn refusal(text: Str) -> Text {
  _ = read(text) catch Mistake(mistake) { return mistake.message }
  panic("it was accepted")
}

test "units of one dimension agree" {
  expect read(each("1.5 kg", "1500 g")).1 == 1_500_000
  expect read(each("1.5 m", "150 cm", "1500 mm"), :length).1 == 1_500_000
  expect read(each("0.19 kg/m", "190 g/m"), :per_length).1 == 190_000
  expect read(each("8.2 kg/m2", "8200 g/m2"), :per_area).1 == 8_200_000
  expect read(each("0.68 kg/l", "680 kg/m3"), :density).1 == 680_000
  expect read("1.5 l", :volume).1 == 1500
}

test "an estimate can be a range, a tolerance or a percentage" {
  expect read("20 g") == (20_000, 20_000, 20_000)
  expect read(each("18 g to 0.022 kg", "20 g +- 2 g", "20 g ± 10%")) == (18_000, 20_000, 22_000)
  expect read("50% +- 10%", :fraction) == (4000, 5000, 6000)
}

test "a small tolerance isn't rounded away" { expect read("1 g +- 0.01%") == (999, 1000, 1001) }

test "a number that could be misread is refused" {
  expect refusal("heavy") == "expected a number in g or kg, but found `heavy`"
  expect refusal("20") == "expected g or kg after 20, but found the end of the line"
  expect refusal("20 mm") == "expected g or kg after 20, but found `mm`"
  expect refusal("0.0001 g") == "0.0001 g is too large, or has more than 3 decimal places"
  expect refusal("99999999999999999999 g").contains("too large")
  expect refusal("3 kg to 2 kg") == "a range has to begin with its lower end"
  expect refusal(each("3 kg +- 4 kg", "3 kg +- 101%"))
    == "a tolerance can't be larger than its value"

  for digits in ["1,200", "-5", "5-7", "1.2.3", "."] {
    expect refusal("{digits} kg") == "expected a number such as 1200 or 12.5, but found `{digits}`"
  }
}

type Percent = Int where 0 <= it <= 100

// The claims only cover what's accepted.
test "every estimate that makes sense is accepted" (a: u32, b: u32, percent: Percent) {
  small = i128(min(a, b))
  large = i128(max(a, b))
  expect read("{small} g to {large} g") == (small * 1000, (small + large) * 500, large * 1000)
  expect read("{large} g +- {small} g")
    == ((large - small) * 1000, large * 1000, (large + small) * 1000)
  expect read("{large} g +- {percent}%")
    == (large * 10 * (100 - percent), large * 1000, large * 10 * (100 + percent))
}
