// Reads numbers with units, such as `12 mm`, and estimates, such as `21 kg +- 5%`.
import decimal
import ./estimates { Estimate, Formula }
import ./outline { Line, Statement, Token }
import ./statics { Grams }

// Each is read as a whole number of the base unit that's beside it.
pub type Dimension =
  | mass        // milligrams
  | length      // micrometers
  | volume      // milliliters
  | per_length  // milligrams per meter
  | per_area    // milligrams per square meter
  | density     // milligrams per liter
  | fraction    // hundredths of a percent

pub const milligrams_per_gram = 1000
pub const hundred_percent = 10_000

// Where a unit is counted in thousands, so that `1.150` could mean 1150.
type Thousands = anywhere | in_van | nowhere

// A unit is 10 to the power of `places` base units.
table Unit  | symbol: Str | dimension: Dimension | places: Int | thousands: Thousands {
  g         | "g"         | :mass                | 3           | :anywhere
  kg        | "kg"        | :mass                | 6           | :in_van
  mm        | "mm"        | :length              | 3           | :anywhere
  cm        | "cm"        | :length              | 4           | :nowhere
  m         | "m"         | :length              | 6           | :nowhere
  l         | "l"         | :volume              | 3           | :nowhere
  g_per_m   | "g/m"       | :per_length          | 3           | :anywhere
  kg_per_m  | "kg/m"      | :per_length          | 6           | :nowhere
  g_per_m2  | "g/m2"      | :per_area            | 3           | :anywhere
  kg_per_m2 | "kg/m2"     | :per_area            | 6           | :nowhere
  kg_per_m3 | "kg/m3"     | :density             | 3           | :anywhere
  kg_per_l  | "kg/l"      | :density             | 6           | :nowhere
  percent   | "%"         | :fraction            | 2           | :nowhere
}

// Refuses any measure whose dot may be between thousands. This has to come before they're read, or
// `900 g to 1.100 g` would be refused as a range that's the wrong way round.
pub fn check_dots(statements: [Statement], is_in_van: Bool = false) {
  for statement in statements {
    tokens = statement.line().rest
    for at in 0..tokens.size {
      [:number(digits), :word(symbol), ..] = tokens[at..] else continue
      if is_doubtful(digits) and comes_in_thousands(symbol, is_in_van) {
        advice = "leave out the dot, or add a 0 if it's a decimal point"
        fail statement.mistake("`{digits}` may have a dot between thousands: {advice}")
      }
    }

    check_dots(statement.block, is_in_van: statement.keyword == "van")
  }
}

fn is_doubtful(number: Str) -> Bool {
  (whole, some(fraction)) = number.cut('.') else return false
  whole.bytes is ['1'..='9'] | ['1'..='9', '0'..='9']
    and fraction.bytes is ['0'..='9', '0'..='9', '0'..='9']
}

fn comes_in_thousands(symbol: Str, is_in_van: Bool) -> Bool {
  unit = Unit.all.first_where(each => each.symbol == symbol) else return false
  match unit.thousands {
    :anywhere => true
    :in_van => is_in_van
    :nowhere => false
  }
}

type BaseUnits = Int where it >= 0

spec fn is_word_at(tokens: [Token], at: Int, word: Str) -> Bool {
  tokens.get(at) is some(:word(found)) and found == word
}

// The measure that's written as a number at `tokens[at]` and a unit after it, in base units.
spec fn measure_at(tokens: [Token], at: Int) -> Int? {
  some(:number(digits)) = tokens.get(at) else return none
  unit = try Unit.all.first_where(each => is_word_at(tokens, at + 1, each.symbol))
  decimal.read(digits, unit.places)
}

fn read_measure(edit line: Line, dimensions: [Dimension]) -> (Dimension, BaseUnits) {
  spec written = (old line).rest
  claim if succeeds {
    written.size >= 2 and line.rest == written[2..] and measure_at(written, 0) == result.1
  }

  claim if succeeds {
    dimensions.has(result.0) and (result.0 is :fraction) == is_word_at(written, 1, "%")
  }

  digits = line.eat_number() else fail line.expected("a number in {symbols(dimensions)}")
  if digits.has('-') or decimal.split(digits) is none {
    fail line.mistake("expected a number such as 1200 or 12.5, but found `{digits}`")
  }

  for unit in units(dimensions) {
    if not line.eat(unit.symbol) { continue }
    amount = decimal.read(digits, unit.places) else fail line.mistake(
      "{digits} {unit.symbol} is too large, or has more than {unit.places} decimal places"
    )
    return (unit.dimension, amount)
  }

  fail line.expected("{symbols(dimensions)} after {digits}")
}

fn units(dimensions: [Dimension]) -> List<Unit> {
  Unit.all.filter(unit => dimensions.has(unit.dimension))
}

// Lists the units for a message, as in "g or kg".
pub fn symbols(dimensions: [Dimension]) -> Text {
  units(dimensions).map(unit => unit.symbol).join(" or ")
}

pub fn read_exact(edit line: Line, dimension: Dimension) -> BaseUnits {
  read_measure(edit line, [dimension]).1
}

// Says whether `estimate` is the one that `written` begins with.
spec fn is_read_as(written: [Token], estimate: Estimate) -> Bool {
  Estimate { low, expected, high } = estimate
  first = measure_at(written, 0) else return false

  // A range keeps both ends, and its middle is rounded down.
  if is_word_at(written, 2, "to") {
    second = measure_at(written, 3) else return false
    return low == first and high == second and 0 <= low + high - 2 * expected <= 1
  }

  spread = high - first
  if expected != first or low != first - spread { return false }
  if not is_word_at(written, 2, "+-") { return spread == 0 }

  tolerance = measure_at(written, 3) else return false
  if is_word_at(written, 1, "%") or not is_word_at(written, 4, "%") { return spread == tolerance }

  // A percentage is rounded up, by less than a base unit.
  (spread - 1) * 10_000 < first * tolerance <= spread * 10_000
}

// Reads `A`, `A to B`, `A +- B` or `A +- N%`, in any one of `dimensions`.
pub fn read_estimate(edit line: Line, dimensions: [Dimension]) -> (Dimension, Estimate) {
  claim if succeeds { is_read_as((old line).rest, result.1) }

  (dimension, first) = read_measure(edit line, dimensions)
  if line.eat("to") {
    high = read_exact(edit line, dimension)
    if high < first { fail line.mistake("a range has to begin with its lower end") }
    return (dimension, Estimate { low: first, expected: first + (high - first) / 2, high })
  }

  tolerance: i128 = if line.eat("+-") { read_tolerance(edit line, dimension, first) } else { 0 }
  if tolerance > first {
    fail line.mistake("a tolerance can't be larger than its value")
  }

  (dimension, Estimate { low: first - tolerance, expected: first, high: first + tolerance })
}

// A percentage is of `value`, unless that's a percentage itself: `50% +- 10%` is 40% to 60%.
fn read_tolerance(edit line: Line, dimension: Dimension, value: BaseUnits) -> i128 {
  (written_as, tolerance) = read_measure(edit line, [dimension, :fraction])
  if written_as == dimension { return tolerance }

  (i128(value) * tolerance).div_round(hundred_percent, :ceiling) else never
}

// Reads a weight that's given directly, and may be an estimate.
pub fn read_weight(edit line: Line) -> Formula {
  Formula { factors: [read_estimate(edit line, [:mass]).1], per_gram: milligrams_per_gram }
}

// Returns the limit of all the copies together, given that of each.
pub fn to_limit(milligrams: Int, line: Line, copies: Int = 1) -> Grams {
  claim if succeeds { result * 1000 == milligrams * copies }

  if milligrams % milligrams_per_gram != 0 { fail line.mistake("a limit has to be in whole grams") }
  too_large = "this limit is too large"
  one_copy = Grams.of(milligrams / milligrams_per_gram) else fail line.mistake(too_large)
  Grams.of(i128(one_copy) * copies) else fail line.mistake(too_large)
}
