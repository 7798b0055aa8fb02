import ./outline { Mistake }
import ./samples { exact }

// Each line of `levels` is inside the one before it. One copy weighs 0.4 g.
fn screws(levels: [Str]) -> Load {
  statements = outline.parse(levels.map(level => "level {level}").join("\n"))
  var placement = Placement {}
  for statement in statements {
    var line = statement.line()
    placement = read(edit line, placement)
    line.expect_end()
  }

  screw = Formula { factors: [estimates.Estimate.exactly(400)], per_gram: 1000 }
  placement.load(screw, statements[statements.size - 1].line())
}

fn refusal(levels: [Str]) -> Text {
  _ = screws(levels) catch Mistake(mistake) { return mistake.message }
  panic("it was accepted")
}

test "positions add up and quantities multiply, before any rounding" {
  expect screws(["back 2 m left 30 cm qty 2", "", "qty 500 right 50 mm forward 0.1 m"])
    == exact(400, 1900, -250)
  expect screws(["qty 0", "qty 500 back 0 mm"]) == exact(0, 0)
}

test "a placement that's missing, repeated or out of range is refused" {
  expect refusal(["left 1 m", "qty 2"]).starts_with("this has no position")
  expect refusal(["back 1 m forward 1 m"]) == "give only one `back` or `forward`"
  expect refusal(["left 1 m left 1 m"]) == "give only one `left` or `right`"
  expect refusal(["qty 1 qty 2"]) == "give only one `qty`"
  expect refusal([each("qty", "qty 1.5", "qty -1")]) == "`qty` needs a whole number"
  expect refusal(["back 1000 m", "back 1 mm"]) == "this is more than 1,000 m from the front axle"
  expect refusal(["left 1000 m", "left 1 mm"]) == "this is more than 1,000 m from the front axle"
  expect refusal(["qty 9999999999", "qty 9999999999"]) == "this quantity is too large"
  expect refusal(["back 1 m qty 9999999999999"]) == "this weight is too large to work with"
}

// Returns the quantity that's read, or else the message.
fn read_as_quantity(written: Str) -> Text {
  statements = outline.parse("level qty {written}")
  var line = statements[0].line()
  placement = read(edit line, Placement {}) catch mistake { return mistake.message }
  line.expect_end()
  "{placement.quantity}"
}

type Zeros = Int where 0 <= it <= 50

test "a quantity of any size is read, or refused for what's really wrong with it" (
  drawn: u64,
  leading: Zeros,
  trailing: Zeros,
) {
  largest = "9223372036854775807"
  for number in [
    "{drawn}",
    "{i128(drawn) + 1}{"0".repeat(trailing)}",
    largest,
    "9223372036854775808",
  ] {
    digits = "0".repeat(leading) + number
    fits = (number.size, number[..]) <= (largest.size, largest[..])
    expect read_as_quantity(digits) == if fits { number } else { "this quantity is too large" }

    for other in [
      "-{digits}",
      "+{digits}",
      "{digits}.",
      "{digits}.0",
      ".{digits}",
      "{digits},000",
      "{digits}-1",
    ] {
      expect read_as_quantity(other) == "`qty` needs a whole number"
    }
  }
}
