import ./plans { Plan }
import ./reader
import ./samples { van_block }
import ./statics { Position }

// The first of `lines` is line 1. The van and a trip with no cargo come after them.
fn plan_of(lines: [Str]) -> Plan {
  reader.read("{lines.join("\n")}\n{van_block}\ntrip \"Bare\" \{\n}")
}

fn refusal(lines: [Str]) -> Text {
  _ = plan_of(lines) catch mistake {
    return "{mistake.line else panic("it has no line")}: {mistake.message}"
  }

  panic("it was accepted")
}

test "a place is positioned like a seat, its quantities multiply its rating, and it's weightless" {
  plan = plan_of([
    `assembly "Kitchen" back 2 m left 400 mm qty 2 {`,
    `  place "Drawers" max 1.5 kg qty 3 back 100 mm`,
    `}`,
    `place "Aisle" back 1 m`,
  ])
  expect plan.places == [
    Place {
      name: "Drawers",
      position: Position { back: 2_100_000, right: -400_000 },
      rating: 9000,
    },
    Place { name: "Aisle", position: Position { back: 1_000_000 } },
  ]
  expect plan.loading(plan.trips[0]).loads == plan.van.empty
}

test "a place is left out by its own `qty 0`, or an assembly's" {
  plan = plan_of([
    `place "Hook" back 1 m qty 0`,
    `assembly "Bars" back 2 m qty 0 {`,
    `  place "Roof" qty 2`,
    `}`,
  ])
  expect plan.places.map(place => place.is_on_board) == [false, false]
}

const roof = `place "Roof" back 1 m`

test "a place is a fitting, with a position and a name of its own" {
  quantity = each("", "qty 0")
  expect refusal(["{roof} {quantity}", roof]) == `2: there's already a place named "Roof"`
  expect refusal(["place \"Roof\" left 1 m {quantity}"]).starts_with("1: this has no position")
  expect refusal([`trip "A" {`, roof, `}`]).starts_with("2: `place` can't be used here")
  expect refusal([`trip "A" {`, `assembly "B" {`, roof, `}`, `}`])
    .starts_with("3: `place` can't be used here")
  expect refusal(["{roof} \{", `}`]) == "1: expected the end of the line, but found `\{`"
  expect plan_of([roof, `seat "Roof" back 1 m`]) succeeds
}

fn rated(words: Str) -> Text { "place \"Roof\" max {words} back 1 m" }

test "a rating follows the name, and is exact and in whole grams" {
  expect refusal(["{roof} max 5 kg"]) == "1: expected the end of the line, but found `max`"
  expect refusal([rated(each("5 kg +- 1%", "5 kg to 6 kg"))]).starts_with("1: expected the end")
  expect refusal([rated(each("0.5 g", "0.5 g qty 2", "0.5 g qty 0"))])
    == "1: a limit has to be in whole grams"
}

test "a rating can't be too large, as it's written or once it's multiplied" {
  expect plan_of([rated("500000000 kg qty 2")]).places[0].rating == 1_000_000_000_000
  expect plan_of([rated("0 g qty 9223372036854775807")]).places[0].rating == 0

  words = each("1000000000.001 kg qty 0", "500000000.001 kg qty 2", "2 g qty 9223372036854775807")
  expect refusal([rated(words)]) == "1: this limit is too large"
}
