import ./sample_files { bare_trip, loads_of, plan_of, refusal, stock }
import ./samples { exact, in_place }
import ./statics { Position }

test "a place is positioned like a seat, its quantities multiply its rating, and it's weightless" {
  plan = plan_of([
    `assembly "Kitchen" back 2 m left 400 mm qty 2 {`,
    `  place "Drawers" max 1.5 kg qty 3 back 100 mm`,
    `}`,
    `place "Aisle" back 1 m`,
    bare_trip,
  ])
  expect plan.places == [
    Place {
      name: "Drawers",
      position: Position { back: 2_100_000, right: -400_000 },
      rating: 9000,
    },
    Place { name: "Aisle", position: Position { back: 1_000_000 } },
  ]
  expect plan.loading(plan.trips[0]).loads == plan.van.empty
}

test "a place is left out by its own `qty 0`, or an assembly's" {
  plan = plan_of([
    `place "Hook" back 1 m qty 0`,
    `assembly "Bars" back 2 m qty 0 {`,
    `  place "Roof" qty 2`,
    `}`,
    bare_trip,
  ])
  expect plan.places.map(place => place.is_fitted) == [false, false]
}

const roof = `place "Roof" back 1 m`

test "a place is a fitting, with a position and a name of its own" {
  quantity = each("", "qty 0")
  expect refusal(["{roof} {quantity}", roof]) == `2: there's already a place named "Roof"`
  expect refusal(["place \"Roof\" left 1 m {quantity}"]).starts_with("1: this has no position")
  expect refusal([`trip "A" {`, roof, `}`]).starts_with("2: `place` can't be used here")
  expect refusal([`trip "A" {`, `assembly "B" {`, roof, `}`, `}`])
    .starts_with("3: `place` can't be used here")
  expect refusal(["{roof} \{", `}`]) == "1: expected the end of the line, but found `\{`"
  expect plan_of([roof, `seat "Roof" back 1 m`, bare_trip]) succeeds
}

fn rated(words: Str) -> Text { "place \"Roof\" max {words} back 1 m" }

test "a rating follows the name, and is exact and in whole grams" {
  expect refusal(["{roof} max 5 kg"]) == "1: expected the end of the line, but found `max`"
  expect refusal([rated(each("5 kg +- 1%", "5 kg to 6 kg"))]).starts_with("1: expected the end")
  expect refusal([rated(each("0.5 g", "0.5 g qty 2", "0.5 g qty 0"))])
    == "1: a limit has to be in whole grams"
}

test "a rating can't be too large, as it's written or once it's multiplied" {
  expect plan_of([rated("500000000 kg qty 2"), bare_trip]).places[0].rating == 1_000_000_000_000
  expect plan_of([rated("0 g qty 9223372036854775807"), bare_trip]).places[0].rating == 0

  words = each("1000000000.001 kg qty 0", "500000000.001 kg qty 2", "2 g qty 9223372036854775807")
  expect refusal([rated(words)]) == "1: this limit is too large"
}

test "any fitting or cargo is positioned from its place, and doesn't take its quantity" {
  loads = loads_of([
    `part "Panel" 12 kg qty 2 forward 600 mm in "Roof"`,
    `sheet "Deck" 1 m x 1 m of "Ply" in "Roof"`,
    `cable "Feed" 2 m of "Copper" right 300 mm in "Roof"`,
    `tank "Shower" 10 l of "Water" in "Roof"`,
    `trip "A" {`,
    `  fill "Shower" 50%`,
    `  assembly "Box" back 100 mm qty 2 in "Roof" {`,
    `    part "Ski" 2 kg back 50 mm`,
    `  }`,
    `  part "Loose" 1 kg back 2 m left 100 mm`,
    `}`,
    `place "Roof" back 2 m left 100 mm qty 3`,
    stock,
  ])
  expect loads == [
    in_place(0, exact(24_000, 1400, -100)),
    in_place(0, exact(8000, 2000, -100)),
    in_place(0, exact(200, 2000, 200)),
    in_place(0, exact(5000, 2000, -100)),
    in_place(0, exact(4000, 2150, -100)),
    exact(1000, 2000, -100),
  ]
}

test "only where a stored thing ends up has to be within 1,000 m" {
  expect plan_of([roof, `part "Kite" 1 g forward 1001 m in "Roof"`, bare_trip]) succeeds
  expect refusal([roof, `part "Kite" 1 g back 1000 m in "Roof"`])
    == "2: this is more than 1,000 m from the front axle"
}

test "`in` ends its line, and names a place that exists" {
  expect refusal([roof, "part \"Ski\" 2 kg {each("", "qty 0")} in \"roof\""])
    == `2: there's no place named "roof"`
  expect refusal([roof, `part "Ski" 2 kg in "Roof" qty 2`])
    == "2: expected the end of the line, but found `qty`"
  expect refusal([roof, "{each("seat", "place")} \"Deck\" back 1 m in \"Roof\""])
    == "2: expected the end of the line, but found `in`"
}

test "`in` is refused inside any assembly" {
  box = each(`assembly "Box" {`, `assembly "Box" in "Roof" {`, `assembly "Box" qty 0 {`)
  inner = each(`part "Ski" 2 kg in "Roof"`, "assembly \"Bag\" in \"Roof\" \{\n}")
  refused = "`in` can't be used inside an assembly"
  expect refusal([roof, box, inner, `}`]) == "3: {refused}"
  expect refusal([roof, `trip "A" {`, box, inner, `}`, `}`]) == "4: {refused}"
}

test "a seat or a place can't be at any depth inside an assembly that has `in`" {
  keyword = each("seat", "place")
  box = "assembly \"Box\" {each("", "qty 0")} in \"Roof\" \{"
  expect refusal([roof, box, `assembly "Shell" {`, "{keyword} \"Inner\"", `}`, `}`])
    == "4: a {keyword} can't be inside an assembly that has `in`"
  expect refusal([box, roof, `}`]) == "2: a place can't be inside an assembly that has `in`"
}

test "only a line that has `qty 0` itself can name a place that's left out" {
  gone = "{roof} qty 0"
  refused = "2: the place \"Roof\" is left out by `qty 0`"
  expect plan_of([gone, `part "Ski" 2 kg qty 0 in "Roof"`, bare_trip]) succeeds
  expect plan_of([
    gone,
    `assembly "Box" qty 0 in "Roof" {`,
    `part "Ski" 2 kg`,
    `}`,
    bare_trip,
  ]) succeeds
  expect refusal([gone, `part "Ski" 0 kg in "Roof"`]) == refused
  expect refusal([gone, `assembly "Box" in "Roof" {`, `part "Ski" 2 kg qty 0`, `}`]) == refused
}

test "a misspelled place is reported on its own line, and not as a missing one" {
  expect refusal([`part "Ski" 2 kg in "Roof"`, `assembly "Bars" {`, `plaec "Roof" back 1 m`, `}`])
    .starts_with("3: `plaec` can't be used here")
}
