import ./sample_files { loads_of, plan_of, refusal, stock, trip_with }
import ./samples { exact }

// Returns a file that begins with a trip, so that the first of that trip's lines is line 2.
fn file(trip: [Str], fittings: [Str]) -> List<Text> {
  [trip_with(trip), fittings.join("\n"), stock]
}

const awning = `part "Awning" 30 kg back 1 m`

test "a part, a sheet, a cable or an assembly stays behind, whatever its quantity" {
  placed = "back 1 m {each("", "qty 0", "qty 3")}"
  fitting = each(
    "part \"X\" 1 kg {placed}",
    "sheet \"X\" 1 m x 1 m of \"Ply\" {placed}",
    "cable \"X\" 1 m of \"Copper\" {placed}",
    "assembly \"X\" {placed} \{\npart \"Y\" 1 kg\n}",
    "assembly \"X\" {placed} \{\n}",
  )
  expect loads_of(file([`without "X"`], [fitting, awning])) == [exact(30_000, 1000)]
}

test "nothing but a fitting can be named" {
  trip = [`without "X"`, `fill "X" 100%`, `part "X" 2 kg in "X"`, `passenger "X" 70 kg in "X"`]
  others = [
    `tank "X" 5 l of "Water" back 1 m`,
    `seat "X" back 2 m`,
    `place "X" back 3 m`,
    "assembly \"Box\" back 4 m \{\npart \"X\" 3 kg\n}",
  ]
  expect refusal(file(trip, others)) == `2: there's no fitting named "X"`
  expect refusal(file(trip, others + [`part "X" 9 kg back 1 m`]))
    == `2: "X" stays behind, but the seat "X" doesn't: put them in one assembly`
}

test "any other namesake stays on board, and so does a name that's only alike" {
  trip = [`without "X"`, `fill "x" 100%`, `part "X" 2 kg in "X "`, `passenger "X" 70 kg in "XX"`]
  others = [
    `tank "x" 5 l of "Water" back 1 m`,
    `seat "XX" back 2 m`,
    `place "X " back 3 m`,
    "assembly \"Box\" back 4 m \{\npart \"X\" 3 kg\n}",
  ]
  expect loads_of(file(trip, others + [`part "X" 9 kg back 1 m`]))
    == loads_of(file(trip[1..], others))
}

test "a fitting with `qty 0` can't leave its namesake on board either" {
  expect refusal(file([`without "Awning"`], ["{awning} qty 0", `place "Awning" back 1 m`]))
    == `2: "Awning" stays behind, but the place "Awning" doesn't: put them in one assembly`
}

test "a name has to match one fitting exactly, and a repeat doesn't hide that" {
  twice = [`without "Awning"`, `without "Awning"`]
  expect refusal(file(twice, [`part "awning" 30 kg back 1 m`]))
    == `2: there's no fitting named "Awning"`
  expect refusal(file(twice, [awning, each("{awning} qty 0", "assembly \"Awning\" \{\n}")]))
    == `2: there's more than one fitting named "Awning"`
  expect refusal(file(twice, [awning])) == `3: "Awning" already stays behind`
}

test "fittings that no `without` names can share a name" {
  screw = `part "Screw" 2 g back 1 m`
  expect loads_of(file([`without "Awning"`], [screw, awning, screw]))
    == List.filled(2, exact(2, 1000))
}

test "`without` has one name, and goes directly in a trip" {
  line = `without "Awning"`
  refused = "`without` can't be used here"
  expect refusal(file([`assembly "Box" {`, line, `}`], [awning])).starts_with("3: {refused}")
  expect refusal(file([""], [line, awning])).starts_with("4: {refused}")
  expect refusal(file([""], [`assembly "Box" {`, line, `}`, awning])).starts_with("5: {refused}")
  expect refusal(file(["without"], [awning])).starts_with("2: expected a name in quotes")
  expect refusal(file(["{line} {each("qty 1", `"Awning"`, "\{\n}")}"], [awning]))
    .starts_with("2: expected the end of the line")
}

test "a tank that stays behind still needs a valid fill, and holds nothing" {
  box = [`assembly "Box" back 1 m {`, `tank "Can" 20 l of "Water"`, `}`]
  expect loads_of(file([`without "Box"`, `fill "Can" 100%`], box)).is_empty()
  expect refusal(file([`without "Box"`], box)) == "1: this trip has no `fill` for \"Can\""
  expect refusal(file([`without "Box"`, `fill "Can" 21 l`], box))
    == "3: that's more than the tank holds"
}

const carrier = """
  assembly "Carrier" back 5 m \{
    assembly "Frame" \{
      place "Hook"
      place "Rack" max 60 kg
    }
  }
  place "Garage" back 3 m
  """

const not_empty = `the place "Rack" stays behind, but isn't empty`

// Returns a line that's in the rack, and has or hasn't any weight.
fn in_rack(quantity: Str) -> Text {
  ending = "{quantity} in \"Rack\""
  each(
    "part \"X\" 1 kg {ending}",
    "part \"X\" 0 kg {ending}",
    "assembly \"X\" {ending} \{\n}",
    "assembly \"X\" {ending} \{\npart \"Y\" 1 kg qty 0\n}",
  )
}

test "the places in a fitting stay behind with it, at any depth, and no others do" {
  plan = plan_of(file([`without "Carrier"`, `part "Bag" 5 kg in "Garage"`], [carrier]))
  expect plan.places.map(place => place.name) == ["Hook", "Rack", "Garage"]
  expect plan.places_on_board(plan.trips[0]) == [2]
}

test "a line in a place that stays behind is refused, even if it weighs nothing" {
  line = in_rack("")
  trip = [`without "Awning"`, `without "Carrier"`]
  expect refusal(file(trip, [line, carrier, awning])) == "3: {not_empty}"
  expect refusal(file(trip + [line[..]], [carrier, awning])) == "3: {not_empty}"
}

test "a line in a place that stays behind can have `qty 0`, or stay behind too" {
  line = in_rack("qty 0")
  expect loads_of(file([line, `without "Carrier"`], [line, carrier]))
    .all(load => load.weight.high == 0)
  expect loads_of(
    file([`without "Carrier"`, `without "X"`], [line.replace("0 in", "2 in"), carrier])
  ).is_empty()
}

test "cargo doesn't leave its place by having the name of a fitting that stays behind" {
  trip = [`without "Carrier"`, `without "Awning"`, `part "Awning" 1 kg in "Rack"`]
  expect refusal(file(trip, [carrier, awning])) == "2: {not_empty}"
}

test "a tank is in its place even when it's empty" {
  trip = [`without "Carrier"`, `fill "Can" 0%`]
  tank = `tank "Can" 20 l of "Water"`
  expect refusal(file(trip, [carrier, "{tank} in \"Rack\""])) == "2: {not_empty}"
  expect plan_of(file(trip, [carrier, "{tank} qty 0 in \"Rack\""])) succeeds
  expect plan_of(file(trip + [`without "Box"`], [
    carrier,
    `assembly "Box" in "Rack" {`,
    tank,
    `}`,
  ])) succeeds
}

test "a misspelled `without` is reported on its own line, and not as a place that isn't empty" {
  expect refusal(file([`without "Carrier"`, `withuot "X"`], [carrier, `part "X" 1 kg in "Rack"`]))
    .starts_with("3: `withuot` can't be used here")
}

const bench = """
  assembly "Bench" back 2 m \{
    part "Frame" 60 kg
    assembly "Cushions" \{
      seat "Rear"
    }
  }
  seat "Front" back 1 m
  """

test "a passenger is refused if their seat stays behind, above or below that line" {
  passenger = "passenger \"Ann\" {each("0 kg", "70 kg")} in \"Rear\""
  refused = `the seat "Rear" stays behind on this trip`
  expect refusal(file([`without "Bench"`, passenger], [bench])) == "3: {refused}"
  expect refusal(file([passenger, `without "Bench"`], [bench])) == "2: {refused}"
}

test "an empty seat can stay behind, and is still there for another trip" {
  other_trip = "trip \"B\" \{\npassenger \"Bo\" 30 kg in \"Rear\"\n}"
  lines = file([`without "Bench"`, `passenger "Ann" 70 kg in "Front"`], [bench, other_trip])
  expect loads_of(lines, trip: 0) == [exact(70_000, 1000)]
  expect loads_of(lines, trip: 1) == [exact(60_000, 2000), exact(30_000, 2000)]
}

// Where a seat, a tank or a place is, on a trip that leaves "X" and "Trailer" behind.
table Whereabouts | fitting: Str | outer: Int | own: Int | is_on_board: Bool {
  with_namesake   | "X"          | 1          | 1        | false
  in_trailer      | "Trailer"    | 1          | 1        | false
  in_cab          | "Cab"        | 2          | 3        | true
  left_out        | "Cab"        | 1          | 0        | false
  in_left_out     | "Cab"        | 0          | 1        | false
}

test "a name can stay behind just when no seat, tank or place on board has it" {
  things = ["seat", "tank", "place"].map(kind => (kind, each(Whereabouts.all)))
  var fittings = ""
  for name in ["Cab", "X", "Trailer"] {
    fittings.add("assembly \"{name}\" back 1 m \{\n")
    for (kind, at) in things {
      if at.fitting != name { continue }
      contents = if kind == "tank" { `5 l of "Water"` } else { "" }
      fittings.add("assembly \"Box\" qty {at.outer} \{\n{kind} \"X\" {contents} qty {at.own}\n}\n")
    }

    fittings.add("}\n")
  }

  trip = [`fill "X" 0%`, `without "X"`, `without "Trailer"`]
  if things.first_where(((_, at)) => at.is_on_board) is some((kind, _)) {
    expect refusal(file(trip, [fittings]))
      == "3: \"X\" stays behind, but the {kind} \"X\" doesn't: put them in one assembly"
  } else {
    expect plan_of(file(trip, [fittings])) succeeds
  }
}
