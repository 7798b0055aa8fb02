// Reads the `without` lines, by which a trip leaves fittings behind.
import ./items { Definitions }
import ./outline { Statement }
import ./places { Places }
import ./plans { Fixture, Item, Trip, is_behind }

// The name that follows a line's keyword.
pub spec fn name_on(statement: Statement) -> Text? {
  if statement.line().rest.first() is some(:name(name)) { name } else { none }
}

pub spec fn names_in(trip: Statement) -> [Text?] {
  trip.block.filter(member => member.keyword == "without").map(name_on)
}

// Says whether `names` are just those on the `without` lines of `trip`, in order.
pub spec fn are_named_in(names: Set<Text>, trip: Statement) -> Bool {
  names.keys().map(name => some(name)) == names_in(trip)
}

// Says whether `trip` has a `without` line for the outermost line `fitting`.
pub spec fn leaves_behind(trip: Statement, fitting: Statement) -> Bool {
  fitting.keyword is "part" | "sheet" | "cable" | "assembly"
    and names_in(trip).has(name_on(fitting))
}

// Says whether each fitted seat, tank or place whose name stays behind does so too.
pub spec fn leaves_namesakes(
  kind: Fixture,
  trip: Trip,
  fittings: [Item],
  defined: Definitions,
) -> Bool {
  every name: Text {
    if trip.without.has(name) and defined.is_fitted(kind, name) {
      is_behind(kind, name, trip, fittings)
    }
  }
}

// Returns the names of the fittings that stay behind on `trip`, in the order of its lines.
pub fn read(trip: Statement, fittings: [Item]) -> Set<Text> {
  claim if succeeds { are_named_in(result, trip) }

  lines = lines_of(trip)
  var names = Set<Text>()
  if lines.is_empty() { return names }

  // One pass over the fittings serves all the lines.
  var counts = Map.of(lines, line => (read_name(line), 0))
  for fitting in fittings {
    if fitting.can_stay_behind() and edit counts.get(fitting.name) is some(count) { count += 1 }
  }

  for done, line in lines {
    invariant names.keys().map(name => some(name)) == lines[..done].map(name_on)

    name = read_name(line)
    if counts[name] == 0 { fail line.mistake("there's no fitting named \"{name}\"") }
    if counts[name] > 1 {
      fail line.mistake("there's more than one fitting named \"{name}\"")
    }

    if not names.add(name) { fail line.mistake("\"{name}\" already stays behind") }
  }

  names
}

// Refuses a trip that has something on board in a place that stays behind.
pub fn check_places(statement: Statement, trip: Trip, fittings: [Item], places: Places) {
  behind = plans.left_behind(:place, fittings, trip.without)
  if behind.is_empty() { return }

  var occupied = Set<Text>()
  for item in trip.on_board(fittings) {
    if item.occupies is some(place) { occupied.add(places.name_at(place)) }
  }

  // A fitting's line is refused for the first of its places that isn't empty.
  var first_occupied = Map<Text, Text>()
  for place, fitting in behind {
    if occupied.has(place) {
      _ = first_occupied.get_or_insert(fittings[fitting].name, place)
    }
  }

  for line in lines_of(statement) {
    if first_occupied.get(read_name(line)) is some(place) {
      fail line.mistake("the place \"{place}\" stays behind, but isn't empty")
    }
  }
}

// Refuses a trip that leaves a name behind, and keeps the seat, tank or place of that name.
pub fn check_namesakes(statement: Statement, trip: Trip, fittings: [Item], defined: Definitions) {
  claim if succeeds and are_named_in(trip.without, statement) {
    every kind: Fixture { leaves_namesakes(kind, trip, fittings, defined) }
  }

  for kind in Fixture.all { check_namesakes_of(kind, statement, trip, fittings, defined) }
}

fn check_namesakes_of(
  kind: Fixture,
  statement: Statement,
  trip: Trip,
  fittings: [Item],
  defined: Definitions,
) {
  claim if succeeds and are_named_in(trip.without, statement) {
    leaves_namesakes(kind, trip, fittings, defined)
  }

  if not trip.without.any(name => defined.is_fitted(kind, name)) { return }

  behind = plans.left_behind(kind, fittings, trip.without)
  lines = lines_of(statement)
  for done, line in lines {
    invariant every each in lines[..done] {
      if name_on(each) is some(named) and defined.is_fitted(kind, named) { behind.has(named) }
    }

    name = read_name(line)
    if defined.is_fitted(kind, name) and not behind.has(name) {
      fail line.mistake(
        "\"{name}\" stays behind, but the {kind.name} \"{name}\" doesn't: put them in one assembly"
      )
    }
  }
}

fn lines_of(trip: Statement) -> List<Statement> {
  trip.block.filter(member => member.keyword == "without")
}

fn read_name(statement: Statement) -> Text {
  var line = statement.line()
  name = line.expect_name()
  line.expect_end()
  name
}
