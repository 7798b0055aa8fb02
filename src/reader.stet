// Reads a van file into a Plan. README.md describes the format.
import ./items {
  Definitions, Scope, are_fittings_of, brings_seat, fitting_lines, is_named_as, load_count,
  weighed_lines,
}
import ./limits { Place }
import ./materials
import ./measures
import ./outline { Mistake, Statement }
import ./placement { Placement }
import ./places
import ./plans { Fixture, Item, Plan, Trip, is_behind }
import ./statics { Load }
import ./vans
import ./without

// Says whether there's a trip for each `trip` statement, with a load for each of its weighed lines.
spec fn are_trips_of(trips: [Trip], statements: [Statement]) -> Bool {
  trips.map(trip => load_count(trip.cargo))
    == statements.filter(each => each.keyword == "trip").map(each => each.block.sum(weighed_lines))
}

// Says whether each trip leaves behind just the names on its own `without` lines.
spec fn leave_what_they_name(trips: [Trip], statements: [Statement]) -> Bool {
  trips.map(trip => trip.without.keys().map(name => some(name)))
    == statements.filter(each => each.keyword == "trip").map(without.names_in)
}

// Says whether the seat `name` is on board for `trip`.
spec fn has_seat_on(trip: Statement, statements: [Statement], name: Str) -> Bool {
  statements.any(each => brings_seat(each, name) and not without.leaves_behind(trip, each))
}

// Says whether each of a trip's `passenger` lines ends in the name of a seat that `has_seat` knows.
spec fn is_everyone_seated(trip: Statement, has_seat: fn(Str) -> Bool) -> Bool {
  every member in trip.block {
    if member.keyword == "passenger" {
      member.line().rest.last() is some(:name(seat)) and has_seat(seat)
    }
  }
}

// Says whether each place whose name stays behind is left out, or is in a fitting that stays
// behind.
spec fn leaves_places_it_names(trip: Trip, all_places: [Place], fittings: [Item]) -> Bool {
  every place in all_places {
    if place.is_fitted and trip.without.has(place.name) {
      is_behind(:place, place.name, trip, fittings)
    }
  }
}

pub fn read(file: [u8]) -> Plan {
  // A file with no trips mustn't pass for one whose trips are all within limits.
  claim if succeeds { not result.trips.is_empty() }
  claim if succeeds {
    every trip in result.trips { trip.fills_every_tank(result.fittings) }
  }

  // No trip is dropped, and nor is any of its lines that has a weight.
  claim if succeeds { are_trips_of(result.trips, outline.parse(file)) }

  // No fitting's weight is dropped, and a fitting stays behind on just the trips that name it.
  claim if succeeds {
    are_fittings_of(result.fittings, outline.parse(file))
      and leave_what_they_name(result.trips, outline.parse(file))
  }

  // No passenger is counted whose seat isn't on board.
  claim if succeeds {
    every trip in outline.parse(file) {
      if trip.keyword == "trip" {
        is_everyone_seated(trip, seat => has_seat_on(trip, outline.parse(file), seat))
      }
    }
  }

  // No passenger's seat, and no place that's on board, has a name that stays behind.
  claim if succeeds {
    every trip in outline.parse(file) {
      if trip.keyword == "trip" {
        is_everyone_seated(trip, seat => not without.names_in(trip).has(seat))
      }
    }
  }

  claim if succeeds {
    every trip in result.trips { leaves_places_it_names(trip, result.places, result.fittings) }
  }

  statements = outline.parse(file)
  check_keywords(statements, :file)
  if statements.any(each => each.line().rest.has(:word("in"))) { check_nested_keywords(statements) }
  measures.check_dots(statements)
  van = read_only_van(statements)
  (fittings, defined) =
    items.read_fittings(statements, materials.read(statements), places.read(statements))

  var trips = List<Trip>(), trip_names = Set<Text>()
  for done, statement in statements {
    invariant are_trips_of(trips, statements[..done])
    invariant leave_what_they_name(trips, statements[..done])
    invariant every each in trips { each.fills_every_tank(fittings) }

    invariant every each in statements[..done] {
      if each.keyword == "trip" {
        is_everyone_seated(each, seat => has_seat_on(each, statements, seat))
      }
    }

    invariant every each in statements[..done] {
      if each.keyword == "trip" {
        is_everyone_seated(each, seat => not without.names_in(each).has(seat))
      }
    }

    invariant every each in trips {
      leaves_places_it_names(each, defined.places.list(), fittings)
    }

    if statement.keyword != "trip" { continue }
    trip = read_trip(statement, fittings, defined)
    if not trip_names.add(trip.name) { fail statement.defined_twice(trip.name) }
    proof seats_come_along(statement, trip, statements, fittings)
    trips.push(trip)
  }

  if trips.is_empty() {
    fail Mistake { line: none, message: "there's no `trip` to report on" }
  }

  Plan { van, places: defined.places.list(), fittings, trips }
}

proof fn stays_behind_if_named(item: Item, fitting: Statement, trip: Trip, statement: Statement) {
  require is_named_as(item, fitting)
  require trip.without.keys().map(name => some(name)) == without.names_in(statement)

  claim item.stays_behind(trip.without) == without.leaves_behind(statement, fitting)
}

proof fn seats_come_along(
  statement: Statement,
  trip: Trip,
  statements: [Statement],
  fittings: [Item],
) {
  require are_fittings_of(fittings, statements)
  require trip.without.keys().map(name => some(name)) == without.names_in(statement)

  claim every seat: Text {
    if statements.any(each => brings_seat(each, seat))
        and not is_behind(:seat, seat, trip, fittings) {
      has_seat_on(statement, statements, seat)
    }
  }

  spec lines = fitting_lines(statements)
  prove every at, fitting in fittings {
    fitting.stays_behind(trip.without) == without.leaves_behind(statement, lines[at])
  } by {
    stays_behind_if_named(fitting, lines[at], trip, statement)
  }
}

// This comes first, so that a misspelled `van` or `material` isn't reported as a missing one.
fn check_keywords(statements: [Statement], scope: Scope) {
  keywords = scope.keywords()
  for statement in statements {
    if not keywords.has(statement.keyword) { fail statement.unknown(keywords) }
  }
}

// The same goes for a `place` in an assembly, which a fitting above it may name.
fn check_nested_keywords(statements: [Statement]) {
  for statement in statements {
    if statement.keyword != "assembly" { continue }
    check_keywords(statement.block, :fitting)
    check_nested_keywords(statement.block)
  }
}

fn read_only_van(statements: [Statement]) -> vans.Van {
  var van: vans.Van? = none
  for statement in statements {
    if statement.keyword != "van" { continue }
    if van is not none { fail statement.mistake("a file can only have one van") }
    van = vans.read(statement)
  }

  van else fail Mistake { line: none, message: "there's no `van`" }
}

fn read_trip(statement: Statement, fittings: [Item], defined: Definitions) -> Trip {
  // A tank that's forgotten mustn't count as empty.
  claim if succeeds {
    every tank, _ in defined.tanks { result.tank_loads.has(tank) }
  }

  claim if succeeds {
    load_count(result.cargo) == statement.block.sum(weighed_lines)
  }

  claim if succeeds {
    result.without.keys().map(name => some(name)) == without.names_in(statement)
  }

  claim if succeeds { result.cargo.flat_map(item => item.tank_names()).is_empty() }
  claim if succeeds {
    is_everyone_seated(
      statement,
      seat => defined.has_seat(seat) and not is_behind(:seat, seat, result, fittings),
    )
  }

  claim if succeeds {
    is_everyone_seated(statement, seat => not without.names_in(statement).has(seat))
  }

  claim if succeeds {
    leaves_places_it_names(result, defined.places.list(), fittings)
  }

  var line = statement.line()
  name = line.expect_name()
  line.expect_block()
  left_behind = without.read(statement, fittings)
  seats_behind = plans.left_behind(:seat, fittings, left_behind)

  var tank_loads = Map<Text, Load>(), passengers = List<Item>(), cargo = List<Item>()
  for done, member in statement.block {
    invariant load_count(cargo) + load_count(passengers)
      == statement.block[..done].sum(weighed_lines)
    invariant cargo.flat_map(item => item.tank_names()).is_empty()
    invariant passengers.flat_map(item => item.tank_names()).is_empty()

    match member.keyword {
      "fill" => read_fill(member, defined, edit tank_loads)
      "passenger" => passengers.push(read_passenger(member, defined, seats_behind))
      "without" => {}
      else => cargo.push(defined.read_cargo(member, Placement {}, :trip))
    }
  }

  for tank, _ in defined.tanks {
    if not tank_loads.has(tank) { fail line.mistake("this trip has no `fill` for \"{tank}\"") }
  }

  cargo.push(Item { name: "Passengers", contents: :assembly(passengers) })
  trip = Trip { name, tank_loads, cargo, without: left_behind }
  without.check_places(statement, trip, fittings, defined.places)
  for kind in Fixture.all {
    without.check_namesakes(
      statement,
      trip,
      fittings,
      kind,
      named => defined.is_fitted(kind, named),
    )
  }

  trip
}

fn read_fill(statement: Statement, defined: Definitions, edit tank_loads: Map<Text, Load>) {
  var line = statement.line()
  name = line.expect_name()
  tank = defined.tanks.get(name) else fail line.mistake("there's no tank named \"{name}\"")
  if tank_loads.has(name) { fail line.mistake("this trip already fills \"{name}\"") }
  tank_loads[name] = tank.read_fill(edit line)
}

// A passenger takes the seat's position, but not its quantity.
fn read_passenger(
  statement: Statement,
  defined: Definitions,
  seats_behind: Map<Text, Size>,
) -> Item {
  claim if succeeds {
    statement.line().rest.last() is some(:name(named))
      and defined.has_seat(named)
      and not seats_behind.has(named)
  }

  var line = statement.line()
  name = line.expect_name()
  weight = measures.read_weight(edit line)
  line.expect_word("in")
  seat = line.expect_name()
  line.expect_end()
  placed = defined.seats.get(seat) else fail line.mistake("there's no seat named \"{seat}\"")
  if placed.quantity == 0 {
    fail line.mistake("the seat \"{seat}\" is left out by `qty 0`")
  }

  if seats_behind.has(seat) {
    fail line.mistake("the seat \"{seat}\" stays behind on this trip")
  }

  Item { name, contents: :load(Placement { ..placed, quantity: 1 }.load(weight, line)) }
}
