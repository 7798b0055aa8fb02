// Reads the trips: their tank levels, passengers and cargo, and what they leave behind.
part proofs/trips

import ./items {
  Definitions, are_fittings_of, brings_seat, fitting_lines, load_count, weighed_lines,
}
import ./limits { Place }
import ./measures
import ./outline { Mistake, Statement }
import ./placement { Placement }
import ./plans { Item, Trip, is_behind }
import ./statics { Load }
import ./without

// Reads those of `statements` that are trips.
pub fn read(statements: [Statement], fittings: [Item], defined: Definitions) -> List<Trip> {
  claim if succeeds {
    not result.is_empty() and are_read_from(result, statements, fittings, defined)
  }

  var trips = List<Trip>(), names = Set<Text>()
  for done, statement in statements {
    invariant are_read_from(trips, statements[..done], fittings, defined)

    if statement.keyword != "trip" { continue }
    trip = read_trip(statement, fittings, defined)
    if not names.add(trip.name) { fail statement.defined_twice(trip.name) }
    trips.push(trip)
  }

  if trips.is_empty() {
    fail Mistake { line: none, message: "there's no `trip` to report on" }
  }

  trips
}

fn read_trip(statement: Statement, fittings: [Item], defined: Definitions) -> Trip {
  claim if succeeds { is_read_from(result, statement, fittings, defined) }

  var line = statement.line()
  name = line.expect_name()
  line.expect_block()

  // The `without` lines are read first, since a passenger above one may need a seat that it takes.
  left_behind = without.read(statement, fittings)
  seats_behind = plans.left_behind(:seat, fittings, left_behind)
  (tank_loads, cargo) = read_members(statement, defined, seats_behind)
  trip = Trip { name, tank_loads, cargo, without: left_behind }

  // These come last, so that a misspelled `fill` or `without` isn't reported as a missing one.
  check_fills(statement, trip, defined)
  without.check_places(statement, trip, fittings, defined.places)
  without.check_namesakes(statement, trip, fittings, defined)
  trip
}

// Reads a trip's other lines in order. Returns what the tanks hold, and the cargo, whose last item
// is the passengers.
fn read_members(
  trip: Statement,
  defined: Definitions,
  seats_behind: Map<Text, Size>,
) -> (Map<Text, Load>, List<Item>) {
  claim if succeeds { is_cargo_of(result.1, trip.block) }
  claim if succeeds {
    is_everyone_seated(trip, seat => defined.has_seat(seat) and not seats_behind.has(seat))
  }

  var tank_loads = Map<Text, Load>(), passengers = List<Item>(), cargo = List<Item>()
  for done, member in trip.block {
    invariant is_cargo_of(cargo + passengers, trip.block[..done])

    match member.keyword {
      "fill" => read_fill(member, defined, edit tank_loads)
      "passenger" => passengers.push(read_passenger(member, defined, seats_behind))
      "without" => {}
      else => cargo.push(defined.read_cargo(member, Placement {}, :trip))
    }
  }

  cargo.push(Item { name: "Passengers", contents: :assembly(passengers) })
  (tank_loads, cargo)
}

fn read_fill(statement: Statement, defined: Definitions, edit tank_loads: Map<Text, Load>) {
  var line = statement.line()
  name = line.expect_name()
  tank = defined.tanks.get(name) else fail line.mistake("there's no tank named \"{name}\"")
  if tank_loads.has(name) { fail line.mistake("this trip already fills \"{name}\"") }
  tank_loads[name] = tank.read_fill(edit line)
}

// A tank that's forgotten mustn't count as empty.
fn check_fills(statement: Statement, trip: Trip, defined: Definitions) {
  claim if succeeds {
    every tank, _ in defined.tanks { trip.tank_loads.has(tank) }
  }

  for tank, _ in defined.tanks {
    if not trip.tank_loads.has(tank) {
      fail statement.mistake("this trip has no `fill` for \"{tank}\"")
    }
  }
}

// A passenger takes the seat's position, but not its quantity.
fn read_passenger(
  statement: Statement,
  defined: Definitions,
  seats_behind: Map<Text, Size>,
) -> Item {
  claim if succeeds {
    statement.line().rest.last() is some(:name(named))
      and defined.has_seat(named)
      and not seats_behind.has(named)
  }

  var line = statement.line()
  name = line.expect_name()
  weight = measures.read_weight(edit line)
  line.expect_word("in")
  seat = line.expect_name()
  line.expect_end()
  placed = defined.seats.get(seat) else fail line.mistake("there's no seat named \"{seat}\"")
  if placed.quantity == 0 {
    fail line.mistake("the seat \"{seat}\" is left out by `qty 0`")
  }

  if seats_behind.has(seat) {
    fail line.mistake("the seat \"{seat}\" stays behind on this trip")
  }

  Item { name, contents: :load(Placement { ..placed, quantity: 1 }.load(weight, line)) }
}
