// Reads a van file into a Plan. README.md describes the format.
import ./estimates { Formula }
import ./limits { Place }
import ./materials { Materials }
import ./measures
import ./outline { Line, Mistake, Statement }
import ./placement { Placement, has_qty_0 }
import ./places { Places }
import ./plans { Fixture, Item, Plan, Trip, is_behind }
import ./statics { Load }
import ./tanks { Tank }
import ./vans
import ./without

// Where a statement is: at the top of the file or in an assembly there, or directly in a trip or in
// an assembly there.
type Scope = file | fitting | trip | cargo

const item_keywords: List<Str> = ["assembly", "part", "sheet", "cable"]

fn Scope.keywords(self) -> List<Str> {
  match self {
    :file => item_keywords + ["tank", "seat", "place", "van", "material", "trip"]
    :fitting => item_keywords + ["tank", "seat", "place"]
    :trip => item_keywords + ["fill", "passenger", "without"]
    :cargo => item_keywords
  }
}

table members_scope(assembly: Scope) -> Scope {
  :file or :fitting => :fitting
  :trip or :cargo   => :cargo
}

// The things that one line defines and others name.
type Reader {
  materials: Materials,
  places: Places,
  tanks: Map<Text, Tank> = Map(),
  seats: Map<Text, Placement> = Map(),
}

// How many lines of `statement` put a weight on board. A trip's own lines are counted separately.
spec fn weighed_lines(statement: Statement) -> Int {
  match statement.keyword {
    "part" | "sheet" | "cable" | "tank" | "passenger" => 1
    "assembly" => statement.block.sum(member => weighed_lines(member))
    else => 0
  }
}

spec fn load_count(items: [Item]) -> Int { items.sum(item => item.load_count()) }

// Says whether there's a trip for each `trip` statement, with a load for each of its weighed lines.
spec fn are_trips_of(trips: [Trip], statements: [Statement]) -> Bool {
  trips.map(trip => load_count(trip.cargo))
    == statements.filter(each => each.keyword == "trip").map(each => each.block.sum(weighed_lines))
}

// Says whether each trip leaves behind just the names on its own `without` lines.
spec fn leave_what_they_name(trips: [Trip], statements: [Statement]) -> Bool {
  trips.map(trip => trip.without.keys().map(name => some(name)))
    == statements.filter(each => each.keyword == "trip").map(without.names_in)
}

// Says whether `item` answers to the name on its line, if `without` can name such a line.
spec fn is_named_as(item: Item, statement: Statement) -> Bool {
  without.name_on(statement) == item.name
    and item.can_stay_behind() == (statement.keyword is "part" | "sheet" | "cable" | "assembly")
}

spec fn are_fittings_of(fittings: [Item], statements: [Statement]) -> Bool {
  lines = statements.filter(each => each.keyword is not "van" | "material" | "trip")
  fittings.size == lines.size and every at, fitting in fittings {
    is_named_as(fitting, lines[at])
      and fitting.load_count() == weighed_lines(lines[at])
      and has_seats_of(fitting, lines[at])
  }
}

// Says whether `statement` is the seat `name` or has it inside, with no `qty 0` on the way there.
spec fn brings_seat(statement: Statement, name: Str) -> Bool {
  words = statement.line().rest
  not has_qty_0(words) and match statement.keyword {
    "seat" => words.first() is some(:name(own)) and own == name
    "assembly" => statement.block.any(member => brings_seat(member, name))
    else => false
  }
}

spec fn has_seats_of(item: Item, statement: Statement) -> Bool {
  every seat: Text {
    if brings_seat(statement, seat) { item.holds(:seat, seat) }
  }
}

// Says whether the seat `name` is on board for `trip`.
spec fn has_seat_on(trip: Statement, statements: [Statement], name: Str) -> Bool {
  statements.any(each => brings_seat(each, name) and not without.leaves_behind(trip, each))
}

// Says whether each of a trip's `passenger` lines ends in the name of a seat that `has_seat` knows.
spec fn is_everyone_seated(trip: Statement, has_seat: fn(Str) -> Bool) -> Bool {
  every member in trip.block {
    if member.keyword == "passenger" {
      member.line().rest.last() is some(:name(seat)) and has_seat(seat)
    }
  }
}

// Says whether each place whose name stays behind is left out, or is in a fitting that stays
// behind.
spec fn leaves_places_it_names(trip: Trip, all_places: [Place], fittings: [Item]) -> Bool {
  every place in all_places {
    if place.is_fitted and trip.without.has(place.name) {
      is_behind(:place, place.name, trip, fittings)
    }
  }
}

spec fn Reader.has_seat(self, name: Str) -> Bool {
  @seats.get(name) is some(seat) and seat.quantity > 0
}

pub fn read(file: [u8]) -> Plan {
  // A file with no trips mustn't pass for one whose trips are all within limits.
  claim if succeeds { not result.trips.is_empty() }
  claim if succeeds {
    every trip in result.trips { trip.fills_every_tank(result.fittings) }
  }

  // No trip is dropped, and nor is any line that has a weight.
  claim if succeeds {
    load_count(result.fittings) == outline.parse(file).sum(weighed_lines)
      and are_trips_of(result.trips, outline.parse(file))
  }

  // A fitting stays behind on just the trips that name it.
  claim if succeeds {
    are_fittings_of(result.fittings, outline.parse(file))
      and leave_what_they_name(result.trips, outline.parse(file))
  }

  // No passenger is counted whose seat isn't on board.
  claim if succeeds {
    every trip in outline.parse(file) {
      if trip.keyword == "trip" {
        is_everyone_seated(trip, seat => has_seat_on(trip, outline.parse(file), seat))
      }
    }
  }

  // No passenger's seat, and no place that's on board, has a name that stays behind.
  claim if succeeds {
    every trip in outline.parse(file) {
      if trip.keyword == "trip" {
        is_everyone_seated(trip, seat => not without.names_in(trip).has(seat))
      }
    }
  }

  claim if succeeds {
    every trip in result.trips { leaves_places_it_names(trip, result.places, result.fittings) }
  }

  statements = outline.parse(file)
  check_keywords(statements, :file)
  if statements.any(each => each.line().rest.has(:word("in"))) { check_nested_keywords(statements) }
  measures.check_dots(statements)
  van = read_only_van(statements)
  var reader = Reader { materials: materials.read(statements), places: places.read(statements) }

  var fittings = List<Item>()
  for done, statement in statements {
    invariant load_count(fittings) == statements[..done].sum(weighed_lines)
    invariant are_fittings_of(fittings, statements[..done])
    invariant reader.tanks.keys() == fittings.flat_map(item => item.tank_names())
    invariant every seat: Text {
      if reader.has_seat(seat) { statements.any(each => brings_seat(each, seat)) }
    }

    if statement.keyword is "van" | "material" | "trip" { continue }
    fittings.push(reader.read_item(statement, Placement {}, :file))
  }

  var trips = List<Trip>(), trip_names = Set<Text>()
  for done, statement in statements {
    invariant are_trips_of(trips, statements[..done])
    invariant leave_what_they_name(trips, statements[..done])
    invariant reader.tanks.keys() == fittings.flat_map(item => item.tank_names())
    invariant every each in trips { each.fills_every_tank(fittings) }
    invariant every seat: Text {
      if reader.has_seat(seat) { statements.any(each => brings_seat(each, seat)) }
    }

    invariant every each in statements[..done] {
      if each.keyword == "trip" {
        is_everyone_seated(each, seat => has_seat_on(each, statements, seat))
      }
    }

    invariant every each in statements[..done] {
      if each.keyword == "trip" {
        is_everyone_seated(each, seat => not without.names_in(each).has(seat))
      }
    }

    invariant every each in trips { leaves_places_it_names(each, reader.places.list(), fittings) }

    if statement.keyword != "trip" { continue }
    trip = reader.read_trip(statement, fittings)
    if not trip_names.add(trip.name) { fail statement.defined_twice(trip.name) }
    proof seats_come_along(statement, trip, statements, fittings)
    trips.push(trip)
  }

  if trips.is_empty() {
    fail Mistake { line: none, message: "there's no `trip` to report on" }
  }

  Plan { van, places: reader.places.list(), fittings, trips }
}

proof fn stays_behind_if_named(item: Item, fitting: Statement, trip: Trip, statement: Statement) {
  require is_named_as(item, fitting)
  require trip.without.keys().map(name => some(name)) == without.names_in(statement)

  claim item.stays_behind(trip.without) == without.leaves_behind(statement, fitting)
}

proof fn seats_come_along(
  statement: Statement,
  trip: Trip,
  statements: [Statement],
  fittings: [Item],
) {
  require are_fittings_of(fittings, statements)
  require trip.without.keys().map(name => some(name)) == without.names_in(statement)

  claim every seat: Text {
    if statements.any(each => brings_seat(each, seat))
        and not is_behind(:seat, seat, trip, fittings) {
      has_seat_on(statement, statements, seat)
    }
  }

  spec lines = statements.filter(each => each.keyword is not "van" | "material" | "trip")
  prove every at, fitting in fittings {
    fitting.stays_behind(trip.without) == without.leaves_behind(statement, lines[at])
  } by {
    stays_behind_if_named(fitting, lines[at], trip, statement)
  }
}

// This comes first, so that a misspelled `van` or `material` isn't reported as a missing one.
fn check_keywords(statements: [Statement], scope: Scope) {
  keywords = scope.keywords()
  for statement in statements {
    if not keywords.has(statement.keyword) { fail statement.unknown(keywords) }
  }
}

// The same goes for a `place` in an assembly, which a fitting above it may name.
fn check_nested_keywords(statements: [Statement]) {
  for statement in statements {
    if statement.keyword != "assembly" { continue }
    check_keywords(statement.block, :fitting)
    check_nested_keywords(statement.block)
  }
}

fn read_only_van(statements: [Statement]) -> vans.Van {
  var van: vans.Van? = none
  for statement in statements {
    if statement.keyword != "van" { continue }
    if van is not none { fail statement.mistake("a file can only have one van") }
    van = vans.read(statement)
  }

  van else fail Mistake { line: none, message: "there's no `van`" }
}

fn Reader.read_item(edit self, statement: Statement, outer: Placement, scope: Scope) -> Item {
  claim if succeeds { result.load_count() == weighed_lines(statement) }
  claim if succeeds {
    is_named_as(result, statement) and has_seats_of(result, statement)
  }

  claim if succeeds { @tanks.keys() == (old @tanks).keys() + result.tank_names() }
  claim if succeeds and scope is :trip | :cargo { result.tank_names().is_empty() }
  claim if succeeds and scope is :trip | :cargo { identical(@seats, old @seats) }
  claim every seat: Text {
    if succeeds and @has_seat(seat) and not (old self).has_seat(seat) {
      outer.quantity > 0 and outer.place is none and brings_seat(statement, seat)
    }
  }

  match statement.keyword {
    "assembly" => @read_assembly(statement, outer, members_scope(scope))
    "part" => @read_part(statement, outer, line => measures.read_weight(edit line))
    "sheet" => @read_part(statement, outer, line => @materials.read_sheet(edit line))
    "cable" => @read_part(statement, outer, line => @materials.read_cable(edit line))
    "tank" if scope is :file | :fitting => @read_tank(statement, outer)
    "seat" if scope is :file | :fitting => @read_seat(statement, outer)
    "place" if scope is :file | :fitting => place_item(statement)
    else => fail statement.unknown(scope.keywords())
  }
}

fn Reader.read_assembly(edit self, statement: Statement, outer: Placement, scope: Scope) -> Item {
  claim if succeeds { result.load_count() == statement.block.sum(weighed_lines) }
  claim if succeeds {
    without.name_on(statement) == result.name and result.can_stay_behind()
  }

  claim if succeeds and statement.keyword == "assembly" { has_seats_of(result, statement) }
  claim if succeeds { @tanks.keys() == (old @tanks).keys() + result.tank_names() }
  claim if succeeds and scope is :trip | :cargo { result.tank_names().is_empty() }
  claim if succeeds and scope is :trip | :cargo { identical(@seats, old @seats) }
  claim every seat: Text {
    if succeeds and @has_seat(seat) and not (old self).has_seat(seat) {
      outer.quantity > 0
        and outer.place is none
        and not has_qty_0(statement.line().rest)
        and statement.block.any(member => brings_seat(member, seat))
    }
  }

  var line = statement.line()
  name = line.expect_name()
  placed = @places.read_placement(edit line, outer)
  line.expect_block()

  var members = List<Item>()
  members.reserve(statement.block.size)
  for member in statement.block { members.push(@read_item(member, placed, scope)) }

  Item { name, contents: :assembly(members), occupies: placed.occupies() }
}

fn Reader.read_part(
  self,
  statement: Statement,
  outer: Placement,
  read_weight: fn(edit Line) -> Formula fails Mistake,
) -> Item {
  var line = statement.line()
  name = line.expect_name()
  weight = read_weight(edit line)
  placed = @places.read_placement(edit line, outer)
  line.expect_end()
  Item { name, contents: :load(placed.load(weight, line)), occupies: placed.occupies() }
}

fn Reader.read_tank(edit self, statement: Statement, outer: Placement) -> Item {
  var line = statement.line()
  name = line.expect_name()
  if @tanks.has(name) { fail statement.defined_twice(name) }
  @tanks[name] = tanks.read(edit line, @materials, @places, outer)
  Item { name, contents: :fixture(:tank), occupies: @tanks[name].placed.occupies() }
}

fn Reader.read_seat(edit self, statement: Statement, outer: Placement) -> Item {
  if outer.place is not none { fail places.cannot_be_stored(statement) }

  var line = statement.line()
  name = line.expect_name()
  if @seats.has(name) { fail statement.defined_twice(name) }
  placed = placement.read(edit line, outer)
  line.expect_end()

  // Report a missing position here, and not on a passenger's line.
  _ = placed.located(line)
  @seats[name] = placed
  Item { name, contents: :fixture(:seat) }
}

// `places.read` has already read the rest of the line.
fn place_item(statement: Statement) -> Item {
  var line = statement.line()
  Item { name: line.expect_name(), contents: :fixture(:place) }
}

fn Reader.read_trip(edit self, statement: Statement, fittings: [Item]) -> Trip {
  // A tank that's forgotten mustn't count as empty.
  claim if succeeds {
    every tank, _ in @tanks { result.tank_loads.has(tank) }
  }

  claim if succeeds {
    load_count(result.cargo) == statement.block.sum(weighed_lines)
  }

  claim if succeeds {
    result.without.keys().map(name => some(name)) == without.names_in(statement)
  }

  claim if succeeds { @tanks.keys() == (old @tanks).keys() }
  claim if succeeds { result.cargo.flat_map(item => item.tank_names()).is_empty() }
  claim if succeeds {
    identical(@seats, old @seats)
      and is_everyone_seated(
        statement,
        seat => @has_seat(seat) and not is_behind(:seat, seat, result, fittings),
      )
  }

  claim if succeeds {
    is_everyone_seated(statement, seat => not without.names_in(statement).has(seat))
  }

  claim if succeeds { leaves_places_it_names(result, @places.list(), fittings) }

  var line = statement.line()
  name = line.expect_name()
  line.expect_block()
  left_behind = without.read(statement, fittings)
  seats_behind = plans.left_behind(:seat, fittings, left_behind)

  var tank_loads = Map<Text, Load>(), passengers = List<Item>(), cargo = List<Item>()
  for done, member in statement.block {
    invariant load_count(cargo) + load_count(passengers)
      == statement.block[..done].sum(weighed_lines)
    invariant cargo.flat_map(item => item.tank_names()).is_empty()
    invariant passengers.flat_map(item => item.tank_names()).is_empty()

    match member.keyword {
      "fill" => @read_fill(member, edit tank_loads)
      "passenger" => passengers.push(@read_passenger(member, seats_behind))
      "without" => {}
      else => cargo.push(@read_item(member, Placement {}, :trip))
    }
  }

  for tank, _ in @tanks {
    if not tank_loads.has(tank) { fail line.mistake("this trip has no `fill` for \"{tank}\"") }
  }

  cargo.push(Item { name: "Passengers", contents: :assembly(passengers) })
  trip = Trip { name, tank_loads, cargo, without: left_behind }
  without.check_places(statement, trip, fittings, @places)
  for kind in Fixture.all {
    without.check_namesakes(statement, trip, fittings, kind, named => @is_fitted(kind, named))
  }

  trip
}

// Says whether there's such a seat, tank or place, and no `qty 0` leaves it out.
fn Reader.is_fitted(self, kind: Fixture, name: Str) -> Bool {
  match kind {
    :seat => @seats.get(name) is some(seat) and seat.quantity > 0
    :tank => @tanks.get(name) is some(tank) and tank.placed.quantity > 0
    :place => @places.is_fitted(name)
  }
}

fn Reader.read_fill(self, statement: Statement, edit tank_loads: Map<Text, Load>) {
  var line = statement.line()
  name = line.expect_name()
  tank = @tanks.get(name) else fail line.mistake("there's no tank named \"{name}\"")
  if tank_loads.has(name) { fail line.mistake("this trip already fills \"{name}\"") }
  tank_loads[name] = tank.read_fill(edit line)
}

// A passenger takes the seat's position, but not its quantity.
fn Reader.read_passenger(self, statement: Statement, seats_behind: Map<Text, Size>) -> Item {
  claim if succeeds {
    statement.line().rest.last() is some(:name(named))
      and @has_seat(named)
      and not seats_behind.has(named)
  }

  var line = statement.line()
  name = line.expect_name()
  weight = measures.read_weight(edit line)
  line.expect_word("in")
  seat = line.expect_name()
  line.expect_end()
  placed = @seats.get(seat) else fail line.mistake("there's no seat named \"{seat}\"")
  if placed.quantity == 0 {
    fail line.mistake("the seat \"{seat}\" is left out by `qty 0`")
  }

  if seats_behind.has(seat) {
    fail line.mistake("the seat \"{seat}\" stays behind on this trip")
  }

  Item { name, contents: :load(Placement { ..placed, quantity: 1 }.load(weight, line)) }
}
