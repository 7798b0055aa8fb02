// Reads the lines that become items: the fittings, and a trip's cargo.
part proofs/items

import ./estimates { Formula }
import ./materials { Materials }
import ./measures
import ./outline { Line, Mistake, Statement }
import ./placement { Placement, has_qty_0 }
import ./places { Places }
import ./plans { Fixture, Item }
import ./tanks { Tank }
import ./without

// Where a statement is: at the top of the file or in an assembly there, or directly in a trip or in
// an assembly there.
pub type Scope = file | fitting | trip | cargo

const item_keywords: List<Str> = ["assembly", "part", "sheet", "cable"]

pub fn Scope.keywords(self) -> List<Str> {
  match self {
    :file => item_keywords + ["tank", "seat", "place", "van", "material", "trip"]
    :fitting => item_keywords + ["tank", "seat", "place"]
    :trip => item_keywords + ["fill", "passenger", "without"]
    :cargo => item_keywords
  }
}

// The things that one line defines and others name.
pub type Definitions {
  materials: Materials,
  pub readonly places: Places,
  pub readonly tanks: Map<Text, Tank> = Map(),
  pub readonly seats: Map<Text, Placement> = Map(),
}

// Says whether there's such a seat, tank or place, and no `qty 0` leaves it out.
pub fn Definitions.is_fitted(self, kind: Fixture, name: Str) -> Bool {
  match kind {
    :seat => @seats.get(name) is some(seat) and seat.quantity > 0
    :tank => @tanks.get(name) is some(tank) and tank.placed.quantity > 0
    :place => @places.is_fitted(name)
  }
}

// Returns the fittings among `statements`, and the definitions once those have added their tanks
// and seats.
pub fn read_fittings(
  statements: [Statement],
  take materials: Materials,
  take places: Places,
) -> (List<Item>, Definitions) {
  claim if succeeds {
    are_fittings_of(result.0, statements) and result.1.are_of(result.0, statements)
  }

  var fittings = List<Item>(), defined = Definitions { materials, places }
  for statement in statements {
    if statement.keyword is "van" | "material" | "trip" { continue }
    fittings.push(defined.read_fitting(statement, Placement {}))
  }

  (fittings, defined)
}

fn Definitions.read_fitting(edit self, statement: Statement, outer: Placement) -> Item {
  claim if succeeds { is_fitting_of(result, statement) }
  claim if succeeds { @tanks.keys() == (old @tanks).keys() + result.tank_names() }
  claim every seat: Text {
    if succeeds and @has_seat(seat) and not (old self).has_seat(seat) {
      outer.quantity > 0 and outer.place is none and brings_seat(statement, seat)
    }
  }

  match statement.keyword {
    "assembly" => {
      (name, placed) = @read_assembly_line(statement, outer)
      var members = List<Item>()
      members.reserve(statement.block.size)
      for member in statement.block { members.push(@read_fitting(member, placed)) }

      Item { name, contents: :assembly(members), occupies: placed.occupies() }
    }
    "tank" => @read_tank(statement, outer)
    "seat" => @read_seat(statement, outer)
    "place" => place_item(statement)
    else => @read_load(statement, outer, :fitting)
  }
}

// Unlike a fitting, cargo defines nothing.
pub fn Definitions.read_cargo(self, statement: Statement, outer: Placement, scope: Scope) -> Item {
  claim if succeeds {
    result.load_count() == weighed_lines(statement) and result.tank_names().is_empty()
  }

  if statement.keyword != "assembly" { return @read_load(statement, outer, scope) }

  (name, placed) = @read_assembly_line(statement, outer)
  var members = List<Item>()
  members.reserve(statement.block.size)
  for member in statement.block { members.push(@read_cargo(member, placed, :cargo)) }

  Item { name, contents: :assembly(members), occupies: placed.occupies() }
}

// Returns the assembly's name, and the placement that its members start from.
fn Definitions.read_assembly_line(
  self,
  statement: Statement,
  outer: Placement,
) -> (Text, Placement) {
  var line = statement.line()
  name = line.expect_name()
  placed = @places.read_placement(edit line, outer)
  line.expect_block()
  (name, placed)
}

// Reads a part, a sheet or a cable, and refuses anything else as out of place in `scope`.
fn Definitions.read_load(self, statement: Statement, outer: Placement, scope: Scope) -> Item {
  match statement.keyword {
    "part" => @read_part(statement, outer, line => measures.read_weight(edit line))
    "sheet" => @read_part(statement, outer, line => @materials.read_sheet(edit line))
    "cable" => @read_part(statement, outer, line => @materials.read_cable(edit line))
    else => fail statement.unknown(scope.keywords())
  }
}

fn Definitions.read_part(
  self,
  statement: Statement,
  outer: Placement,
  read_weight: fn(edit Line) -> Formula fails Mistake,
) -> Item {
  var line = statement.line()
  name = line.expect_name()
  weight = read_weight(edit line)
  placed = @places.read_placement(edit line, outer)
  line.expect_end()
  Item { name, contents: :load(placed.load(weight, line)), occupies: placed.occupies() }
}

fn Definitions.read_tank(edit self, statement: Statement, outer: Placement) -> Item {
  var line = statement.line()
  name = line.expect_name()
  if @tanks.has(name) { fail statement.defined_twice(name) }
  @tanks[name] = tanks.read(edit line, @materials, @places, outer)
  Item { name, contents: :fixture(:tank), occupies: @tanks[name].placed.occupies() }
}

fn Definitions.read_seat(edit self, statement: Statement, outer: Placement) -> Item {
  if outer.place is not none { fail places.cannot_be_stored(statement) }

  var line = statement.line()
  name = line.expect_name()
  if @seats.has(name) { fail statement.defined_twice(name) }
  placed = placement.read(edit line, outer)
  line.expect_end()

  // Report a missing position here, and not on a passenger's line.
  _ = placed.located(line)
  @seats[name] = placed
  Item { name, contents: :fixture(:seat) }
}

// `places.read` has already read the rest of the line.
fn place_item(statement: Statement) -> Item {
  var line = statement.line()
  Item { name: line.expect_name(), contents: :fixture(:place) }
}
