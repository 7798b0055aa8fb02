// Reads a van file into a Plan. README.md describes the format.
import ./estimates { Formula }
import ./materials { Materials }
import ./measures
import ./outline { Line, Mistake, Statement }
import ./placement { Placement }
import ./plans { Item, Plan, Trip }
import ./vans

// These can only be at the top of a file, where everything else is a fitting.
const top_keywords = ["van", "material", "trip"]

// The things that one line defines and others name.
type Reader { materials: Materials }

pub fn read(text: Str) -> Plan {
  // A file with no trips mustn't pass for one whose trips are all within limits.
  claim if succeeds { not result.trips.is_empty() }

  statements = outline.parse(text)
  van = read_only_van(statements)
  reader = Reader { materials: materials.read(statements) }

  var fittings = List<Item>()
  for statement in statements {
    if top_keywords.has(statement.keyword) { continue }
    fittings.push(reader.read_item(statement, Placement {}, top_keywords))
  }

  var trips = List<Trip>(), trip_names = Set<Text>()
  for statement in statements {
    if statement.keyword != "trip" { continue }
    trip = reader.read_trip(statement)
    if not trip_names.add(trip.name) { fail statement.defined_twice(trip.name) }
    trips.push(trip)
  }

  if trips.is_empty() {
    fail Mistake { line: none, message: "there's no `trip` to report on" }
  }

  Plan { van, fittings, trips }
}

fn read_only_van(statements: [Statement]) -> vans.Van {
  var van: vans.Van? = none
  for statement in statements {
    if statement.keyword != "van" { continue }
    if van is not none { fail statement.mistake("a file can only have one van") }
    van = vans.read(statement)
  }

  van else fail Mistake { line: none, message: "there's no `van`" }
}

// `other_keywords` are those that the caller reads itself, and are only for a mistake's message.
fn Reader.read_item(self, statement: Statement, outer: Placement, other_keywords: [Str]) -> Item {
  match statement.keyword {
    "assembly" => @read_assembly(statement, outer)
    "part" => read_part(statement, outer, line => measures.read_weight(edit line))
    "sheet" => read_part(statement, outer, line => @materials.read_sheet(edit line))
    "cable" => read_part(statement, outer, line => @materials.read_cable(edit line))
    else => fail statement.unknown(other_keywords + ["assembly", "part", "sheet", "cable"])
  }
}

fn Reader.read_assembly(self, statement: Statement, outer: Placement) -> Item {
  var line = statement.line()
  name = line.expect_name()
  placed = placement.read(edit line, outer)
  line.expect_block()
  Item { name, contents: :assembly(statement.block.map(member => @read_item(member, placed, []))) }
}

fn read_part(
  statement: Statement,
  outer: Placement,
  read_weight: fn(edit Line) -> Formula fails Mistake,
) -> Item {
  var line = statement.line()
  name = line.expect_name()
  weight = read_weight(edit line)
  placed = placement.read(edit line, outer)
  line.expect_end()
  Item { name, contents: :load(placed.load(weight, line)) }
}

fn Reader.read_trip(self, statement: Statement) -> Trip {
  var line = statement.line()
  name = line.expect_name()
  line.expect_block()
  Trip { name, cargo: statement.block.map(member => @read_item(member, Placement {}, [])) }
}
