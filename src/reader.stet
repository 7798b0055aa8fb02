// Reads a van file into a Plan. README.md describes the format.
import ./measures { milligrams_per_gram }
import ./outline { Mistake, Statement }
import ./placement { Placement }
import ./plans { Item, Plan, Trip }
import ./vans

pub fn read(text: Str) -> Plan {
  // A file with no trips mustn't pass for one whose trips are all within limits.
  claim if succeeds { not result.trips.is_empty() }

  statements = outline.parse(text)
  van = read_only_van(statements)

  var fittings = List<Item>()
  for statement in statements {
    if statement.keyword is not "van" | "trip" {
      fittings.push(read_item(statement, Placement {}, ["van", "trip"]))
    }
  }

  var trips = List<Trip>(), trip_names = Set<Text>()
  for statement in statements {
    if statement.keyword != "trip" { continue }
    trip = read_trip(statement)
    if not trip_names.add(trip.name) { fail defined_twice(statement, trip.name) }
    trips.push(trip)
  }

  if trips.is_empty() {
    fail Mistake { line: none, message: "there's no `trip` to report on" }
  }

  Plan { van, fittings, trips }
}

fn defined_twice(statement: Statement, name: Str) -> Mistake {
  statement.mistake("there's already a {statement.keyword} named \"{name}\"")
}

fn read_only_van(statements: [Statement]) -> vans.Van {
  var van: vans.Van? = none
  for statement in statements {
    if statement.keyword != "van" { continue }
    if van is not none { fail statement.mistake("a file can only have one van") }
    van = vans.read(statement)
  }

  van else fail Mistake { line: none, message: "there's no `van`" }
}

// `other_keywords` are those that the caller reads itself, and are only for a mistake's message.
fn read_item(statement: Statement, outer: Placement, other_keywords: [Str]) -> Item {
  match statement.keyword {
    "assembly" => read_assembly(statement, outer)
    "part" => read_part(statement, outer)
    else => fail statement.unknown(other_keywords + ["assembly", "part"])
  }
}

fn read_assembly(statement: Statement, outer: Placement) -> Item {
  var line = statement.line()
  name = line.expect_name()
  placed = placement.read(edit line, outer)
  line.expect_block()
  Item { name, contents: :assembly(statement.block.map(member => read_item(member, placed, []))) }
}

fn read_part(statement: Statement, outer: Placement) -> Item {
  var line = statement.line()
  name = line.expect_name()
  (_, milligrams) = measures.read_estimate(edit line, [:mass])
  placed = placement.read(edit line, outer)
  line.expect_end()
  Item { name, contents: :load(placed.load([milligrams], milligrams_per_gram, line)) }
}

fn read_trip(statement: Statement) -> Trip {
  var line = statement.line()
  name = line.expect_name()
  line.expect_block()
  Trip { name, cargo: statement.block.map(member => read_item(member, Placement {}, [])) }
}
