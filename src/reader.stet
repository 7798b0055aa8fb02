// Reads a van file into a Plan. README.md describes the format.
part proofs/reader

import ./items { Definitions, Scope, are_fittings_of, load_count, weighed_lines }
import ./materials
import ./measures
import ./outline { Mistake, Statement }
import ./places
import ./plans { Plan, Trip }
import ./trips { has_seat_on, is_everyone_seated, leaves_places_it_names, trip_lines }
import ./vans
import ./without

// Only the first mistake that's found is reported, so the order of these steps decides which.
pub fn read(file: [u8]) -> Plan {
  claim if succeeds { is_plan_of(result, outline.parse(file)) }

  statements = outline.parse(file)

  // Slips of the pen come first, since a later step could blame another line or another cause.
  check_spelling(statements)
  measures.check_dots(statements)

  // A line can name what's defined below it, so each kind is read before those that name it.
  van = read_only_van(statements)
  all_materials = materials.read(statements)
  all_places = places.read(statements)
  (fittings, defined) = items.read_fittings(statements, all_materials, all_places)
  all_trips = trips.read(statements, fittings, defined)

  plan = Plan { van, places: defined.places.list(), fittings, trips: all_trips }
  proof the_steps_make_the_plan(plan, statements, defined)
  plan
}

// Keeps a misspelled `van`, `material` or `place` from being reported as a missing one.
fn check_spelling(statements: [Statement]) {
  check_keywords(statements, :file)

  // A `place` can also be in an assembly, below a fitting that names it with `in`. Only an
  // outermost line can do that, since trips are read after every assembly. If none does, nothing
  // can go missing, and a misspelling in an assembly waits its turn among the fittings' mistakes.
  may_name_a_place = statements.any(each => each.line().rest.has(:word("in")))
  if may_name_a_place { check_nested_keywords(statements) }
}

fn check_keywords(statements: [Statement], scope: Scope) {
  keywords = scope.keywords()
  for statement in statements {
    if not keywords.has(statement.keyword) { fail statement.unknown(keywords) }
  }
}

fn check_nested_keywords(statements: [Statement]) {
  for statement in statements {
    if statement.keyword != "assembly" { continue }
    check_keywords(statement.block, :fitting)
    check_nested_keywords(statement.block)
  }
}

fn read_only_van(statements: [Statement]) -> vans.Van {
  var van: vans.Van? = none
  for statement in statements {
    if statement.keyword != "van" { continue }
    if van is not none { fail statement.mistake("a file can only have one van") }
    van = vans.read(statement)
  }

  van else fail Mistake { line: none, message: "there's no `van`" }
}
