// Reads the places where things can be stored, and the `in` that puts a thing in one.
import ./limits { Place }
import ./measures
import ./outline { Line, Mistake, Statement }
import ./placement { Placement }

// These are in the file's order, and include those that are left out.
pub type Places { by_name: Map<Text, Place> = Map() }
  claim every name, place in @by_name { place.name == name }

// Reads the places among the fittings. This is a pass of its own, since a fitting can name a place
// that's defined below it.
pub fn read(statements: [Statement]) -> Places {
  var places = Places {}
  for statement in statements {
    if first_place(statement) is not none { places.read_within(statement, Placement {}) }
  }

  places
}

pub fn Places.list(self) -> List<Place> { @by_name.values() }

pub fn Places.is_fitted(self, name: Str) -> Bool {
  @by_name.get(name) is some(place) and place.is_fitted
}

pub fn Places.name_at(self, index: Size) -> Str { @by_name.key_at(index) }

fn first_place(statement: Statement) -> read Statement? {
  if statement.keyword == "place" { return statement }
  if statement.keyword != "assembly" { return none }

  for member in statement.block {
    if first_place(member) is some(found) { return found }
  }

  none
}

fn Places.read_within(edit self, statement: Statement, outer: Placement) {
  if statement.keyword == "place" { @read_place(statement, outer) }
  if statement.keyword != "assembly" { return }

  var line = statement.line()
  _ = line.expect_name()
  placed = placement.read(edit line, outer)
  if line.eat("in") {
    if first_place(statement) is some(inner) { fail cannot_be_stored(inner) }
    return
  }

  line.expect_block()
  for member in statement.block { @read_within(member, placed) }
}

fn Places.read_place(edit self, statement: Statement, outer: Placement) {
  var line = statement.line()
  name = line.expect_name()
  if @by_name.has(name) { fail statement.defined_twice(name) }
  max_each: Int? = if line.eat("max") { measures.read_exact(edit line, :mass) } else { none }
  placed = placement.read(edit line, outer)
  line.expect_end()

  @by_name[name] = Place {
    name,
    position: placed.located(line),
    rating: max_each.map(milligrams => measures.to_limit(milligrams, line, placed.quantity)),
    is_fitted: placed.quantity > 0,
  }
}

// The mistake of a seat or a place that's itself in a place.
pub fn cannot_be_stored(statement: Statement) -> Mistake {
  statement.mistake("a {statement.keyword} can't be inside an assembly that has `in`")
}

// Reads a placement that may end with `in "NAME"`. The thing then takes that place's position, but
// not its quantity.
pub fn Places.read_placement(self, edit line: Line, outer: Placement) -> Placement {
  inner = placement.read_relative(edit line)
  if not line.eat("in") { return inner.inside(outer, line) }
  if not outer.is_outermost { fail line.mistake("`in` can't be used inside an assembly") }

  name = line.expect_name()
  index = @by_name.position(name) else fail line.mistake("there's no place named \"{name}\"")
  place = @by_name.value_at(index)
  if not place.is_fitted and inner.quantity != 0 {
    fail line.mistake("the place \"{name}\" is left out by `qty 0`")
  }

  inner.inside(Placement { position: place.position, is_located: true, place: index }, line)
}
