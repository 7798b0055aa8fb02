// The terms of the claims about items. They go by the file's statements, and mustn't share code
// with the reading that they check.
part of items

// How many lines of `statement` put a weight on board. A trip's own lines are counted separately.
pub spec fn weighed_lines(statement: Statement) -> Int {
  match statement.keyword {
    "part" | "sheet" | "cable" | "tank" | "passenger" => 1
    "assembly" => statement.block.sum(member => weighed_lines(member))
    else => 0
  }
}

pub spec fn load_count(items: [Item]) -> Int { items.sum(item => item.load_count()) }

// Says whether `item` answers to the name on its line, if `without` can name such a line.
spec fn is_named_as(item: Item, statement: Statement) -> Bool {
  without.name_on(statement) == item.name
    and item.can_stay_behind() == (statement.keyword is "part" | "sheet" | "cable" | "assembly")
}

// Says whether `statement` is the seat `name` or has it inside, with no `qty 0` on the way there.
pub spec fn brings_seat(statement: Statement, name: Str) -> Bool {
  words = statement.line().rest
  not has_qty_0(words) and match statement.keyword {
    "seat" => words.first() is some(:name(own)) and own == name
    "assembly" => statement.block.any(member => brings_seat(member, name))
    else => false
  }
}

// Says whether `fitting` has its line's name, a load for each of its weighed lines, and its seats.
spec fn is_fitting_of(fitting: Item, statement: Statement) -> Bool {
  is_named_as(fitting, statement)
    and fitting.load_count() == weighed_lines(statement)
    and every seat: Text {
      if brings_seat(statement, seat) { fitting.holds(:seat, seat) }
    }
}

pub spec fn fitting_lines(statements: [Statement]) -> [Statement] {
  statements.filter(each => each.keyword is not "van" | "material" | "trip")
}

// Says whether there's a fitting for each line that should make one, and no weight is dropped.
pub spec fn are_fittings_of(fittings: [Item], statements: [Statement]) -> Bool {
  lines = fitting_lines(statements)
  load_count(fittings) == statements.sum(weighed_lines)
    and fittings.size == lines.size
    and every at, fitting in fittings { is_fitting_of(fitting, lines[at]) }
}

pub spec fn Definitions.has_seat(self, name: Str) -> Bool {
  @seats.get(name) is some(seat) and seat.quantity > 0
}

// Says whether these have just the tanks in `fittings`, and only seats that `statements` bring.
pub spec fn Definitions.are_of(self, fittings: [Item], statements: [Statement]) -> Bool {
  @tanks.keys() == fittings.flat_map(item => item.tank_names()) and every seat: Text {
    if @has_seat(seat) { statements.any(each => brings_seat(each, seat)) }
  }
}
