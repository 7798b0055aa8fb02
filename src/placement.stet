// Where a thing is and how many there are, given the assemblies that it's in.
import ./estimates { Formula }
import ./measures
import ./outline { Line, Token }
import ./statics { Load, Offset, Position, max_micrometers }

pub type Quantity = Int where it >= 0

// The defaults are those of a thing that's in no assembly. `is_located` says that some line has
// given a distance along the van, and `place` is the index of the place that some line has named.
pub data Placement {
  position: Position = Position {},
  is_located: Bool = false,
  quantity: Quantity = 1,
  place: Size? = none,
  is_outermost: Bool = true,
}

// What one line says about its own placement.
pub data Relative { back: Int? = none, right: Int? = none, quantity: Quantity? = none }

table OutOfRange | message: Str {
  too_far        | "this is more than 1,000 m from the front axle"
  too_many       | "this quantity is too large"
}

fn Placement.nest(self, inner: Relative) -> Placement {
  spec exact_back = @position.back + (inner.back else 0)
  spec exact_right = @position.right + (inner.right else 0)
  spec copies = @quantity * (inner.quantity else 1)
  claim succeeds
    == (-max_micrometers <= exact_back <= max_micrometers
      and -max_micrometers <= exact_right <= max_micrometers
      and copies <= Int.max_value())
  claim if succeeds {
    result.position.back == exact_back
      and result.position.right == exact_right
      and result.quantity == copies
      and result.is_located == (@is_located or inner.back is not none)
      and result.place == @place
  }

  back = moved(@position.back, inner.back else 0) else fail OutOfRange.too_far
  right = moved(@position.right, inner.right else 0) else fail OutOfRange.too_far
  Placement {
    position: Position { back, right },
    is_located: @is_located or inner.back is not none,
    quantity: @quantity.checked_mul(inner.quantity else 1) else fail OutOfRange.too_many,
    place: @place,
    is_outermost: false,
  }
}

pub fn Relative.inside(self, outer: Placement, line: Line) -> Placement {
  outer.nest(self) catch e { fail line.mistake(e.message) }
}

fn moved(offset: Offset, distance: Int) -> Offset? { Offset.of(try offset.checked_add(distance)) }

pub spec fn has_qty_0(tokens: [Token]) -> Bool {
  match tokens {
    [] => false
    [:word("qty"), :number(digits), ..] if digits.parse_digits(10) == 0 => true
    else => has_qty_0(tokens[1..])
  }
}

pub fn read(edit line: Line, outer: Placement) -> Placement {
  claim if succeeds and result.quantity > 0 {
    outer.quantity > 0 and has_qty_0((old line).rest) == has_qty_0(line.rest)
  }

  inner = read_relative(edit line)
  inner.inside(outer, line)
}

// Reads `qty`, `back` or `forward`, and `left` or `right`, which are optional and in any order.
pub fn read_relative(edit line: Line) -> Relative {
  claim if succeeds {
    has_qty_0((old line).rest) == (result.quantity == 0 or has_qty_0(line.rest))
  }

  var inner = Relative {}
  loop {
    invariant has_qty_0((old line).rest) == (inner.quantity == 0 or has_qty_0(line.rest))

    if read_distance(edit line, "back", "forward") is some(back) {
      if inner.back is not none { fail line.mistake("give only one `back` or `forward`") }
      inner.back = back
    } else if read_distance(edit line, "right", "left") is some(right) {
      if inner.right is not none { fail line.mistake("give only one `left` or `right`") }
      inner.right = right
    } else if line.eat("qty") {
      if inner.quantity is not none { fail line.mistake("give only one `qty`") }
      inner.quantity = read_quantity(edit line)
    } else {
      return inner
    }
  }
}

// Reads an optional `left` or `right`, for a load that's on the axle at `back`.
pub fn read_along_axle(edit line: Line, back: Offset) -> Placement {
  right = read_distance(edit line, "right", "left")
  Relative { back, right }.inside(Placement {}, line)
}

fn read_distance(edit line: Line, positive: Str, negative: Str) -> Int? {
  claim if succeeds and positive != "qty" and negative != "qty" {
    has_qty_0(line.rest) == has_qty_0((old line).rest)
  }

  if line.eat(positive) { return measures.read_exact(edit line, :length) }
  if line.eat(negative) { return -measures.read_exact(edit line, :length) }
  none
}

fn read_quantity(edit line: Line) -> Quantity {
  if line.eat_number() is some(digits) and digits.bytes.all(byte => byte.is_digit()) {
    return digits.parse_digits(10) else fail line.mistake(OutOfRange.too_many.message)
  }

  fail line.mistake("`qty` needs a whole number")
}

// A thing with a quantity of 0 leaves its place empty.
pub fn Placement.occupies(self) -> Size? {
  if @quantity > 0 { @place } else { none }
}

// A forgotten position mustn't put a thing on the front axle.
pub fn Placement.located(self, line: Line) -> Position {
  if not @is_located {
    fail line.mistake(
      "this has no position: give it, or an assembly that it's in, a `back` or a `forward`"
    )
  }

  @position
}

// Returns the load of all the copies of a thing, given what one weighs.
pub fn Placement.load(self, one_copy: Formula, line: Line) -> Load {
  claim if succeeds {
    @is_located and result.position == @position and one_copy.rounds_to(result.weight, @quantity)
  }

  claim if succeeds { result.place == @place }

  weight =
    one_copy.weight(@quantity) else fail line.mistake("this weight is too large to work with")
  Load { weight, position: @located(line), place: @place }
}
