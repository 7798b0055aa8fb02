// Turns a sketch's steps into the lines of a file, each with its name, its measures and its place.
import ./sketches {
  Amount, Axle, Distance, Level, Material, Nook, Sketch, Spot, Step, Stock, wheelbase,
}

pub data Layout {
  axles: List<EmptyAxle>,
  stock: Stock,
  places: List<Nook>,
  fittings: List<Line>,
  trips: List<Trip>,
}

pub data EmptyAxle { keyword: Text, weight: Amount, back: Distance, right: Distance }
pub data Trip { index: Size, has_without: Bool, cargo: List<Line> }

// `assemblies` are those that it's in, outermost first. `place` is the one that its outermost line
// names.
pub data Line { name: Text, body: Body, spot: Spot, assemblies: List<Assembly>, place: Size? }

pub data Assembly { name: Text, spot: Spot }

// A tank has a fill for each trip, and a seat may have a passenger for each.
pub type Body =
  | assembly
  | part(weight: Amount)
  | sheet(sides: List<Amount>, Material)
  | cable(length: Amount)
  | tank(capacity: Amount, fills: List<Fill>)
  | seat(passengers: List<Amount?>)

pub data Fill { level: Amount, is_in_liters: Bool }

// In a place, a line that stays put is written with no offsets.
pub fn Line.has_offsets(self) -> Bool { @place is none or not @spot.stays_put }

// Returns the names of its assemblies, and then its own.
pub fn Line.path(self) -> List<Text> { @assemblies.map(outer => outer.name) + [@name] }

// Returns the spots of its assemblies, and then its own.
pub fn Line.spots(self) -> List<Spot> { @assemblies.map(outer => outer.spot) + [@spot] }

pub fn Line.copies(self) -> Int {
  var copies = 1
  for spot in @spots() { copies *= spot.copies }
  copies
}

pub fn Line.is_left_out(self) -> Bool { @copies() == 0 }

// The file also has a part that weighs nothing for each tank, seat and place, with the same name.
pub fn Line.namesake_kind(self) -> Str? {
  match @body {
    :tank(_, _) => "tank"
    :seat(_) => "seat"
    else => none
  }
}

pub fn Trip.would_leave(self, spot: Spot) -> Bool { @has_without and spot.is_unwanted[@index] }

// Says whether a line among the fittings stays behind. A `without` can't name a tank or a seat.
pub fn Trip.leaves(self, line: Line) -> Bool {
  if line.assemblies.first() is some(outermost) { return @would_leave(outermost.spot) }
  line.body is not :tank(_, _) | :seat(_) and @would_leave(line.spot)
}

pub fn place_name(place: Size) -> Text { "Place {place}" }

// This is the name of the assembly that a place may be in.
pub fn unit_name(place: Size) -> Text { "Unit {place}" }

pub fn lay_out(sketch: Sketch) -> Layout {
  trips = List.filled_by(sketch.trips.size, index => {
    // A trip can't define a tank or a seat.
    steps = sketch.trips[index].filter(step => step is not :tank(_, _, _) | :seat(_, _))
    Trip {
      index,
      has_without: sketch.has_without[index],
      cargo: lines_of(steps, "Cargo", sketch.places),
    }
  })

  Layout {
    axles: [
      empty_axle("empty-front", sketch.front, 0, sketch.is_light),
      empty_axle("empty-rear", sketch.rear, wheelbase, sketch.is_light),
    ],
    stock: sketch.stock,
    places: sketch.places,
    fittings: lines_of(sketch.fittings, "Fitting", sketch.places),
    trips,
  }
}

// A heavy van keeps its wheels on the ground under most loads, and a light one often doesn't.
fn empty_axle(keyword: Str, axle: Axle, back: Distance, is_light: Bool) -> EmptyAxle {
  weight = axle.weight.amount(if is_light { 60_000 } else { 10_000_000_000 }, "g")
  EmptyAxle { keyword, weight, back, right: axle.right / 10 }
}

fn lines_of(steps: [Step], prefix: Str, places: [Nook]) -> List<Line> {
  var lines = List<Line>(), open = List<Line>()
  for i, step in steps {
    some((spot, body)) = measure(step) else {
      _ = open.pop()
      continue
    }

    place = if open.first() is some(outermost) {
      outermost.place
    } else {
      place_named(spot, body, places)
    }

    if body is :seat(_) and place is not none { continue }  // A seat can't be in a place.

    assemblies = open.map(outer => Assembly { name: outer.name, spot: outer.spot })
    var line = Line { name: "{prefix} {i}", body, spot, assemblies, place }
    if not line.has_offsets() { line.spot = Spot { ..spot, back: 0, right: 0 } }
    if line.body is :assembly { open.push(line) }
    lines.push(line)
  }

  lines
}

// Returns the place that an outermost line is in. A seat has no `in`, and only a line that's left
// out can name a place that is.
fn place_named(spot: Spot, body: Body, places: [Nook]) -> Size? {
  if body is :seat(_) { return none }

  pick = (spot.place - 1) % (places.size + 1)
  nook = try places.get(pick)
  if nook.copies() > 0 or spot.copies == 0 { pick } else { none }
}

// Spreads a step's guesses over ranges that suit them. Returns none for the end of an assembly.
fn measure(step: Step) -> (Spot, Body)? {
  match step {
    :close => none
    :open(spot) => (spot, :assembly)
    :part(spot, weight) => (spot, :part(weight.amount(60_000, "g")))
    :sheet(spot, length, width, thickness) => {
      var sides: List<Amount> = [length.amount(20_000, "mm"), width.amount(100, "cm")]
      if thickness is some(guess) { sides.push(guess.amount(30, "mm")) }
      (spot, :sheet(sides, if thickness is none { :ply } else { :metal }))
    }
    :cable(spot, length) => (spot, :cable(length.amount(20_000, "mm")))
    :tank(spot, guess, levels) => {
      capacity = guess.amount(200, "l")
      (spot, :tank(capacity, levels.map(level => fill_of(level, capacity))))
    }
    :seat(spot, passengers) => (spot, :seat(passengers.map(each => each?.amount(120_000, "g"))))
  }
}

fn fill_of(level: Level, capacity: Amount) -> Fill {
  amount = if level.is_in_liters {
    level.guess.amount(capacity.high / 100, "l")
  } else {
    level.guess.amount(100, "%")
  }

  Fill { level: amount, is_in_liters: level.is_in_liters }
}
