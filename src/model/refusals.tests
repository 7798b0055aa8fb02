// Predicts which of the `without` and `passenger` lines that a trip would like are refused. Those
// are kept out of the file, so that there's still a report, and are tried one at a time.
import ./layouts { Layout, Line, Trip, place_name, unit_name }
import ./sketches { Amount }

pub type Request = without(name: Text) | passenger(seat: Text, weight: Amount)
pub data Refusal { request: Request, message: Text }

// What becomes of a trip's requests. `passengers` has the weight in each seat.
pub data Rulings {
  left_behind: List<Text> = [],
  passengers: Map<Text, Amount> = Map(),
  refusals: List<Refusal> = [],
}

pub fn rulings_for(layout: Layout, trip: Trip) -> Rulings {
  var rulings = Rulings {}
  for line in layout.fittings { rulings.rule_on_fitting(line, trip) }

  on_board = layout.fittings.filter(line => not trip.leaves(line)) + trip.cargo
  for place, nook in layout.places {
    if nook.assembly is some(unit) and trip.would_leave(unit) {
      rulings.rule_on_unit(place, on_board)
    }
  }

  // This has to wait until it's known which places stay behind.
  for place, nook in layout.places {
    if trip.would_leave(nook.spot) {
      rulings.rule_on_namesake(
        "place",
        place_name(place),
        rulings.places_on_board(layout).has(place),
      )
    }
  }

  rulings
}

pub fn Rulings.places_on_board(self, layout: Layout) -> List<Size> {
  List
    .filled_by(layout.places.size, place => Size(place))
    .filter(place => layout.places[place].copies() > 0 and not @left_behind.has(unit_name(place)))
}

// The name goes first, so that the trip's order isn't the fittings'.
fn Rulings.leave(edit self, name: Str) { @left_behind.insert(0, name) }

fn Rulings.refuse(edit self, take request: Request, message: Str) {
  @refusals.push(Refusal { request, message })
}

fn Rulings.rule_on_fitting(edit self, line: Line, trip: Trip) {
  if line.assemblies.is_empty() and trip.leaves(line) { @leave(line.name) }

  if line.namesake_kind() is some(kind) and trip.would_leave(line.spot) {
    @rule_on_namesake(kind, line.name, not line.is_left_out() and not trip.leaves(line))
  }

  if line.body is :seat(passengers) and passengers[trip.index] is some(weight) {
    @rule_on_passenger(line, weight, trip)
  }
}

fn Rulings.rule_on_passenger(edit self, seat: Line, weight: Amount, trip: Trip) {
  request = Request.passenger(seat.name, weight)
  if seat.is_left_out() {
    @refuse(request, "the seat \"{seat.name}\" is left out by `qty 0`")
  } else if trip.leaves(seat) {
    @refuse(request, "the seat \"{seat.name}\" stays behind on this trip")
  } else {
    @passengers[seat.name] = weight
  }
}

// Rules on leaving the assembly that `place` is in.
fn Rulings.rule_on_unit(edit self, place: Size, on_board: [Line]) {
  if on_board.any(
    line => line.assemblies.is_empty() and line.place == place and line.spot.copies > 0
  ) {
    @refuse(
      :without(unit_name(place)),
      "the place \"{place_name(place)}\" stays behind, but isn't empty",
    )
  } else {
    @leave(unit_name(place))
  }
}

// Rules on leaving the part that has the name of a seat, a tank or a place.
fn Rulings.rule_on_namesake(edit self, kind: Str, name: Str, is_on_board: Bool) {
  if is_on_board {
    @refuse(
      :without(name),
      "\"{name}\" stays behind, but the {kind} \"{name}\" doesn't: put them in one assembly",
    )
  } else {
    @leave(name)
  }
}
