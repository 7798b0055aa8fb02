// The terms of the claims about trips, and why a passenger's seat is on board. They go by the
// file's statements, and mustn't share code with the reading that they check.
part of trips

// Says whether `cargo` has a load for each weighed line among a trip's `members`, and no tank.
spec fn is_cargo_of(cargo: [Item], members: [Statement]) -> Bool {
  load_count(cargo) == members.sum(weighed_lines)
    and cargo.flat_map(item => item.tank_names()).is_empty()
}

// Says whether each of a trip's `passenger` lines ends in the name of a seat that `has_seat` knows.
pub spec fn is_everyone_seated(trip: Statement, has_seat: fn(Str) -> Bool) -> Bool {
  every member in trip.block {
    if member.keyword == "passenger" {
      member.line().rest.last() is some(:name(seat)) and has_seat(seat)
    }
  }
}

// Says whether each place whose name stays behind is left out, or is in a fitting that stays
// behind.
pub spec fn leaves_places_it_names(trip: Trip, all_places: [Place], fittings: [Item]) -> Bool {
  every place in all_places {
    if place.is_fitted and trip.without.has(place.name) {
      is_behind(:place, place.name, trip, fittings)
    }
  }
}

// This is all that's claimed of reading one trip.
pub spec fn is_read_from(
  trip: Trip,
  statement: Statement,
  fittings: [Item],
  defined: Definitions,
) -> Bool {
  is_cargo_of(trip.cargo, statement.block)
    and (every tank, _ in defined.tanks { trip.tank_loads.has(tank) })
    and without.are_named_in(trip.without, statement)
    and is_everyone_seated(
      statement,
      seat => defined.has_seat(seat) and not is_behind(:seat, seat, trip, fittings),
    )
    and is_everyone_seated(statement, seat => not without.names_in(statement).has(seat))
    and leaves_places_it_names(trip, defined.places.list(), fittings)
}

pub spec fn trip_lines(statements: [Statement]) -> [Statement] {
  statements.filter(each => each.keyword == "trip")
}

pub spec fn are_read_from(
  trips: [Trip],
  statements: [Statement],
  fittings: [Item],
  defined: Definitions,
) -> Bool {
  lines = trip_lines(statements)
  trips.size == lines.size
    and every at, trip in trips { is_read_from(trip, lines[at], fittings, defined) }
}

// Says whether the seat `name` is on board for `trip`.
pub spec fn has_seat_on(trip: Statement, statements: [Statement], name: Str) -> Bool {
  statements.any(each => brings_seat(each, name) and not without.leaves_behind(trip, each))
}

pub proof fn seats_come_along(
  statement: Statement,
  trip: Trip,
  statements: [Statement],
  fittings: [Item],
) {
  require are_fittings_of(fittings, statements)
  require without.are_named_in(trip.without, statement)

  claim every seat: Text {
    if statements.any(each => brings_seat(each, seat))
        and not is_behind(:seat, seat, trip, fittings) {
      has_seat_on(statement, statements, seat)
    }
  }

  spec lines = fitting_lines(statements)
  prove every at, fitting in fittings {
    fitting.stays_behind(trip.without) == without.leaves_behind(statement, lines[at])
  }
}
