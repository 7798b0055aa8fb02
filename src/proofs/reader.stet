// What's proved of the plan that's read from a file.
part of reader

spec fn is_plan_of(plan: Plan, statements: [Statement]) -> Bool {
  lines = trip_lines(statements)

  // No fitting is dropped, and nor is any of its lines that has a weight.
  are_fittings_of(plan.fittings, statements)
    // A file with no trips mustn't pass for one whose trips are all within limits.
    and not plan.trips.is_empty()
    and plan.trips.size == lines.size
    and every at, trip in plan.trips { is_trip_of(trip, lines[at], plan, statements) }
}

spec fn is_trip_of(trip: Trip, line: Statement, plan: Plan, statements: [Statement]) -> Bool {
  // None of its lines that has a weight is dropped, and no tank is forgotten.
  load_count(trip.cargo) == line.block.sum(weighed_lines)
    and trip.fills_every_tank(plan.fittings)
    // A fitting stays behind on just the trips that name it.
    and without.are_named_in(trip.without, line)
    // No passenger is counted whose seat isn't on board.
    and is_everyone_seated(line, seat => has_seat_on(line, statements, seat))
    // No passenger's seat, and no place that's on board, has a name that stays behind.
    and is_everyone_seated(line, seat => not without.names_in(line).has(seat))
    and leaves_places_it_names(trip, plan.places, plan.fittings)
}

proof fn the_steps_make_the_plan(plan: Plan, statements: [Statement], defined: Definitions) {
  require are_fittings_of(plan.fittings, statements), defined.are_of(plan.fittings, statements)
  require not plan.trips.is_empty(),
    trips.are_read_from(plan.trips, statements, plan.fittings, defined)
  require plan.places == defined.places.list()

  claim is_plan_of(plan, statements)

  spec lines = trip_lines(statements)
  prove every at, trip in plan.trips { is_trip_of(trip, lines[at], plan, statements) } by {
    trips.seats_come_along(lines[at], trip, statements, plan.fittings)
  }
}
