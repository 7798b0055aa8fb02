// What a place's two amounts mean for a loading that really has that weight added or removed.
part of room

// Says whether `after` has what `before` would with `grams` more in a place, at its position.
spec fn is_shifted(before: Loading, place: Size, grams: Int, after: Loading) -> Bool {
  after.has_same_van(before)
    and (every limit: Limit {
      slack_of(after, place, :van(limit))
        == slack_of(before, place, :van(limit)) - grams * use_of(before, place, :van(limit))
    })
    and every other in 0..before.places.size {
      after.heaviest_in(other) == before.heaviest_in(other) + if other == place { grams } else { 0 }
    }
}

spec fn Constraint.is_broken(self, loading: Loading, place: Size) -> Bool {
  match self {
    :van(limit) => loading.may_break(limit)
    :rating => loading.overloads(place)
  }
}

// Any weight up to a place's room can be added there, and no more can. One gram more breaks the
// limit that's named, and none that comes before it.
pub proof fn the_room_left_is_just_what_fits(
  before: Loading,
  place: Size,
  extra: Load,
  after: Loading,
) {
  require place < before.places.size, before.is_within_limits(), after.adds([extra], before)
  require extra.is_at(place, before.places[place].position), extra.weight.low == extra.weight.high

  spec room = room_left(before)[place]
  spec grams = extra.weight.high
  claim 0 <= room.grams <= statics.max_grams
  claim after.is_within_limits() == (grams <= room.grams)
  claim if grams == room.grams + 1 {
    room.limited_by.is_broken(after, place) and every other: Constraint {
      if other.rank() < room.limited_by.rank() { not other.is_broken(after, place) }
    }
  }

  prove every limit: Limit {
    slack_of(after, place, :van(limit))
      == slack_of(before, place, :van(limit)) - grams * use_of(before, place, :van(limit))
  } by {
    statics.adding_uses_slack(
      before.chassis, limit.gauge, limit.extreme, before.loads, extra, after.loads,
    )
  }

  allowances_predict_the_verdict(before, place, 0, before)
  allowances_predict_the_verdict(before, place, grams, after)
  prove allows(before, place, :van(:max_total), room.grams)
  prove if grams > room.grams { not allows(before, place, room.limited_by, grams) }
  prove every constraint: Constraint {
    if grams <= room.grams { allows(before, place, constraint, grams) }
  } by {
    prove allows(before, place, constraint, 0)
  }
}

// However it's shared among the loads at a place's position, removing the amount to take off brings
// a loading within limits, and no less does. If there's no such amount, nothing removable does.
pub proof fn the_take_off_is_the_least_that_will_do(
  before: Loading,
  removable: [i128],
  place: Size,
  after: Loading,
) {
  require place < before.places.size, removable.size == before.places.size
  require after.has_same_van(before)
  require statics.are_lightened(after.loads, before.loads, place, before.places[place].position)

  spec grams = statics.grams_removed(before.loads, after.loads)
  claim if take_off(before, removable) returns amounts {
    match amounts[place] {
      some(least) => 0 <= least <= removable[place]
        and if grams <= least { after.is_within_limits() == (grams == least) }
      none => if grams <= removable[place] { not after.is_within_limits() }
    }
  }

  removing_shifts(before, place, after)
  allowances_predict_the_verdict(before, place, -grams, after)
}

proof fn removing_shifts(before: Loading, place: Size, after: Loading) {
  require place < before.places.size, after.has_same_van(before)
  require statics.are_lightened(after.loads, before.loads, place, before.places[place].position)

  spec grams = statics.grams_removed(before.loads, after.loads)
  claim grams >= 0 and is_shifted(before, place, -grams, after)

  spec position = before.places[place].position
  prove every limit: Limit {
    slack_of(after, place, :van(limit))
      == slack_of(before, place, :van(limit)) + grams * use_of(before, place, :van(limit))
  } by {
    statics.removing_frees_slack(
      before.chassis, limit.gauge, limit.extreme, before.loads, place, position, after.loads,
    )
  }

  prove every other in 0..before.places.size {
    after.heaviest_in(other) == before.heaviest_in(other) - if other == place { grams } else { 0 }
  } by {
    only_that_place_is_lighter(before.loads, place, position, after.loads, other)
  }
}

proof fn only_that_place_is_lighter(
  before: [Load],
  place: Int,
  position: Position,
  after: [Load],
  other: Int,
) {
  require statics.are_lightened(after, before, place, position)

  spec grams = statics.grams_removed(before, after)
  claim grams >= 0
  claim after.sum(load => if load.place == other { load.weight.high } else { 0 })
    == before.sum(load => if load.place == other { load.weight.high } else { 0 })
      - if other == place { grams } else { 0 }

  if not before.is_empty() {
    spec last = before.size - 1
    only_that_place_is_lighter(before[..last], place, position, after[..last], other)
  }
}

proof fn allowances_predict_the_verdict(before: Loading, place: Size, grams: Int, after: Loading) {
  require place < before.places.size, is_shifted(before, place, grams, after)

  claim every constraint: Constraint {
    constraint.is_broken(after, place) == not allows(before, place, constraint, grams)
  }

  claim after.is_within_limits()
    == (fits(before, place, grams) and not is_another_overloaded(before, place))

  prove after.overloads(place) == not allows(before, place, :rating, grams)
}
