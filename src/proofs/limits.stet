// What the verdict and the remaining payload mean for a van whose loads have real weights.
part of limits

// These are the figures in the report's table of loads.
pub proof fn the_compared_axles_add_up(loading: Loading) {
  spec grams = loading.loads.sum(load => load.weight.expected)
  claim loading.compare(:max_front) is some(front)
    and loading.compare(:max_rear) is some(rear)
    and loading.compare(:max_total) is some(total)
    and front.expected + rear.expected == grams
    and total.expected == grams
    and front.expected == loading.chassis.expected(:front, loading.loads)
}

// What "within limits" means if the loads really weigh `actual`. This is written from the physics,
// with no rounding, and mustn't share the code's levers or its table of limits.
pub spec fn Loading.is_safe(self, actual: [Int]) -> Bool {
  indexes = range_list(0, min(actual.size, @loads.size))
  total = indexes.sum(i => actual[i])

  // These are times the wheelbase.
  rear = indexes.sum(i => actual[i] * @loads[i].position.back)
  front = total * @chassis.wheelbase - rear

  // This is the right side's load less the left's, times the track.
  difference = 2 * indexes.sum(i => actual[i] * @loads[i].position.right)
  max_difference = min(total, @ratings.max_side_difference else total) * @chassis.track

  total <= @ratings.max_total
    and @ratings.min_front * @chassis.wheelbase <= front <= @ratings.max_front * @chassis.wheelbase
    and 0 <= rear <= @ratings.max_rear * @chassis.wheelbase
    and -max_difference <= difference <= max_difference
    and every place in 0..@places.size {
      if @places[place].rating is some(rating) {
        indexes.sum(i => if @loads[i].place == place { actual[i] } else { 0 }) <= rating
      }
    }
}

pub proof fn within_limits_is_safe_at_any_weights(loading: Loading, actual: [Int]) {
  require is_possible(actual, loading.loads)

  claim if loading.is_within_limits() { loading.is_safe(actual) }

  safe_means_no_limit_is_broken(loading, actual)
  prove every limit: Limit {
    if loading.breaks(limit, actual) { loading.breaks(limit, loading.worst_weights(limit)) }
  } by {
    statics.nothing_is_worse(loading.chassis, limit.gauge, actual, loading.loads)
  }

  // A rating is judged at the heavy ends, which no real weights exceed.
  prove every place in 0..loading.places.size {
    loading.weight_in(place, actual) <= loading.heaviest_in(place)
  } by {
    // Each load in the place weighs at most its heavy end, and so does their sum.
    no_place_exceeds_its_heaviest(loading, place, actual)
  }
}

pub proof fn outside_limits_is_unsafe_at_some_weights(loading: Loading) {
  claim loading.is_within_limits() or any limit: Limit {
    is_possible(loading.worst_weights(limit), loading.loads)
      and not loading.is_safe(loading.worst_weights(limit))
  }

  prove every limit: Limit {
    if loading.breaks(limit, loading.worst_weights(limit)) {
      not loading.is_safe(loading.worst_weights(limit))
    }
  } by {
    safe_means_no_limit_is_broken(loading, loading.worst_weights(limit))
  }

  // The total's worst weights also break any rating that can be broken.
  spec heaviest = loading.worst_weights(:max_total)
  prove every place in 0..loading.places.size {
    loading.weight_in(place, heaviest) == loading.heaviest_in(place)
  } by {
    a_place_is_heaviest_when_the_van_is(loading, place)
  }
}

proof fn safe_means_no_limit_is_broken(loading: Loading, actual: [Int]) {
  claim loading.is_safe(actual)
    == ((every limit: Limit { not loading.breaks(limit, actual) })
      and loading.meets_ratings(actual))
}

// What the things in a place weigh, if the loads really weigh `actual`.
spec fn Loading.weight_in(self, place: Int, actual: [Int]) -> Int {
  range_list(0, min(actual.size, @loads.size))
    .sum(i => if @loads[i].place == place { actual[i] } else { 0 })
}

spec fn Loading.meets_ratings(self, actual: [Int]) -> Bool {
  every place in 0..@places.size {
    if @places[place].rating is some(rating) { @weight_in(place, actual) <= rating }
  }
}

proof fn no_place_exceeds_its_heaviest(loading: Loading, place: Int, actual: [Int]) {
  require is_possible(actual, loading.loads)

  claim loading.weight_in(place, actual) <= loading.heaviest_in(place)
}

proof fn a_place_is_heaviest_when_the_van_is(loading: Loading, place: Int) {
  claim loading.weight_in(place, loading.worst_weights(:max_total)) == loading.heaviest_in(place)
}

pub spec fn Loading.has_same_van(self, other: Loading) -> Bool {
  @chassis == other.chassis and @ratings == other.ratings and @places == other.places
}

// Says whether this is `before` with `extra` on board as well.
pub spec fn Loading.adds(self, extra: [Load], before: Loading) -> Bool {
  @has_same_van(before) and @loads == before.loads + extra
}

// The whole payload can be put on board, by filling the front axle's margin and then the rear's.
pub proof fn the_payload_fits(before: Loading, front: Load, rear: Load, after: Loading) {
  require before.is_within_limits(), after.adds([front, rear], before)

  spec payload = before.remaining_payload() else 0
  spec on_front = min(payload, before.margin(:max_front))
  claim 0 <= on_front <= payload
  claim if front.is_centered(on_front, 0)
      and rear.is_centered(payload - on_front, before.chassis.wheelbase) {
    after.is_within_limits()
  }

  if front.is_centered(on_front, 0)
      and rear.is_centered(payload - on_front, before.chassis.wheelbase) {
    prove every limit: Limit { not after.breaks(limit, after.worst_weights(limit)) } by {
      margins_can_be_used(before, limit, front, rear, after)
    }
  }
}

// However it's spread out, no more than that fits, apart from the one gram that can be lost by
// rounding both axles' margins down.
pub proof fn no_more_than_the_payload_fits(before: Loading, extra: [Load], after: Loading) {
  require after.adds(extra, before), after.is_within_limits()

  claim if before.remaining_payload() is some(payload) {
    extra.sum(load => load.weight.high) <= payload + 1
  }

  statics.weight_anywhere(before.chassis, before.loads, extra, after.loads)
  prove not after.may_break(:max_total)
  prove not after.may_break(:max_front)
  prove not after.may_break(:max_rear)
}

proof fn margins_can_be_used(
  before: Loading,
  limit: Limit,
  front: Load,
  rear: Load,
  after: Loading,
) {
  require not before.may_break(limit), after.adds([front, rear], before)
  require front.is_centered(front.weight.high, 0)
  require rear.is_centered(rear.weight.high, before.chassis.wheelbase)
  require front.weight.high <= before.margin(:max_front)
  require rear.weight.high <= before.margin(:max_rear)
  require front.weight.high + rear.weight.high <= before.margin(:max_total)

  claim not after.may_break(limit)

  statics.weight_on_the_axles(
    before.chassis, limit.gauge, limit.extreme, before.loads, front, rear, after.loads,
  )
  if before.compare(limit) is some(was) and after.compare(limit) is some(now) {
    prove was.margin >= 0
    prove now.margin >= 0
  }
}
