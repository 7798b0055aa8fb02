// Decides whether a loading is within a van's limits.
import ./statics { Chassis, Extreme, Gauge, Grams, Load, Position, is_possible }

pub data Ratings {
  max_total: Grams,
  max_front: Grams,
  max_rear: Grams,
  min_front: Grams = 0,
  max_side_difference: Grams? = none,
}

pub table Limit    | gauge: Gauge      | extreme: Extreme {
  max_front        | :front            | :highest
  max_rear         | :rear             | :highest
  max_total        | :total            | :highest
  min_front        | :front            | :lowest
  min_rear         | :rear             | :lowest
  min_left         | :left             | :lowest
  min_right        | :right            | :lowest
  max_left_excess  | :left_minus_right | :highest
  max_right_excess | :right_minus_left | :highest
}

// Returns none if the van has no such limit. A minimum of 0 keeps those wheels on the ground.
fn Ratings.bound(self, limit: Limit) -> Grams? {
  match limit {
    :max_front => @max_front
    :max_rear => @max_rear
    :max_total => @max_total
    :min_front => @min_front
    :min_rear | :min_left | :min_right => 0
    :max_left_excess | :max_right_excess => @max_side_difference
  }
}

// Somewhere to store things. Its rating is for all its copies together.
pub data Place { name: Text, position: Position, rating: Grams? = none, is_on_board: Bool = true }

// The van and everything on board, for one trip.
pub data Loading { chassis: Chassis, ratings: Ratings, loads: List<Load>, places: List<Place> = [] }
  where every load in loads {
    if load.place is some(place) { place < places.size }
  }

// How a loading compares with one limit, in grams. The margin is what's left in the worst case,
// and is negative if the limit is broken.
pub data Comparison { expected: i128, worst: i128, bound: Grams, margin: i128 }

pub fn Loading.compare(self, limit: Limit) -> Comparison? {
  claim never panics
  claim (result is none) == (@ratings.bound(limit) is none)

  // The margin is the most that the limit could be tightened by, and still be kept.
  claim if result is some(comparison) {
    @ratings.bound(limit) == comparison.bound
      and not @breaks_if_tightened(limit, comparison.margin)
      and @breaks_if_tightened(limit, comparison.margin + 1)
      and comparison.worst == tightened(limit, comparison.bound, comparison.margin)
  }

  bound = try @ratings.bound(limit)
  worst = @chassis.worst(limit.gauge, limit.extreme, @loads)
  margin = if limit.extreme is :highest { bound - worst } else { worst - bound }
  Comparison { expected: @chassis.expected(limit.gauge, @loads), worst, bound, margin }
}

// This is a limit's margin before it's rounded, in the units of `Chassis.slack`.
pub fn Loading.slack(self, limit: Limit) -> i128? {
  claim never panics

  @chassis.slack(limit.gauge, limit.extreme, try @ratings.bound(limit), @loads)
}

// The most that the things in a place can weigh.
pub spec fn Loading.heaviest_in(self, place: Int) -> Int {
  @loads.sum(load => if load.place == place { load.weight.high } else { 0 })
}

pub spec fn Loading.overloads(self, place: Int) -> Bool {
  @places.get(place)?.rating is some(rating) and @heaviest_in(place) > rating
}

// Compares each place with its rating, if it has one.
pub fn Loading.compare_places(self) -> List<Comparison?> {
  claim never panics
  claim result.size == @places.size
  claim every place in 0..@places.size {
    match result[place] {
      none => @places[place].rating is none
      some(comparison) => @places[place].rating == comparison.bound
        and comparison.worst == @heaviest_in(place)
        and comparison.margin == comparison.bound - comparison.worst
    }
  }

  if @places.is_empty() { return [] }

  expected = statics.sum_by_place(@places.size, @loads, load => load.weight.expected)
  worst = statics.sum_by_place(@places.size, @loads, load => load.weight.high)
  List.filled_by(@places.size, place => @places[place].rating.map(bound => Comparison {
    expected: expected[place],
    worst: worst[place],
    bound,
    margin: bound - worst[place],
  }))
}

// These are the figures in the report's table of loads.
pub proof fn the_compared_axles_add_up(loading: Loading) {
  spec grams = loading.loads.sum(load => load.weight.expected)
  claim loading.compare(:max_front) is some(front)
    and loading.compare(:max_rear) is some(rear)
    and loading.compare(:max_total) is some(total)
    and front.expected + rear.expected == grams
    and total.expected == grams
    and front.expected == loading.chassis.expected(:front, loading.loads)
}

pub fn Loading.may_break(self, limit: Limit) -> Bool {
  claim result == @breaks(limit, @worst_weights(limit))

  @slack(limit) is some(slack) and slack < 0
}

pub spec fn Loading.breaks(self, limit: Limit, actual: [Int]) -> Bool {
  @ratings.bound(limit) is some(bound)
    and @chassis.goes_beyond(limit.gauge, limit.extreme, bound, actual, @loads)
}

pub spec fn tightened(limit: Limit, bound: Int, grams: Int) -> Int {
  if limit.extreme is :highest { bound - grams } else { bound + grams }
}

pub spec fn Loading.breaks_if_tightened(self, limit: Limit, grams: Int) -> Bool {
  bound = @ratings.bound(limit) else return false
  tighter = tightened(limit, bound, grams)
  @chassis.goes_beyond(limit.gauge, limit.extreme, tighter, @worst_weights(limit), @loads)
}

pub spec fn Loading.worst_weights(self, limit: Limit) -> [Int] {
  @chassis.worst_weights(limit.gauge, limit.extreme, @loads)
}

// What "within limits" means if the loads really weigh `actual`. This is written from the physics,
// with no rounding, and mustn't share the code's levers or its table of limits.
pub spec fn Loading.is_safe(self, actual: [Int]) -> Bool {
  indexes = range_list(0, min(actual.size, @loads.size))
  total = indexes.sum(i => actual[i])

  // These are times the wheelbase.
  rear = indexes.sum(i => actual[i] * @loads[i].position.back)
  front = total * @chassis.wheelbase - rear

  // This is the right side's load less the left's, times the track.
  difference = 2 * indexes.sum(i => actual[i] * @loads[i].position.right)
  max_difference = min(total, @ratings.max_side_difference else total) * @chassis.track

  total <= @ratings.max_total
    and @ratings.min_front * @chassis.wheelbase <= front <= @ratings.max_front * @chassis.wheelbase
    and 0 <= rear <= @ratings.max_rear * @chassis.wheelbase
    and -max_difference <= difference <= max_difference
    and every place in 0..@places.size {
      if @places[place].rating is some(rating) {
        indexes.sum(i => if @loads[i].place == place { actual[i] } else { 0 }) <= rating
      }
    }
}

pub fn Loading.is_within_limits(self) -> Bool {
  claim never panics
  claim result
    == ((every limit: Limit { not @breaks(limit, @worst_weights(limit)) })
      and every place in 0..@places.size { not @overloads(place) })

  not Limit.all.any(limit => @may_break(limit))
    and not @compare_places().any(rated => rated is some(comparison) and comparison.margin < 0)
}

// Returns how many more grams the van can take in the worst case, if they're well placed. That's
// less than the total's margin if the axles would fill up first. Outside limits, there's none.
pub fn Loading.remaining_payload(self) -> i128? {
  claim (result is not none) == @is_within_limits()
  claim if result is some(grams) {
    0 <= grams <= @ratings.max_total - @loads.sum(load => load.weight.high)
  }

  if not @is_within_limits() { return none }

  min(@margin(:max_total), @margin(:max_front) + @margin(:max_rear))
}

fn Loading.margin(self, limit: Limit) -> i128 {
  proved require @ratings.bound(limit) is not none

  claim never panics

  (@compare(limit) else panic("every van has this limit")).margin
}

pub proof fn within_limits_is_safe_at_any_weights(loading: Loading, actual: [Int]) {
  require is_possible(actual, loading.loads)

  claim if loading.is_within_limits() { loading.is_safe(actual) }

  safe_means_no_limit_is_broken(loading, actual)
  prove every limit: Limit {
    if loading.breaks(limit, actual) { loading.breaks(limit, loading.worst_weights(limit)) }
  } by {
    statics.nothing_is_worse(loading.chassis, limit.gauge, actual, loading.loads)
  }

  // A rating is judged at the heavy ends, which no real weights exceed.
  prove every place in 0..loading.places.size {
    loading.weight_in(place, actual) <= loading.heaviest_in(place)
  } by {
    // This is the first of that lemma's claims.
    a_place_is_heaviest_when_the_van_is(loading, place, actual)
  }
}

pub proof fn outside_limits_is_unsafe_at_some_weights(loading: Loading) {
  claim loading.is_within_limits() or any limit: Limit {
    is_possible(loading.worst_weights(limit), loading.loads)
      and not loading.is_safe(loading.worst_weights(limit))
  }

  prove every limit: Limit {
    if loading.breaks(limit, loading.worst_weights(limit)) {
      not loading.is_safe(loading.worst_weights(limit))
    }
  } by {
    safe_means_no_limit_is_broken(loading, loading.worst_weights(limit))
  }

  // The total's worst weights also break any rating that can be broken.
  spec heaviest = loading.worst_weights(:max_total)
  prove every place in 0..loading.places.size {
    loading.weight_in(place, heaviest) == loading.heaviest_in(place)
  } by {
    a_place_is_heaviest_when_the_van_is(loading, place, heaviest)
  }
}

proof fn safe_means_no_limit_is_broken(loading: Loading, actual: [Int]) {
  claim loading.is_safe(actual)
    == ((every limit: Limit { not loading.breaks(limit, actual) })
      and loading.meets_ratings(actual))
}

// What the things in a place weigh, if the loads really weigh `actual`.
spec fn Loading.weight_in(self, place: Int, actual: [Int]) -> Int {
  range_list(0, min(actual.size, @loads.size))
    .sum(i => if @loads[i].place == place { actual[i] } else { 0 })
}

spec fn Loading.meets_ratings(self, actual: [Int]) -> Bool {
  every place in 0..@places.size {
    if @places[place].rating is some(rating) { @weight_in(place, actual) <= rating }
  }
}

proof fn a_place_is_heaviest_when_the_van_is(loading: Loading, place: Int, actual: [Int]) {
  require is_possible(actual, loading.loads)

  claim loading.weight_in(place, actual) <= loading.heaviest_in(place)
  claim loading.weight_in(place, loading.worst_weights(:max_total)) == loading.heaviest_in(place)
}

pub spec fn Loading.has_same_van(self, other: Loading) -> Bool {
  @chassis == other.chassis and @ratings == other.ratings and @places == other.places
}

// Says whether this is `before` with `extra` on board as well.
pub spec fn Loading.adds(self, extra: [Load], before: Loading) -> Bool {
  @has_same_van(before) and @loads == before.loads + extra
}

// The whole payload can be put on board, by filling the front axle's margin and then the rear's.
pub proof fn the_payload_fits(before: Loading, front: Load, rear: Load, after: Loading) {
  require before.is_within_limits(), after.adds([front, rear], before)

  spec payload = before.remaining_payload() else 0
  spec on_front = min(payload, before.margin(:max_front))
  claim 0 <= on_front <= payload
  claim if front.is_centered(on_front, 0)
      and rear.is_centered(payload - on_front, before.chassis.wheelbase) {
    after.is_within_limits()
  }

  if front.is_centered(on_front, 0)
      and rear.is_centered(payload - on_front, before.chassis.wheelbase) {
    prove every limit: Limit { not after.breaks(limit, after.worst_weights(limit)) } by {
      margins_can_be_used(before, limit, front, rear, after)
    }
  }
}

// However it's spread out, no more than that fits, apart from the one gram that can be lost by
// rounding both axles' margins down.
pub proof fn no_more_than_the_payload_fits(before: Loading, extra: [Load], after: Loading) {
  require after.adds(extra, before), after.is_within_limits()

  claim if before.remaining_payload() is some(payload) {
    extra.sum(load => load.weight.high) <= payload + 1
  }

  statics.weight_anywhere(before.chassis, before.loads, extra, after.loads)
  prove not after.may_break(:max_total)
  prove not after.may_break(:max_front)
  prove not after.may_break(:max_rear)
}

proof fn margins_can_be_used(
  before: Loading,
  limit: Limit,
  front: Load,
  rear: Load,
  after: Loading,
) {
  require not before.may_break(limit), after.adds([front, rear], before)
  require front.is_centered(front.weight.high, 0)
  require rear.is_centered(rear.weight.high, before.chassis.wheelbase)
  require front.weight.high <= before.margin(:max_front)
  require rear.weight.high <= before.margin(:max_rear)
  require front.weight.high + rear.weight.high <= before.margin(:max_total)

  claim not after.may_break(limit)

  statics.weight_on_the_axles(
    before.chassis, limit.gauge, limit.extreme, before.loads, front, rear, after.loads,
  )
  if before.compare(limit) is some(was) and after.compare(limit) is some(now) {
    prove was.margin >= 0
    prove now.margin >= 0
  }
}
