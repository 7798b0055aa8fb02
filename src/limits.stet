// Decides whether a loading is within a van's limits.
part proofs/limits

import ./statics { Chassis, Extreme, Gauge, Grams, Load, Position, is_possible }

pub data Ratings {
  max_total: Grams,
  max_front: Grams,
  max_rear: Grams,
  min_front: Grams = 0,
  max_side_difference: Grams? = none,
}

pub table Limit    | gauge: Gauge      | extreme: Extreme {
  max_front        | :front            | :highest
  max_rear         | :rear             | :highest
  max_total        | :total            | :highest
  min_front        | :front            | :lowest
  min_rear         | :rear             | :lowest
  min_left         | :left             | :lowest
  min_right        | :right            | :lowest
  max_left_excess  | :left_minus_right | :highest
  max_right_excess | :right_minus_left | :highest
}

// Returns none if the van has no such limit. A minimum of 0 keeps those wheels on the ground.
fn Ratings.bound(self, limit: Limit) -> Grams? {
  match limit {
    :max_front => @max_front
    :max_rear => @max_rear
    :max_total => @max_total
    :min_front => @min_front
    :min_rear | :min_left | :min_right => 0
    :max_left_excess | :max_right_excess => @max_side_difference
  }
}

// Somewhere to store things. Its rating is for all its copies together. It's fitted unless a
// `qty 0` leaves it out, and it's on board for a trip if it's fitted and doesn't stay behind.
pub data Place { name: Text, position: Position, rating: Grams? = none, is_fitted: Bool = true }

// The van and everything on board, for one trip. `places` has all the van's places, so that each
// keeps its index on every trip. One that isn't on board has no weight in it.
pub data Loading { chassis: Chassis, ratings: Ratings, loads: List<Load>, places: List<Place> = [] }
  where every load in loads {
    if load.place is some(place) { place < places.size }
  }

// How a loading compares with one limit, in grams. The margin is what's left in the worst case,
// and is negative if the limit is broken.
pub data Comparison { expected: i128, worst: i128, bound: Grams, margin: i128 }

pub fn Comparison.is_broken(self) -> Bool { @margin < 0 }

pub fn Loading.compare(self, limit: Limit) -> Comparison? {
  claim never panics
  claim (result is none) == (@ratings.bound(limit) is none)

  // The margin is the most that the limit could be tightened by, and still be kept.
  claim if result is some(comparison) {
    @ratings.bound(limit) == comparison.bound
      and not @breaks_if_tightened(limit, comparison.margin)
      and @breaks_if_tightened(limit, comparison.margin + 1)
      and comparison.worst == tightened(limit, comparison.bound, comparison.margin)
  }

  bound = try @ratings.bound(limit)
  worst = @chassis.worst(limit.gauge, limit.extreme, @loads)
  margin = if limit.extreme is :highest { bound - worst } else { worst - bound }
  Comparison { expected: @chassis.expected(limit.gauge, @loads), worst, bound, margin }
}

// This is a limit's margin before it's rounded, in the units of `Chassis.slack`.
pub fn Loading.slack(self, limit: Limit) -> i128? {
  claim never panics

  @chassis.slack(limit.gauge, limit.extreme, try @ratings.bound(limit), @loads)
}

// The most that the things in a place can weigh.
pub spec fn Loading.heaviest_in(self, place: Int) -> Int {
  @loads.sum(load => if load.place == place { load.weight.high } else { 0 })
}

pub spec fn Loading.overloads(self, place: Int) -> Bool {
  @places.get(place)?.rating is some(rating) and @heaviest_in(place) > rating
}

// Compares each place with its rating, if it has one.
pub fn Loading.compare_places(self) -> List<Comparison?> {
  claim never panics
  claim result.size == @places.size
  claim every place in 0..@places.size {
    match result[place] {
      none => @places[place].rating is none
      some(comparison) => @places[place].rating == comparison.bound
        and comparison.worst == @heaviest_in(place)
        and comparison.margin == comparison.bound - comparison.worst
    }
  }

  if @places.is_empty() { return [] }

  expected = statics.sum_by_place(@places.size, @loads, load => load.weight.expected)
  worst = statics.sum_by_place(@places.size, @loads, load => load.weight.high)
  List.filled_by(@places.size, place => @places[place].rating.map(bound => Comparison {
    expected: expected[place],
    worst: worst[place],
    bound,
    margin: bound - worst[place],
  }))
}

// Says whether a place is over its rating, given its entry in `compare_places`.
pub fn is_over(rated: Comparison?) -> Bool { rated is some(comparison) and comparison.is_broken() }

pub fn Loading.may_break(self, limit: Limit) -> Bool {
  claim result == @breaks(limit, @worst_weights(limit))

  @slack(limit) is some(slack) and slack < 0
}

pub spec fn Loading.breaks(self, limit: Limit, actual: [Int]) -> Bool {
  @ratings.bound(limit) is some(bound)
    and @chassis.goes_beyond(limit.gauge, limit.extreme, bound, actual, @loads)
}

pub spec fn tightened(limit: Limit, bound: Int, grams: Int) -> Int {
  if limit.extreme is :highest { bound - grams } else { bound + grams }
}

pub spec fn Loading.breaks_if_tightened(self, limit: Limit, grams: Int) -> Bool {
  bound = @ratings.bound(limit) else return false
  tighter = tightened(limit, bound, grams)
  @chassis.goes_beyond(limit.gauge, limit.extreme, tighter, @worst_weights(limit), @loads)
}

pub spec fn Loading.worst_weights(self, limit: Limit) -> [Int] {
  @chassis.worst_weights(limit.gauge, limit.extreme, @loads)
}

pub fn Loading.is_within_limits(self) -> Bool {
  claim never panics
  claim result
    == ((every limit: Limit { not @breaks(limit, @worst_weights(limit)) })
      and every place in 0..@places.size { not @overloads(place) })

  not Limit.all.any(limit => @may_break(limit)) and not @compare_places().any(is_over)
}

// Returns how many more grams the van can take in the worst case, if they're well placed. That's
// less than the total's margin if the axles would fill up first. Outside limits, there's none.
pub fn Loading.remaining_payload(self) -> i128? {
  claim (result is not none) == @is_within_limits()
  claim if result is some(grams) {
    0 <= grams <= @ratings.max_total - @loads.sum(load => load.weight.high)
  }

  if not @is_within_limits() { return none }

  min(@margin(:max_total), @margin(:max_front) + @margin(:max_rear))
}

fn Loading.margin(self, limit: Limit) -> i128 {
  proved require @ratings.bound(limit) is not none

  claim never panics

  (@compare(limit) else panic("every van has this limit")).margin
}
