// How much can be added in each storage place, or has to come off there.
part proofs/room

import ./limits { Comparison, Limit, Loading, is_over }
import ./statics { Load, Position }

// What limits the weight in a place: one of the van's limits, or that place's own rating.
pub type Constraint = van(Limit) | rating

pub data Room { grams: i128, limited_by: Constraint }

// A constraint's exact slack in the worst case, and how much of that a gram in one place uses up.
// Either can be negative. One that the file doesn't set has 0 for both, and so allows anything.
data Allowance { constraint: Constraint, slack: i128 = 0, per_gram: Int = 0 }

// Its position in the report's table of loads, if that listed every one.
spec fn Constraint.rank(self) -> Int {
  if self is :van(limit) { Int(limit) } else { Limit.all.size }
}

spec fn slack_of(loading: Loading, place: Int, constraint: Constraint) -> Int {
  if constraint is :van(limit) { return loading.slack(limit) else 0 }
  rating = loading.places.get(place)?.rating else return 0
  rating - loading.heaviest_in(place)
}

spec fn use_of(loading: Loading, place: Int, constraint: Constraint) -> Int {
  there = loading.places.get(place) else return 0
  :van(limit) = constraint else return if there.rating is none { 0 } else { 1 }
  if loading.slack(limit) is none { return 0 }
  loading.chassis.slack_per_gram(limit.gauge, limit.extreme, there.position)
}

// Says whether a constraint has the slack for `grams` more in a place. That can be negative.
spec fn allows(loading: Loading, place: Int, constraint: Constraint, grams: Int) -> Bool {
  grams * use_of(loading, place, constraint) <= slack_of(loading, place, constraint)
}

spec fn fits(loading: Loading, place: Int, grams: Int) -> Bool {
  every constraint: Constraint { allows(loading, place, constraint, grams) }
}

spec fn is_another_overloaded(loading: Loading, place: Int) -> Bool {
  any other in 0..loading.places.size { other != place and loading.overloads(other) }
}

spec fn Room.is_left_in(self, loading: Loading, place: Int) -> Bool {
  use_of(loading, place, @limited_by) > 0
    and not allows(loading, place, @limited_by, @grams + 1)
    and every other: Constraint {
      if use_of(loading, place, other) > 0 {
        allows(loading, place, other, @grams)
          and (other.rank() >= @limited_by.rank() or allows(loading, place, other, @grams + 1))
      }
    }
}

// These are worked out once for a trip, so that no place needs its own pass over the loads.
data Slacks { of_van: List<i128?>, of_places: List<Comparison?> }

spec fn Slacks.are_of(self, loading: Loading) -> Bool {
  @of_van.size == Limit.all.size
    and (every limit: Limit { @of_van[Int(limit)] == loading.slack(limit) })
    and @of_places == loading.compare_places()
}

fn Slacks.new(loading: Loading) -> Slacks {
  claim result.are_of(loading)

  Slacks {
    of_van: Limit.all.map(limit => loading.slack(limit)),
    of_places: loading.compare_places(),
  }
}

// These are in the order of the report's table of loads.
fn Slacks.allowances(self, loading: Loading, place: Size) -> List<Allowance> {
  proved require @are_of(loading), place < loading.places.size

  claim result.size == Limit.all.size + 1
  claim every constraint: Constraint { result[constraint.rank()].constraint == constraint }
  claim every at, allowance in result {
    allowance.constraint.rank() == at
      and allowance.slack == slack_of(loading, place, allowance.constraint)
      and allowance.per_gram == use_of(loading, place, allowance.constraint)
  }

  var allowances = Limit.all.map(limit => @van_allowance(loading, place, limit))
  allowances.push(@rating_allowance(place))
  allowances
}

fn Slacks.van_allowance(self, loading: Loading, place: Size, limit: Limit) -> Allowance {
  slack = @of_van[Int(limit)] else return Allowance { constraint: :van(limit) }
  position = loading.places[place].position
  per_gram = loading.chassis.slack_per_gram(limit.gauge, limit.extreme, position)
  Allowance { constraint: :van(limit), slack, per_gram }
}

fn Slacks.rating_allowance(self, place: Size) -> Allowance {
  comparison = @of_places[place] else return Allowance { constraint: :rating }
  Allowance { constraint: :rating, slack: comparison.margin, per_gram: 1 }
}

spec fn Room.is_tightest(self, allowances: [Allowance], at: Int) -> Bool {
  named = allowances.get(at) else return false
  named.constraint == @limited_by
    and named.per_gram > 0
    and (@grams + 1) * named.per_gram > named.slack
    and every i, other in allowances {
      if other.per_gram > 0 {
        @grams * other.per_gram <= other.slack
          and (i >= at or (@grams + 1) * other.per_gram <= other.slack)
      }
    }
}

// Of the allowances that added weight uses up, finds the first that runs out soonest.
fn tightest(allowances: [Allowance]) -> Room {
  proved require every at, allowance in allowances { allowance.constraint.rank() == at }

  claim result.is_tightest(allowances, result.limited_by.rank())

  var room: Room? = none
  for done, allowance in allowances {
    invariant match room {
      none => every each in allowances[..done] { each.per_gram <= 0 }
      some(least) => least.is_tightest(allowances[..done], least.limited_by.rank())
    }

    if allowance.per_gram <= 0 { continue }

    grams = allowance.slack.div_round(allowance.per_gram, :floor) else never
    if room is some(least) and least.grams <= grams { continue }
    room = Room { grams, limited_by: allowance.constraint }
  }

  room else panic("weight anywhere adds to the total")
}

// Returns the room that's left in each place, for a loading that's within limits.
pub fn room_left(loading: Loading) -> List<Room> {
  claim result.size == loading.places.size
  claim every place, room in result { room.is_left_in(loading, place) }

  slacks = Slacks(loading)
  List.filled_by(loading.places.size, place => tightest(slacks.allowances(loading, place)))
}

// Returns the least that can come off, up to `most`, to meet all the allowances.
fn least_to_remove(allowances: [Allowance], most: i128) -> i128? {
  proved require every at, allowance in allowances { allowance.constraint.rank() == at }

  claim if result is some(least) {
    0 <= least <= most and every each in allowances { -least * each.per_gram <= each.slack }
  }

  claim every less: i128 {
    if 0 <= less < (result else most + 1) {
      any each in allowances { -less * each.per_gram > each.slack }
    }
  }

  grams = max(-tightest(allowances).grams, 0)
  if grams > most { return none }

  // If this is too much for some allowance, then so is any more.
  if allowances.any(allowance => allowance.slack + grams * allowance.per_gram < 0) { return none }
  grams
}

spec fn will_do(loading: Loading, place: Int, removed: Int) -> Bool {
  fits(loading, place, -removed) and not is_another_overloaded(loading, place)
}

spec fn is_take_off(amount: i128?, loading: Loading, place: Int, most: Int) -> Bool {
  (if amount is some(least) { 0 <= least <= most and will_do(loading, place, least) })
    and every less: i128 {
      if 0 <= less < (amount else most + 1) { not will_do(loading, place, less) }
    }
}

// For each place, returns the least whose removal there brings the loading within limits. That's
// none if no amount up to the place's `removable` does.
pub fn take_off(loading: Loading, removable: [i128]) -> List<i128?> {
  require removable.size == loading.places.size

  claim result.size == loading.places.size
  claim every place, amount in result { is_take_off(amount, loading, place, removable[place]) }

  slacks = Slacks(loading)
  first_over = slacks.of_places.find_where(is_over)
  last_over = slacks.of_places.find_last_where(is_over)
  List.filled_by(loading.places.size, place => {
    is_another_over = first_over is not none and (first_over != place or last_over != place)
    if is_another_over { return none }
    least_to_remove(slacks.allowances(loading, place), removable[place])
  })
}
