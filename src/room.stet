// How much can be added in each storage place, or has to come off there.
import ./limits { Comparison, Limit, Loading }

// What limits the weight in a place: one of the van's limits, or that place's own rating.
pub type Constraint = van(Limit) | rating

pub data Room { grams: i128, limited_by: Constraint }

// A constraint's exact slack in the worst case, and how much of that a gram in one place uses up.
// Either can be negative. One that the file doesn't set has 0 for both, and so allows anything.
data Allowance { constraint: Constraint, slack: i128 = 0, per_gram: Int = 0 }

// These are worked out once for a trip, so that no place needs its own pass over the loads.
data Slacks { of_van: List<i128?>, of_places: List<Comparison?> }

fn Slacks.new(loading: Loading) -> Slacks {
  Slacks {
    of_van: Limit.all.map(limit => loading.slack(limit)),
    of_places: loading.compare_places(),
  }
}

// These are in the order of the report's table of loads.
fn Slacks.allowances(self, loading: Loading, place: Size) -> List<Allowance> {
  var allowances = Limit.all.map(limit => @van_allowance(loading, place, limit))
  allowances.push(@rating_allowance(place))
  allowances
}

fn Slacks.van_allowance(self, loading: Loading, place: Size, limit: Limit) -> Allowance {
  slack = @of_van[Int(limit)] else return Allowance { constraint: :van(limit) }
  position = loading.places[place].position
  per_gram = loading.chassis.slack_per_gram(limit.gauge, limit.extreme, position)
  Allowance { constraint: :van(limit), slack, per_gram }
}

fn Slacks.rating_allowance(self, place: Size) -> Allowance {
  comparison = @of_places[place] else return Allowance { constraint: :rating }
  Allowance { constraint: :rating, slack: comparison.margin, per_gram: 1 }
}

// Of the allowances that added weight uses up, finds the first that runs out soonest.
fn tightest(allowances: [Allowance]) -> Room {
  var room: Room? = none
  for allowance in allowances {
    if allowance.per_gram <= 0 { continue }

    grams = allowance.slack.div_round(allowance.per_gram, :floor) else never
    if room is some(least) and least.grams <= grams { continue }
    room = Room { grams, limited_by: allowance.constraint }
  }

  room else panic("weight anywhere adds to the total")
}

// Returns the room that's left in each place, for a loading that's within limits.
pub fn room_left(loading: Loading) -> List<Room> {
  slacks = Slacks(loading)
  List.filled_by(loading.places.size, place => tightest(slacks.allowances(loading, place)))
}

// Returns the least that can come off, up to `most`, to meet all the allowances.
fn least_to_remove(allowances: [Allowance], most: i128) -> i128? {
  grams = max(-tightest(allowances).grams, 0)
  if grams > most { return none }

  // If this is too much for some allowance, then so is any more.
  if allowances.any(allowance => allowance.slack + grams * allowance.per_gram < 0) { return none }
  grams
}

// For each place, returns the least whose removal there brings the loading within limits. That's
// none if no amount up to the place's `removable` does.
pub fn take_off(loading: Loading, removable: [i128]) -> List<i128?> {
  require removable.size == loading.places.size

  slacks = Slacks(loading)
  first_over = slacks.of_places.find_where(is_over)
  last_over = slacks.of_places.find_last_where(is_over)
  List.filled_by(loading.places.size, place => {
    is_another_over = first_over is not none and (first_over != place or last_over != place)
    if is_another_over { return none }
    least_to_remove(slacks.allowances(loading, place), removable[place])
  })
}

fn is_over(rated: Comparison?) -> Bool { rated is some(comparison) and comparison.margin < 0 }
