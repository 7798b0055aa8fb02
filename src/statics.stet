// How weights at known positions bear on the wheels. The van is a rigid body at rest on level
// ground. Moments are added up exactly, and only the final reading is rounded to grams.
part proofs/statics

// These two are far beyond any vehicle. They're only here so that any sum of moments fits an i128.
pub const max_grams = 1_000_000_000_000
pub const max_micrometers = 1_000_000_000

const micrometers_per_mm = 1000

pub type Grams = Int where 0 <= it <= max_grams

// Both of these are in micrometers.
pub type Offset = Int where -max_micrometers <= it <= max_micrometers
pub type Span = Int where 1 <= it <= max_micrometers

// Measured from the middle of the front axle, as the driver sees it.
pub data Position { back: Offset = 0, right: Offset = 0 }

// A weight that's known exactly has the same value in all three fields.
pub data Weight { low: Grams, expected: Grams, high: Grams } where low <= expected <= high

// `place` is the index of the storage place that it's in.
pub data Load { weight: Weight, position: Position, place: Size? = none }

pub data Chassis { wheelbase: Span, track: Span }

// Something that scales under the wheels could measure.
pub type Gauge = total | front | rear | left | right | left_minus_right | right_minus_left

type Lever = Int where -3 * max_micrometers <= it <= 3 * max_micrometers

// The longest list of the heaviest loads on the longest levers stays far inside an i128.
pub spec fn has_headroom(reading: Int) -> Bool { -(1 << 120) <= reading <= 1 << 120 }

// A gram at `position` adds `lever / divisor` grams to a gauge.
fn Chassis.lever(self, gauge: Gauge, position: Position) -> Lever {
  match gauge {
    :total => 1
    :front => @wheelbase - position.back
    :rear => position.back
    :left => @track - 2 * position.right
    :right => @track + 2 * position.right
    :left_minus_right => -2 * position.right
    :right_minus_left => 2 * position.right
  }
}

fn Chassis.divisor(self, gauge: Gauge) -> Int {
  claim result >= 1

  match gauge {
    :total => 1
    :front | :rear => @wheelbase
    :left | :right => 2 * @track
    :left_minus_right | :right_minus_left => @track
  }
}

// Returns a gauge's exact reading at the expected weights, times its divisor.
fn Chassis.expected_moment(self, gauge: Gauge, loads: [Load]) -> i128 {
  claim result == loads.sum(load => load.weight.expected * @lever(gauge, load.position))
  claim has_headroom(result)

  proof sum_bounds(
    loads,
    load => load.weight.expected * @lever(gauge, load.position),
    -(1 << 72),
    1 << 72,
  )
  loads.sum(load => i128(load.weight.expected) * @lever(gauge, load.position))
}

fn Chassis.nearest_grams(self, gauge: Gauge, loads: [Load]) -> i128 {
  claim has_headroom(result)

  @expected_moment(gauge, loads).div_round(@divisor(gauge), :half_up) else never
}

// Returns a gauge's reading in whole grams, with every load at its expected weight. Only the front
// and the left are rounded. Their opposites take the rest, so that each pair adds up to the total.
pub fn Chassis.expected(self, gauge: Gauge, loads: [Load]) -> i128 {
  claim never panics

  total = @expected_moment(:total, loads)
  match gauge {
    :total => total
    :front | :left => @nearest_grams(gauge, loads)
    :rear => total - @nearest_grams(:front, loads)
    :right => total - @nearest_grams(:left, loads)
    :left_minus_right => 2 * @nearest_grams(:left, loads) - total
    :right_minus_left => total - 2 * @nearest_grams(:left, loads)
  }
}

pub proof fn axles_and_sides_add_up(chassis: Chassis, loads: [Load]) {
  spec total = loads.sum(load => load.weight.expected)
  claim chassis.expected(:total, loads) == total
  claim chassis.expected(:front, loads) + chassis.expected(:rear, loads) == total
  claim chassis.expected(:left, loads) + chassis.expected(:right, loads) == total
}

// The rear axle balances the moment about the front one, to the nearest gram.
pub proof fn rear_axle_obeys_the_lever_rule(chassis: Chassis, loads: [Load]) {
  spec moment = loads.sum(load => load.weight.expected * load.position.back)
  claim -chassis.wheelbase
    <= 2 * (chassis.expected(:rear, loads) * chassis.wheelbase - moment)
    <= chassis.wheelbase
}

// The sides balance the moment about the center line, each to the nearest gram.
pub proof fn sides_obey_the_lever_rule(chassis: Chassis, loads: [Load]) {
  spec moment = loads.sum(load => load.weight.expected * load.position.right)
  spec difference = chassis.expected(:right, loads) - chassis.expected(:left, loads)
  claim -chassis.track <= difference * chassis.track - 2 * moment <= chassis.track
  claim chassis.expected(:right_minus_left, loads) == difference
  claim chassis.expected(:left_minus_right, loads) == -difference
}

pub proof fn overhang_lightens_the_front(
  chassis: Chassis,
  before: [Load],
  at: Size,
  extra: Load,
  after: [Load],
) {
  spec overhang = extra.position.back - chassis.wheelbase

  require at <= before.size, after == before[..at] + [extra] + before[at..], overhang > 0

  // The exact load always falls. In whole grams it never rises, and shows any fall of a gram.
  claim if extra.weight.expected > 0 {
    chassis.expected_moment(:front, after) < chassis.expected_moment(:front, before)
  }

  claim chassis.expected(:front, after) <= chassis.expected(:front, before)
  claim if extra.weight.expected * overhang >= chassis.wheelbase {
    chassis.expected(:front, after) < chassis.expected(:front, before)
  }

  // The same goes for both worst cases, which the limits are judged on.
  claim every extreme: Extreme {
    chassis.worst(:front, extreme, after) <= chassis.worst(:front, extreme, before)
  }

  claim if extra.weight.low * overhang >= chassis.wheelbase {
    every extreme: Extreme {
      chassis.worst(:front, extreme, after) < chassis.worst(:front, extreme, before)
    }
  }

  if extra.weight.low * overhang >= chassis.wheelbase {
    a_gram_off_the_front_shows(chassis, :lowest, before, at, extra, after)
    a_gram_off_the_front_shows(chassis, :highest, before, at, extra, after)
  }
}

// Adds up `grams` for the loads in each of `count` places. It takes one pass, however many there
// are.
pub fn sum_by_place(count: Size, loads: [Load], grams: fn(Load) -> Grams) -> List<i128> {
  require every load in loads {
    if load.place is some(place) { place < count }
  }

  claim result.size == count
  claim every place in 0..count {
    result[place] == loads.sum(load => if load.place == place { grams(load) } else { 0 })
  }

  var sums = List.filled(count, i128(0))
  for load in loads {
    if load.place is some(place) { sums[place] += grams(load) }
  }

  sums
}

pub data BalancePoint { back_mm: i128, right_mm: i128 }

// Returns the center of the expected weights, or none if they add up to nothing.
pub fn balance_point(loads: [Load]) -> BalancePoint? {
  spec grams = loads.sum(load => load.weight.expected)
  claim (result is none) == (grams == 0)

  // The whole weight at this point has the loads' moments, to the nearest millimeter.
  claim if result is some(point) {
    -500 * grams
        <= point.back_mm * 1000 * grams
          - loads.sum(load => load.weight.expected * load.position.back)
        <= 500 * grams
      and -500 * grams
        <= point.right_mm * 1000 * grams
          - loads.sum(load => load.weight.expected * load.position.right)
        <= 500 * grams
  }

  total = loads.sum(load => i128(load.weight.expected))
  if total == 0 { return none }

  back = loads.sum(load => i128(load.weight.expected) * load.position.back)
  right = loads.sum(load => i128(load.weight.expected) * load.position.right)
  BalancePoint {
    back_mm: back.div_round(total * micrometers_per_mm, :half_up) else never,
    right_mm: right.div_round(total * micrometers_per_mm, :half_up) else never,
  }
}

// Says whether `actual` gives each load a weight in grams that's within its estimate.
pub spec fn is_possible(actual: [Int], loads: [Load]) -> Bool {
  actual.size == loads.size
    and every i in 0..loads.size { loads[i].weight.low <= actual[i] <= loads[i].weight.high }
}

// A gauge's exact reading, times its divisor, if the loads really weigh `actual`.
pub spec fn Chassis.actual_moment(self, gauge: Gauge, actual: [Int], loads: [Load]) -> Int {
  range_list(0, min(actual.size, loads.size)).sum(i => actual[i] * @lever(gauge, loads[i].position))
}

pub type Extreme = lowest | highest

// The heavy end isn't always the worse one. The front axle carries most when what's behind the
// rear axle is at its lightest.
fn Chassis.worst_end(self, gauge: Gauge, extreme: Extreme, load: Load) -> Grams {
  adds_to_gauge = @lever(gauge, load.position) >= 0
  if adds_to_gauge == (extreme is :highest) { load.weight.high } else { load.weight.low }
}

// The weights that take a gauge to an extreme.
pub spec fn Chassis.worst_weights(self, gauge: Gauge, extreme: Extreme, loads: [Load]) -> [Int] {
  claim is_possible(result, loads)

  loads.map(load => Int(@worst_end(gauge, extreme, load)))
}

fn Chassis.extreme_moment(self, gauge: Gauge, extreme: Extreme, loads: [Load]) -> i128 {
  claim result == @actual_moment(gauge, @worst_weights(gauge, extreme, loads), loads)
  claim has_headroom(result)

  proof sum_bounds(
    loads,
    load => @worst_end(gauge, extreme, load) * @lever(gauge, load.position),
    -(1 << 72),
    1 << 72,
  )
  loads.sum(load => i128(@worst_end(gauge, extreme, load)) * @lever(gauge, load.position))
}

// Says whether a gauge's exact reading goes beyond `grams`, in the direction of `extreme`.
pub spec fn Chassis.goes_beyond(
  self,
  gauge: Gauge,
  extreme: Extreme,
  grams: Int,
  actual: [Int],
  loads: [Load],
) -> Bool {
  match extreme {
    :lowest => @actual_moment(gauge, actual, loads) < grams * @divisor(gauge)
    :highest => @actual_moment(gauge, actual, loads) > grams * @divisor(gauge)
  }
}

// Returns the lowest or highest reading that the estimates allow, rounded outward to whole grams.
pub fn Chassis.worst(self, gauge: Gauge, extreme: Extreme, loads: [Load]) -> i128 {
  claim has_headroom(result)

  // It's beyond a whole number of grams just when the exact reading at the worst weights is.
  claim every grams: Int {
    @goes_beyond(gauge, extreme, grams, @worst_weights(gauge, extreme, loads), loads)
      == if extreme is :highest { result > grams } else { result < grams }
  }

  rounding: Round = if extreme is :highest { :ceiling } else { :floor }
  @extreme_moment(gauge, extreme, loads).div_round(@divisor(gauge), rounding) else never
}

// Returns how far a gauge's exact worst reading is from going beyond `grams`, times its divisor.
pub fn Chassis.slack(self, gauge: Gauge, extreme: Extreme, grams: Grams, loads: [Load]) -> i128 {
  to_bound = i128(grams) * @divisor(gauge) - @extreme_moment(gauge, extreme, loads)
  if extreme is :highest { to_bound } else { -to_bound }
}

// Returns how much of that slack a gram at `position` uses up.
pub fn Chassis.slack_per_gram(self, gauge: Gauge, extreme: Extreme, position: Position) -> Int {
  if extreme is :highest { @lever(gauge, position) } else { -@lever(gauge, position) }
}

// No weights within the estimates take a gauge further than the worst weights do.
pub proof fn nothing_is_worse(chassis: Chassis, gauge: Gauge, actual: [Int], loads: [Load]) {
  require is_possible(actual, loads)

  claim chassis.actual_moment(gauge, chassis.worst_weights(gauge, :lowest, loads), loads)
    <= chassis.actual_moment(gauge, actual, loads)
    <= chassis.actual_moment(gauge, chassis.worst_weights(gauge, :highest, loads), loads)
}

// Says whether this weighs exactly `grams`, and is on the center line at `back`, in no place.
pub spec fn Load.is_centered(self, grams: Int, back: Int) -> Bool {
  @weight.low == grams
    and @weight.high == grams
    and @position.back == back
    and @position.right == 0
    and @place is none
}

pub spec fn Load.is_at(self, place: Int, position: Position) -> Bool {
  @place == place and @position == position
}

// Says whether this is `before`, or else `before` with the same amount off both ends of its
// estimate. Only a load that's in `place` and at `position` may lose any.
pub spec fn Load.is_lightened(self, before: Load, place: Int, position: Position) -> Bool {
  cut = before.weight.low - @weight.low
  @place == before.place
    and @position == before.position
    and @weight.high == before.weight.high - cut
    and (cut == 0 or (cut > 0 and @is_at(place, position)))
}

pub spec fn are_lightened(after: [Load], before: [Load], place: Int, position: Position) -> Bool {
  after.size == before.size
    and every i in 0..after.size { after[i].is_lightened(before[i], place, position) }
}

pub spec fn grams_removed(before: [Load], after: [Load]) -> Int {
  before.sum(load => load.weight.low) - after.sum(load => load.weight.low)
}
