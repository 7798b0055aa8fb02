// How the worst readings change as weight is added or removed. The proofs about payload, overhang
// and storage places use these.
part of statics

// Weight on the middle of an axle bears on that axle alone, and on both sides equally.
pub proof fn weight_on_the_axles(
  chassis: Chassis,
  gauge: Gauge,
  extreme: Extreme,
  before: [Load],
  front: Load,
  rear: Load,
  after: [Load],
) {
  require after == before + [front, rear]
  require front.is_centered(front.weight.high, 0)
  require rear.is_centered(rear.weight.high, chassis.wheelbase)

  spec gain = chassis.worst(gauge, extreme, after) - chassis.worst(gauge, extreme, before)
  claim match gauge {
    :total => gain == front.weight.high + rear.weight.high
    :front => gain == front.weight.high
    :rear => gain == rear.weight.high
    :left | :right => gain >= 0
    :left_minus_right | :right_minus_left => gain == 0
  }

  extreme_moments_add_up(chassis, gauge, extreme, before, [front, rear], after)
  spec added = chassis.extreme_moment(gauge, extreme, [front, rear])
  prove added
    == front.weight.high * chassis.lever(gauge, front.position)
      + rear.weight.high * chassis.lever(gauge, rear.position)

  // The total and each axle gain whole grams, which rounding can't change.
  match gauge {
    :total => whole_grams_survive_rounding(
      chassis,
      gauge,
      extreme,
      before,
      after,
      front.weight.high + rear.weight.high,
    )
    :front =>
      whole_grams_survive_rounding(chassis, gauge, extreme, before, after, front.weight.high)
    :rear => whole_grams_survive_rounding(chassis, gauge, extreme, before, after, rear.weight.high)
    else => whole_grams_survive_rounding(chassis, gauge, extreme, before, after, 0)
  }
}

// Wherever weight is added, the axles have to carry it between them.
pub proof fn weight_anywhere(chassis: Chassis, before: [Load], extra: [Load], after: [Load]) {
  require after == before + extra

  spec grams = extra.sum(load => load.weight.high)
  claim chassis.worst(:total, :highest, after) == chassis.worst(:total, :highest, before) + grams

  spec on_axles_before =
    chassis.worst(:front, :highest, before) + chassis.worst(:rear, :highest, before)
  spec on_axles_after =
    chassis.worst(:front, :highest, after) + chassis.worst(:rear, :highest, after)
  claim on_axles_after >= on_axles_before + grams - 1

  extreme_moments_add_up(chassis, :total, :highest, before, extra, after)
  extreme_moments_add_up(chassis, :front, :highest, before, extra, after)
  extreme_moments_add_up(chassis, :rear, :highest, before, extra, after)
  prove chassis.extreme_moment(:total, :highest, extra) == grams
  the_axles_carry_it_all(chassis, extra)
  rounds_up_by_less_than_a_gram(chassis, :front, before)
  rounds_up_by_less_than_a_gram(chassis, :rear, before)
  rounds_up_by_less_than_a_gram(chassis, :front, after)
  rounds_up_by_less_than_a_gram(chassis, :rear, after)
  prove on_axles_after * chassis.wheelbase > (on_axles_before + grams - 2) * chassis.wheelbase
}

pub proof fn adding_uses_slack(
  chassis: Chassis,
  gauge: Gauge,
  extreme: Extreme,
  before: [Load],
  extra: Load,
  after: [Load],
) {
  require after == before + [extra], extra.weight.low == extra.weight.high

  spec used = extra.weight.high * chassis.slack_per_gram(gauge, extreme, extra.position)
  claim every bound: Grams {
    chassis.slack(gauge, extreme, bound, after)
      == chassis.slack(gauge, extreme, bound, before) - used
  }

  extreme_moments_add_up(chassis, gauge, extreme, before, [extra], after)
}

pub proof fn removing_frees_slack(
  chassis: Chassis,
  gauge: Gauge,
  extreme: Extreme,
  before: [Load],
  place: Int,
  position: Position,
  after: [Load],
) {
  require are_lightened(after, before, place, position)

  claim chassis.extreme_moment(gauge, extreme, after)
    == chassis.extreme_moment(gauge, extreme, before)
      - grams_removed(before, after) * chassis.lever(gauge, position)

  if not before.is_empty() {
    spec last = before.size - 1
    spec cut = before[last].weight.low - after[last].weight.low
    removing_frees_slack(chassis, gauge, extreme, before[..last], place, position, after[..last])
    extreme_moments_add_up(chassis, gauge, extreme, before[..last], [before[last]], before)
    extreme_moments_add_up(chassis, gauge, extreme, after[..last], [after[last]], after)
    prove after[last].is_lightened(before[last], place, position)
    prove chassis.extreme_moment(gauge, extreme, [after[last]])
      == chassis.extreme_moment(gauge, extreme, [before[last]])
        - cut * chassis.lever(gauge, position)
    prove grams_removed(before, after) == grams_removed(before[..last], after[..last]) + cut
  }
}

proof fn a_gram_off_the_front_shows(
  chassis: Chassis,
  extreme: Extreme,
  before: [Load],
  at: Size,
  extra: Load,
  after: [Load],
) {
  require at <= before.size, after == before[..at] + [extra] + before[at..]
  require extra.weight.low * (extra.position.back - chassis.wheelbase) >= chassis.wheelbase

  claim chassis.worst(:front, extreme, after) < chassis.worst(:front, extreme, before)

  spec added = chassis.worst_end(:front, extreme, extra) * chassis.lever(:front, extra.position)
  prove added <= -chassis.wheelbase
}

proof fn rounds_up_by_less_than_a_gram(chassis: Chassis, gauge: Gauge, loads: [Load]) {
  spec grams = chassis.worst(gauge, :highest, loads)
  claim (grams - 1) * chassis.divisor(gauge)
    < chassis.extreme_moment(gauge, :highest, loads)
    <= grams * chassis.divisor(gauge)
}

proof fn the_axles_carry_it_all(chassis: Chassis, loads: [Load]) {
  claim chassis.extreme_moment(:front, :highest, loads)
      + chassis.extreme_moment(:rear, :highest, loads)
    >= loads.sum(load => load.weight.high) * chassis.wheelbase

  if loads.last() is some(load) {
    spec rest = loads[..loads.size - 1]
    the_axles_carry_it_all(chassis, rest)
    extreme_moments_add_up(chassis, :front, :highest, rest, [load], loads)
    extreme_moments_add_up(chassis, :rear, :highest, rest, [load], loads)
    prove chassis.extreme_moment(:front, :highest, [load])
      >= load.weight.high * (chassis.wheelbase - load.position.back)
    prove chassis.extreme_moment(:rear, :highest, [load]) >= load.weight.high * load.position.back
    prove loads.sum(each => each.weight.high)
      == rest.sum(each => each.weight.high) + load.weight.high
  }
}

proof fn extreme_moments_add_up(
  chassis: Chassis,
  gauge: Gauge,
  extreme: Extreme,
  before: [Load],
  extra: [Load],
  after: [Load],
) {
  require after == before + extra

  claim chassis.extreme_moment(gauge, extreme, after)
    == chassis.extreme_moment(gauge, extreme, before)
      + chassis.extreme_moment(gauge, extreme, extra)
}

proof fn whole_grams_survive_rounding(
  chassis: Chassis,
  gauge: Gauge,
  extreme: Extreme,
  before: [Load],
  after: [Load],
  grams: Int,
) {
  spec exact =
    chassis.extreme_moment(gauge, extreme, after) - chassis.extreme_moment(gauge, extreme, before)
  spec rounded = chassis.worst(gauge, extreme, after) - chassis.worst(gauge, extreme, before)
  claim if exact >= grams * chassis.divisor(gauge) { rounded >= grams }
  claim if exact <= grams * chassis.divisor(gauge) { rounded <= grams }
}
