import ./samples { estimated, exact, in_place, loaded, ratings, roomy, strong }

fn Loading.broken(self) -> List<Limit> { Limit.all.filter(limit => @may_break(limit)) }

test "a load may reach a limit, but not pass it" {
  expect loaded([exact(600, 0)]).is_within_limits()
  expect loaded([exact(601, 0)]).broken() == [:max_front]
  expect loaded([exact(1401, 4000)]).broken() == [:max_rear]
  expect loaded([exact(1501, 3000)]).broken() == [:max_total]
}

test "a quarter of a gram too much is too much" {
  expect loaded([exact(600, 0), exact(1, 3000)]).compare(:max_front)
    == Comparison { expected: 1800, worst: 1801, bound: 1800, margin: -1 }
}

test "the heavy end of an estimate can break a limit" {
  expect loaded([estimated(1000, 1402, 4000)]).broken() == [:max_rear]
}

test "the light end of an estimate behind the rear axle can overload the front" {
  expect loaded([exact(700, 0), exact(400, 5000)]).is_within_limits()
  expect loaded([exact(700, 0), estimated(300, 500, 5000)]).broken() == [:max_front]
}

test "a heavy overhang can leave too little on the front" {
  steerable = Ratings { ..ratings, min_front: 1100 }
  expect loaded([exact(400, 5000)], rated: steerable).is_within_limits()
  expect loaded([estimated(300, 401, 5000)], rated: steerable).broken() == [:min_front]
}

test "either side can be too much heavier than the other" {
  level = Ratings { ..ratings, max_side_difference: 100 }
  expect loaded([exact(100, 2000, -1000)], rated: level).is_within_limits()
  expect loaded([exact(101, 2000, -1000)], rated: level).broken() == [:max_left_excess]
  expect loaded([exact(101, 2000, 1000)], rated: level).broken() == [:max_right_excess]
  expect loaded([exact(101, 2000, 1000)]).is_within_limits()
}

test "wheels off the ground are never within limits" {
  expect loaded([exact(1201, 8000)], rated: strong).broken() == [:min_front]
  expect loaded([exact(801, -4000)], rated: strong).broken() == [:min_rear]
  expect loaded([exact(1001, 0, 3000)], rated: strong).broken() == [:min_left]
  expect loaded([exact(1001, 0, -3000)], rated: strong).broken() == [:min_right]
}

test "the remaining payload allows for estimates, and for the axles" {
  cargo = [estimated(100, 300, 2000)]
  expect loaded(cargo).remaining_payload() == 1200
  expect loaded(cargo, rated: roomy).remaining_payload() == 1700
  expect loaded([exact(1500, 3000)]).remaining_payload() == 0
  expect loaded([exact(601, 0)]).remaining_payload() is none
}

test "rounding both axles' margins down can leave room for one more gram" {
  cargo: List<Load> = [exact(599, 0), exact(1399, 4000), exact(1, 2000)]
  expect loaded(cargo, rated: roomy).remaining_payload() == 0
  expect loaded(cargo + [exact(1, 2000)], rated: roomy).is_within_limits()
}

fn with_roof(cargo: [Load]) -> Loading {
  places: List<Place> = [
    Place { name: "Aisle", position: Position {} },
    Place { name: "Roof", position: Position { back: 2_000_000 }, rating: 100 },
  ]
  loaded(cargo, places)
}

test "a rating counts the heavy end of all that's in its place, and nothing else" {
  cargo: List<Load> = [
    in_place(1, estimated(40, 60, 2000)),
    in_place(1, exact(40, 1000)),
    in_place(0, exact(200, 2000)),
    exact(200, 2000),
  ]
  expect with_roof(cargo).compare_places()
    == [none, Comparison { expected: 90, worst: 100, bound: 100, margin: 0 }]
  expect with_roof(cargo).is_within_limits()
  expect not with_roof(cargo + [in_place(1, estimated(0, 1, 2000))]).is_within_limits()
}

test "a rating doesn't reduce the remaining payload, but a broken one leaves none" {
  expect with_roof([in_place(1, exact(100, 2000))]).remaining_payload() == 1400
  expect with_roof([in_place(1, exact(101, 2000))]).remaining_payload() is none
}
