import ./samples { chassis, estimated, exact }

fn axles(loads: [Load]) -> (i128, i128) {
  (chassis.expected(:front, loads), chassis.expected(:rear, loads))
}

test "a load is shared between the axles by its position" {
  expect axles([]) == (0, 0)
  expect axles([exact(1000, 0)]) == (1000, 0)
  expect axles([exact(1000, 1000)]) == (750, 250)
  expect axles([exact(1000, 4000)]) == (0, 1000)
}

test "a load beyond one axle lifts the other" {
  expect axles([exact(1000, 5000)]) == (-250, 1250)
  expect axles([exact(1000, -400)]) == (1100, -100)
}

test "half a gram on each axle isn't rounded up twice" { expect axles([exact(1, 2000)]) == (1, 0) }

test "fractions of a gram are added up before they're rounded" {
  expect axles(List.filled(1000, exact(1, 1000))) == (750, 250)
}

test "a load is shared between the sides by its position" {
  loads = [exact(1000, 0, right_mm: 500)]
  expect chassis.expected(:left, loads) == 250
  expect chassis.expected(:right, loads) == 750
  expect chassis.expected(:right_minus_left, loads) == 500
}

test "the heaviest loads on the longest levers don't overflow" {
  tiny = Chassis { wheelbase: 1, track: 1 }
  loads = List.filled(1000, exact(max_grams, 1_000_000))
  expect tiny.expected(:rear, loads) == i128(max_grams) * max_micrometers * 1000
}

fn range(gauge: Gauge, loads: [Load]) -> (i128, i128) {
  (chassis.worst(gauge, :lowest, loads), chassis.worst(gauge, :highest, loads))
}

test "each gauge has its own worst end of each estimate" {
  loads = [estimated(1000, 2000, 2000, right_mm: 500), estimated(400, 800, 5000, right_mm: -1000)]
  expect range(:total, loads) == (1400, 2800)
  expect range(:front, loads) == (500 - 200, 1000 - 100)
  expect range(:rear, loads) == (500 + 500, 1000 + 1000)
  expect range(:right_minus_left, loads) == (500 - 800, 1000 - 400)
}

test "a worst case is rounded outward" {
  expect range(:front, [exact(1, 1000)]) == (0, 1)
  expect range(:front, [exact(1, 5000)]) == (-1, 0)
}

test "the expected load lies between the worst cases" (van: Chassis, loads: List<Load>) {
  for gauge in [Gauge.total, :front, :rear, :left, :right] {
    expect van.worst(gauge, :lowest, loads) <= van.expected(gauge, loads)
    expect van.expected(gauge, loads) <= van.worst(gauge, :highest, loads)
  }
}

test "the rounded sides can differ by a gram more than their worst case, but no more" (
  van: Chassis,
  loads: List<Load>,
) {
  expect chassis.expected(:left_minus_right, [exact(1, 0)]) == 1
  expect range(:left_minus_right, [exact(1, 0)]) == (0, 0)
  for gauge in [Gauge.left_minus_right, :right_minus_left] {
    expect van.expected(gauge, loads) <= van.worst(gauge, :highest, loads) + 1
  }
}

test "a van and its mirror image balance equally far from the center line" {
  side = each(-1, 1)
  expect balance_point([exact(5, 0), exact(5, 0, 361 * side)])?.right_mm == 181 * side
}
