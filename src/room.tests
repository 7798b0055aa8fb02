import ./limits { Place }
import ./samples { estimated, exact, in_place, loaded, roomy, strong }
import ./statics { Grams, Load }

fn place_at(back_mm: Int, right_mm: Int = 0, rating: Grams? = none) -> Place {
  Place { name: "Place", position: exact(0, back_mm, right_mm).position, rating }
}

test "room comes from the exact loads, and not from the rounded margins" {
  // The rear axle has three quarters of a gram left, which is shown as none.
  expect room_left(loaded([exact(1399, 4000), exact(1, 1000)], [place_at(1000)]))
    == [Room { grams: 3, limited_by: :van(:max_rear) }]
}

test "room allows for the worst end of an estimate" {
  expect room_left(loaded([in_place(0, estimated(10, 30, 0))], [place_at(2000, rating: 100)]))
    == [Room { grams: 70, limited_by: :rating }]
  expect room_left(loaded([estimated(400, 800, 5000)], [place_at(0)]))
    == [Room { grams: 700, limited_by: :van(:max_front) }]
}

test "room ends where wheels would leave the ground" {
  places: List<Place> = [place_at(8000), place_at(-4000), place_at(0, 3000), place_at(0, -3000)]
  expect room_left(loaded([], places, strong)) == [
    Room { grams: 1200, limited_by: :van(:min_front) },
    Room { grams: 800, limited_by: :van(:min_rear) },
    Room { grams: 1000, limited_by: :van(:min_left) },
    Room { grams: 1000, limited_by: :van(:min_right) },
  ]
}

test "of the limits that the same gram breaks, the first is named, even if it's broken by less" {
  // The rear axle has room for 933.3 g, and the rating for exactly 933 g.
  expect room_left(loaded([], [place_at(6000, rating: 933)]))
    == [Room { grams: 933, limited_by: :van(:max_rear) }]
}

test "no more comes off than is removable" {
  loading = loaded([in_place(0, estimated(67, 1000, 6000))], [place_at(6000)])
  expect take_off(loading, [67]) == [67]
  expect take_off(loading, [66]) == [none]
}

test "enough off a rear rack for the rear axle can be too much for the front" {
  // The rear needs 66.7 g off the rack, and 67 g puts 33.5 g on the front.
  rack = in_place(0, exact(1000, 6000))
  expect take_off(loaded([rack, exact(1066, 0)], [place_at(6000)], roomy), [1000]) == [67]
  expect take_off(loaded([rack, exact(1067, 0)], [place_at(6000)], roomy), [1000]) == [none]
}

test "taking weight off can meet a minimum" {
  expect take_off(loaded([in_place(0, exact(1300, 8000))], [place_at(8000)], strong), [1300])
    == [100]
}

test "a place on one axle can't help the other" {
  loading = loaded([in_place(0, exact(500, 4000)), exact(601, 0)], [place_at(4000)])
  expect take_off(loading, [500]) == [none]
}

test "a broken rating can only be mended in its own place" {
  places = List.filled(3, place_at(2000, rating: 100))
  cargo: List<Load> = [in_place(0, exact(100, 2000)), in_place(1, exact(105, 2000))]
  expect take_off(loaded(cargo, places), [100, 105, 0]) == [none, 5, none]
  expect take_off(loaded(cargo + [in_place(2, exact(101, 2000))], places), [100, 105, 101])
    == [none, none, none]
}
