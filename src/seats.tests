// Seats are read with the fittings and passengers with the trips, so these tests span both.
import ./sample_files { loads_of, refusal }
import ./samples { estimated, exact }

test "a passenger counts once, at the seat" {
  lines = [
    `assembly "Rear seats" back 2 m qty 2 {`,
    `  seat "Row" right 300 mm`,
    `}`,
    `trip "Two" {`,
    `  passenger "Ann" 70 kg +- 5 kg in "Row"`,
    `  passenger "Bo" 30 kg in "Row"`,
    `}`,
    `trip "Parked" {`,
    `}`,
  ]
  expect loads_of(lines, trip: 0)
    == [estimated(65_000, 75_000, 2000, 300), exact(30_000, 2000, 300)]
  expect loads_of(lines, trip: 1).is_empty()
}

test "a seat is a fitting, with a position and a name of its own" {
  seat = `seat "Cab" back 1 m`
  expect refusal([seat, seat]) == `2: there's already a seat named "Cab"`
  expect refusal([`seat "Cab"`]).starts_with("1: this has no position")
  expect refusal([`trip "A" {`, seat, `}`]).starts_with("2: `seat` can't be used here")
  expect refusal([`trip "A" {`, `passenger "Ann" 70 kg in "Cab"`, `}`])
    == `2: there's no seat named "Cab"`
}

test "a passenger can only be listed directly in a trip" {
  seat = `seat "Cab" back 1 m`
  passenger = `passenger "Ann" 70 kg in "Cab"`
  refused = "`passenger` can't be used here"
  expect refusal([seat, passenger]).starts_with("2: {refused}")
  expect refusal([seat, `assembly "B" {`, passenger, `}`]).starts_with("3: {refused}")
  expect refusal([seat, `trip "A" {`, `assembly "B" {`, passenger, `}`, `}`])
    .starts_with("4: {refused}")
}

test "a left-out seat keeps its name" {
  expect refusal([`seat "Cab" back 1 m qty 0`, `seat "Cab" back 1 m`])
    == `2: there's already a seat named "Cab"`
}
