import ./outline { Mistake }
import ./sample_files { loads_of, plan_of, refusal, trip_with }
import ./samples { estimated, exact }

const gas_locker = """
  material "Propane" 0.5 kg/l
  assembly "Locker" back 3 m qty 2 \{
    tank "Gas" 20 l of "Propane" left 100 mm
  }
  """

fn filled(level: Str) -> List<Load> {
  loads_of([`trip "A" {`, "fill \"Gas\" {level}", `}`, gas_locker])
}

test "a trip fills every copy of a tank, by percentage or by volume" {
  expect filled(each("100%", "20 l")) == [exact(20_000, 3000, -100)]
  expect filled(each("12.5%", "2.5 l")) == [exact(2500, 3000, -100)]
  expect filled(each("0%", "0 l")) == [exact(0, 3000, -100)]
  expect filled("0% to 100%") == [estimated(0, 20_000, 3000, -100)]
  expect filled(each("100.01%", "20.001 l", "95% +- 6%")) fails Mistake {
    line: 2,
    message: "that's more than the tank holds",
  }
}

// A file with a bladder behind the rear axle, which holds somewhere from 90 to 110 liters.
fn bladder(level: Str, cargo: Str = "") -> List<Text> {
  [
    trip_with(["fill \"Bladder\" {level}", cargo]),
    `material "Water" 1 kg/l`,
    `tank "Bladder" 100 l +- 10% of "Water" back 5 m`,
  ]
}

test "a percentage of an estimated capacity is an estimate" {
  expect loads_of(bladder("100%")) == [estimated(90_000, 110_000, 5000)]
  expect loads_of(bladder("0%")) == [exact(0, 5000)]
  expect loads_of(bladder("40% to 60%"))[0].weight
    == Weight { low: 36_000, expected: 50_000, high: 66_000 }
}

test "a fill in liters counts as it's written, or as much of it as turns out to fit" {
  expect loads_of(bladder("60 l")) == [exact(60_000, 5000)]
  expect loads_of(bladder("110 l")) == loads_of(bladder("100%"))
  expect loads_of(bladder("95 l"))[0].weight
    == Weight { low: 90_000, expected: 95_000, high: 95_000 }
  expect loads_of(bladder("80 l to 110 l")) == [estimated(80_000, 110_000, 5000)]
  expect plan_of(bladder(each("110.001 l", "80 l to 111 l"))) fails Mistake {
    line: 2,
    message: "that's more than the tank holds",
  }
}

test "either end of an estimated capacity can overload an axle" {
  // At 90 l it takes 22.5 kg off the front, and at 110 l it puts 137.5 kg on the rear.
  expect plan_of(bladder("100%", `part "Winch" 622.5 kg back 0 m`)).is_within_limits()
  expect not plan_of(bladder("100%", `part "Winch" 622.501 kg back 0 m`)).is_within_limits()
  expect plan_of(bladder("100%", `part "Box" 1262.5 kg back 4 m`)).is_within_limits()
  expect not plan_of(bladder("100%", `part "Box" 1262.501 kg back 4 m`)).is_within_limits()
}

test "liters that may not fit in the tank can't be counted on to lighten the front" {
  level = each("90 l", "100 l", "110 l", "95 l to 105 l")
  expect plan_of(bladder(level, `part "Winch" 622.5 kg back 0 m`)).is_within_limits()
  expect not plan_of(bladder(level, `part "Winch" 622.501 kg back 0 m`)).is_within_limits()
}

test "a trip has to fill each tank exactly once" {
  fill = `fill "Gas" 5%`
  expect refusal([`trip "A" {`, `}`, gas_locker]) == "1: this trip has no `fill` for \"Gas\""
  expect refusal([`trip "A" {`, fill, fill, `}`, gas_locker]) == `3: this trip already fills "Gas"`
  expect refusal([`trip "A" {`, fill, `}`]) == `2: there's no tank named "Gas"`
}

test "a tank is a fitting, with a position and a name of its own" {
  tank = `tank "Gas" 5 l of "Propane" back 1 m`
  expect refusal([tank, gas_locker]) == `4: there's already a tank named "Gas"`
  expect refusal([`tank "Spare" 5 l of "Propane"`, gas_locker])
    .starts_with("1: this has no position")
  expect refusal([`trip "A" {`, `assembly "B" {`, tank, `}`, `}`]).starts_with("3: `tank` can't be")
}

test "a left-out tank still needs a fill" {
  expect refusal([`trip "A" {`, `}`, gas_locker.replace("qty 2", "qty 0")])
    == "1: this trip has no `fill` for \"Gas\""
}
