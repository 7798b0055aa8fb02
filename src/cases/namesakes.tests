// A seat, a tank or a place that has the name of a fitting that stays behind.
import server/scenarios { CommandResult }
import ../main { refused, run_file }
import ./small_vans { van_1900_kg }

test "a bench can't stay behind while its seat carries a passenger" with scenarios {
  lines = """
    material "Water" 1 kg/l
    part "Load" 750 kg back 2 m
    part "Bench" 100 kg back 2 m
    seat "Bench" back 2 m
    trip "T" \{
      without "Bench"
      passenger "Cleo" 70 kg in "Bench"
    }
    """
  expect run_file(van_1900_kg.file(lines)) == refused(
    `plan.van:15: "Bench" stays behind, but the seat "Bench" doesn't: put them in one assembly`
  )
}

test "a can can't stay behind while its tank's water is counted" with scenarios {
  lines = """
    material "Water" 1 kg/l
    part "Load" 430 kg back 0 m
    part "Can" 2 kg back 4200 mm
    tank "Can" 100 l of "Water" back 4200 mm
    trip "T" \{
      fill "Can" 100%
      without "Can"
    }
    """
  expect run_file(van_1900_kg.file(lines)) == refused(
    `plan.van:16: "Can" stays behind, but the tank "Can" doesn't: put them in one assembly`
  )
}

test "a rack can't stay behind while its place is on board, even empty" with scenarios {
  lines = """
    material "Water" 1 kg/l
    trip "T" \{
      without "Rack"
    }
    part "Rack" 20 kg back 4200 mm
    assembly "Rear doors" back 4200 mm \{
      place "Rack" max 60 kg
    }
    """
  expect run_file(van_1900_kg.file(lines)) == refused(
    `plan.van:12: "Rack" stays behind, but the place "Rack" doesn't: put them in one assembly`
  )
}

test "a namesake that stays behind too, or is left out, is no mistake" with scenarios {
  lines = """
    material "Water" 1 kg/l
    assembly "Bench" back 2 m \{
      part "Frame" 100 kg
      seat "Bench"
    }
    part "Can" 2 kg back 4200 mm
    assembly "Carrier" back 4200 mm \{
      part "Frame" 8 kg
      tank "Can" 20 l of "Water"
    }
    part "Roof" 12 kg back 1500 mm
    assembly "Bars" back 1500 mm qty 0 \{
      place "Roof" max 100 kg
    }
    trip "Summer" \{
      fill "Can" 100%
      passenger "Cleo" 80 kg in "Bench"
    }
    trip "Winter" \{
      without "Bench"
      without "Can"
      without "Roof"
      without "Carrier"
      fill "Can" 100%
    }
    """
  stdout = """
    Small van: 2 of 2 trips within limits

    == Summer: within limits ==

    Loads (kg)   Expected  Worst case      Limit   Margin
    Front axle  1,204.000   1,204.000  1,550.000  346.000
    Rear axle     918.000     918.000  1,450.000  532.000
    Total       2,122.000   2,122.000  2,800.000  678.000

    Remaining payload  678.000 kg in the worst case
    Balance point      1,298 mm behind the front axle, on the center line
    Side to side       1,061.000 kg left, 1,061.000 kg right, at worst 0.000 kg apart

    Heaviest (kg)   Weight    Front    Rear    Left   Right
    Bench          100.000   33.333  66.667  50.000  50.000
    Passengers      80.000   26.667  53.333  40.000  40.000
    Carrier         28.000  -11.200  39.200  14.000  14.000
    Roof            12.000    6.000   6.000   6.000   6.000
    Can              2.000   -0.800   2.800   1.000   1.000

    == Winter: within limits ==

    Loads (kg)   Expected  Worst case      Limit   Margin
    Front axle  1,150.000   1,150.000  1,550.000  400.000
    Rear axle     750.000     750.000  1,450.000  700.000
    Total       1,900.000   1,900.000  2,800.000  900.000

    Remaining payload  900.000 kg in the worst case
    Balance point      1,184 mm behind the front axle, on the center line
    Side to side       950.000 kg left, 950.000 kg right, at worst 0.000 kg apart
    Stays behind       Bench, Can, Roof, Carrier

    Nothing is added to the empty van.

    """
  expect run_file(van_1900_kg.file(lines)) == CommandResult { exit_code: 0, stdout }
}

test "a bench that takes its seat with it has no room for a passenger" with scenarios {
  lines = """
    material "Water" 1 kg/l
    assembly "Bench" back 2 m \{
      part "Frame" 100 kg
      seat "Bench"
    }
    trip "T" \{
      without "Bench"
      passenger "Cleo" 70 kg in "Bench"
    }
    """
  expect run_file(van_1900_kg.file(lines))
    == refused(`plan.van:17: the seat "Bench" stays behind on this trip`)
}

test "of the namesakes on board, a tank is named before a place" with scenarios {
  lines = """
    material "Water" 1 kg/l
    part "Bench" 40 kg back 2 m
    place "Bench" back 2 m
    tank "Bench" 20 l of "Water" back 2 m
    seat "Bench" back 2 m qty 0
    trip "Winter" \{
      fill "Bench" 0%
      without "Bench"
    }
    """
  expect run_file(van_1900_kg.file(lines)) == refused(
    `plan.van:17: "Bench" stays behind, but the tank "Bench" doesn't: put them in one assembly`
  )
}
