// Seats that are left out by `qty 0`, and the passengers who name them.
import server/scenarios { CommandResult }
import ../main { refused, run_file }
import ./small_vans { SmallVan, van_2000_kg }

// This one has room for 150 kg in all.
const nearly_full_van = SmallVan { ..van_2000_kg, max_total: "2150 kg" }

fn family_trip(bench_quantity: Str) -> Text {
  nearly_full_van.file("""
    seat "Driver" back 900 mm left 400 mm
    assembly "Bench" back 2100 mm right 400 mm {bench_quantity} \{
      part "Belted frame" 60 kg
      seat "Bench"
    }
    trip "Family" \{
      passenger "Ann" 70 kg in "Driver"
      passenger "Cleo" 40 kg in "Bench"
    }
    """)
}

test "taking out a bench doesn't pass a trip that still needs it" with scenarios {
  stdout = """
    Small van: 0 of 1 trip within limits

    == Family: OUTSIDE LIMITS ==

    Loads (kg)   Expected  Worst case      Limit   Margin
    Front axle  1,279.000   1,279.000  1,500.000  221.000
    Rear axle     891.000     891.000  1,400.000  509.000
    Total       2,170.000   2,170.000  2,150.000  -20.000  OVER

    Remaining payload  none, until this trip is within limits
    Balance point      1,232 mm behind the front axle, 6 mm right of the center line
    Side to side       1,077.500 kg left, 1,092.500 kg right, at worst 15.000 kg apart

    Heaviest (kg)   Weight   Front    Rear    Left   Right
    Passengers     110.000  61.000  49.000  62.500  47.500
    Bench           60.000  18.000  42.000  15.000  45.000

    """
  expect run_file(family_trip("")) == CommandResult { exit_code: 1, stdout }
  expect run_file(family_trip(each("qty 0", "qty 00")))
    == refused("plan.van:17: the seat \"Bench\" is left out by `qty 0`")
}

test "a left-out seat is refused on any trip, whatever its passenger weighs" with scenarios {
  weight = each("0 kg", "9999999999 kg")
  lines = """
    seat "Driver" back 900 mm left 400 mm
    seat "Jump seat" back 2000 mm qty 0
    trip "Alone" \{
      passenger "Ann" 70 kg in "Driver"
    }
    trip "With the baby" \{
      passenger "Ann" 70 kg in "Driver"
      passenger "Dot" {weight} in "Jump seat"
    }
    """
  expect run_file(nearly_full_van.file(lines))
    == refused("plan.van:17: the seat \"Jump seat\" is left out by `qty 0`")
}

test "a seat is left out by any assembly that it's in, even below the trip" with scenarios {
  lines = """
    seat "Driver" back 900 mm left 400 mm
    trip "Family" \{
      passenger "Cleo" 40 kg in "Rear seat"
    }
    assembly "Dinette" back 2400 mm qty 0 \{
      assembly "Chair" qty 2 \{
        part "Frame" 20 kg
        seat "Rear seat" qty 1
      }
    }
    """
  expect run_file(nearly_full_van.file(lines))
    == refused("plan.van:12: the seat \"Rear seat\" is left out by `qty 0`")
}

test "a left-out seat that nobody is in is fine, and a left-out tank is empty" with scenarios {
  lines = """
    seat "Driver" back 900 mm left 400 mm
    material "Water" 1 kg/l
    assembly "Old bench" back 2100 mm qty 0 \{
      part "Belted frame" 60 kg
      seat "Old bench"
      tank "Under the bench" 50 l of "Water"
    }
    seat "Stool" back 1500 mm qty 2
    trip "Day out" \{
      passenger "Ann" 70 kg in "Driver"
      passenger "Cleo" 40 kg in "Stool"
      fill "Under the bench" 100%
    }
    """
  stdout = """
    Small van: 1 of 1 trip within limits

    == Day out: within limits ==

    Loads (kg)   Expected  Worst case      Limit   Margin
    Front axle  1,269.000   1,269.000  1,500.000  231.000
    Rear axle     841.000     841.000  1,400.000  559.000
    Total       2,110.000   2,110.000  2,150.000   40.000

    Remaining payload  40.000 kg in the worst case
    Balance point      1,196 mm behind the front axle, 13 mm left of the center line
    Side to side       1,072.500 kg left, 1,037.500 kg right, at worst 35.000 kg apart

    Heaviest (kg)   Weight   Front    Rear    Left   Right
    Passengers     110.000  69.000  41.000  72.500  37.500

    """
  expect run_file(nearly_full_van.file(lines)) == CommandResult { exit_code: 0, stdout }
}
