// How numbers are written, and how files are joined.
import server/scenarios { CommandResult }
import ../main { refused, run_file }
import ./small_vans { SmallVan, van_1900_kg, van_2000_kg }

fn screws(quantity: Str) -> Text {
  van_2000_kg.file("""
    seat "Driver" back 900 mm left 400 mm
    part "Screw" 1 g back 1 m qty {quantity}
    trip "Empty" \{
    }
    """)
}

test "a huge quantity is refused as too large, unless it's a fraction" with scenarios {
  expect run_file(screws("99999999999999999999"))
    == refused("plan.van:11: this quantity is too large")
  expect run_file(screws("99999999999999999999.5"))
    == refused("plan.van:11: `qty` needs a whole number")
}

test "a dot between thousands doesn't lighten an empty axle" with scenarios {
  van = SmallVan { ..van_1900_kg, empty_front: "1.150 kg" }
  lines = """
    material "Water" 1 kg/l
    trip "T" \{
      part "Load" 500 kg back 0 m
    }
    """
  expect run_file(van.file(lines)) == refused(
    "plan.van:4: `1.150` may have a dot between thousands: leave out the dot, or add a 0 if it's a decimal point"
  )
}

test "a dot between thousands doesn't shrink a sheet" with scenarios {
  lines = """
    material "Water" 1 kg/l
    material "Ply" 8.2 kg/m2
    sheet "Wall" 2440 mm x 1.220 mm of "Ply" qty 7 back 3 m
    trip "T" \{
    }
    """
  expect run_file(van_1900_kg.file(lines)) == refused(
    "plan.van:12: `1.220` may have a dot between thousands: leave out the dot, or add a 0 if it's a decimal point"
  )
}

test "joined files are read past their byte order marks, and plain decimals stay so"
    with scenarios {
  van = SmallVan { ..van_1900_kg, wheelbase: "3.000 m", empty_rear: "888.104 kg" }
  lines = """
    material "Water" 1 kg/l
    \u{feff}part "Pump 1.150 g" 1.150 kg back 3.000 m # Not 3.000 mm.
    part "Winch" 30 kg back 4.2000 mm left 0.125 mm
    \u{feff}# The trips.
    trip "T" \{
    }
    """
  stdout = """
    Small van: 1 of 1 trip within limits

    == T: within limits ==

    Loads (kg)   Expected  Worst case      Limit   Margin
    Front axle  1,179.958   1,179.958  1,550.000  370.042
    Rear axle     889.296     889.296  1,450.000  560.704
    Total       2,069.254   2,069.254  2,800.000  730.746

    Remaining payload  730.746 kg in the worst case
    Balance point      1,289 mm behind the front axle, on the center line
    Side to side       1,034.629 kg left, 1,034.625 kg right, at worst 0.005 kg apart

    Heaviest (kg)  Weight   Front   Rear    Left   Right
    Winch          30.000  29.958  0.042  15.002  14.998
    Pump 1.150 g    1.150   0.000  1.150   0.575   0.575

    """
  expect run_file("\u{feff}" + van.file(lines)) == CommandResult { exit_code: 0, stdout }
}

test "a byte order mark inside a comment is part of that comment" with scenarios {
  lines = """
    part "Bed" 60 kg back 3 m
    # The end of one file.\u{feff}part "Safe" 100 kg back 3 m
    trip "Joined" \{
    }
    """
  stdout = """
    Small van: 1 of 1 trip within limits

    == Joined: within limits ==

    Loads (kg)   Expected  Worst case      Limit   Margin
    Front axle  1,150.000   1,150.000  1,550.000  400.000
    Rear axle     810.000     810.000  1,450.000  640.000
    Total       1,960.000   1,960.000  2,800.000  840.000

    Remaining payload  840.000 kg in the worst case
    Balance point      1,240 mm behind the front axle, on the center line
    Side to side       980.000 kg left, 980.000 kg right, at worst 0.000 kg apart

    Heaviest (kg)  Weight  Front    Rear    Left   Right
    Bed            60.000  0.000  60.000  30.000  30.000

    """
  expect run_file(van_1900_kg.file(lines)) == CommandResult { exit_code: 0, stdout }
}
