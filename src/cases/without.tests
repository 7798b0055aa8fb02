// Fittings that stay behind, and the tanks and places that go with them.
import server/scenarios { CommandResult }
import ../main { refused, run_file }
import ./small_vans { SmallVan, van_1900_kg }

test "a fitting stays behind on one trip, and is on board for the other" with scenarios {
  lines = """
    part "Awning" 30 kg +- 2 kg back 1500 mm right 800 mm
    part "Bed" 60 kg back 3000 mm
    trip "Summer" \{
    }
    trip "Winter" \{
      without "Awning"
    }
    """
  stdout = """
    Small van: 2 of 2 trips within limits

    == Summer: within limits ==

    Loads (kg)   Expected  Worst case      Limit   Margin
    Front axle  1,165.000   1,166.000  1,550.000  384.000
    Rear axle     825.000     826.000  1,450.000  624.000
    Total       1,990.000   1,992.000  2,800.000  808.000

    Remaining payload  808.000 kg in the worst case
    Balance point      1,244 mm behind the front axle, 12 mm right of the center line
    Side to side       980.000 kg left, 1,010.000 kg right, at worst 32.000 kg apart

    Heaviest (kg)  Weight   Front    Rear    Left   Right
    Bed            60.000   0.000  60.000  30.000  30.000
    Awning         30.000  15.000  15.000   0.000  30.000

    == Winter: within limits ==

    Loads (kg)   Expected  Worst case      Limit   Margin
    Front axle  1,150.000   1,150.000  1,550.000  400.000
    Rear axle     810.000     810.000  1,450.000  640.000
    Total       1,960.000   1,960.000  2,800.000  840.000

    Remaining payload  840.000 kg in the worst case
    Balance point      1,240 mm behind the front axle, on the center line
    Side to side       980.000 kg left, 980.000 kg right, at worst 0.000 kg apart
    Stays behind       Awning

    Heaviest (kg)  Weight  Front    Rear    Left   Right
    Bed            60.000  0.000  60.000  30.000  30.000

    """
  expect run_file(van_1900_kg.file(lines)) == CommandResult { exit_code: 0, stdout }
}

test "every copy stays behind with its tank, and the names are in the trip's order" with scenarios {
  lines = """
    material "Water" 1 kg/l
    trip "Camping" \{
      fill "Can" 100%
      part "Tools" 600 kg back 3000 mm
    }
    trip "Work" \{
      without "Table"
      fill "Can" 100%
      part "Tools" 600 kg back 3000 mm
      without "Kitchen box"
    }
    assembly "Kitchen box" back 3300 mm qty 2 \{
      part "Box" 30 kg
      assembly "Drawer" \{
        tank "Can" 20 l of "Water"
      }
    }
    part "Table" 10 kg back 1500 mm qty 0
    """
  stdout = """
    Small van: 1 of 2 trips within limits

    == Camping: OUTSIDE LIMITS ==

    Loads (kg)   Expected  Worst case      Limit   Margin
    Front axle  1,140.000   1,140.000  1,550.000  410.000
    Rear axle   1,460.000   1,460.000  1,450.000  -10.000  OVER
    Total       2,600.000   2,600.000  2,800.000  200.000

    Remaining payload  none, until this trip is within limits
    Balance point      1,685 mm behind the front axle, on the center line
    Side to side       1,300.000 kg left, 1,300.000 kg right, at worst 0.000 kg apart

    Heaviest (kg)   Weight    Front     Rear     Left    Right
    Tools          600.000    0.000  600.000  300.000  300.000
    Kitchen box    100.000  -10.000  110.000   50.000   50.000

    == Work: within limits ==

    Loads (kg)   Expected  Worst case      Limit   Margin
    Front axle  1,150.000   1,150.000  1,550.000  400.000
    Rear axle   1,350.000   1,350.000  1,450.000  100.000
    Total       2,500.000   2,500.000  2,800.000  300.000

    Remaining payload  300.000 kg in the worst case
    Balance point      1,620 mm behind the front axle, on the center line
    Side to side       1,250.000 kg left, 1,250.000 kg right, at worst 0.000 kg apart
    Stays behind       Table, Kitchen box

    Heaviest (kg)   Weight  Front     Rear     Left    Right
    Tools          600.000  0.000  600.000  300.000  300.000

    """
  expect run_file(van_1900_kg.file(lines)) == CommandResult { exit_code: 1, stdout }
}

test "leaving a fitting behind can take a trip outside limits" with scenarios {
  van = SmallVan { ..van_1900_kg, min_front: "1130 kg" }
  lines = """
    part "Front winch" 40 kg forward 750 mm
    place "Garage" back 4500 mm
    trip "Off road" \{
      part "Gear" 100 kg in "Garage"
    }
    trip "On road" \{
      without "Front winch"
      part "Gear" 100 kg in "Garage"
    }
    """
  stdout = """
    Small van: 1 of 2 trips within limits

    == Off road: within limits ==

    Loads (kg)            Expected  Worst case      Limit   Margin
    Front axle           1,150.000   1,150.000  1,550.000  400.000
    Rear axle              890.000     890.000  1,450.000  560.000
    Total                2,040.000   2,040.000  2,800.000  760.000
    Front axle, minimum  1,150.000   1,150.000  1,130.000   20.000

    Remaining payload  760.000 kg in the worst case
    Balance point      1,309 mm behind the front axle, on the center line
    Side to side       1,020.000 kg left, 1,020.000 kg right, at worst 0.000 kg apart

    Any one place (kg)  Room left  Limited by
    Garage                 40.000  Front axle, minimum

    Heaviest (kg)   Weight    Front     Rear    Left   Right
    Gear           100.000  -50.000  150.000  50.000  50.000
    Front winch     40.000   50.000  -10.000  20.000  20.000

    == On road: OUTSIDE LIMITS ==

    Loads (kg)            Expected  Worst case      Limit   Margin
    Front axle           1,100.000   1,100.000  1,550.000  450.000
    Rear axle              900.000     900.000  1,450.000  550.000
    Total                2,000.000   2,000.000  2,800.000  800.000
    Front axle, minimum  1,100.000   1,100.000  1,130.000  -30.000  UNDER

    Remaining payload  none, until this trip is within limits
    Balance point      1,350 mm behind the front axle, on the center line
    Side to side       1,000.000 kg left, 1,000.000 kg right, at worst 0.000 kg apart
    Stays behind       Front winch

    Any one place (kg)  Removable  Take off
    Garage                100.000    60.000

    Heaviest (kg)   Weight    Front     Rear    Left   Right
    Gear           100.000  -50.000  150.000  50.000  50.000

    """
  expect run_file(van.file(lines)) == CommandResult { exit_code: 1, stdout }
}

test "an assembly's member isn't a fitting" with scenarios {
  lines = """
    assembly "Kitchen" back 2200 mm \{
      part "Fridge" 21 kg
    }
    trip "Winter" \{
      without "Fridge"
    }
    """
  expect run_file(van_1900_kg.file(lines))
    == refused(`plan.van:14: there's no fitting named "Fridge"`)
}

test "a name that two fittings share can't be left behind" with scenarios {
  lines = """
    part "Awning" 30 kg back 1500 mm right 800 mm
    part "Awning" 12 kg back 3600 mm
    trip "Winter" \{
      without "Awning"
    }
    """
  expect run_file(van_1900_kg.file(lines))
    == refused(`plan.van:13: there's more than one fitting named "Awning"`)
}

test "a fitting can only stay behind once" with scenarios {
  lines = """
    part "Awning" 30 kg back 1500 mm right 800 mm
    trip "Winter" \{
      without "Awning"
      without "Awning"
    }
    """
  expect run_file(van_1900_kg.file(lines)) == refused(`plan.van:13: "Awning" already stays behind`)
}

test "a place that stays behind is in neither table" with scenarios {
  lines = """
    place "Roof" max 50 kg back 1500 mm
    part "Roof box" 20 kg in "Roof"
    assembly "Carrier" back 4200 mm \{
      part "Frame" 20 kg
      place "Rack" max 60 kg
    }
    part "Rack light" 1 kg in "Rack"
    trip "Cycling" \{
      part "Bike" 20 kg to 25 kg qty 2 in "Rack"
    }
    trip "Paddling" \{
      without "Carrier"
      without "Rack light"
      without "Roof box"
      part "Bike" 20 kg to 25 kg qty 0 in "Rack"
      part "Kayak" 35 kg in "Roof"
    }
    """
  stdout = """
    Small van: 2 of 2 trips within limits

    == Cycling: within limits ==

    Loads (kg)   Expected  Worst case      Limit   Margin
    Front axle  1,133.600   1,135.600  1,550.000  414.400
    Rear axle     852.400     859.400  1,450.000  590.600
    Total       1,986.000   1,991.000  2,800.000  809.000
    In Roof        20.000      20.000     50.000   30.000
    In Rack        46.000      51.000     60.000    9.000

    Remaining payload  809.000 kg in the worst case
    Balance point      1,288 mm behind the front axle, on the center line
    Side to side       993.000 kg left, 993.000 kg right, at worst 0.000 kg apart

    Any one place (kg)  Room left  Limited by
    Roof                   30.000  In Roof
    Rack                    9.000  In Rack

    Heaviest (kg)  Weight    Front    Rear    Left   Right
    Bike           45.000  -18.000  63.000  22.500  22.500
    Roof box       20.000   10.000  10.000  10.000  10.000
    Carrier        20.000   -8.000  28.000  10.000  10.000
    Rack light      1.000   -0.400   1.400   0.500   0.500

    == Paddling: within limits ==

    Loads (kg)   Expected  Worst case      Limit   Margin
    Front axle  1,167.500   1,167.500  1,550.000  382.500
    Rear axle     767.500     767.500  1,450.000  682.500
    Total       1,935.000   1,935.000  2,800.000  865.000
    In Roof        35.000      35.000     50.000   15.000

    Remaining payload  865.000 kg in the worst case
    Balance point      1,190 mm behind the front axle, on the center line
    Side to side       967.500 kg left, 967.500 kg right, at worst 0.000 kg apart
    Stays behind       Carrier, Rack light, Roof box

    Any one place (kg)  Room left  Limited by
    Roof                   15.000  In Roof

    Heaviest (kg)  Weight   Front    Rear    Left   Right
    Kayak          35.000  17.500  17.500  17.500  17.500

    """
  expect run_file(van_1900_kg.file(lines)) == CommandResult { exit_code: 0, stdout }
}

test "cargo can't be in a place that stays behind" with scenarios {
  lines = """
    assembly "Carrier" back 4200 mm \{
      part "Frame" 20 kg
      place "Rack" max 60 kg
    }
    trip "Winter" \{
      without "Carrier"
      part "Bike" 20 kg in "Rack"
    }
    """
  expect run_file(van_1900_kg.file(lines))
    == refused(`plan.van:15: the place "Rack" stays behind, but isn't empty`)
}
