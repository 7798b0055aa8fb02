// Storage places: their ratings, Room left and Take off, and what can't be in one.
import server/scenarios { CommandResult }
import ../main { refused, run_file }
import ./small_vans { SmallVan, van_1900_kg, van_2000_kg }

test "each place has its room left, and the limit that sets it" with scenarios {
  van = SmallVan { ..van_2000_kg, max_side_difference: "200 kg" }
  lines = """
    part "Solar panel" 12 kg qty 2 forward 600 mm in "Roof"
    place "Roof" max 100 kg back 1800 mm
    place "Rack" back 4200 mm
    assembly "Kitchen" back 1500 mm left 400 mm \{
      place "Cupboard" left 200 mm
      assembly "Drawer" qty 3 \{
        place "Drawers" max 10 kg
      }
    }
    place "Aisle" back 2250 mm
    seat "Driver" back 900 mm left 400 mm
    trip "Cycling" \{
      passenger "Ann" 70 kg in "Driver"
      part "Bike" 30 kg to 40 kg in "Rack"
      part "Pan" 2 kg qty 2 in "Drawers"
    }
    """
  stdout = """
    Small van: 1 of 1 trip within limits

    == Cycling: within limits ==

    Loads (kg)         Expected  Worst case      Limit   Margin
    Front axle        1,251.400   1,253.400  1,500.000  246.600
    Rear axle           881.600     888.600  1,400.000  511.400
    Total             2,133.000   2,138.000  2,800.000  662.000
    Left minus right     37.000      37.000    200.000  163.000
    Right minus left    -37.000     -37.000    200.000  237.000
    In Roof              24.000      24.000    100.000   76.000
    In Drawers            4.000       4.000     30.000   26.000

    Remaining payload  662.000 kg in the worst case
    Balance point      1,240 mm behind the front axle, 14 mm left of the center line
    Side to side       1,085.000 kg left, 1,048.000 kg right, at worst 37.000 kg apart

    Any one place (kg)  Room left  Limited by
    Roof                   76.000  In Roof
    Rack                  365.285  Rear axle
    Cupboard              217.333  Left minus right
    Drawers                26.000  In Drawers
    Aisle                 662.000  Total

    Heaviest (kg)  Weight    Front    Rear    Left   Right
    Passengers     70.000   49.000  21.000  52.500  17.500
    Bike           35.000  -14.000  49.000  17.500  17.500
    Solar panel    24.000   14.400   9.600  12.000  12.000
    Pan             4.000    2.000   2.000   3.000   1.000

    """
  expect run_file(van.file(lines)) == CommandResult { exit_code: 0, stdout }
}

test "a tie names the first limit, and a place that's left out isn't listed" with scenarios {
  van = SmallVan { ..van_2000_kg, max_total: "2600 kg", min_front: "1100 kg" }
  lines = """
    place "Over the axle" max 600 kg back 3000 mm
    place "Rack" back 4500 mm
    place "Cab" back 300 mm
    place "Hook" max 0 kg back 1000 mm
    assembly "Roof bars" qty 0 back 1500 mm \{
      place "Roof" max 100 kg
    }
    part "Solar panel" 12 kg qty 0 in "Roof"
    trip "Empty" \{
    }
    trip "Rear nearly full" \{
      part "Stone" 599.999 kg back 3000 mm
      part "Washer" 1 g back 1500 mm
    }
    """
  stdout = """
    Small van: 2 of 2 trips within limits

    == Empty: within limits ==

    Loads (kg)            Expected  Worst case      Limit   Margin
    Front axle           1,200.000   1,200.000  1,500.000  300.000
    Rear axle              800.000     800.000  1,400.000  600.000
    Total                2,000.000   2,000.000  2,600.000  600.000
    Front axle, minimum  1,200.000   1,200.000  1,100.000  100.000
    In Over the axle         0.000       0.000    600.000  600.000
    In Hook                  0.000       0.000      0.000    0.000

    Remaining payload  600.000 kg in the worst case
    Balance point      1,200 mm behind the front axle, on the center line
    Side to side       1,000.000 kg left, 1,000.000 kg right, at worst 0.000 kg apart

    Any one place (kg)  Room left  Limited by
    Over the axle         600.000  Rear axle
    Rack                  200.000  Front axle, minimum
    Cab                   333.333  Front axle
    Hook                    0.000  In Hook

    Nothing is added to the empty van.

    == Rear nearly full: within limits ==

    Loads (kg)            Expected  Worst case      Limit   Margin
    Front axle           1,200.001   1,200.001  1,500.000  299.999
    Rear axle            1,399.999   1,400.000  1,400.000    0.000
    Total                2,600.000   2,600.000  2,600.000    0.000
    Front axle, minimum  1,200.001   1,200.000  1,100.000  100.000
    In Over the axle         0.000       0.000    600.000  600.000
    In Hook                  0.000       0.000      0.000    0.000

    Remaining payload  0.000 kg in the worst case
    Balance point      1,615 mm behind the front axle, on the center line
    Side to side       1,300.000 kg left, 1,300.000 kg right, at worst 0.000 kg apart

    Any one place (kg)  Room left  Limited by
    Over the axle           0.000  Rear axle
    Rack                    0.000  Rear axle
    Cab                     0.000  Total
    Hook                    0.000  Total

    Heaviest (kg)   Weight  Front     Rear     Left    Right
    Stone          599.999  0.000  599.999  300.000  299.999
    Washer           0.001  0.001    0.000    0.001    0.000

    """
  expect run_file(van.file(lines)) == CommandResult { exit_code: 0, stdout }
}

test "a tank's contents can break a rating, which only its own place can mend" with scenarios {
  lines = """
    material "Water" 1 kg/l
    place "Roof" max 60 kg back 1500 mm
    place "Garage" max 150 kg back 3300 mm
    assembly "Shower" back 600 mm in "Roof" \{
      part "Pipe" 5 kg
      tank "Shower" 20 l of "Water"
    }
    trip "Dry" \{
      fill "Shower" 0%
      part "Kayak" 45 kg to 55 kg in "Roof"
    }
    trip "Wet" \{
      fill "Shower" 0% to 50%
      part "Kayak" 45 kg to 55 kg in "Roof"
      part "Bags" 50 kg in "Garage"
    }
    """
  stdout = """
    Small van: 1 of 2 trips within limits

    == Dry: within limits ==

    Loads (kg)   Expected  Worst case      Limit   Margin
    Front axle  1,226.500   1,229.000  1,500.000  271.000
    Rear axle     828.500     831.000  1,400.000  569.000
    Total       2,055.000   2,060.000  2,800.000  740.000
    In Roof        55.000      60.000     60.000    0.000
    In Garage       0.000       0.000    150.000  150.000

    Remaining payload  740.000 kg in the worst case
    Balance point      1,209 mm behind the front axle, on the center line
    Side to side       1,027.500 kg left, 1,027.500 kg right, at worst 0.000 kg apart

    Any one place (kg)  Room left  Limited by
    Roof                    0.000  In Roof
    Garage                150.000  In Garage

    Heaviest (kg)  Weight   Front    Rear    Left   Right
    Kayak          50.000  25.000  25.000  25.000  25.000
    Shower          5.000   1.500   3.500   2.500   2.500

    == Wet: OUTSIDE LIMITS ==

    Loads (kg)   Expected  Worst case      Limit   Margin
    Front axle  1,223.000   1,227.000  1,500.000  273.000
    Rear axle     887.000     893.000  1,400.000  507.000
    Total       2,110.000   2,120.000  2,800.000  680.000
    In Roof        60.000      70.000     60.000  -10.000  OVER
    In Garage      50.000      50.000    150.000  100.000

    Remaining payload  none, until this trip is within limits
    Balance point      1,261 mm behind the front axle, on the center line
    Side to side       1,055.000 kg left, 1,055.000 kg right, at worst 0.000 kg apart

    Any one place (kg)  Removable  Take off
    Roof                   45.000    10.000
    Garage                 50.000  won't do

    Heaviest (kg)  Weight   Front    Rear    Left   Right
    Kayak          50.000  25.000  25.000  25.000  25.000
    Bags           50.000  -5.000  55.000  25.000  25.000
    Shower         10.000   3.000   7.000   5.000   5.000

    """
  expect run_file(van_2000_kg.file(lines)) == CommandResult { exit_code: 1, stdout }
}

test "only cargo at a place's position comes off, and it has to meet every limit" with scenarios {
  van = SmallVan { ..van_2000_kg, max_front: "1200 kg", max_rear: "1100 kg" }
  lines = """
    place "Rack" back 4500 mm
    place "Garage" back 3000 mm
    place "Aisle" back 900 mm
    part "Spare wheel" 30 kg in "Garage"
    trip "Tail heavy" \{
      assembly "Bikes" in "Rack" \{
        part "Bike" 20 kg to 30 kg qty 3
        part "Cover" 10 kg back 300 mm
      }
      part "Bags" 20 kg to 150 kg in "Garage"
    }
    trip "Both axles full" \{
      part "Bike" 30 kg qty 2 in "Rack"
      part "Bags" 180 kg in "Garage"
      part "Crate" 40 kg in "Aisle"
      part "Tools" 10 kg back 3000 mm
    }
    """
  stdout = """
    Small van: 0 of 2 trips within limits

    == Tail heavy: OUTSIDE LIMITS ==

    Loads (kg)   Expected  Worst case      Limit   Margin
    Front axle  1,156.500   1,164.000  1,200.000   36.000
    Rear axle   1,043.500   1,131.000  1,100.000  -31.000  OVER
    Total       2,200.000   2,280.000  2,800.000  520.000

    Remaining payload  none, until this trip is within limits
    Balance point      1,423 mm behind the front axle, on the center line
    Side to side       1,100.000 kg left, 1,100.000 kg right, at worst 0.000 kg apart

    Any one place (kg)  Removable  Take off
    Rack                   60.000    20.667
    Garage                 20.000  won't do
    Aisle                   0.000  won't do

    Heaviest (kg)  Weight    Front     Rear    Left   Right
    Bikes          85.000  -43.500  128.500  42.500  42.500
    Bags           85.000    0.000   85.000  42.500  42.500
    Spare wheel    30.000    0.000   30.000  15.000  15.000

    == Both axles full: OUTSIDE LIMITS ==

    Loads (kg)   Expected  Worst case      Limit   Margin
    Front axle  1,198.000   1,198.000  1,200.000    2.000
    Rear axle   1,122.000   1,122.000  1,100.000  -22.000  OVER
    Total       2,320.000   2,320.000  2,800.000  480.000

    Remaining payload  none, until this trip is within limits
    Balance point      1,451 mm behind the front axle, on the center line
    Side to side       1,160.000 kg left, 1,160.000 kg right, at worst 0.000 kg apart

    Any one place (kg)  Removable  Take off
    Rack                   60.000  won't do
    Garage                180.000    22.000
    Aisle                  40.000  won't do

    Heaviest (kg)   Weight    Front     Rear    Left   Right
    Bags           180.000    0.000  180.000  90.000  90.000
    Bike            60.000  -30.000   90.000  30.000  30.000
    Crate           40.000   28.000   12.000  20.000  20.000
    Spare wheel     30.000    0.000   30.000  15.000  15.000
    Tools           10.000    0.000   10.000   5.000   5.000

    """
  expect run_file(van.file(lines)) == CommandResult { exit_code: 1, stdout }
}

test "offsets that cancel out leave cargo removable, and a loose bag isn't" with scenarios {
  lines = """
    place "Roof" max 50 kg back 1500 mm
    trip "Skiing" \{
      assembly "Box" back 300 mm in "Roof" \{
        part "Shell" 20 kg
        part "Skis" 30 kg to 40 kg forward 300 mm
      }
      part "Loose bag" 10 kg back 1500 mm
    }
    """
  stdout = """
    Small van: 0 of 1 trip within limits

    == Skiing: OUTSIDE LIMITS ==

    Loads (kg)   Expected  Worst case      Limit   Margin
    Front axle  1,180.500   1,183.000  1,550.000  367.000
    Rear axle     784.500     787.000  1,450.000  663.000
    Total       1,965.000   1,970.000  2,800.000  830.000
    In Roof        55.000      60.000     50.000  -10.000  OVER

    Remaining payload  none, until this trip is within limits
    Balance point      1,198 mm behind the front axle, on the center line
    Side to side       982.500 kg left, 982.500 kg right, at worst 0.000 kg apart

    Any one place (kg)  Removable  Take off
    Roof                   30.000    10.000

    Heaviest (kg)  Weight   Front    Rear    Left   Right
    Box            55.000  25.500  29.500  27.500  27.500
    Loose bag      10.000   5.000   5.000   5.000   5.000

    """
  expect run_file(van_1900_kg.file(lines)) == CommandResult { exit_code: 1, stdout }
}

test "cargo in a place that's left out is refused" with scenarios {
  lines = """
    assembly "Roof bars" qty 0 back 1500 mm \{
      part "Bar" 4 kg qty 3
      place "Roof" max 100 kg
    }
    trip "Paddling" \{
      part "Kayak" 25 kg in "Roof"
    }
    """
  expect run_file(van_2000_kg.file(lines))
    == refused("plan.van:15: the place \"Roof\" is left out by `qty 0`")
}

test "a seat isn't a place" with scenarios {
  lines = """
    seat "Bench" back 2000 mm
    place "Garage" back 3300 mm
    trip "Shopping" \{
      part "Bags" 25 kg in "Bench"
    }
    """
  expect run_file(van_2000_kg.file(lines))
    == refused("plan.van:13: there's no place named \"Bench\"")
}

test "a part in an assembly can't name a place" with scenarios {
  lines = """
    place "Roof" max 100 kg back 1500 mm
    assembly "Electrics" back 3000 mm \{
      part "Solar panel" 12 kg in "Roof"
    }
    trip "Empty" \{
    }
    """
  expect run_file(van_2000_kg.file(lines))
    == refused("plan.van:12: `in` can't be used inside an assembly")
}

test "a place can't be in another" with scenarios {
  lines = """
    place "Roof" max 100 kg back 1500 mm
    assembly "Roof box" in "Roof" \{
      assembly "Shell" \{
        place "Box" max 50 kg
      }
    }
    trip "Empty" \{
    }
    """
  expect run_file(van_2000_kg.file(lines))
    == refused("plan.van:13: a place can't be inside an assembly that has `in`")
}
