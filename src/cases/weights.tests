// Weights that are worked out from sizes and levels, and how their estimates bear on the axles.
import server/scenarios { CommandResult }
import ../main { run_file }
import ./small_vans { SmallVan, van_1900_kg }

test "sheets, cables and screws add up in their assembly, and the lightest are combined"
    with scenarios {
  lines = """
    material "Ply" 8 kg/m2 +- 5%
    material "Aluminum" 2700 kg/m3
    material "Copper" 200 g/m
    assembly "Kitchen" back 1500 mm left 400 mm \{
      sheet "Panel" 1 m x 50 cm of "Ply" qty 6
      sheet "Tray" 2 m x 1 m x 1.5 mm of "Aluminum"
      cable "Feed" 4 m to 6 m of "Copper" qty 2
      part "Screw" 0.4 g qty 1000
    }
    part "Bed" 20 kg back 3 m
    part "Table" 20 kg back 1500 mm
    trip "Bare" \{
    }
    """
  stdout = """
    Small van: 1 of 1 trip within limits

    == Bare: within limits ==

    Loads (kg)   Expected  Worst case      Limit   Margin
    Front axle  1,177.250   1,178.050  1,550.000  371.950
    Rear axle     797.250     798.050  1,450.000  651.950
    Total       1,974.500   1,976.100  2,800.000  823.900

    Remaining payload  823.900 kg in the worst case
    Balance point      1,211 mm behind the front axle, 7 mm left of the center line
    Side to side       995.875 kg left, 978.625 kg right, at worst 18.050 kg apart

    Heaviest (kg)  Weight   Front    Rear    Left   Right
    Kitchen        34.500  17.250  17.250  25.875   8.625
      Panel        24.000  12.000  12.000  18.000   6.000
      Tray          8.100   4.050   4.050   6.075   2.025
      (2 more)      2.400   1.200   1.200   1.800   0.600
    Bed            20.000   0.000  20.000  10.000  10.000
    (1 more)       20.000  10.000  10.000  10.000  10.000

    """
  expect run_file(van_1900_kg.file(lines), "--top 2 --depth 2")
    == CommandResult { exit_code: 0, stdout }
}

test "liters that may not fit in a tank don't lighten the front" with scenarios {
  lines = """
    material "Water" 1 kg/l
    part "Winch" 446 kg back 0 m
    tank "Bladder" 90 l to 110 l of "Water" back 4500 mm
    trip "Liters that may not fit" \{
      fill "Bladder" 95 l
    }
    trip "Liters that fit" \{
      fill "Bladder" 90 l
      part "Box" 2 kg back 4500 mm
    }
    """
  stdout = """
    Small van: 1 of 2 trips within limits

    == Liters that may not fit: OUTSIDE LIMITS ==

    Loads (kg)   Expected  Worst case      Limit   Margin
    Front axle  1,548.500   1,551.000  1,550.000   -1.000  OVER
    Rear axle     892.500     892.500  1,450.000  557.500
    Total       2,441.000   2,441.000  2,800.000  359.000

    Remaining payload  none, until this trip is within limits
    Balance point      1,097 mm behind the front axle, on the center line
    Side to side       1,220.500 kg left, 1,220.500 kg right, at worst 0.000 kg apart

    Heaviest (kg)   Weight    Front     Rear     Left    Right
    Winch          446.000  446.000    0.000  223.000  223.000
    Bladder         95.000  -47.500  142.500   47.500   47.500

    == Liters that fit: within limits ==

    Loads (kg)   Expected  Worst case      Limit   Margin
    Front axle  1,550.000   1,550.000  1,550.000    0.000
    Rear axle     888.000     888.000  1,450.000  562.000
    Total       2,438.000   2,438.000  2,800.000  362.000

    Remaining payload  362.000 kg in the worst case
    Balance point      1,093 mm behind the front axle, on the center line
    Side to side       1,219.000 kg left, 1,219.000 kg right, at worst 0.000 kg apart

    Heaviest (kg)   Weight    Front     Rear     Left    Right
    Winch          446.000  446.000    0.000  223.000  223.000
    Bladder         90.000  -45.000  135.000   45.000   45.000
    Box              2.000   -1.000    3.000    1.000    1.000

    """
  expect run_file(van_1900_kg.file(lines)) == CommandResult { exit_code: 1, stdout }
}

test "a front axle that may leave the ground is outside limits" with scenarios {
  van = SmallVan {
    ..van_1900_kg,
    empty_rear: "750 kg +- 10 kg left 80 mm",
    max_rear: "5000 kg",
    max_total: "5000 kg",
  }

  lines = """
    trip "Crane" \{
      part "Hook" 500 kg to 600 kg back 9 m
    }
    """
  stdout = """
    Small van: 0 of 1 trip within limits

    == Crane: OUTSIDE LIMITS ==

    Loads (kg)            Expected  Worst case      Limit     Margin
    Front axle              50.000     150.000  1,550.000  1,400.000
    Rear axle            2,400.000   2,560.000  5,000.000  2,440.000
    Total                2,450.000   2,510.000  5,000.000  2,490.000
    Front axle, minimum     50.000     -50.000      0.000    -50.000  UNDER

    Remaining payload  none, until this trip is within limits
    Balance point      2,939 mm behind the front axle, 24 mm left of the center line
    Side to side       1,262.500 kg left, 1,187.500 kg right, at worst 76.000 kg apart

    Heaviest (kg)   Weight       Front       Rear     Left    Right
    Hook           550.000  -1,100.000  1,650.000  275.000  275.000

    """
  expect run_file(van.file(lines)) == CommandResult { exit_code: 1, stdout }
}
