// These tests run the real main on a simulated machine.
import tasks
import server/scenarios { CommandResult, run_command, start_command, write_file }
import ./sample_files { example, storage_example, van_block }
import ./small_vans { SmallVan, van_1900_kg, van_2000_kg }

// Runs the command on a machine where `file` is saved as plan.van.
fn run_file(file: [u8]) -> CommandResult {
  var ran: CommandResult? = none
  scenarios.run(main, autostart: false, files: [("plan.van", file)], () => {
    ran = run_command("plan.van")
  })

  ran else panic("the scene didn't run")
}

fn refused(message: Str) -> CommandResult {
  CommandResult { exit_code: 2, stderr: "camper-weight: {message}\n" }
}

// Runs a test's commands on a machine where the file `van` has the sample van, and then `lines`.
fn with_van(lines: [Str], scene: fn()) {
  text = "{van_block}\n{lines.join("\n")}"
  scenarios.run(main, autostart: false, files: [("van", text)], scene)
}

test "a van that's within limits exits with 0" with scenarios {
  with_van([`trip "Bare" {`, `}`], () => {
    ran = run_command("van")
    expect ran.exit_code == 0 and ran.stderr == ""
    expect ran.stdout.starts_with(
      "Test van: 1 of 1 trip within limits\n\n== Bare: within limits ==\n"
    )
    expect run_command("-", input: "{van_block}\ntrip \"Bare\" \{\n}") == ran
  })
}

test "one trip that's over at the end of an estimate exits with 1" with scenarios {
  with_van(
    [`trip "Heavy" {`, `part "Box" 1100 kg +- 5% back 5 m`, `}`, `trip "Bare" {`, `}`],
    () => {
      ran = run_command("van")
      expect ran.exit_code == 1 and ran.stdout.contains("== Bare: within limits ==")
      expect ran.stdout.starts_with("""
        Test van: 1 of 2 trips within limits

        == Heavy: OUTSIDE LIMITS ==

        Loads (kg)   Expected  Worst case      Limit   Margin
        Front axle    925.000     938.750  1,800.000  861.250
        Rear axle   2,175.000   2,243.750  2,200.000  -43.750  OVER
        Total       3,100.000   3,155.000  3,500.000  345.000

        """)
    },
  )
}

test "the report shows an axle that would leave the ground" with scenarios {
  with_van([`trip "Crane" {`, `part "Hook" 500 kg back 14 m`, `}`], () => {
    expect run_command("van").stdout
      .contains("Front axle, minimum    -50.000     -50.000      0.000    -50.000  UNDER\n")
  })
}

test "--top and --depth choose the contributors that are listed" with scenarios {
  lines = [
    `assembly "Rack" back 5 m right 500 mm {`,
    `  part "Frame" 10 kg`,
    `  part "Bike" 15 kg qty 2`,
    `}`,
    `part "Mat" 2 kg back 1 m`,
    `trip "Bare" {`,
    `}`,
  ]
  with_van(lines, () => {
    expect run_command("van --top 1 --depth 2").stdout.ends_with("""
      Heaviest (kg)  Weight    Front    Rear    Left   Right
      Rack           40.000  -10.000  50.000  10.000  30.000
        Bike         30.000   -7.500  37.500   7.500  22.500
        (1 more)     10.000   -2.500  12.500   2.500   7.500
      (1 more)        2.000    1.500   0.500   1.000   1.000

      """)
    expect run_command("van --top 0").exit_code == 2
  })
}

test "a bad file exits with 2, and prints no report" with scenarios {
  with_van([`trip "Bare" {`, `}`, `part "Sink" 3 back 1 m`], () => {
    expect run_command("van") == refused("van:12: expected g or kg after 3, but found `back`")
    expect run_command("missing") == refused("\"missing\": no such file or folder")
    expect run_command("-", input: "") == refused("-: there's no `van`")

    write_file("binary", [0xff])
    expect run_command("binary") == refused("binary:1: this isn't UTF-8 text")
    expect run_command("").exit_code == 2
    expect run_command("--help").stdout.contains("usage")
  })
}

test "a ± that was saved as Latin-1 is refused with its line" with scenarios {
  expect run_file(concat([van_block, "\npart \"Sink\" 3 kg ", [0xb1], " 5% back 1 m"]))
    == refused("plan.van:10: this isn't UTF-8 text")
}

test "a reader that goes away ends the tool with 141" with scenarios {
  with_van([`trip "Bare" {`, `}`], () => {
    process = start_command("van")
    process.close_output()
    expect process.wait_for_exit(1m) == 141
  })
}

test "a damaged file is refused or reported, with no panic or hang" (position: u16, new_byte: u8?) {
  var input = copy each(example, storage_example)
  index = Int(position) % input.size
  if new_byte is some(byte) { input[index] = byte } else { input.truncate(index) }
  _ = tasks.isolated(limits: tasks.Limits { cpu: :total(5s), memory: 1 << 28 }, () => {
    plan = reader.read(input.utf8_lossy()) catch _ { return 0 }
    report.render(plan, Detail { top: 3, depth: 3 }).size
  })
}

test "a refusal for a stray byte always names a line" (position: u16, stray: u8) with scenarios {
  index = Int(position) % example.size
  line = example[..index].count(byte => byte == '\n') + 1
  ending = each("\n", "\r\n", "\r")
  ran = run_file(concat([
    example[..index].replace("\n", ending),
    [stray],
    example[index..].replace("\n", ending),
  ]))
  if stray >= 0x80 {
    expect ran == refused("plan.van:{line}: this isn't UTF-8 text")
  } else if ran.exit_code > 1 {
    // A changed name or an extra brace may only show as a mistake on another line.
    expect ran.exit_code == 2
    expect ran.stderr.strip_prefix("camper-weight: plan.van:") is some(rest) and rest[0].is_digit()
  }
}

// This one has room for 150 kg in all.
const nearly_full_van = SmallVan { ..van_2000_kg, max_total: "2150 kg" }

fn family_trip(bench_quantity: Str) -> Text {
  nearly_full_van.file("""
    seat "Driver" back 900 mm left 400 mm
    assembly "Bench" back 2100 mm right 400 mm {bench_quantity} \{
      part "Belted frame" 60 kg
      seat "Bench"
    }
    trip "Family" \{
      passenger "Ann" 70 kg in "Driver"
      passenger "Cleo" 40 kg in "Bench"
    }
    """)
}

test "taking out a bench doesn't pass a trip that still needs it" with scenarios {
  stdout = """
    Small van: 0 of 1 trip within limits

    == Family: OUTSIDE LIMITS ==

    Loads (kg)   Expected  Worst case      Limit   Margin
    Front axle  1,279.000   1,279.000  1,500.000  221.000
    Rear axle     891.000     891.000  1,400.000  509.000
    Total       2,170.000   2,170.000  2,150.000  -20.000  OVER

    Remaining payload  none, until this trip is within limits
    Balance point      1,232 mm behind the front axle, 6 mm right of the center line
    Side to side       1,077.500 kg left, 1,092.500 kg right, at worst 15.000 kg apart

    Heaviest (kg)   Weight   Front    Rear    Left   Right
    Passengers     110.000  61.000  49.000  62.500  47.500
    Bench           60.000  18.000  42.000  15.000  45.000

    """
  expect run_file(family_trip("")) == CommandResult { exit_code: 1, stdout }
  expect run_file(family_trip(each("qty 0", "qty 00")))
    == refused("plan.van:17: the seat \"Bench\" is left out by `qty 0`")
}

test "a left-out seat is refused on any trip, whatever its passenger weighs" with scenarios {
  weight = each("0 kg", "9999999999 kg")
  lines = """
    seat "Driver" back 900 mm left 400 mm
    seat "Jump seat" back 2000 mm qty 0
    trip "Alone" \{
      passenger "Ann" 70 kg in "Driver"
    }
    trip "With the baby" \{
      passenger "Ann" 70 kg in "Driver"
      passenger "Dot" {weight} in "Jump seat"
    }
    """
  expect run_file(nearly_full_van.file(lines))
    == refused("plan.van:17: the seat \"Jump seat\" is left out by `qty 0`")
}

test "a seat is left out by any assembly that it's in, even below the trip" with scenarios {
  lines = """
    seat "Driver" back 900 mm left 400 mm
    trip "Family" \{
      passenger "Cleo" 40 kg in "Rear seat"
    }
    assembly "Dinette" back 2400 mm qty 0 \{
      assembly "Chair" qty 2 \{
        part "Frame" 20 kg
        seat "Rear seat" qty 1
      }
    }
    """
  expect run_file(nearly_full_van.file(lines))
    == refused("plan.van:12: the seat \"Rear seat\" is left out by `qty 0`")
}

test "a left-out seat that nobody is in is fine, and a left-out tank is empty" with scenarios {
  lines = """
    seat "Driver" back 900 mm left 400 mm
    material "Water" 1 kg/l
    assembly "Old bench" back 2100 mm qty 0 \{
      part "Belted frame" 60 kg
      seat "Old bench"
      tank "Under the bench" 50 l of "Water"
    }
    seat "Stool" back 1500 mm qty 2
    trip "Day out" \{
      passenger "Ann" 70 kg in "Driver"
      passenger "Cleo" 40 kg in "Stool"
      fill "Under the bench" 100%
    }
    """
  stdout = """
    Small van: 1 of 1 trip within limits

    == Day out: within limits ==

    Loads (kg)   Expected  Worst case      Limit   Margin
    Front axle  1,269.000   1,269.000  1,500.000  231.000
    Rear axle     841.000     841.000  1,400.000  559.000
    Total       2,110.000   2,110.000  2,150.000   40.000

    Remaining payload  40.000 kg in the worst case
    Balance point      1,196 mm behind the front axle, 13 mm left of the center line
    Side to side       1,072.500 kg left, 1,037.500 kg right, at worst 35.000 kg apart

    Heaviest (kg)   Weight   Front    Rear    Left   Right
    Passengers     110.000  69.000  41.000  72.500  37.500

    """
  expect run_file(nearly_full_van.file(lines)) == CommandResult { exit_code: 0, stdout }
}

fn screws(quantity: Str) -> Text {
  nearly_full_van.file("""
    seat "Driver" back 900 mm left 400 mm
    part "Screw" 1 g back 1 m qty {quantity}
    trip "Empty" \{
    }
    """)
}

test "a huge quantity is refused as too large, unless it's a fraction" with scenarios {
  expect run_file(screws("99999999999999999999"))
    == refused("plan.van:11: this quantity is too large")
  expect run_file(screws("99999999999999999999.5"))
    == refused("plan.van:11: `qty` needs a whole number")
}

test "each place has its room left, and the limit that sets it" with scenarios {
  van = SmallVan { ..van_2000_kg, max_side_difference: "200 kg" }
  lines = """
    part "Solar panel" 12 kg qty 2 forward 600 mm in "Roof"
    place "Roof" max 100 kg back 1800 mm
    place "Rack" back 4200 mm
    assembly "Kitchen" back 1500 mm left 400 mm \{
      place "Cupboard" left 200 mm
      assembly "Drawer" qty 3 \{
        place "Drawers" max 10 kg
      }
    }
    place "Aisle" back 2250 mm
    seat "Driver" back 900 mm left 400 mm
    trip "Cycling" \{
      passenger "Ann" 70 kg in "Driver"
      part "Bike" 30 kg to 40 kg in "Rack"
      part "Pan" 2 kg qty 2 in "Drawers"
    }
    """
  stdout = """
    Small van: 1 of 1 trip within limits

    == Cycling: within limits ==

    Loads (kg)         Expected  Worst case      Limit   Margin
    Front axle        1,251.400   1,253.400  1,500.000  246.600
    Rear axle           881.600     888.600  1,400.000  511.400
    Total             2,133.000   2,138.000  2,800.000  662.000
    Left minus right     37.000      37.000    200.000  163.000
    Right minus left    -37.000     -37.000    200.000  237.000
    In Roof              24.000      24.000    100.000   76.000
    In Drawers            4.000       4.000     30.000   26.000

    Remaining payload  662.000 kg in the worst case
    Balance point      1,240 mm behind the front axle, 14 mm left of the center line
    Side to side       1,085.000 kg left, 1,048.000 kg right, at worst 37.000 kg apart

    Any one place (kg)  Room left  Limited by
    Roof                   76.000  In Roof
    Rack                  365.285  Rear axle
    Cupboard              217.333  Left minus right
    Drawers                26.000  In Drawers
    Aisle                 662.000  Total

    Heaviest (kg)  Weight    Front    Rear    Left   Right
    Passengers     70.000   49.000  21.000  52.500  17.500
    Bike           35.000  -14.000  49.000  17.500  17.500
    Solar panel    24.000   14.400   9.600  12.000  12.000
    Pan             4.000    2.000   2.000   3.000   1.000

    """
  expect run_file(van.file(lines)) == CommandResult { exit_code: 0, stdout }
}

test "a tie names the first limit, and a place that's left out isn't listed" with scenarios {
  van = SmallVan { ..van_2000_kg, max_total: "2600 kg", min_front: "1100 kg" }
  lines = """
    place "Over the axle" max 600 kg back 3000 mm
    place "Rack" back 4500 mm
    place "Cab" back 300 mm
    place "Hook" max 0 kg back 1000 mm
    assembly "Roof bars" qty 0 back 1500 mm \{
      place "Roof" max 100 kg
    }
    part "Solar panel" 12 kg qty 0 in "Roof"
    trip "Empty" \{
    }
    trip "Rear nearly full" \{
      part "Stone" 599.999 kg back 3000 mm
      part "Washer" 1 g back 1500 mm
    }
    """
  stdout = """
    Small van: 2 of 2 trips within limits

    == Empty: within limits ==

    Loads (kg)            Expected  Worst case      Limit   Margin
    Front axle           1,200.000   1,200.000  1,500.000  300.000
    Rear axle              800.000     800.000  1,400.000  600.000
    Total                2,000.000   2,000.000  2,600.000  600.000
    Front axle, minimum  1,200.000   1,200.000  1,100.000  100.000
    In Over the axle         0.000       0.000    600.000  600.000
    In Hook                  0.000       0.000      0.000    0.000

    Remaining payload  600.000 kg in the worst case
    Balance point      1,200 mm behind the front axle, on the center line
    Side to side       1,000.000 kg left, 1,000.000 kg right, at worst 0.000 kg apart

    Any one place (kg)  Room left  Limited by
    Over the axle         600.000  Rear axle
    Rack                  200.000  Front axle, minimum
    Cab                   333.333  Front axle
    Hook                    0.000  In Hook

    Nothing is added to the empty van.

    == Rear nearly full: within limits ==

    Loads (kg)            Expected  Worst case      Limit   Margin
    Front axle           1,200.001   1,200.001  1,500.000  299.999
    Rear axle            1,399.999   1,400.000  1,400.000    0.000
    Total                2,600.000   2,600.000  2,600.000    0.000
    Front axle, minimum  1,200.001   1,200.000  1,100.000  100.000
    In Over the axle         0.000       0.000    600.000  600.000
    In Hook                  0.000       0.000      0.000    0.000

    Remaining payload  0.000 kg in the worst case
    Balance point      1,615 mm behind the front axle, on the center line
    Side to side       1,300.000 kg left, 1,300.000 kg right, at worst 0.000 kg apart

    Any one place (kg)  Room left  Limited by
    Over the axle           0.000  Rear axle
    Rack                    0.000  Rear axle
    Cab                     0.000  Total
    Hook                    0.000  Total

    Heaviest (kg)   Weight  Front     Rear     Left    Right
    Stone          599.999  0.000  599.999  300.000  299.999
    Washer           0.001  0.001    0.000    0.001    0.000

    """
  expect run_file(van.file(lines)) == CommandResult { exit_code: 0, stdout }
}

test "a tank's contents can break a rating, which only its own place can mend" with scenarios {
  lines = """
    material "Water" 1 kg/l
    place "Roof" max 60 kg back 1500 mm
    place "Garage" max 150 kg back 3300 mm
    assembly "Shower" back 600 mm in "Roof" \{
      part "Pipe" 5 kg
      tank "Shower" 20 l of "Water"
    }
    trip "Dry" \{
      fill "Shower" 0%
      part "Kayak" 45 kg to 55 kg in "Roof"
    }
    trip "Wet" \{
      fill "Shower" 0% to 50%
      part "Kayak" 45 kg to 55 kg in "Roof"
      part "Bags" 50 kg in "Garage"
    }
    """
  stdout = """
    Small van: 1 of 2 trips within limits

    == Dry: within limits ==

    Loads (kg)   Expected  Worst case      Limit   Margin
    Front axle  1,226.500   1,229.000  1,500.000  271.000
    Rear axle     828.500     831.000  1,400.000  569.000
    Total       2,055.000   2,060.000  2,800.000  740.000
    In Roof        55.000      60.000     60.000    0.000
    In Garage       0.000       0.000    150.000  150.000

    Remaining payload  740.000 kg in the worst case
    Balance point      1,209 mm behind the front axle, on the center line
    Side to side       1,027.500 kg left, 1,027.500 kg right, at worst 0.000 kg apart

    Any one place (kg)  Room left  Limited by
    Roof                    0.000  In Roof
    Garage                150.000  In Garage

    Heaviest (kg)  Weight   Front    Rear    Left   Right
    Kayak          50.000  25.000  25.000  25.000  25.000
    Shower          5.000   1.500   3.500   2.500   2.500

    == Wet: OUTSIDE LIMITS ==

    Loads (kg)   Expected  Worst case      Limit   Margin
    Front axle  1,223.000   1,227.000  1,500.000  273.000
    Rear axle     887.000     893.000  1,400.000  507.000
    Total       2,110.000   2,120.000  2,800.000  680.000
    In Roof        60.000      70.000     60.000  -10.000  OVER
    In Garage      50.000      50.000    150.000  100.000

    Remaining payload  none, until this trip is within limits
    Balance point      1,261 mm behind the front axle, on the center line
    Side to side       1,055.000 kg left, 1,055.000 kg right, at worst 0.000 kg apart

    Any one place (kg)  Removable  Take off
    Roof                   45.000    10.000
    Garage                 50.000  won't do

    Heaviest (kg)  Weight   Front    Rear    Left   Right
    Kayak          50.000  25.000  25.000  25.000  25.000
    Bags           50.000  -5.000  55.000  25.000  25.000
    Shower         10.000   3.000   7.000   5.000   5.000

    """
  expect run_file(van_2000_kg.file(lines)) == CommandResult { exit_code: 1, stdout }
}

test "only cargo at a place's position comes off, and it has to meet every limit" with scenarios {
  van = SmallVan { ..van_2000_kg, max_front: "1200 kg", max_rear: "1100 kg" }
  lines = """
    place "Rack" back 4500 mm
    place "Garage" back 3000 mm
    place "Aisle" back 900 mm
    part "Spare wheel" 30 kg in "Garage"
    trip "Tail heavy" \{
      assembly "Bikes" in "Rack" \{
        part "Bike" 20 kg to 30 kg qty 3
        part "Cover" 10 kg back 300 mm
      }
      part "Bags" 20 kg to 150 kg in "Garage"
    }
    trip "Both axles full" \{
      part "Bike" 30 kg qty 2 in "Rack"
      part "Bags" 180 kg in "Garage"
      part "Crate" 40 kg in "Aisle"
      part "Tools" 10 kg back 3000 mm
    }
    """
  stdout = """
    Small van: 0 of 2 trips within limits

    == Tail heavy: OUTSIDE LIMITS ==

    Loads (kg)   Expected  Worst case      Limit   Margin
    Front axle  1,156.500   1,164.000  1,200.000   36.000
    Rear axle   1,043.500   1,131.000  1,100.000  -31.000  OVER
    Total       2,200.000   2,280.000  2,800.000  520.000

    Remaining payload  none, until this trip is within limits
    Balance point      1,423 mm behind the front axle, on the center line
    Side to side       1,100.000 kg left, 1,100.000 kg right, at worst 0.000 kg apart

    Any one place (kg)  Removable  Take off
    Rack                   60.000    20.667
    Garage                 20.000  won't do
    Aisle                   0.000  won't do

    Heaviest (kg)  Weight    Front     Rear    Left   Right
    Bikes          85.000  -43.500  128.500  42.500  42.500
    Bags           85.000    0.000   85.000  42.500  42.500
    Spare wheel    30.000    0.000   30.000  15.000  15.000

    == Both axles full: OUTSIDE LIMITS ==

    Loads (kg)   Expected  Worst case      Limit   Margin
    Front axle  1,198.000   1,198.000  1,200.000    2.000
    Rear axle   1,122.000   1,122.000  1,100.000  -22.000  OVER
    Total       2,320.000   2,320.000  2,800.000  480.000

    Remaining payload  none, until this trip is within limits
    Balance point      1,451 mm behind the front axle, on the center line
    Side to side       1,160.000 kg left, 1,160.000 kg right, at worst 0.000 kg apart

    Any one place (kg)  Removable  Take off
    Rack                   60.000  won't do
    Garage                180.000    22.000
    Aisle                  40.000  won't do

    Heaviest (kg)   Weight    Front     Rear    Left   Right
    Bags           180.000    0.000  180.000  90.000  90.000
    Bike            60.000  -30.000   90.000  30.000  30.000
    Crate           40.000   28.000   12.000  20.000  20.000
    Spare wheel     30.000    0.000   30.000  15.000  15.000
    Tools           10.000    0.000   10.000   5.000   5.000

    """
  expect run_file(van.file(lines)) == CommandResult { exit_code: 1, stdout }
}

test "cargo in a place that's left out is refused" with scenarios {
  lines = """
    assembly "Roof bars" qty 0 back 1500 mm \{
      part "Bar" 4 kg qty 3
      place "Roof" max 100 kg
    }
    trip "Paddling" \{
      part "Kayak" 25 kg in "Roof"
    }
    """
  expect run_file(van_2000_kg.file(lines))
    == refused("plan.van:15: the place \"Roof\" is left out by `qty 0`")
}

test "a seat isn't a place" with scenarios {
  lines = """
    seat "Bench" back 2000 mm
    place "Garage" back 3300 mm
    trip "Shopping" \{
      part "Bags" 25 kg in "Bench"
    }
    """
  expect run_file(van_2000_kg.file(lines))
    == refused("plan.van:13: there's no place named \"Bench\"")
}

test "a part in an assembly can't name a place" with scenarios {
  lines = """
    place "Roof" max 100 kg back 1500 mm
    assembly "Electrics" back 3000 mm \{
      part "Solar panel" 12 kg in "Roof"
    }
    trip "Empty" \{
    }
    """
  expect run_file(van_2000_kg.file(lines))
    == refused("plan.van:12: `in` can't be used inside an assembly")
}

test "a place can't be in another" with scenarios {
  lines = """
    place "Roof" max 100 kg back 1500 mm
    assembly "Roof box" in "Roof" \{
      assembly "Shell" \{
        place "Box" max 50 kg
      }
    }
    trip "Empty" \{
    }
    """
  expect run_file(van_2000_kg.file(lines))
    == refused("plan.van:13: a place can't be inside an assembly that has `in`")
}

test "a fitting stays behind on one trip, and is on board for the other" with scenarios {
  lines = """
    part "Awning" 30 kg +- 2 kg back 1500 mm right 800 mm
    part "Bed" 60 kg back 3000 mm
    trip "Summer" \{
    }
    trip "Winter" \{
      without "Awning"
    }
    """
  stdout = """
    Small van: 2 of 2 trips within limits

    == Summer: within limits ==

    Loads (kg)   Expected  Worst case      Limit   Margin
    Front axle  1,165.000   1,166.000  1,550.000  384.000
    Rear axle     825.000     826.000  1,450.000  624.000
    Total       1,990.000   1,992.000  2,800.000  808.000

    Remaining payload  808.000 kg in the worst case
    Balance point      1,244 mm behind the front axle, 12 mm right of the center line
    Side to side       980.000 kg left, 1,010.000 kg right, at worst 32.000 kg apart

    Heaviest (kg)  Weight   Front    Rear    Left   Right
    Bed            60.000   0.000  60.000  30.000  30.000
    Awning         30.000  15.000  15.000   0.000  30.000

    == Winter: within limits ==

    Loads (kg)   Expected  Worst case      Limit   Margin
    Front axle  1,150.000   1,150.000  1,550.000  400.000
    Rear axle     810.000     810.000  1,450.000  640.000
    Total       1,960.000   1,960.000  2,800.000  840.000

    Remaining payload  840.000 kg in the worst case
    Balance point      1,240 mm behind the front axle, on the center line
    Side to side       980.000 kg left, 980.000 kg right, at worst 0.000 kg apart
    Stays behind       Awning

    Heaviest (kg)  Weight  Front    Rear    Left   Right
    Bed            60.000  0.000  60.000  30.000  30.000

    """
  expect run_file(van_1900_kg.file(lines)) == CommandResult { exit_code: 0, stdout }
}

test "every copy stays behind with its tank, and the names are in the trip's order" with scenarios {
  lines = """
    material "Water" 1 kg/l
    trip "Camping" \{
      fill "Can" 100%
      part "Tools" 600 kg back 3000 mm
    }
    trip "Work" \{
      without "Table"
      fill "Can" 100%
      part "Tools" 600 kg back 3000 mm
      without "Kitchen box"
    }
    assembly "Kitchen box" back 3300 mm qty 2 \{
      part "Box" 30 kg
      assembly "Drawer" \{
        tank "Can" 20 l of "Water"
      }
    }
    part "Table" 10 kg back 1500 mm qty 0
    """
  stdout = """
    Small van: 1 of 2 trips within limits

    == Camping: OUTSIDE LIMITS ==

    Loads (kg)   Expected  Worst case      Limit   Margin
    Front axle  1,140.000   1,140.000  1,550.000  410.000
    Rear axle   1,460.000   1,460.000  1,450.000  -10.000  OVER
    Total       2,600.000   2,600.000  2,800.000  200.000

    Remaining payload  none, until this trip is within limits
    Balance point      1,685 mm behind the front axle, on the center line
    Side to side       1,300.000 kg left, 1,300.000 kg right, at worst 0.000 kg apart

    Heaviest (kg)   Weight    Front     Rear     Left    Right
    Tools          600.000    0.000  600.000  300.000  300.000
    Kitchen box    100.000  -10.000  110.000   50.000   50.000

    == Work: within limits ==

    Loads (kg)   Expected  Worst case      Limit   Margin
    Front axle  1,150.000   1,150.000  1,550.000  400.000
    Rear axle   1,350.000   1,350.000  1,450.000  100.000
    Total       2,500.000   2,500.000  2,800.000  300.000

    Remaining payload  300.000 kg in the worst case
    Balance point      1,620 mm behind the front axle, on the center line
    Side to side       1,250.000 kg left, 1,250.000 kg right, at worst 0.000 kg apart
    Stays behind       Table, Kitchen box

    Heaviest (kg)   Weight  Front     Rear     Left    Right
    Tools          600.000  0.000  600.000  300.000  300.000

    """
  expect run_file(van_1900_kg.file(lines)) == CommandResult { exit_code: 1, stdout }
}

test "leaving a fitting behind can take a trip outside limits" with scenarios {
  van = SmallVan { ..van_1900_kg, min_front: "1130 kg" }
  lines = """
    part "Front winch" 40 kg forward 750 mm
    place "Garage" back 4500 mm
    trip "Off road" \{
      part "Gear" 100 kg in "Garage"
    }
    trip "On road" \{
      without "Front winch"
      part "Gear" 100 kg in "Garage"
    }
    """
  stdout = """
    Small van: 1 of 2 trips within limits

    == Off road: within limits ==

    Loads (kg)            Expected  Worst case      Limit   Margin
    Front axle           1,150.000   1,150.000  1,550.000  400.000
    Rear axle              890.000     890.000  1,450.000  560.000
    Total                2,040.000   2,040.000  2,800.000  760.000
    Front axle, minimum  1,150.000   1,150.000  1,130.000   20.000

    Remaining payload  760.000 kg in the worst case
    Balance point      1,309 mm behind the front axle, on the center line
    Side to side       1,020.000 kg left, 1,020.000 kg right, at worst 0.000 kg apart

    Any one place (kg)  Room left  Limited by
    Garage                 40.000  Front axle, minimum

    Heaviest (kg)   Weight    Front     Rear    Left   Right
    Gear           100.000  -50.000  150.000  50.000  50.000
    Front winch     40.000   50.000  -10.000  20.000  20.000

    == On road: OUTSIDE LIMITS ==

    Loads (kg)            Expected  Worst case      Limit   Margin
    Front axle           1,100.000   1,100.000  1,550.000  450.000
    Rear axle              900.000     900.000  1,450.000  550.000
    Total                2,000.000   2,000.000  2,800.000  800.000
    Front axle, minimum  1,100.000   1,100.000  1,130.000  -30.000  UNDER

    Remaining payload  none, until this trip is within limits
    Balance point      1,350 mm behind the front axle, on the center line
    Side to side       1,000.000 kg left, 1,000.000 kg right, at worst 0.000 kg apart
    Stays behind       Front winch

    Any one place (kg)  Removable  Take off
    Garage                100.000    60.000

    Heaviest (kg)   Weight    Front     Rear    Left   Right
    Gear           100.000  -50.000  150.000  50.000  50.000

    """
  expect run_file(van.file(lines)) == CommandResult { exit_code: 1, stdout }
}

test "an assembly's member isn't a fitting" with scenarios {
  lines = """
    assembly "Kitchen" back 2200 mm \{
      part "Fridge" 21 kg
    }
    trip "Winter" \{
      without "Fridge"
    }
    """
  expect run_file(van_1900_kg.file(lines))
    == refused(`plan.van:14: there's no fitting named "Fridge"`)
}

test "a name that two fittings share can't be left behind" with scenarios {
  lines = """
    part "Awning" 30 kg back 1500 mm right 800 mm
    part "Awning" 12 kg back 3600 mm
    trip "Winter" \{
      without "Awning"
    }
    """
  expect run_file(van_1900_kg.file(lines))
    == refused(`plan.van:13: there's more than one fitting named "Awning"`)
}

test "a fitting can only stay behind once" with scenarios {
  lines = """
    part "Awning" 30 kg back 1500 mm right 800 mm
    trip "Winter" \{
      without "Awning"
      without "Awning"
    }
    """
  expect run_file(van_1900_kg.file(lines)) == refused(`plan.van:13: "Awning" already stays behind`)
}

test "a place that stays behind is in neither table" with scenarios {
  lines = """
    place "Roof" max 50 kg back 1500 mm
    part "Roof box" 20 kg in "Roof"
    assembly "Carrier" back 4200 mm \{
      part "Frame" 20 kg
      place "Rack" max 60 kg
    }
    part "Rack light" 1 kg in "Rack"
    trip "Cycling" \{
      part "Bike" 20 kg to 25 kg qty 2 in "Rack"
    }
    trip "Paddling" \{
      without "Carrier"
      without "Rack light"
      without "Roof box"
      part "Bike" 20 kg to 25 kg qty 0 in "Rack"
      part "Kayak" 35 kg in "Roof"
    }
    """
  stdout = """
    Small van: 2 of 2 trips within limits

    == Cycling: within limits ==

    Loads (kg)   Expected  Worst case      Limit   Margin
    Front axle  1,133.600   1,135.600  1,550.000  414.400
    Rear axle     852.400     859.400  1,450.000  590.600
    Total       1,986.000   1,991.000  2,800.000  809.000
    In Roof        20.000      20.000     50.000   30.000
    In Rack        46.000      51.000     60.000    9.000

    Remaining payload  809.000 kg in the worst case
    Balance point      1,288 mm behind the front axle, on the center line
    Side to side       993.000 kg left, 993.000 kg right, at worst 0.000 kg apart

    Any one place (kg)  Room left  Limited by
    Roof                   30.000  In Roof
    Rack                    9.000  In Rack

    Heaviest (kg)  Weight    Front    Rear    Left   Right
    Bike           45.000  -18.000  63.000  22.500  22.500
    Roof box       20.000   10.000  10.000  10.000  10.000
    Carrier        20.000   -8.000  28.000  10.000  10.000
    Rack light      1.000   -0.400   1.400   0.500   0.500

    == Paddling: within limits ==

    Loads (kg)   Expected  Worst case      Limit   Margin
    Front axle  1,167.500   1,167.500  1,550.000  382.500
    Rear axle     767.500     767.500  1,450.000  682.500
    Total       1,935.000   1,935.000  2,800.000  865.000
    In Roof        35.000      35.000     50.000   15.000

    Remaining payload  865.000 kg in the worst case
    Balance point      1,190 mm behind the front axle, on the center line
    Side to side       967.500 kg left, 967.500 kg right, at worst 0.000 kg apart
    Stays behind       Carrier, Rack light, Roof box

    Any one place (kg)  Room left  Limited by
    Roof                   15.000  In Roof

    Heaviest (kg)  Weight   Front    Rear    Left   Right
    Kayak          35.000  17.500  17.500  17.500  17.500

    """
  expect run_file(van_1900_kg.file(lines)) == CommandResult { exit_code: 0, stdout }
}

test "cargo can't be in a place that stays behind" with scenarios {
  lines = """
    assembly "Carrier" back 4200 mm \{
      part "Frame" 20 kg
      place "Rack" max 60 kg
    }
    trip "Winter" \{
      without "Carrier"
      part "Bike" 20 kg in "Rack"
    }
    """
  expect run_file(van_1900_kg.file(lines))
    == refused(`plan.van:15: the place "Rack" stays behind, but isn't empty`)
}

test "a bench can't stay behind while its seat carries a passenger" with scenarios {
  lines = """
    material "Water" 1 kg/l
    part "Load" 750 kg back 2 m
    part "Bench" 100 kg back 2 m
    seat "Bench" back 2 m
    trip "T" \{
      without "Bench"
      passenger "Cleo" 70 kg in "Bench"
    }
    """
  expect run_file(van_1900_kg.file(lines)) == refused(
    `plan.van:15: "Bench" stays behind, but the seat "Bench" doesn't: put them in one assembly`
  )
}

test "a can can't stay behind while its tank's water is counted" with scenarios {
  lines = """
    material "Water" 1 kg/l
    part "Load" 430 kg back 0 m
    part "Can" 2 kg back 4200 mm
    tank "Can" 100 l of "Water" back 4200 mm
    trip "T" \{
      fill "Can" 100%
      without "Can"
    }
    """
  expect run_file(van_1900_kg.file(lines)) == refused(
    `plan.van:16: "Can" stays behind, but the tank "Can" doesn't: put them in one assembly`
  )
}

test "a rack can't stay behind while its place is on board, even empty" with scenarios {
  lines = """
    material "Water" 1 kg/l
    trip "T" \{
      without "Rack"
    }
    part "Rack" 20 kg back 4200 mm
    assembly "Rear doors" back 4200 mm \{
      place "Rack" max 60 kg
    }
    """
  expect run_file(van_1900_kg.file(lines)) == refused(
    `plan.van:12: "Rack" stays behind, but the place "Rack" doesn't: put them in one assembly`
  )
}

test "a namesake that stays behind too, or is left out, is no mistake" with scenarios {
  lines = """
    material "Water" 1 kg/l
    assembly "Bench" back 2 m \{
      part "Frame" 100 kg
      seat "Bench"
    }
    part "Can" 2 kg back 4200 mm
    assembly "Carrier" back 4200 mm \{
      part "Frame" 8 kg
      tank "Can" 20 l of "Water"
    }
    part "Roof" 12 kg back 1500 mm
    assembly "Bars" back 1500 mm qty 0 \{
      place "Roof" max 100 kg
    }
    trip "Summer" \{
      fill "Can" 100%
      passenger "Cleo" 80 kg in "Bench"
    }
    trip "Winter" \{
      without "Bench"
      without "Can"
      without "Roof"
      without "Carrier"
      fill "Can" 100%
    }
    """
  stdout = """
    Small van: 2 of 2 trips within limits

    == Summer: within limits ==

    Loads (kg)   Expected  Worst case      Limit   Margin
    Front axle  1,204.000   1,204.000  1,550.000  346.000
    Rear axle     918.000     918.000  1,450.000  532.000
    Total       2,122.000   2,122.000  2,800.000  678.000

    Remaining payload  678.000 kg in the worst case
    Balance point      1,298 mm behind the front axle, on the center line
    Side to side       1,061.000 kg left, 1,061.000 kg right, at worst 0.000 kg apart

    Heaviest (kg)   Weight    Front    Rear    Left   Right
    Bench          100.000   33.333  66.667  50.000  50.000
    Passengers      80.000   26.667  53.333  40.000  40.000
    Carrier         28.000  -11.200  39.200  14.000  14.000
    Roof            12.000    6.000   6.000   6.000   6.000
    Can              2.000   -0.800   2.800   1.000   1.000

    == Winter: within limits ==

    Loads (kg)   Expected  Worst case      Limit   Margin
    Front axle  1,150.000   1,150.000  1,550.000  400.000
    Rear axle     750.000     750.000  1,450.000  700.000
    Total       1,900.000   1,900.000  2,800.000  900.000

    Remaining payload  900.000 kg in the worst case
    Balance point      1,184 mm behind the front axle, on the center line
    Side to side       950.000 kg left, 950.000 kg right, at worst 0.000 kg apart
    Stays behind       Bench, Can, Roof, Carrier

    Nothing is added to the empty van.

    """
  expect run_file(van_1900_kg.file(lines)) == CommandResult { exit_code: 0, stdout }
}

test "a bench that takes its seat with it has no room for a passenger" with scenarios {
  lines = """
    material "Water" 1 kg/l
    assembly "Bench" back 2 m \{
      part "Frame" 100 kg
      seat "Bench"
    }
    trip "T" \{
      without "Bench"
      passenger "Cleo" 70 kg in "Bench"
    }
    """
  expect run_file(van_1900_kg.file(lines))
    == refused(`plan.van:17: the seat "Bench" stays behind on this trip`)
}

test "a dot between thousands doesn't lighten an empty axle" with scenarios {
  van = SmallVan { ..van_1900_kg, empty_front: "1.150 kg" }
  lines = """
    material "Water" 1 kg/l
    trip "T" \{
      part "Load" 500 kg back 0 m
    }
    """
  expect run_file(van.file(lines)) == refused(
    "plan.van:4: `1.150` may have a dot between thousands: leave out the dot, or add a 0 if it's a decimal point"
  )
}

test "a dot between thousands doesn't shrink a sheet" with scenarios {
  lines = """
    material "Water" 1 kg/l
    material "Ply" 8.2 kg/m2
    sheet "Wall" 2440 mm x 1.220 mm of "Ply" qty 7 back 3 m
    trip "T" \{
    }
    """
  expect run_file(van_1900_kg.file(lines)) == refused(
    "plan.van:12: `1.220` may have a dot between thousands: leave out the dot, or add a 0 if it's a decimal point"
  )
}

test "joined files are read past their byte order marks, and plain decimals stay so"
    with scenarios {
  van = SmallVan { ..van_1900_kg, wheelbase: "3.000 m", empty_rear: "888.104 kg" }
  lines = """
    material "Water" 1 kg/l
    \u{feff}part "Pump 1.150 g" 1.150 kg back 3.000 m # Not 3.000 mm.
    part "Winch" 30 kg back 4.2000 mm left 0.125 mm
    \u{feff}# The trips.
    trip "T" \{
    }
    """
  stdout = """
    Small van: 1 of 1 trip within limits

    == T: within limits ==

    Loads (kg)   Expected  Worst case      Limit   Margin
    Front axle  1,179.958   1,179.958  1,550.000  370.042
    Rear axle     889.296     889.296  1,450.000  560.704
    Total       2,069.254   2,069.254  2,800.000  730.746

    Remaining payload  730.746 kg in the worst case
    Balance point      1,289 mm behind the front axle, on the center line
    Side to side       1,034.629 kg left, 1,034.625 kg right, at worst 0.005 kg apart

    Heaviest (kg)  Weight   Front   Rear    Left   Right
    Winch          30.000  29.958  0.042  15.002  14.998
    Pump 1.150 g    1.150   0.000  1.150   0.575   0.575

    """
  expect run_file("\u{feff}" + van.file(lines)) == CommandResult { exit_code: 0, stdout }
}
