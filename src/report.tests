import tasks
import ./reader
import ./sample_files { van_block }
import ./samples { chassis, estimated, exact, in_place, ratings }

fn carrying(take loads: List<statics.Load>, take places: List<Place> = []) -> Loading {
  Loading { chassis, ratings, loads, places }
}

fn summary_of(within: Size, outside: Size) -> Text {
  trips = List.filled_by(within + outside, i => {
    "trip \"{i}\" \{\npart \"Box\" {if i < within { 1 } else { 9000 }} kg back 1 m\n}\n"
  })

  output = render(reader.read("{van_block}\n{trips.join("")}"), Detail { top: 1, depth: 1 })
  "{output.cut('\n').0}\n"
}

test "the first line has no comma" {
  expect summary_of(1200, 0) == "Test van: 1200 of 1200 trips within limits\n"
}

test "both counts on the first line are plain digits, on either side of a thousand" {
  within = each(0, 1, 999, 1000)
  outside = each(1, 1000)
  [_, _, passed, "of", all, noun, ..] =
    summary_of(within, outside).words().list() else panic("too few words")
  expect passed.parse_digits(10) == within and all.parse_digits(10) == within + outside
  expect noun == if all == "1" { "trip" } else { "trips" }
}

test "the overview gives the payload and the balance" {
  expect overview(carrying([exact(1000, 0), estimated(800, 1200, 3000, -500)])) == """
    Remaining payload  1.300 kg in the worst case
    Balance point      1,500 mm behind the front axle, 250 mm left of the center line
    Side to side       1.250 kg left, 0.750 kg right, at worst 0.600 kg apart

    """
  expect payload(carrying([exact(1801, 0)])) == "none, until this trip is within limits"
}

test "the balance point is worded for where it is" {
  expect balance_point(carrying([exact(5, -20, 7)]))
    == "20 mm ahead of the front axle, 7 mm right of the center line"
  expect balance_point(carrying([exact(5, 20)]))
    == "20 mm behind the front axle, on the center line"
  expect balance_point(carrying([exact(0, 20)])) == "none, since nothing has any weight"
}

test "each rated place that's on board has a row at the end of the loads" {
  position = statics.Position {}
  places: List<Place> = [
    Place { name: "Old rack", position, rating: 0, is_fitted: false },
    Place { name: "Roof", position, rating: 100 },
    Place { name: "Aisle", position },
    Place { name: "Hook", position, rating: 0 },
  ]
  loading = carrying([in_place(1, estimated(90, 110, 0))], places)
  expect margins_table(loading, places_on_board: [1, 2, 3]) == """
    Loads (kg)  Expected  Worst case  Limit  Margin
    Front axle     0.100       0.110  1.800   1.690
    Rear axle      0.000       0.000  2.200   2.200
    Total          0.100       0.110  3.500   3.390
    In Roof        0.100       0.110  0.100  -0.010  OVER
    In Hook        0.000       0.000  0.000   0.000

    """
}

// Reports on assemblies that are each inside the one before, and have that many parts of their own.
fn report_within(max_bytes: Int, parts: [Int], detail: Detail) -> Text {
  levels = parts.map(count => "assembly \"Box\" \{\n" + "part \"Nut\" 1 g back 1 m\n".repeat(count))
  plan = reader.read("{van_block}\n{levels.join("")}{"}\n".repeat(parts.size)}trip \"A\" \{\n}")
  tasks.isolated(limits: tasks.Limits { memory: max_bytes }, () => render(plan, detail))
}

test "a part isn't held in memory once for each assembly that it's in" {
  parts = List.filled(299, 0) + [2000]
  expect report_within(8 << 20, parts, Detail { top: 1, depth: 301 }).contains("(1999 more)")
}

test "a report's memory is in proportion to its file and its text, whatever their shape" {
  parts = List.filled(each(0, 10, 200), each(0, 10)) + [each(1, 2000)]
  detail = Detail { top: each(1, 9999), depth: each(1, 20, 9999) }
  output = report_within(1 << 28, parts, detail)
  max_bytes = 64_000 + 400 * (parts.size + parts.sum()) + 16 * output.size
  expect report_within(max_bytes, parts, detail) == output
}
