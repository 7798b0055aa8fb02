import ./sample_files {
  bare_trip, example, loads_of, plan_of, refusal, storage_example, trip_with, van_block,
}
import ./samples { estimated, exact }
import ./statics { Load, Weight }

test "an assembly moves and multiplies what's in it, and nothing after it" {
  loads = loads_of([
    `assembly "Kitchen" back 2 m left 400 mm qty 2 {`,
    `  assembly "Drawer" qty 3 back 100 mm {`,
    `    part "Runner" 250 g +- 10 g qty 2 right 50 mm`,
    `  }`,
    `  part "Sink" 3 kg`,
    `}`,
    `part "Winch" 30 kg forward 700 mm`,
    bare_trip,
  ])
  expect loads == [estimated(2880, 3120, 2100, -350), exact(6000, 2000, -400), exact(30_000, -700)]
}

test "each line is rounded by itself, so fractions of a gram only add up within one" {
  expect loads_of([`part "Screw" 0.4 g back 5 m qty 10`, bare_trip]) == [exact(4, 5000)]
  expect loads_of(["part \"Screw\" 0.4 g back 5 m\n".repeat(10), bare_trip])
    == List.filled(10, estimated(0, 1, 5000))

  // These reach the front axle's limit exactly.
  expect not plan_of([`part "A" 599999.5 g back 0 m`, `part "B" 0.5 g back 0 m`, bare_trip])
    .is_within_limits()
}

test "cargo is only on board for its own trip" {
  lines = [`trip "Cycling" {`, `part "Bike" 15 kg qty 2 back 5 m`, `}`, bare_trip]
  expect loads_of(lines, trip: 0) == [exact(30_000, 5000)]
  expect loads_of(lines, trip: 1).is_empty()
}

test "a file needs one van, and trips with different names" {
  expect read("") fails Mistake { line: none, message: "there's no `van`" }
  expect refusal([van_block]) == "10: a file can only have one van"
  expect refusal([]) == "there's no `trip` to report on"
  expect refusal([`trip "A" {`, `}`, `trip "A" {`, `}`]) == `3: there's already a trip named "A"`
}

test "nothing that's written is ignored" {
  expect refusal([`prat "Sink" 3 kg back 1 m`]).starts_with("1: `prat` can't be used here")
  expect refusal([`assembly "A" {`, `trip "B" {`, `}`, `}`])
    .starts_with("2: `trip` can't be used here")
  expect refusal([`part "Sink" 3 kg back 1 m x 2`])
    == "1: expected the end of the line, but found `x`"
  expect refusal([`part "Sink" 3 kg back 1 m {`, `part "Tap" 1 kg`, `}`])
    == "1: expected the end of the line, but found `\{`"
  expect refusal([`assembly "A" back 1 m { part "Tap" 1 kg }`])
    == "1: expected the end of the line, but found `part`"
}

test "a part that's after a comment and a line separator isn't lost" {
  expect refusal(["# Heavy\u{2028}part \"Safe\" 2000 kg back 2 m", `trip "A" {`, `}`])
    .starts_with("1: this line has a break")
}

test "a misspelled definition is reported on its own line, and not as a missing one" {
  expect read(van_block.replace("van \"", "vna \"")) fails Mistake { line: 1, .. }
  expect refusal([`cable "Feed" 1 m of "Copper" back 1 m`, `materiel "Copper" 190 g/m`])
    .starts_with("2: `materiel` can't be used here")
}

const supplies = """
  material "Ply" 8.2 kg/m2 +- 5%
  material "Aluminum" 2700 kg/m3
  material "Copper" 190 g/m
  """

// Returns the low, expected and high weights of the thing on `line`.
fn grams_of(line: Str) -> (Int, Int, Int) {
  weight = loads_of(["{line} back 1 m", supplies, bare_trip])[0].weight
  (weight.low, weight.expected, weight.high)
}

test "a sheet is weighed by its area, or by its volume" {
  expect grams_of(`sheet "Side" 900 mm x 60 cm of "Ply"`) == (4206, 4428, 4650)
  expect grams_of(`sheet "Tray" 2 m x 1 m x 1.5 mm of "Aluminum" qty 2`) == (16_200, 16_200, 16_200)
}

test "a cable is weighed by its length" {
  expect grams_of(`cable "Feed" 4.5 m of "Copper"`) == (855, 855, 855)
}

test "an estimated size and an estimated material compound" {
  expect grams_of(`sheet "Side" 1 m +- 10% x 1 m of "Ply"`) == (7011, 8200, 9471)
}

test "a material has to be defined once, and suit its use" {
  expect refusal([`cable "Feed" 1 m of "Gold"`, supplies]) == `1: there's no material named "Gold"`
  expect refusal([`material "Ply" 1 kg/m2`, supplies])
    == `2: there's already a material named "Ply"`
  expect refusal([`cable "Feed" 1 m of "Ply"`, supplies])
    == `1: a cable needs a material in g/m or kg/m, and "Ply" isn't`
  expect refusal([`sheet "Side" 1 m x 1 m x 9 mm of "Ply"`, supplies])
    == `1: a sheet with a thickness needs a material in kg/m3 or kg/l, and "Ply" isn't`
  expect refusal([`sheet "Tray" 1 m x 1 m of "Aluminum"`, supplies])
    == `1: a sheet with no thickness needs a material in g/m2 or kg/m2, and "Aluminum" isn't`
}

const gas_locker = """
  material "Propane" 0.5 kg/l
  assembly "Locker" back 3 m qty 2 \{
    tank "Gas" 20 l of "Propane" left 100 mm
  }
  """

fn filled(level: Str) -> List<Load> {
  loads_of([`trip "A" {`, "fill \"Gas\" {level}", `}`, gas_locker])
}

test "a trip fills every copy of a tank, by percentage or by volume" {
  expect filled(each("100%", "20 l")) == [exact(20_000, 3000, -100)]
  expect filled(each("12.5%", "2.5 l")) == [exact(2500, 3000, -100)]
  expect filled(each("0%", "0 l")) == [exact(0, 3000, -100)]
  expect filled("0% to 100%") == [estimated(0, 20_000, 3000, -100)]
  expect filled(each("100.01%", "20.001 l", "95% +- 6%")) fails Mistake {
    line: 2,
    message: "that's more than the tank holds",
  }
}

// A file with a bladder behind the rear axle, which holds somewhere from 90 to 110 liters.
fn bladder(level: Str, cargo: Str = "") -> List<Text> {
  [
    trip_with(["fill \"Bladder\" {level}", cargo]),
    `material "Water" 1 kg/l`,
    `tank "Bladder" 100 l +- 10% of "Water" back 5 m`,
  ]
}

test "a percentage of an estimated capacity is an estimate" {
  expect loads_of(bladder("100%")) == [estimated(90_000, 110_000, 5000)]
  expect loads_of(bladder("0%")) == [exact(0, 5000)]
  expect loads_of(bladder("40% to 60%"))[0].weight
    == Weight { low: 36_000, expected: 50_000, high: 66_000 }
}

test "a fill in liters counts as it's written, or as much of it as turns out to fit" {
  expect loads_of(bladder("60 l")) == [exact(60_000, 5000)]
  expect loads_of(bladder("110 l")) == loads_of(bladder("100%"))
  expect loads_of(bladder("95 l"))[0].weight
    == Weight { low: 90_000, expected: 95_000, high: 95_000 }
  expect loads_of(bladder("80 l to 110 l")) == [estimated(80_000, 110_000, 5000)]
  expect plan_of(bladder(each("110.001 l", "80 l to 111 l"))) fails Mistake {
    line: 2,
    message: "that's more than the tank holds",
  }
}

test "either end of an estimated capacity can overload an axle" {
  // At 90 l it takes 22.5 kg off the front, and at 110 l it puts 137.5 kg on the rear.
  expect plan_of(bladder("100%", `part "Winch" 622.5 kg back 0 m`)).is_within_limits()
  expect not plan_of(bladder("100%", `part "Winch" 622.501 kg back 0 m`)).is_within_limits()
  expect plan_of(bladder("100%", `part "Box" 1262.5 kg back 4 m`)).is_within_limits()
  expect not plan_of(bladder("100%", `part "Box" 1262.501 kg back 4 m`)).is_within_limits()
}

test "liters that may not fit in the tank can't be counted on to lighten the front" {
  level = each("90 l", "100 l", "110 l", "95 l to 105 l")
  expect plan_of(bladder(level, `part "Winch" 622.5 kg back 0 m`)).is_within_limits()
  expect not plan_of(bladder(level, `part "Winch" 622.501 kg back 0 m`)).is_within_limits()
}

test "a trip has to fill each tank exactly once" {
  fill = `fill "Gas" 5%`
  expect refusal([`trip "A" {`, `}`, gas_locker]) == "1: this trip has no `fill` for \"Gas\""
  expect refusal([`trip "A" {`, fill, fill, `}`, gas_locker]) == `3: this trip already fills "Gas"`
  expect refusal([`trip "A" {`, fill, `}`]) == `2: there's no tank named "Gas"`
}

test "a tank is a fitting, with a position and a name of its own" {
  tank = `tank "Gas" 5 l of "Propane" back 1 m`
  expect refusal([tank, gas_locker]) == `4: there's already a tank named "Gas"`
  expect refusal([`tank "Spare" 5 l of "Propane"`, gas_locker])
    .starts_with("1: this has no position")
  expect refusal([`trip "A" {`, `assembly "B" {`, tank, `}`, `}`]).starts_with("3: `tank` can't be")
}

test "a passenger counts once, at the seat" {
  lines = [
    `assembly "Rear seats" back 2 m qty 2 {`,
    `  seat "Row" right 300 mm`,
    `}`,
    `trip "Two" {`,
    `  passenger "Ann" 70 kg +- 5 kg in "Row"`,
    `  passenger "Bo" 30 kg in "Row"`,
    `}`,
    `trip "Parked" {`,
    `}`,
  ]
  expect loads_of(lines, trip: 0)
    == [estimated(65_000, 75_000, 2000, 300), exact(30_000, 2000, 300)]
  expect loads_of(lines, trip: 1).is_empty()
}

test "a seat is a fitting, with a position and a name of its own" {
  seat = `seat "Cab" back 1 m`
  expect refusal([seat, seat]) == `2: there's already a seat named "Cab"`
  expect refusal([`seat "Cab"`]).starts_with("1: this has no position")
  expect refusal([`trip "A" {`, seat, `}`]).starts_with("2: `seat` can't be used here")
  expect refusal([`trip "A" {`, `passenger "Ann" 70 kg in "Cab"`, `}`])
    == `2: there's no seat named "Cab"`
}

test "a passenger can only be listed directly in a trip" {
  seat = `seat "Cab" back 1 m`
  passenger = `passenger "Ann" 70 kg in "Cab"`
  refused = "`passenger` can't be used here"
  expect refusal([seat, passenger]).starts_with("2: {refused}")
  expect refusal([seat, `assembly "B" {`, passenger, `}`]).starts_with("3: {refused}")
  expect refusal([seat, `trip "A" {`, `assembly "B" {`, passenger, `}`, `}`])
    .starts_with("4: {refused}")
}

test "a left-out seat keeps its name, and a left-out tank still needs a fill" {
  expect refusal([`seat "Cab" back 1 m qty 0`, `seat "Cab" back 1 m`])
    == `2: there's already a seat named "Cab"`
  expect refusal([`trip "A" {`, `}`, gas_locker.replace("qty 2", "qty 0")])
    == "1: this trip has no `fill` for \"Gas\""
}

// Returns the ways to spoil a line: with a stray word anywhere, or without one of its words.
fn typos_in(line: Str) -> List<Text> {
  var typos: List<Text> = ["{line} oops"], start = 0, is_in_name = false
  for end in 0..=line.size {
    if line.get(end) == '"' { is_in_name = not is_in_name }
    if end < line.size and (is_in_name or line[end] != ' ') { continue }

    typos.push("{line[..start]}oops {line[start..]}")

    // Between two spaces there's no word to leave out.
    if start < end { typos.push("{line[..start]}{line[end..]}") }
    start = end + 1
  }

  typos
}

test "a stray or missing word anywhere in a file is refused, with its line" {
  set_time_limit(120s)
  text = each(example, storage_example).utf8_lossy()
  lines = text.lines()
  for index, line in lines {
    if line.is_blank() or line.starts_with("#") or line.trim() == "}" { continue }

    // The braces are left alone, since one that's missing is only noticed on another line.
    brace = if line.ends_with("\{") { " \{" } else { "" }
    for typo in typos_in(line.trim_suffix("\{").trim()) {
      spoiled = "{lines[..index].join("\n")}\n{typo}{brace}\n{lines[index + 1..].join("\n")}"
      expect read(spoiled) fails Mistake { line: index + 1, .. }
    }
  }
}

test "a file that has lost a brace is refused" {
  text = example.utf8_lossy()
  for at, byte in example {
    if byte is '{' | '}' {
      expect read("{text[..at]}{text[at + 1..]}") fails Mistake { .. }
    }
  }
}

test "whatever ends a line, the file means the same or that line is refused" {
  set_time_limit(120s)

  // These are all of Unicode's mandatory line breaks.
  ending = each("\n", "\r\n", "\r", "\u{b}", "\u{c}", "\u{85}", "\u{2028}", "\u{2029}")
  comment = each("", " # Note")
  text = example.utf8_lossy()
  intended = read(text)
  lines = text.lines().filter(line => not line.is_blank())
  for number in 1..=lines.size {
    changed = "{lines[..number].join("\n")}{comment}{ending}{lines[number..].join("\n")}"
    plan = read(changed) catch mistake {
      expect mistake.line == number and ending is not "\n" | "\r\n" | "\r"
      continue
    }

    expect plan == intended
  }
}

test "byte order marks at the start of any line change nothing" {
  set_time_limit(120s)

  marks = "\u{feff}".repeat(each(1, 3))
  ending = each("\n", "\r\n", "\r")
  intended = read(storage_example)
  lines = storage_example.utf8_lossy().lines().map(line => "{line}{ending}")
  for at in 0..=lines.size {
    expect read("{lines[..at].join("")}{marks}{lines[at..].join("")}") == intended
  }
}

// Every measure here that has four or five digits could be written with a dot between thousands.
const thousands = """
  van "Truck" \{
    wheelbase 4035 mm
    track 1800 mm
    empty-front 1150 kg to 1250 kg left 1001 mm
    empty-rear 12500 kg +- 1200 kg right 1001 mm
    max-front 1850 kg
    max-rear 20000 kg
    max-total 99999 kg
    min-front 1000 kg
    max-side-difference 1500 kg
  }
  material "Ply" 8200 g/m2 +- 1100 g/m2
  material "Copper" 1050 g/m to 1150 g/m
  material "Water" 1000 kg/m3
  seat "Cab" forward 1100 mm right 1001 mm
  place "Rack" max 60000 g back 4200 mm
  tank "Can" 20 l of "Water" left 1001 mm in "Rack"
  assembly "Lining" back 3200 mm \{
    sheet "Wall" 2440 mm x 1220 mm +- 1001 mm of "Ply" qty 7
    sheet "Ice" 900 mm to 1100 mm x 1001 mm x 1002 mm of "Water"
    assembly "Spares" qty 0 forward 1200 mm \{
      cable "Feed" 12500 mm of "Copper" back 1300 mm
      place "Bin" max 5000 g left 1001 mm
    }
  }
  trip "A" \{
    fill "Can" 100%
    passenger "Ann" 68000 g +- 2500 g in "Cab"
    part "Bike" 15 kg +- 1500 g qty 0 back 4200 mm
    assembly "Bags" forward 1500 mm in "Rack" \{
      part "Bag" 900 g to 1100 g
    }
  }
  """

test "wherever a dot is put between thousands, that line is refused" {
  expect read(thousands) succeeds

  words = thousands.split(' ').list()
  for at, word in words {
    if word.to_int() is not some(1000..=99_999) { continue }

    dotted = "{word[..word.size - 3]}.{word[word.size - 3..]}"
    before = words[..at].join(" ")
    for space in [" ", ""] {
      expect read("{before} {dotted}{space}{words[at + 1..].join(" ")}") fails Mistake {
        line: before.count("\n") + 1,
        message: "`{dotted}` may have a dot between thousands: leave out the dot, or add a 0 if it's a decimal point",
      }
    }
  }
}

// In these two lists, N stands for the number.
const doubtful_lines = [
  `part "A" 1 kg back N mm`,
  `part "A" N g back 1 m`,
  `material "A" N g/m`,
  `material "A" N g/m2`,
  `material "A" N kg/m3`,
]

const plain_lines = [
  `part "A" N kg back 1 m`,
  `place "A" max N kg back 1 m`,
  `part "A" 1 kg back N cm`,
  `part "A" 1 kg back N m`,
  `part "A" 1 kg +- N% back 1 m`,
  `material "A" N kg/m`,
  `material "A" N kg/m2`,
  `material "A" N kg/l`,
]

test "only one or two digits, the first not 0, and then a dot and three digits are doubtful" {
  whole = each("", "0", "00", "01", "1", "9", "10", "99", "012", "100", "1000")
  fraction = each("0", "15", "000", "150", "999", "1500", "150000")
  is_doubtful = whole is "1" | "9" | "10" | "99" and fraction is "000" | "150" | "999"
  files = doubtful_lines.map(line => "{thousands}\n{line}") + [thousands.replace("1850 kg", "N kg")]
  for file in files {
    written = file.replace("N", "{whole}.{fraction}")
    if is_doubtful {
      expect read(written) fails Mistake { .. }
      expect read(file.replace("N", "{whole}.{fraction}0")) succeeds
    } else {
      expect read(written) succeeds
    }
  }
}

test "in any other unit, a dot is a decimal point" {
  files = plain_lines.map(line => "{thousands}\n{line}") + [
    thousands.replace("20 l", "N l"),
    thousands.replace("4035 mm", "N m"),
    thousands.replace("1800 mm", "N cm"),
    thousands.replace("1200 kg", "N%"),
  ]
  for file in files {
    expect read(file.replace("N", "1.150")) == read(file.replace("N", "1.15"))
  }
}
