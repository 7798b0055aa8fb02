import ./outline { Mistake }
import ./reader

fn read(text: Str, dimension: Dimension = :mass) -> (i128, i128, i128) {
  statements = outline.parse("value {text}")
  var line = statements[0].line()
  (_, estimate) = read_estimate(edit line, [dimension])
  line.expect_end()
  (estimate.low, estimate.expected, estimate.high)
}

fn refusal(text: Str) -> Text {
  _ = read(text) catch Mistake(mistake) { return mistake.message }
  panic("it was accepted")
}

test "units of one dimension agree" {
  expect read(each("1.5 kg", "1500 g")).1 == 1_500_000
  expect read(each("1.5 m", "150 cm", "1500 mm"), :length).1 == 1_500_000
  expect read(each("0.19 kg/m", "190 g/m"), :per_length).1 == 190_000
  expect read(each("8.2 kg/m2", "8200 g/m2"), :per_area).1 == 8_200_000
  expect read(each("0.68 kg/l", "680 kg/m3"), :density).1 == 680_000
  expect read("1.5 l", :volume).1 == 1500
}

test "an estimate can be a range, a tolerance or a percentage" {
  expect read("20 g") == (20_000, 20_000, 20_000)
  expect read(each("18 g to 0.022 kg", "20 g +- 2 g", "20 g ± 10%")) == (18_000, 20_000, 22_000)
  expect read("50% +- 10%", :fraction) == (4000, 5000, 6000)
}

test "a small tolerance isn't rounded away" { expect read("1 g +- 0.01%") == (999, 1000, 1001) }

test "a number that could be misread is refused" {
  expect refusal("heavy") == "expected a number in g or kg, but found `heavy`"
  expect refusal("20") == "expected g or kg after 20, but found the end of the line"
  expect refusal("20 mm") == "expected g or kg after 20, but found `mm`"
  expect refusal("0.0001 g") == "0.0001 g is too large, or has more than 3 decimal places"
  expect refusal("99999999999999999999 g").contains("too large")
  expect refusal("3 kg to 2 kg") == "a range has to begin with its lower end"
  expect refusal(each("3 kg +- 4 kg", "3 kg +- 101%"))
    == "a tolerance can't be larger than its value"

  for digits in ["1,200", "-5", "5-7", "1.2.3", "."] {
    expect refusal("{digits} kg") == "expected a number such as 1200 or 12.5, but found `{digits}`"
  }
}

type Percent = Int where 0 <= it <= 100

// The claims only cover what's accepted.
test "every estimate that makes sense is accepted" (a: u32, b: u32, percent: Percent) {
  small = i128(min(a, b))
  large = i128(max(a, b))
  expect read("{small} g to {large} g") == (small * 1000, (small + large) * 500, large * 1000)
  expect read("{large} g +- {small} g")
    == ((large - small) * 1000, large * 1000, (large + small) * 1000)
  expect read("{large} g +- {percent}%")
    == (large * 10 * (100 - percent), large * 1000, large * 10 * (100 + percent))
}

// Every measure here that has four or five digits could be written with a dot between thousands.
const thousands = """
  van "Truck" \{
    wheelbase 4035 mm
    track 1800 mm
    empty-front 1150 kg to 1250 kg left 1001 mm
    empty-rear 12500 kg +- 1200 kg right 1001 mm
    max-front 1850 kg
    max-rear 20000 kg
    max-total 99999 kg
    min-front 1000 kg
    max-side-difference 1500 kg
  }
  material "Ply" 8200 g/m2 +- 1100 g/m2
  material "Copper" 1050 g/m to 1150 g/m
  material "Water" 1000 kg/m3
  seat "Cab" forward 1100 mm right 1001 mm
  place "Rack" max 60000 g back 4200 mm
  tank "Can" 20 l of "Water" left 1001 mm in "Rack"
  assembly "Lining" back 3200 mm \{
    sheet "Wall" 2440 mm x 1220 mm +- 1001 mm of "Ply" qty 7
    sheet "Ice" 900 mm to 1100 mm x 1001 mm x 1002 mm of "Water"
    assembly "Spares" qty 0 forward 1200 mm \{
      cable "Feed" 12500 mm of "Copper" back 1300 mm
      place "Bin" max 5000 g left 1001 mm
    }
  }
  trip "A" \{
    fill "Can" 100%
    passenger "Ann" 68000 g +- 2500 g in "Cab"
    part "Bike" 15 kg +- 1500 g qty 0 back 4200 mm
    assembly "Bags" forward 1500 mm in "Rack" \{
      part "Bag" 900 g to 1100 g
    }
  }
  """

test "wherever a dot is put between thousands, that line is refused" {
  expect reader.read(thousands) succeeds

  words = thousands.split(' ').list()
  for at, word in words {
    if word.to_int() is not some(1000..=99_999) { continue }

    dotted = "{word[..word.size - 3]}.{word[word.size - 3..]}"
    before = words[..at].join(" ")
    for space in [" ", ""] {
      expect reader.read("{before} {dotted}{space}{words[at + 1..].join(" ")}") fails Mistake {
        line: before.count("\n") + 1,
        message: "`{dotted}` may have a dot between thousands: leave out the dot, or add a 0 if it's a decimal point",
      }
    }
  }
}

// In these two lists, N stands for the number.
const doubtful_lines = [
  `part "A" 1 kg back N mm`,
  `part "A" N g back 1 m`,
  `material "A" N g/m`,
  `material "A" N g/m2`,
  `material "A" N kg/m3`,
]

const plain_lines = [
  `part "A" N kg back 1 m`,
  `place "A" max N kg back 1 m`,
  `part "A" 1 kg back N cm`,
  `part "A" 1 kg back N m`,
  `part "A" 1 kg +- N% back 1 m`,
  `material "A" N kg/m`,
  `material "A" N kg/m2`,
  `material "A" N kg/l`,
]

test "only one or two digits, the first not 0, and then a dot and three digits are doubtful" {
  whole = each("", "0", "00", "01", "1", "9", "10", "99", "012", "100", "1000")
  fraction = each("0", "15", "000", "150", "999", "1500", "150000")
  is_doubtful = whole is "1" | "9" | "10" | "99" and fraction is "000" | "150" | "999"
  files = doubtful_lines.map(line => "{thousands}\n{line}") + [thousands.replace("1850 kg", "N kg")]
  for file in files {
    written = file.replace("N", "{whole}.{fraction}")
    if is_doubtful {
      expect reader.read(written) fails Mistake { .. }
      expect reader.read(file.replace("N", "{whole}.{fraction}0")) succeeds
    } else {
      expect reader.read(written) succeeds
    }
  }
}

test "in any other unit, a dot is a decimal point" {
  files = plain_lines.map(line => "{thousands}\n{line}") + [
    thousands.replace("20 l", "N l"),
    thousands.replace("4035 mm", "N m"),
    thousands.replace("1800 mm", "N cm"),
    thousands.replace("1200 kg", "N%"),
  ]
  for file in files {
    expect reader.read(file.replace("N", "1.150")) == reader.read(file.replace("N", "1.15"))
  }
}
