import ./sample_files { bare_trip, example, loads_of, plan_of, refusal, storage_example, van_block }
import ./samples { estimated, exact }

test "an assembly moves and multiplies what's in it, and nothing after it" {
  loads = loads_of([
    `assembly "Kitchen" back 2 m left 400 mm qty 2 {`,
    `  assembly "Drawer" qty 3 back 100 mm {`,
    `    part "Runner" 250 g +- 10 g qty 2 right 50 mm`,
    `  }`,
    `  part "Sink" 3 kg`,
    `}`,
    `part "Winch" 30 kg forward 700 mm`,
    bare_trip,
  ])
  expect loads == [estimated(2880, 3120, 2100, -350), exact(6000, 2000, -400), exact(30_000, -700)]
}

test "each line is rounded by itself, so fractions of a gram only add up within one" {
  expect loads_of([`part "Screw" 0.4 g back 5 m qty 10`, bare_trip]) == [exact(4, 5000)]
  expect loads_of(["part \"Screw\" 0.4 g back 5 m\n".repeat(10), bare_trip])
    == List.filled(10, estimated(0, 1, 5000))

  // These reach the front axle's limit exactly.
  expect not plan_of([`part "A" 599999.5 g back 0 m`, `part "B" 0.5 g back 0 m`, bare_trip])
    .is_within_limits()
}

test "cargo is only on board for its own trip" {
  lines = [`trip "Cycling" {`, `part "Bike" 15 kg qty 2 back 5 m`, `}`, bare_trip]
  expect loads_of(lines, trip: 0) == [exact(30_000, 5000)]
  expect loads_of(lines, trip: 1).is_empty()
}

test "a file needs one van, and trips with different names" {
  expect read("") fails Mistake { line: none, message: "there's no `van`" }
  expect refusal([van_block]) == "10: a file can only have one van"
  expect refusal([]) == "there's no `trip` to report on"
  expect refusal([`trip "A" {`, `}`, `trip "A" {`, `}`]) == `3: there's already a trip named "A"`
}

test "nothing that's written is ignored" {
  expect refusal([`prat "Sink" 3 kg back 1 m`]).starts_with("1: `prat` can't be used here")
  expect refusal([`assembly "A" {`, `trip "B" {`, `}`, `}`])
    .starts_with("2: `trip` can't be used here")
  expect refusal([`part "Sink" 3 kg back 1 m x 2`])
    == "1: expected the end of the line, but found `x`"
  expect refusal([`part "Sink" 3 kg back 1 m {`, `part "Tap" 1 kg`, `}`])
    == "1: expected the end of the line, but found `\{`"
  expect refusal([`assembly "A" back 1 m { part "Tap" 1 kg }`])
    == "1: expected the end of the line, but found `part`"
}

test "a part that's after a comment and a line separator isn't lost" {
  expect refusal(["# Heavy\u{2028}part \"Safe\" 2000 kg back 2 m", `trip "A" {`, `}`])
    .starts_with("1: this line has a break")
}

test "a misspelled definition is reported on its own line, and not as a missing one" {
  expect read(van_block.replace("van \"", "vna \"")) fails Mistake { line: 1, .. }
  expect refusal([`cable "Feed" 1 m of "Copper" back 1 m`, `materiel "Copper" 190 g/m`])
    .starts_with("2: `materiel` can't be used here")
}

// Returns the ways to spoil a line: with a stray word anywhere, or without one of its words.
fn typos_in(line: Str) -> List<Text> {
  var typos: List<Text> = ["{line} oops"], start = 0, is_in_name = false
  for end in 0..=line.size {
    if line.get(end) == '"' { is_in_name = not is_in_name }
    if end < line.size and (is_in_name or line[end] != ' ') { continue }

    typos.push("{line[..start]}oops {line[start..]}")

    // Between two spaces there's no word to leave out.
    if start < end { typos.push("{line[..start]}{line[end..]}") }
    start = end + 1
  }

  typos
}

test "a stray or missing word anywhere in a file is refused, with its line" {
  set_time_limit(120s)
  text = each(example, storage_example).utf8_lossy()
  lines = text.lines()
  for index, line in lines {
    if line.is_blank() or line.starts_with("#") or line.trim() == "}" { continue }

    // The braces are left alone, since one that's missing is only noticed on another line.
    brace = if line.ends_with("\{") { " \{" } else { "" }
    for typo in typos_in(line.trim_suffix("\{").trim()) {
      spoiled = "{lines[..index].join("\n")}\n{typo}{brace}\n{lines[index + 1..].join("\n")}"
      expect read(spoiled) fails Mistake { line: index + 1, .. }
    }
  }
}

test "a file that has lost a brace is refused" {
  text = example.utf8_lossy()
  for at, byte in example {
    if byte is '{' | '}' {
      expect read("{text[..at]}{text[at + 1..]}") fails Mistake { .. }
    }
  }
}

test "whatever ends a line, the file means the same or that line is refused" {
  set_time_limit(120s)

  // These are all of Unicode's mandatory line breaks.
  ending = each("\n", "\r\n", "\r", "\u{b}", "\u{c}", "\u{85}", "\u{2028}", "\u{2029}")
  comment = each("", " # Note")
  text = example.utf8_lossy()
  intended = read(text)
  lines = text.lines().filter(line => not line.is_blank())
  for number in 1..=lines.size {
    changed = "{lines[..number].join("\n")}{comment}{ending}{lines[number..].join("\n")}"
    plan = read(changed) catch mistake {
      expect mistake.line == number and ending is not "\n" | "\r\n" | "\r"
      continue
    }

    expect plan == intended
  }
}

test "byte order marks at the start of any line change nothing" {
  set_time_limit(120s)

  marks = "\u{feff}".repeat(each(1, 3))
  ending = each("\n", "\r\n", "\r")
  intended = read(storage_example)
  lines = storage_example.utf8_lossy().lines().map(line => "{line}{ending}")
  for at in 0..=lines.size {
    expect read("{lines[..at].join("")}{marks}{lines[at..].join("")}") == intended
  }
}
