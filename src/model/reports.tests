// Works out the report that a file should get, with one space between its columns.
import ./loads { Row, Setting, Shares, broken_labels, is_safe, rows_of, shares_of }
import ./masses { Laden, Mass, nearest }

// Returns the lines of each paragraph.
pub fn expected_report(
  trips: [Laden],
  limits: Map<Setting, Int>,
  top: Int,
  depth: Int,
) -> List<List<Text>> {
  passed = trips.count(laden => is_safe(rows_of(laden), limits))
  plural = if trips.size > 1 { "s" } else { "" }
  var paragraphs: List<List<Text>> = [
    ["Model: {passed} of {trips.size} trip{plural} within limits"],
  ]
  for i, laden in trips {
    rows = rows_of(laden)
    verdict = if is_safe(rows, limits) { "within limits" } else { "OUTSIDE LIMITS" }
    paragraphs.push(["== Trip {i}: {verdict} =="])
    paragraphs.push(loads_lines(rows, limits))
    paragraphs.push(
      [payload_line(rows, limits), balance_line(laden.masses), sides_line(rows)]
        + stays_behind_lines(laden)
    )
    if not laden.places_on_board.is_empty() { paragraphs.push(places_lines(laden, limits)) }
    paragraphs.push(heaviest_lines(laden.masses, top, depth))
  }

  paragraphs
}

fn kilograms(grams: Int) -> Text {
  sign = if grams < 0 { "-" } else { "" }
  "{sign}{(grams.abs() / 1000).with_commas()}.{(grams.abs() % 1000).zero_pad(3)}"
}

fn loads_lines(rows: [Row], limits: Map<Setting, Int>) -> List<Text> {
  var lines: List<Text> = ["Loads (kg) Expected Worst case Limit Margin"]
  for row in rows {
    limit = row.limit(limits) else continue
    margin = row.margin(limit)
    if row.is_minimum and limit == 0 and margin >= 0 { continue }

    flag = if margin >= 0 { "" } else if row.is_minimum { " UNDER" } else { " OVER" }
    cells = [row.expected, row.worst, limit, margin].map(kilograms)
    lines.push("{row.label} {cells.join(" ")}{flag}")
  }

  lines
}

fn find_row(rows: [Row], label: Str) -> Row {
  rows.first_where(row => row.label == label) else panic("there's no such row")
}

fn payload_line(rows: [Row], limits: Map<Setting, Int>) -> Text {
  if not is_safe(rows, limits) {
    return "Remaining payload none, until this trip is within limits"
  }

  on_axles = find_row(rows, "Front axle").worst + find_row(rows, "Rear axle").worst
  grams = min(
    limits[:max_total] - find_row(rows, "Total").worst,
    limits[:max_front] + limits[:max_rear] - on_axles,
  )
  "Remaining payload {kilograms(grams)} kg in the worst case"
}

fn balance_line(masses: [Mass]) -> Text {
  grams = masses.sum(mass => mass.expected)
  if grams == 0 { return "Balance point none, since nothing has any weight" }

  back = nearest(masses.sum(mass => mass.expected * mass.back), grams)
  right = nearest(masses.sum(mass => mass.expected * mass.right), grams)
  along = if back < 0 {
    "{(-back).with_commas()} mm ahead of"
  } else {
    "{back.with_commas()} mm behind"
  }

  across = match right.sign() {
    0 => "on"
    1 => "{right.with_commas()} mm right of"
    else => "{(-right).with_commas()} mm left of"
  }

  "Balance point {along} the front axle, {across} the center line"
}

fn sides_line(rows: [Row]) -> Text {
  left = kilograms(find_row(rows, "Left side, minimum").expected)
  right = kilograms(find_row(rows, "Right side, minimum").expected)
  apart = max(find_row(rows, "Left minus right").worst, find_row(rows, "Right minus left").worst)
  "Side to side {left} kg left, {right} kg right, at worst {kilograms(apart)} kg apart"
}

fn stays_behind_lines(laden: Laden) -> List<Text> {
  if laden.left_behind.is_empty() { [] } else { ["Stays behind {laden.left_behind.join(", ")}"] }
}

fn broken_with(laden: Laden, place: Size, grams: Int, limits: Map<Setting, Int>) -> List<Text> {
  changed = Laden { ..laden, masses: laden.masses + [laden.mass_in(place, grams)] }
  broken_labels(rows_of(changed), limits)
}

// Searches for the least amount that's enough, given that 0 isn't and that more always is.
fn least_grams(is_enough: fn(Int) -> Bool) -> Int {
  var too_few = 0, enough = 1
  while not is_enough(enough) {
    too_few = enough
    enough *= 16
  }

  while enough - too_few > 1 {
    middle = (too_few + enough) / 2
    if is_enough(middle) { enough = middle } else { too_few = middle }
  }

  enough
}

fn room_cells(laden: Laden, place: Size, limits: Map<Setting, Int>) -> Text {
  too_much = least_grams(grams => not broken_with(laden, place, grams, limits).is_empty())
  "{kilograms(too_much - 1)} {broken_with(laden, place, too_much, limits)[0]}"
}

fn take_off_cells(laden: Laden, place: Size, limits: Map<Setting, Int>) -> Text {
  there = laden.mass_in(place, 0)
  removable = laden.masses
    .filter(mass => mass.place == place and mass.path[0].starts_with("Cargo"))
    .filter(mass => mass.back == there.back and mass.right == there.right)
    .sum(mass => mass.low)

  broken = broken_labels(rows_of(laden), limits)
  needed = least_grams(grams => {
    grams > removable
      or not broken_with(laden, place, -grams, limits).any(label => broken.has(label))
  })

  will_do = needed <= removable and broken_with(laden, place, -needed, limits).is_empty()
  "{kilograms(removable)} {if will_do { kilograms(needed) } else { "won't do" }}"
}

fn places_lines(laden: Laden, limits: Map<Setting, Int>) -> List<Text> {
  is_within = is_safe(rows_of(laden), limits)
  columns = if is_within { "Room left Limited by" } else { "Removable Take off" }
  var lines: List<Text> = ["Any one place (kg) {columns}"]
  for place in laden.places_on_board {
    cells = if is_within {
      room_cells(laden, place, limits)
    } else {
      take_off_cells(laden, place, limits)
    }

    lines.push("Place {place} {cells}")
  }

  lines
}

fn heaviest_lines(masses: [Mass], top: Int, depth: Int) -> List<Text> {
  // Among equals, the passengers come after the cargo.
  added = masses
    .filter(mass => not mass.path.is_empty() and mass.high > 0)
    .sorted_by(mass => mass.path[0] == "Passengers")
  if added.is_empty() { return ["Nothing is added to the empty van."] }

  ["Heaviest (kg) Weight Front Rear Left Right"] + ranked_lines(added, 0, top, depth)
}

// Takes out the heaviest name at `level`, again and again.
fn ranked_lines(masses: [Mass], level: Size, top: Int, depth: Int) -> List<Text> {
  if level == depth { return [] }

  var lines = List<Text>(), rest = masses.filter(mass => mass.path.size > level)
  for _ in 0..top {
    if rest.is_empty() { break }

    var name = "", most = -1
    for mass in rest {
      grams =
        rest.filter(other => other.path[level] == mass.path[level]).sum(other => other.expected)
      if grams > most {
        name = mass.path[level]
        most = grams
      }
    }

    members = rest.filter(mass => mass.path[level] == name)
    rest.retain(mass => mass.path[level] != name)
    lines.push(contributor_line(name, members, level))
    lines.append(ranked_lines(members, level + 1, top, depth))
  }

  unnamed = Set.of(rest.map(mass => mass.path[level])).size
  if unnamed > 0 {
    lines.push(contributor_line("({unnamed} more)", rest, level))
  }

  lines
}

fn contributor_line(name: Str, masses: [Mass], level: Size) -> Text {
  Shares { total, front, rear, left, right } = shares_of(masses)
  cells = [total, front, rear, left, right].map(kilograms)
  "{"  ".repeat(level)}{name} {cells.join(" ")}"
}
