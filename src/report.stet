// Writes the report. Weights are in kilograms with three decimal places, so every gram shows.
import decimal
import unicode
import ./contributors { Contributor, Detail }
import ./limits { Comparison, Limit, Loading, Place }
import ./plans { Plan, Trip }
import ./room
import ./statics { Chassis, Extreme, Gauge }

pub fn render(plan: Plan, detail: Detail) -> Text {
  var passed = 0, paragraphs = List<Text>()
  for trip in plan.trips {
    loading = plan.loading(trip)
    if loading.is_within_limits() { passed += 1 }
    paragraphs.append(trip_paragraphs(plan, trip, loading, detail))
  }

  paragraphs.insert(0, summary(plan, passed))
  paragraphs.join("\n")
}

fn summary(plan: Plan, passed: Int) -> Text {
  noun = if plan.trips.size == 1 { "trip" } else { "trips" }
  "{plan.van.name}: {passed} of {plan.trips.size} {noun} within limits\n"
}

fn trip_paragraphs(plan: Plan, trip: Trip, loading: Loading, detail: Detail) -> List<Text> {
  places_on_board = plan.places_on_board(trip)
  ranked = contributors.rank(trip, trip.on_board(plan.fittings), detail)
  var paragraphs: List<Text> = [
    heading(trip.name, loading),
    margins_table(loading, places_on_board),
    overview(loading, trip.without.keys()),
  ]
  if not places_on_board.is_empty() {
    paragraphs.push(
      if loading.is_within_limits() {
        room_table(loading, places_on_board)
      } else {
        take_off_table(loading, places_on_board, plan.removable(trip))
      }
    )
  }

  paragraphs.push(contributors_table(loading.chassis, trip, ranked))
  paragraphs
}

// This is where a loading is called within limits.
fn heading(name: Str, loading: Loading) -> Text {
  claim if loading.is_within_limits() {
    result == "== {name}: within limits ==\n"
  } else {
    result == "== {name}: OUTSIDE LIMITS ==\n"
  }

  verdict = if loading.is_within_limits() { "within limits" } else { "OUTSIDE LIMITS" }
  "== {name}: {verdict} ==\n"
}

table label(limit: Limit) -> Str {
  :max_front        => "Front axle"
  :max_rear         => "Rear axle"
  :max_total        => "Total"
  :min_front        => "Front axle, minimum"
  :min_rear         => "Rear axle, minimum"
  :min_left         => "Left side, minimum"
  :min_right        => "Right side, minimum"
  :max_left_excess  => "Left minus right"
  :max_right_excess => "Right minus left"
}

fn rating_label(place: Place) -> Text { "In {place.name}" }

fn margins_table(loading: Loading, places_on_board: [Size]) -> Text {
  var rows: List<List<Text>> = [["Loads (kg)", "Expected", "Worst case", "Limit", "Margin"]]
  for limit in Limit.all {
    comparison = loading.compare(limit) else continue

    // It goes without saying that the wheels are on the ground.
    if limit.extreme is :lowest and comparison.bound == 0 and not comparison.is_broken() {
      continue
    }

    rows.push(margin_row(label(limit), limit.extreme, comparison))
  }

  comparisons = loading.compare_places()
  for index in places_on_board {
    comparison = comparisons[index] else continue
    rows.push(margin_row(rating_label(loading.places[index]), :highest, comparison))
  }

  unicode.format_table(rows, [:left, :right, :right, :right, :right])
}

fn margin_row(title: Str, extreme: Extreme, comparison: Comparison) -> List<Text> {
  var row: List<Text> = [
    title,
    kilograms(comparison.expected),
    kilograms(comparison.worst),
    kilograms(comparison.bound),
    kilograms(comparison.margin),
  ]
  if comparison.is_broken() {
    row.push(if extreme is :highest { "OVER" } else { "UNDER" })
  }

  row
}

fn overview(loading: Loading, left_behind: [Text] = []) -> Text {
  var rows: List<List<Text>> = [
    ["Remaining payload", payload(loading)],
    ["Balance point", balance_point(loading)],
    ["Side to side", sides(loading)],
  ]
  if not left_behind.is_empty() { rows.push(["Stays behind", left_behind.join(", ")]) }
  unicode.format_table(rows, [:left, :left])
}

fn payload(loading: Loading) -> Text {
  grams = loading.remaining_payload() else return "none, until this trip is within limits"
  "{kilograms(grams)} kg in the worst case"
}

fn balance_point(loading: Loading) -> Text {
  point = statics.balance_point(loading.loads) else return "none, since nothing has any weight"
  along = if point.back_mm < 0 { "ahead of" } else { "behind" }
  side = if point.right_mm < 0 { "left" } else { "right" }
  across = if point.right_mm == 0 { "on" } else { "{millimeters(point.right_mm)} {side} of" }
  "{millimeters(point.back_mm)} {along} the front axle, {across} the center line"
}

fn sides(loading: Loading) -> Text {
  Loading { chassis, loads, .. } = loading
  left = kilograms(chassis.expected(:left, loads))
  right = kilograms(chassis.expected(:right, loads))
  difference = max(
    chassis.worst(:left_minus_right, :highest, loads),
    chassis.worst(:right_minus_left, :highest, loads),
  )
  "{left} kg left, {right} kg right, at worst {kilograms(difference)} kg apart"
}

fn room_table(loading: Loading, places_on_board: [Size]) -> Text {
  var rows: List<List<Text>> = [["Any one place (kg)", "Room left", "Limited by"]]
  rooms = room.room_left(loading)
  for index in places_on_board {
    place = loading.places[index]
    left = rooms[index]
    limited_by: Text = match left.limited_by {
      :van(limit) => label(limit)
      :rating => rating_label(place)
    }

    rows.push([place.name, kilograms(left.grams), limited_by])
  }

  unicode.format_table(rows, [:left, :right, :left])
}

fn take_off_table(loading: Loading, places_on_board: [Size], removable: [i128]) -> Text {
  var rows: List<List<Text>> = [["Any one place (kg)", "Removable", "Take off"]]
  amounts = room.take_off(loading, removable)
  for index in places_on_board {
    take_off = amounts[index].map(kilograms) else "won't do"
    rows.push([loading.places[index].name, kilograms(removable[index]), take_off])
  }

  unicode.format_table(rows, [:left, :right, :right])
}

fn contributors_table(chassis: Chassis, trip: Trip, ranked: [Contributor]) -> Text {
  if ranked.is_empty() { return "Nothing is added to the empty van.\n" }

  var rows: List<List<Text>> = [["Heaviest (kg)", "Weight", "Front", "Rear", "Left", "Right"]]
  add_contributors(chassis, trip, ranked, "", edit rows)
  unicode.format_table(rows, [:left, :right, :right, :right, :right, :right])
}

fn add_contributors(
  chassis: Chassis,
  trip: Trip,
  ranked: [Contributor],
  indent: Str,
  edit rows: List<List<Text>>,
) {
  for contributor in ranked {
    loads = contributor.loads(trip)
    var row: List<Text> = ["{indent}{contributor.name}"]
    for gauge in [Gauge.total, :front, :rear, :left, :right] {
      row.push(kilograms(chassis.expected(gauge, loads)))
    }

    rows.push(row)
    add_contributors(chassis, trip, contributor.members, "{indent}  ", edit rows)
  }
}

fn millimeters(offset: i128) -> Text { "{offset.abs().text().with_commas()} mm" }

fn kilograms(grams: i128) -> Text { decimal.text(grams, 3).with_commas() }
