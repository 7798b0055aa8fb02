// Checks the whole path from a file's text to the printed report against a slow model. The model
// tries every combination of the estimates' ends, and calls none of the program's code.
import ./contributors { Detail }
import ./outline { Mistake }
import ./reader
import ./report

type Distance = Int where -5000 <= it <= 5000
type Copies = Int where 0 <= it <= 3
type Few = Int where 1 <= it <= 4
type Small = Int where 0 <= it <= 20_000

// How much room a limit leaves at its worst case, so that every verdict is a close one.
type Slack = Int where -1 <= it <= 2

// `place` picks the place that the line names, if it may name one. In a place, a line that
// `stays_put` gives no offsets. `is_unwanted` says which trips would leave it behind, if it's a
// fitting, or leave its namesake behind, if it's a seat, a tank or a place.
data Spot {
  back: Distance,
  right: Distance,
  copies: Copies,
  place: Few = 1,
  stays_put: Bool = false,
  is_unwanted: [Bool; max_trips] = [false; max_trips],
}

// A place, and the assembly that it may be in. It's rated if it has a slack.
data Nook { spot: Spot, assembly: Spot?, slack: Slack? }

type Nooks = List<Nook> where it.size <= 3

const max_trips = 3

type Notation = exact | range | tolerance | percentage

// The seeds of a measure, which `amount` spreads over whatever range suits it.
data Guess { notation: Notation, value: Small, spread: Small }

data Level { guess: Guess, is_in_liters: Bool }

type Step =
  | open(Spot)
  | close
  | part(Spot, weight: Guess)
  | sheet(Spot, length: Guess, width: Guess, thickness: Guess?)
  | cable(Spot, length: Guess)
  | tank(Spot, capacity: Guess, levels: [Level; max_trips])
  | seat(Spot, passengers: [Guess?; max_trips])

type Steps = List<Step> where it.size <= 8
type Cargo = List<Step> where it.size <= 5
type Trips = List<Cargo> where 1 <= it.size <= max_trips

data Axle { weight: Guess, right: Distance }
data Stock { ply: Guess, wire: Guess, metal: Guess, fuel: Guess }

// All that's drawn for one file.
data Sketch {
  front: Axle,
  rear: Axle,
  is_light: Bool,
  stock: Stock,
  fittings: Steps,
  trips: Trips,
  places: Nooks,
  has_without: [Bool; max_trips],
}

// A measure as it's written, and its ends in hundredths of its unit. `skew` is twice as much as its
// expected value is above its middle.
data Amount { text: Text, low: Int, high: Int, skew: Int = 0 }

fn Amount.poured_into(self, capacity: Amount) -> Amount {
  low = min(@low, capacity.low)
  twice_expected = min(@low + @high, capacity.low + capacity.high)
  Amount { ..self, low, skew: twice_expected - low - @high }
}

// In grams and millimeters. `path` names the assemblies that it's in, and then the thing itself.
// It's empty for the van's own weight.
data Mass {
  path: List<Text>,
  low: Int,
  expected: Int,
  high: Int,
  back: Int,
  right: Int,
  place: Size?,
}

const wheelbase = 3665
const track = 1730

// A line that would be refused if it were added to a trip.
data Refusal { line: Text, message: Text }

// One trip's view of the file. Its axles and fittings are written the same for every trip.
type Model {
  trip_index: Size,
  has_without: Bool,
  places: List<Nook>,
  place: Size? = none,      // This is the one that the latest outermost line named.
  is_behind: Bool = false,  // This says whether that line stays behind.
  left_behind: List<Text> = [],
  occupied: Set<Size> = Set(),
  places_behind: Set<Size> = Set(),
  is_in_trip: Bool = false,
  axles: Text = "",
  fittings: Text = "",
  namesakes: Text = "",
  trip: Text = "",
  open: List<(Text, Spot)> = [],
  masses: List<Mass> = [],
  refusals: List<Refusal> = [],  // These are kept out of `trip`, so that there's still a report.
}

// Drawn numbers lean toward 0, and a product of those would seldom weigh a gram.
fn scatter(seed: Small, most: Int) -> Int { seed * 2_654_435_761 % (most + 1) }

// Returns a measure whose ends are both from 0 to `most`.
fn Guess.amount(self, most: Int, unit: Str) -> Amount {
  low = scatter(@value, most)
  width = scatter(@spread, most - low)
  match @notation {
    :exact => Amount { text: "{low} {unit}", low: 100 * low, high: 100 * low }
    :range => Amount {
      text: "{low} {unit} to {low + width} {unit}",
      low: 100 * low,
      high: 100 * (low + width),
    }
    :percentage if unit != "%" => {
      middle = low / 2
      percent = scatter(@spread, 100)
      Amount {
        text: "{middle} {unit} +- {percent}%",
        low: middle * (100 - percent),
        high: middle * (100 + percent),
      }
    }
    else => {
      half = width / 2
      Amount {
        text: "{low + half} {unit} +- {half} {unit}",
        low: 100 * low,
        high: 100 * (low + 2 * half),
      }
    }
  }
}

type Material = ply | wire | metal | fuel

fn Stock.rate(self, material: Material) -> Amount {
  match material {
    :ply => @ply.amount(9000, "g/m2")
    :wire => @wire.amount(400, "g/m")
    :metal => @metal.amount(2700, "kg/m3")
    :fuel => @fuel.amount(1000, "kg/m3")
  }
}

fn sideways(right: Int) -> Text {
  if right < 0 { "left {-right} mm" } else { "right {right} mm" }
}

fn Spot.words(self) -> Text {
  along = if @back < 0 { "forward" } else { "back" }
  "{along} {@back.abs()} mm {sideways(@right)} qty {@copies}"
}

fn Nook.spots(self) -> List<Spot> {
  if @assembly is some(outer) { [outer, @spot] } else { [@spot] }
}

fn Nook.copies(self) -> Int { @spot.copies * (@assembly?.copies else 1) }

// Returns an exact weight at this place's position. A negative one comes off both ends alike.
fn Nook.holding(self, place: Size, grams: Int) -> Mass {
  back = @spots().sum(spot => spot.back)
  right = @spots().sum(spot => spot.right)
  Mass { path: [], low: grams, expected: grams, high: grams, back, right, place }
}

fn Nook.lines(self, place: Size, rating: Int?) -> Text {
  max_each = rating.map(grams => "max {grams / max(@copies(), 1)} g") else ""
  line = "place \"Place {place}\" {max_each} {@spot.words()}\n"
  outer = @assembly else return line
  "assembly \"Unit {place}\" {outer.words()} \{\n{line}}\n"
}

// A half is rounded away from zero.
fn nearest(numerator: i128, denominator: i128) -> Int {
  size = Int((2 * numerator.abs() + denominator) / (2 * denominator))
  if numerator < 0 { -size } else { size }
}

// One copy weighs the product of `amounts`, in units of which `per_gram` make a gram.
fn Model.add(
  edit self,
  name: Str?,
  spot: Spot,
  amounts: [Amount],
  per_gram: Int,
  is_passenger: Bool = false,
) {
  if @is_behind { return }

  var path: List<Text> = if is_passenger { ["Passengers"] } else { @open.map(level => level.0) }
  if name is some(own) { path.push(own) }

  spots = @open.map(level => level.1) + [spot]
  var copies: i128 = 1
  for level in spots {
    if not is_passenger { copies *= level.copies }
  }

  var low = copies, middle = copies, high = copies, divisor = i128(per_gram)
  for amount in amounts {
    low *= 2 * amount.low
    middle *= amount.low + amount.high + amount.skew
    high *= 2 * amount.high
    divisor *= 200
  }

  offsets = if @place is some(place) { @places[place].spots() + spots } else { spots }
  @masses.push(Mass {
    path: path.map(quoted => quoted.replace("\"", "")),
    low: Int(low / divisor),
    expected: nearest(middle, divisor),
    high: Int((high + divisor - 1) / divisor),
    back: offsets.sum(level => level.back),
    right: offsets.sum(level => level.right),
    place: @place,
  })
}

// A heavy van keeps its wheels on the ground under most loads, and a light one often doesn't.
fn Model.add_axle(edit self, keyword: Str, axle: Axle, back: Distance, is_light: Bool) {
  weight = axle.weight.amount(if is_light { 60_000 } else { 10_000_000_000 }, "g")
  right = axle.right / 10
  @axles.add("{keyword} {weight.text} {sideways(right)}\n")
  @add(none, Spot { back, right, copies: 1 }, [weight], 1)
}

fn Model.write(edit self, line: Str) {
  if @is_in_trip { @trip.add(line) } else { @fittings.add(line) }
}

fn Model.apply_all(edit self, steps: [Step], prefix: Str, stock: Stock) {
  for i, step in steps { @apply(step, "\"{prefix} {i}\"", stock) }
  while not @open.is_empty() { @apply(:close, "", stock) }
}

fn Model.would_leave(self, spot: Spot) -> Bool { @has_without and spot.is_unwanted[@trip_index] }

// The line goes at the top of the trip, so that the names aren't in the fittings' order.
fn Model.leave(edit self, name: Str) {
  @trip.insert(0, "without {name}\n")
  @left_behind.insert(0, name.replace("\"", ""))
}

// Adds a part that weighs nothing, and has the name of a seat, a tank or a place.
fn Model.add_namesake(edit self, kind: Str, name: Str, spot: Spot, is_on_board: Bool) {
  @namesakes.add("part {name} 0 g back 0 m\n")
  if not @would_leave(spot) { return }

  if is_on_board {
    message = "{name} stays behind, but the {kind} {name} doesn't: put them in one assembly"
    @refusals.push(Refusal { line: "without {name}\n", message })
  } else {
    @leave(name)
  }
}

fn Model.is_left_out(self, spot: Spot) -> Bool {
  spot.copies == 0 or @open.any(level => level.1.copies == 0)
}

// This comes after all the lines that can be in a place.
fn Model.leave_places(edit self) {
  for place, nook in copy @places {
    if not (nook.assembly is some(unit) and @would_leave(unit)) { continue }

    if @occupied.has(place) {
      message = "the place \"Place {place}\" stays behind, but isn't empty"
      @refusals.push(Refusal { line: "without \"Unit {place}\"\n", message })
    } else {
      @leave("\"Unit {place}\"")
      @places_behind.add(place)
    }
  }

  for place, nook in copy @places {
    @add_namesake("place", "\"Place {place}\"", nook.spot, @places_on_board().has(place))
  }
}

fn Model.places_on_board(self) -> List<Size> {
  List
    .filled_by(@places.size, place => Size(place))
    .filter(place => @places[place].copies() > 0 and not @places_behind.has(place))
}

// Returns the spot that a line ends up with, and the words for it. `name` is none for a line that
// `without` can't name.
fn Model.settle(edit self, drawn: Spot, name: Str?) -> (Spot, Text) {
  var ending = ""
  if @open.is_empty() {
    pick = (drawn.place - 1) % (@places.size + 1)
    may_name = @places.get(pick) is some(nook) and (nook.copies() > 0 or drawn.copies == 0)
    @place = if may_name { pick } else { none }
    if may_name { ending = " in \"Place {pick}\"" }

    @is_behind = name is not none and not @is_in_trip and @would_leave(drawn)
    if @is_behind and name is some(fitting) { @leave(fitting) }
    if may_name and drawn.copies > 0 and not @is_behind { @occupied.add(pick) }
  }

  if @place is none or not drawn.stays_put { return (drawn, drawn.words() + ending) }
  (Spot { ..drawn, back: 0, right: 0 }, "qty {drawn.copies}{ending}")
}

fn Model.apply(edit self, step: Step, name: Str, stock: Stock) {
  match step {
    :open(drawn) => {
      (spot, words) = @settle(drawn, name)
      @write("assembly {name} {words} \{\n")
      @open.push((name, spot))
    }
    :close => if @open.pop() is not none { @write("}\n") }
    :part(drawn, guess) => {
      (spot, words) = @settle(drawn, name)
      weight = guess.amount(60_000, "g")
      @write("part {name} {weight.text} {words}\n")
      @add(name, spot, [weight], 1)
    }
    :sheet(drawn, length, width, thickness) => {
      (spot, words) = @settle(drawn, name)
      var sides: List<Amount> = [length.amount(20_000, "mm"), width.amount(100, "cm")]
      if thickness is some(guess) { sides.push(guess.amount(30, "mm")) }
      material: Material = if thickness is none { :ply } else { :metal }
      size = sides.map(side => side.text).join(" x ")
      @write("sheet {name} {size} of \"{material.name}\" {words}\n")
      @add(name, spot, sides + [stock.rate(material)], 100_000)
    }
    :cable(drawn, guess) => {
      (spot, words) = @settle(drawn, name)
      length = guess.amount(20_000, "mm")
      @write("cable {name} {length.text} of \"wire\" {words}\n")
      @add(name, spot, [length, stock.rate(:wire)], 1000)
    }
    :tank(drawn, guess, levels) => {
      (spot, words) = @settle(drawn, none)
      level = levels[@trip_index]
      capacity = guess.amount(200, "l")
      @write("tank {name} {capacity.text} of \"fuel\" {words}\n")
      @add_namesake("tank", name, spot, not @is_left_out(spot) and not @is_behind)
      if level.is_in_liters {
        liters = level.guess.amount(capacity.high / 100, "l")
        @trip.add("fill {name} {liters.text}\n")
        @add(name, spot, [liters.poured_into(capacity), stock.rate(:fuel)], 1)
      } else {
        percent = level.guess.amount(100, "%")
        @trip.add("fill {name} {percent.text}\n")
        @add(name, spot, [percent, capacity, stock.rate(:fuel)], 100)
      }
    }
    :seat(spot, passengers) => {
      if @open.is_empty() {
        @place = none
        @is_behind = false
      }

      if @place is not none { return }  // A seat can't be in a place.

      @write("seat {name} {spot.words()}\n")
      @add_namesake("seat", name, spot, not @is_left_out(spot) and not @is_behind)
      guess = passengers[@trip_index] else return
      weight = guess.amount(120_000, "g")
      line = "passenger {name} {weight.text} in {name}\n"
      if @is_left_out(spot) {
        @refusals.push(Refusal { line, message: "the seat {name} is left out by `qty 0`" })
      } else if @is_behind {
        @refusals.push(Refusal { line, message: "the seat {name} stays behind on this trip" })
      } else {
        @trip.add(line)
        @add(name, spot, [weight], 1, is_passenger: true)
      }
    }
  }
}

// The total, and its moments about the front axle and the center line, at one choice of ends.
data Case { grams: Int = 0, back: Int = 0, right: Int = 0 }

fn Case.adding(self, grams: Int, mass: Mass) -> Case {
  Case {
    grams: @grams + grams,
    back: @back + grams * mass.back,
    right: @right + grams * mass.right,
  }
}

fn Model.cases(self) -> List<Case> {
  var cases: List<Case> = [Case {}]
  for mass in @masses {
    lighter = cases.map(case => case.adding(mass.low, mass))
    cases = if mass.low == mass.high {
      lighter
    } else {
      lighter + cases.map(case => case.adding(mass.high, mass))
    }
  }

  cases
}

// The expected loads. The rear and the right take what the front and the left leave.
data Shares { total: Int, front: Int, rear: Int, left: Int, right: Int }

fn shares_of(masses: [Mass]) -> Shares {
  total = masses.sum(mass => mass.expected)
  front = nearest(masses.sum(mass => mass.expected * (wheelbase - mass.back)), wheelbase)
  left = nearest(masses.sum(mass => mass.expected * (track / 2 - mass.right)), track)
  Shares { total, front, rear: total - front, left, right: total - left }
}

// A row of the table of loads, before it's compared with a limit.
data Row { label: Text, expected: Int, worst: Int, setting: Setting?, is_minimum: Bool }

type Setting = max_front | max_rear | max_total | min_front | max_side_difference | rating(Size)

table keyword(setting: Setting) -> Str? {
  :max_front           => "max-front"
  :max_rear            => "max-rear"
  :max_total           => "max-total"
  :min_front           => "min-front"
  :max_side_difference => "max-side-difference"
  :rating(_)           => none
}

const van_settings: List<Setting> = [
  :max_front,
  :max_rear,
  :max_total,
  :min_front,
  :max_side_difference,
]

// Returns the highest `moment` of any case, in grams and rounded up.
fn highest(cases: [Case], divisor: Int, moment: fn(Case) -> Int) -> Int {
  (cases.map(moment).max() else panic("there's always a case")).ceil_div(divisor)
}

fn lowest(cases: [Case], divisor: Int, moment: fn(Case) -> Int) -> Int {
  -highest(cases, divisor, case => -moment(case))
}

fn Row.new(label: Str, setting: Setting?, expected: Int, worst: Int) -> Row {
  Row { label, expected, worst, setting, is_minimum: label.ends_with("minimum") }
}

fn Model.rows(self) -> List<Row> {
  var rows = @van_rows()
  for place in @places_on_board() {
    stored = @masses.filter(mass => mass.place == place)
    expected = stored.sum(mass => mass.expected)
    rows.push(Row("In Place {place}", :rating(place), expected, stored.sum(mass => mass.high)))
  }

  rows
}

fn Model.van_rows(self) -> List<Row> {
  cases = @cases()
  Shares { total, front, rear, left, right } = shares_of(@masses)
  [
    Row(
      "Front axle",
      :max_front,
      front,
      highest(cases, wheelbase, c => c.grams * wheelbase - c.back),
    ),
    Row("Rear axle", :max_rear, rear, highest(cases, wheelbase, c => c.back)),
    Row("Total", :max_total, total, highest(cases, 1, c => c.grams)),
    Row(
      "Front axle, minimum",
      :min_front,
      front,
      lowest(cases, wheelbase, c => c.grams * wheelbase - c.back),
    ),
    Row("Rear axle, minimum", none, rear, lowest(cases, wheelbase, c => c.back)),
    Row("Left side, minimum", none, left, lowest(cases, track, c => c.grams * track / 2 - c.right)),
    Row(
      "Right side, minimum",
      none,
      right,
      lowest(cases, track, c => c.grams * track / 2 + c.right),
    ),
    Row(
      "Left minus right",
      :max_side_difference,
      left - right,
      highest(cases, track, c => -2 * c.right),
    ),
    Row(
      "Right minus left",
      :max_side_difference,
      right - left,
      highest(cases, track, c => 2 * c.right),
    ),
  ]
}

// An optional limit that has no slack is left out of the file.
data Slacks { front: Slack, rear: Slack, total: Slack, min_front: Slack?, sides: Slack? }

// Each slack is in steps of `step` grams.
fn Slacks.limits_near(self, rows: [Row], places: [Nook], step: Int) -> Map<Setting, Int> {
  var limits = Map<Setting, Int>()
  for setting in Set.of(rows.filter_map(row => row.setting)) {
    slack: Slack? = match setting {
      :max_front => @front
      :max_rear => @rear
      :max_total => @total
      :min_front => @min_front
      :max_side_difference => @sides
      :rating(place) => places[place].slack
    }

    spare = step * (slack else continue)
    worst = rows.filter(row => row.setting == setting).map(row => row.worst).sorted()
    limits[setting] =
      max(0, if setting is :min_front { worst[0] - spare } else { worst[worst.size - 1] + spare })

    // Each copy's rating is in whole grams.
    if setting is :rating(place) {
      limits[setting] = limits[setting].round_up(places[place].copies())
    }
  }

  limits
}

fn Row.limit(self, limits: Map<Setting, Int>) -> Int? {
  if @setting is some(setting) and limits.get(setting) is some(limit) { return limit }
  if @is_minimum { 0 } else { none }
}

fn Row.margin(self, limit: Int) -> Int {
  if @is_minimum { @worst - limit } else { limit - @worst }
}

fn broken_labels(rows: [Row], limits: Map<Setting, Int>) -> List<Text> {
  rows
    .filter(row => row.limit(limits) is some(limit) and row.margin(limit) < 0)
    .map(row => row.label)
}

fn is_safe(rows: [Row], limits: Map<Setting, Int>) -> Bool {
  broken_labels(rows, limits).is_empty()
}

fn kilograms(grams: Int) -> Text {
  sign = if grams < 0 { "-" } else { "" }
  "{sign}{(grams.abs() / 1000).with_commas()}.{(grams.abs() % 1000).zero_pad(3)}"
}

fn loads_lines(rows: [Row], limits: Map<Setting, Int>) -> List<Text> {
  var lines: List<Text> = ["Loads (kg) Expected Worst case Limit Margin"]
  for row in rows {
    limit = row.limit(limits) else continue
    margin = row.margin(limit)
    if row.is_minimum and limit == 0 and margin >= 0 { continue }

    flag = if margin >= 0 { "" } else if row.is_minimum { " UNDER" } else { " OVER" }
    cells = [row.expected, row.worst, limit, margin].map(kilograms)
    lines.push("{row.label} {cells.join(" ")}{flag}")
  }

  lines
}

fn find_row(rows: [Row], label: Str) -> Row {
  rows.first_where(row => row.label == label) else panic("there's no such row")
}

fn payload_line(rows: [Row], limits: Map<Setting, Int>) -> Text {
  if not is_safe(rows, limits) {
    return "Remaining payload none, until this trip is within limits"
  }

  on_axles = find_row(rows, "Front axle").worst + find_row(rows, "Rear axle").worst
  grams = min(
    limits[:max_total] - find_row(rows, "Total").worst,
    limits[:max_front] + limits[:max_rear] - on_axles,
  )
  "Remaining payload {kilograms(grams)} kg in the worst case"
}

fn balance_line(masses: [Mass]) -> Text {
  grams = masses.sum(mass => mass.expected)
  if grams == 0 { return "Balance point none, since nothing has any weight" }

  back = nearest(masses.sum(mass => mass.expected * mass.back), grams)
  right = nearest(masses.sum(mass => mass.expected * mass.right), grams)
  along = if back < 0 {
    "{(-back).with_commas()} mm ahead of"
  } else {
    "{back.with_commas()} mm behind"
  }

  across = match right.sign() {
    0 => "on"
    1 => "{right.with_commas()} mm right of"
    else => "{(-right).with_commas()} mm left of"
  }

  "Balance point {along} the front axle, {across} the center line"
}

fn sides_line(rows: [Row]) -> Text {
  left = kilograms(find_row(rows, "Left side, minimum").expected)
  right = kilograms(find_row(rows, "Right side, minimum").expected)
  apart = max(find_row(rows, "Left minus right").worst, find_row(rows, "Right minus left").worst)
  "Side to side {left} kg left, {right} kg right, at worst {kilograms(apart)} kg apart"
}

fn Model.stays_behind_lines(self) -> List<Text> {
  if @left_behind.is_empty() { [] } else { ["Stays behind {@left_behind.join(", ")}"] }
}

fn Model.broken_with(self, place: Size, grams: Int, limits: Map<Setting, Int>) -> List<Text> {
  changed = Model { ..self, masses: @masses + [@places[place].holding(place, grams)] }
  broken_labels(changed.rows(), limits)
}

// Searches for the least amount that's enough, given that 0 isn't and that more always is.
fn least_grams(is_enough: fn(Int) -> Bool) -> Int {
  var too_few = 0, enough = 1
  while not is_enough(enough) {
    too_few = enough
    enough *= 16
  }

  while enough - too_few > 1 {
    middle = (too_few + enough) / 2
    if is_enough(middle) { enough = middle } else { too_few = middle }
  }

  enough
}

fn Model.room_cells(self, place: Size, limits: Map<Setting, Int>) -> Text {
  too_much = least_grams(grams => not @broken_with(place, grams, limits).is_empty())
  "{kilograms(too_much - 1)} {@broken_with(place, too_much, limits)[0]}"
}

fn Model.take_off_cells(self, place: Size, limits: Map<Setting, Int>) -> Text {
  there = @places[place].holding(place, 0)
  removable = @masses
    .filter(mass => mass.place == place and mass.path[0].starts_with("Cargo"))
    .filter(mass => mass.back == there.back and mass.right == there.right)
    .sum(mass => mass.low)

  broken = broken_labels(@rows(), limits)
  needed = least_grams(grams => {
    grams > removable or not @broken_with(place, -grams, limits).any(label => broken.has(label))
  })

  will_do = needed <= removable and @broken_with(place, -needed, limits).is_empty()
  "{kilograms(removable)} {if will_do { kilograms(needed) } else { "won't do" }}"
}

fn Model.places_lines(self, limits: Map<Setting, Int>) -> List<Text> {
  is_within = is_safe(@rows(), limits)
  columns = if is_within { "Room left Limited by" } else { "Removable Take off" }
  var lines: List<Text> = ["Any one place (kg) {columns}"]
  for place in @places_on_board() {
    cells = if is_within { @room_cells(place, limits) } else { @take_off_cells(place, limits) }
    lines.push("Place {place} {cells}")
  }

  lines
}

fn heaviest_lines(masses: [Mass], top: Int, depth: Int) -> List<Text> {
  // Among equals, the passengers come after the cargo.
  added = masses
    .filter(mass => not mass.path.is_empty() and mass.high > 0)
    .sorted_by(mass => mass.path[0] == "Passengers")
  if added.is_empty() { return ["Nothing is added to the empty van."] }

  ["Heaviest (kg) Weight Front Rear Left Right"] + ranked_lines(added, 0, top, depth)
}

// Takes out the heaviest name at `level`, again and again.
fn ranked_lines(masses: [Mass], level: Size, top: Int, depth: Int) -> List<Text> {
  if level == depth { return [] }

  var lines = List<Text>(), rest = masses.filter(mass => mass.path.size > level)
  for _ in 0..top {
    if rest.is_empty() { break }

    var name = "", most = -1
    for mass in rest {
      grams =
        rest.filter(other => other.path[level] == mass.path[level]).sum(other => other.expected)
      if grams > most {
        name = mass.path[level]
        most = grams
      }
    }

    members = rest.filter(mass => mass.path[level] == name)
    rest.retain(mass => mass.path[level] != name)
    lines.push(contributor_line(name, members, level))
    lines.append(ranked_lines(members, level + 1, top, depth))
  }

  unnamed = Set.of(rest.map(mass => mass.path[level])).size
  if unnamed > 0 {
    lines.push(contributor_line("({unnamed} more)", rest, level))
  }

  lines
}

fn contributor_line(name: Str, masses: [Mass], level: Size) -> Text {
  Shares { total, front, rear, left, right } = shares_of(masses)
  cells = [total, front, rear, left, right].map(kilograms)
  "{"  ".repeat(level)}{name} {cells.join(" ")}"
}

// Returns the lines of each paragraph. They keep their indents, but not the padding of columns.
fn paragraphs_of(output: Str) -> List<List<Text>> {
  output.split_text("\n\n").map(paragraph => paragraph.lines().map(line => {
    " ".repeat(line.size - line.trim_start().size) + line.words().list().join(" ")
  }))
}

fn Sketch.model(self, trip_index: Size) -> Model {
  var model = Model { trip_index, has_without: @has_without[trip_index], places: @places }
  model.add_axle("empty-front", @front, 0, @is_light)
  model.add_axle("empty-rear", @rear, wheelbase, @is_light)
  model.apply_all(@fittings, "Fitting", @stock)

  // A trip can't define a tank or a seat.
  model.is_in_trip = true
  cargo = @trips[trip_index].filter(step => step is not :tank(_, _, _) | :seat(_, _))
  model.apply_all(cargo, "Cargo", @stock)
  model.leave_places()
  model
}

fn Sketch.file(self, models: [Model], limits: Map<Setting, Int>) -> Text {
  var text = "van \"Model\" \{\nwheelbase {wheelbase} mm\ntrack {track} mm\n{models[0].axles}"
  for setting, grams in limits {
    if keyword(setting) is some(word) { text.add("{word} {grams} g\n") }
  }

  text.add("}\n")
  for material in Material.all {
    text.add("material \"{material.name}\" {@stock.rate(material).text}\n")
  }

  for i, model in models { text.add("trip \"Trip {i}\" \{\n{model.trip}}\n") }
  text.add(models[0].fittings + models[0].namesakes)
  for place, nook in @places { text.add(nook.lines(place, limits.get(:rating(place)))) }
  text
}

test "the report agrees with trying every end of every estimate" (
  sketch: Sketch,
  slacks: Slacks,
  top: Few,
  depth: Few,
) {
  models = List.filled_by(sketch.trips.size, i => sketch.model(i))
  tables = models.map(model => model.rows())
  limits = slacks.limits_near(tables.flat_map(rows => rows), sketch.places, each(1, 997))
  plan = reader.read(sketch.file(models, limits))
  printed = paragraphs_of(report.render(plan, Detail { top, depth }))

  passed = tables.count(rows => is_safe(rows, limits))
  expect plan.is_within_limits() == (passed == models.size)
  plural = if models.size > 1 { "s" } else { "" }
  expect printed[0] == ["Model: {passed} of {models.size} trip{plural} within limits"]

  sizes: List<Int> = models.map(model => if model.places_on_board().is_empty() { 4 } else { 5 })
  expect printed.size == 1 + sizes.sum()

  for i, rows in tables {
    section = printed[1 + sizes[..i].sum()..]
    verdict = if is_safe(rows, limits) { "within limits" } else { "OUTSIDE LIMITS" }
    expect section[0] == ["== Trip {i}: {verdict} =="]
    expect section[1] == loads_lines(rows, limits)
    expect section[2]
      == [payload_line(rows, limits), balance_line(models[i].masses), sides_line(rows)]
        + models[i].stays_behind_lines()
    if sizes[i] == 5 { expect section[3] == models[i].places_lines(limits) }
    expect section[sizes[i] - 1] == heaviest_lines(models[i].masses, top, depth)
  }
}

test "a trip is refused just when it uses what isn't on board, or keeps a namesake" (
  sketch: Sketch,
) {
  models = List.filled_by(sketch.trips.size, i => sketch.model(i))
  file = sketch.file(models, Map.of(van_settings, setting => (setting, 1)))
  expect reader.read(file) succeeds

  for i, model in models {
    heading = "trip \"Trip {i}\" \{\n"
    line = file.cut_text(heading).0.count("\n") + 2
    for refusal in model.refusals {
      expect reader.read(file.replace(heading, heading + refusal.line)) fails Mistake {
        line: line,
        message: refusal.message,
      }
    }
  }
}

test "a trip's `without` lines change no other trip" (sketch: Sketch) {
  kept = each(0..sketch.trips.size)
  var alone = Sketch { ..sketch, has_without: [false; max_trips] }
  alone.has_without[kept] = sketch.has_without[kept]

  sections = [sketch, alone].map(version => {
    models = List.filled_by(version.trips.size, i => version.model(i))
    plan = reader.read(version.file(models, Map.of(van_settings, setting => (setting, 1))))
    report.render(plan, Detail { top: 9, depth: 9 }).split_text("\n== ").list()[1 + kept] + ""
  })

  expect sections[0] == sections[1]
}
