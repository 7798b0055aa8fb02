// Checks the whole path from a file's text to the printed report against a slow model. The model
// tries every combination of the estimates' ends, and calls none of the program's code.
import ./contributors { Detail }
import ./model/loads { Setting, Slacks, is_safe, rows_of, van_settings }
import ./model/masses { Laden, Mass, nearest }
import ./model/reports { expected_report }
import ./model/sketches {
  Amount, Axle, Distance, Few, Material, Nook, Sketch, Spot, Step, Stock, max_trips, track,
  wheelbase,
}
import ./outline { Mistake }
import ./reader
import ./report

// A line that would be refused if it were added to a trip.
data Refusal { line: Text, message: Text }

// One trip's view of the file. Its axles and fittings are written the same for every trip.
type Model {
  trip_index: Size,
  has_without: Bool,
  places: List<Nook>,
  place: Size? = none,      // This is the one that the latest outermost line named.
  is_behind: Bool = false,  // This says whether that line stays behind.
  left_behind: List<Text> = [],
  occupied: Set<Size> = Set(),
  places_behind: Set<Size> = Set(),
  is_in_trip: Bool = false,
  axles: Text = "",
  fittings: Text = "",
  namesakes: Text = "",
  trip: Text = "",
  open: List<(Text, Spot)> = [],
  masses: List<Mass> = [],
  refusals: List<Refusal> = [],  // These are kept out of `trip`, so that there's still a report.
}

fn sideways(right: Int) -> Text {
  if right < 0 { "left {-right} mm" } else { "right {right} mm" }
}

fn words_of(spot: Spot) -> Text {
  along = if spot.back < 0 { "forward" } else { "back" }
  "{along} {spot.back.abs()} mm {sideways(spot.right)} qty {spot.copies}"
}

fn place_lines(nook: Nook, place: Size, rating: Int?) -> Text {
  max_each = rating.map(grams => "max {grams / max(nook.copies(), 1)} g") else ""
  line = "place \"Place {place}\" {max_each} {words_of(nook.spot)}\n"
  outer = nook.assembly else return line
  "assembly \"Unit {place}\" {words_of(outer)} \{\n{line}}\n"
}

// One copy weighs the product of `amounts`, in units of which `per_gram` make a gram.
fn Model.add(
  edit self,
  name: Str?,
  spot: Spot,
  amounts: [Amount],
  per_gram: Int,
  is_passenger: Bool = false,
) {
  if @is_behind { return }

  var path: List<Text> = if is_passenger { ["Passengers"] } else { @open.map(level => level.0) }
  if name is some(own) { path.push(own) }

  spots = @open.map(level => level.1) + [spot]
  var copies: i128 = 1
  for level in spots {
    if not is_passenger { copies *= level.copies }
  }

  var low = copies, middle = copies, high = copies, divisor = i128(per_gram)
  for amount in amounts {
    low *= 2 * amount.low
    middle *= amount.low + amount.high + amount.skew
    high *= 2 * amount.high
    divisor *= 200
  }

  offsets = if @place is some(place) { @places[place].spots() + spots } else { spots }
  @masses.push(Mass {
    path: path.map(quoted => quoted.replace("\"", "")),
    low: Int(low / divisor),
    expected: nearest(middle, divisor),
    high: Int((high + divisor - 1) / divisor),
    back: offsets.sum(level => level.back),
    right: offsets.sum(level => level.right),
    place: @place,
  })
}

// A heavy van keeps its wheels on the ground under most loads, and a light one often doesn't.
fn Model.add_axle(edit self, keyword: Str, axle: Axle, back: Distance, is_light: Bool) {
  weight = axle.weight.amount(if is_light { 60_000 } else { 10_000_000_000 }, "g")
  right = axle.right / 10
  @axles.add("{keyword} {weight.text} {sideways(right)}\n")
  @add(none, Spot { back, right, copies: 1 }, [weight], 1)
}

fn Model.write(edit self, line: Str) {
  if @is_in_trip { @trip.add(line) } else { @fittings.add(line) }
}

fn Model.apply_all(edit self, steps: [Step], prefix: Str, stock: Stock) {
  for i, step in steps { @apply(step, "\"{prefix} {i}\"", stock) }
  while not @open.is_empty() { @apply(:close, "", stock) }
}

fn Model.would_leave(self, spot: Spot) -> Bool { @has_without and spot.is_unwanted[@trip_index] }

// The line goes at the top of the trip, so that the names aren't in the fittings' order.
fn Model.leave(edit self, name: Str) {
  @trip.insert(0, "without {name}\n")
  @left_behind.insert(0, name.replace("\"", ""))
}

// Adds a part that weighs nothing, and has the name of a seat, a tank or a place.
fn Model.add_namesake(edit self, kind: Str, name: Str, spot: Spot, is_on_board: Bool) {
  @namesakes.add("part {name} 0 g back 0 m\n")
  if not @would_leave(spot) { return }

  if is_on_board {
    message = "{name} stays behind, but the {kind} {name} doesn't: put them in one assembly"
    @refusals.push(Refusal { line: "without {name}\n", message })
  } else {
    @leave(name)
  }
}

fn Model.is_left_out(self, spot: Spot) -> Bool {
  spot.copies == 0 or @open.any(level => level.1.copies == 0)
}

// This comes after all the lines that can be in a place.
fn Model.leave_places(edit self) {
  for place, nook in copy @places {
    if not (nook.assembly is some(unit) and @would_leave(unit)) { continue }

    if @occupied.has(place) {
      message = "the place \"Place {place}\" stays behind, but isn't empty"
      @refusals.push(Refusal { line: "without \"Unit {place}\"\n", message })
    } else {
      @leave("\"Unit {place}\"")
      @places_behind.add(place)
    }
  }

  for place, nook in copy @places {
    @add_namesake("place", "\"Place {place}\"", nook.spot, @places_on_board().has(place))
  }
}

fn Model.places_on_board(self) -> List<Size> {
  List
    .filled_by(@places.size, place => Size(place))
    .filter(place => @places[place].copies() > 0 and not @places_behind.has(place))
}

// Returns the spot that a line ends up with, and the words for it. `name` is none for a line that
// `without` can't name.
fn Model.settle(edit self, drawn: Spot, name: Str?) -> (Spot, Text) {
  var ending = ""
  if @open.is_empty() {
    pick = (drawn.place - 1) % (@places.size + 1)
    may_name = @places.get(pick) is some(nook) and (nook.copies() > 0 or drawn.copies == 0)
    @place = if may_name { pick } else { none }
    if may_name { ending = " in \"Place {pick}\"" }

    @is_behind = name is not none and not @is_in_trip and @would_leave(drawn)
    if @is_behind and name is some(fitting) { @leave(fitting) }
    if may_name and drawn.copies > 0 and not @is_behind { @occupied.add(pick) }
  }

  if @place is none or not drawn.stays_put { return (drawn, words_of(drawn) + ending) }
  (Spot { ..drawn, back: 0, right: 0 }, "qty {drawn.copies}{ending}")
}

fn Model.apply(edit self, step: Step, name: Str, stock: Stock) {
  match step {
    :open(drawn) => {
      (spot, words) = @settle(drawn, name)
      @write("assembly {name} {words} \{\n")
      @open.push((name, spot))
    }
    :close => if @open.pop() is not none { @write("}\n") }
    :part(drawn, guess) => {
      (spot, words) = @settle(drawn, name)
      weight = guess.amount(60_000, "g")
      @write("part {name} {weight.text} {words}\n")
      @add(name, spot, [weight], 1)
    }
    :sheet(drawn, length, width, thickness) => {
      (spot, words) = @settle(drawn, name)
      var sides: List<Amount> = [length.amount(20_000, "mm"), width.amount(100, "cm")]
      if thickness is some(guess) { sides.push(guess.amount(30, "mm")) }
      material: Material = if thickness is none { :ply } else { :metal }
      size = sides.map(side => side.text).join(" x ")
      @write("sheet {name} {size} of \"{material.name}\" {words}\n")
      @add(name, spot, sides + [stock.rate(material)], 100_000)
    }
    :cable(drawn, guess) => {
      (spot, words) = @settle(drawn, name)
      length = guess.amount(20_000, "mm")
      @write("cable {name} {length.text} of \"wire\" {words}\n")
      @add(name, spot, [length, stock.rate(:wire)], 1000)
    }
    :tank(drawn, guess, levels) => {
      (spot, words) = @settle(drawn, none)
      level = levels[@trip_index]
      capacity = guess.amount(200, "l")
      @write("tank {name} {capacity.text} of \"fuel\" {words}\n")
      @add_namesake("tank", name, spot, not @is_left_out(spot) and not @is_behind)
      if level.is_in_liters {
        liters = level.guess.amount(capacity.high / 100, "l")
        @trip.add("fill {name} {liters.text}\n")
        @add(name, spot, [liters.poured_into(capacity), stock.rate(:fuel)], 1)
      } else {
        percent = level.guess.amount(100, "%")
        @trip.add("fill {name} {percent.text}\n")
        @add(name, spot, [percent, capacity, stock.rate(:fuel)], 100)
      }
    }
    :seat(spot, passengers) => {
      if @open.is_empty() {
        @place = none
        @is_behind = false
      }

      if @place is not none { return }  // A seat can't be in a place.

      @write("seat {name} {words_of(spot)}\n")
      @add_namesake("seat", name, spot, not @is_left_out(spot) and not @is_behind)
      guess = passengers[@trip_index] else return
      weight = guess.amount(120_000, "g")
      line = "passenger {name} {weight.text} in {name}\n"
      if @is_left_out(spot) {
        @refusals.push(Refusal { line, message: "the seat {name} is left out by `qty 0`" })
      } else if @is_behind {
        @refusals.push(Refusal { line, message: "the seat {name} stays behind on this trip" })
      } else {
        @trip.add(line)
        @add(name, spot, [weight], 1, is_passenger: true)
      }
    }
  }
}

table keyword(setting: Setting) -> Str? {
  :max_front           => "max-front"
  :max_rear            => "max-rear"
  :max_total           => "max-total"
  :min_front           => "min-front"
  :max_side_difference => "max-side-difference"
  :rating(_)           => none
}

// Returns the lines of each paragraph. They keep their indents, but not the padding of columns.
fn paragraphs_of(output: Str) -> List<List<Text>> {
  output.split_text("\n\n").map(paragraph => paragraph.lines().map(line => {
    " ".repeat(line.size - line.trim_start().size) + line.words().list().join(" ")
  }))
}

fn model_of(sketch: Sketch, trip_index: Size) -> Model {
  var model = Model {
    trip_index,
    has_without: sketch.has_without[trip_index],
    places: sketch.places,
  }

  model.add_axle("empty-front", sketch.front, 0, sketch.is_light)
  model.add_axle("empty-rear", sketch.rear, wheelbase, sketch.is_light)
  model.apply_all(sketch.fittings, "Fitting", sketch.stock)

  // A trip can't define a tank or a seat.
  model.is_in_trip = true
  cargo = sketch.trips[trip_index].filter(step => step is not :tank(_, _, _) | :seat(_, _))
  model.apply_all(cargo, "Cargo", sketch.stock)
  model.leave_places()
  model
}

fn file_of(sketch: Sketch, models: [Model], limits: Map<Setting, Int>) -> Text {
  var text = "van \"Model\" \{\nwheelbase {wheelbase} mm\ntrack {track} mm\n{models[0].axles}"
  for setting, grams in limits {
    if keyword(setting) is some(word) { text.add("{word} {grams} g\n") }
  }

  text.add("}\n")
  for material in Material.all {
    text.add("material \"{material.name}\" {sketch.stock.rate(material).text}\n")
  }

  for i, model in models { text.add("trip \"Trip {i}\" \{\n{model.trip}}\n") }
  text.add(models[0].fittings + models[0].namesakes)
  for place, nook in sketch.places {
    text.add(place_lines(nook, place, limits.get(:rating(place))))
  }

  text
}

test "the report agrees with trying every end of every estimate" (
  sketch: Sketch,
  slacks: Slacks,
  top: Few,
  depth: Few,
) {
  models = List.filled_by(sketch.trips.size, i => model_of(sketch, i))
  trips = models.map(model => Laden {
    masses: model.masses,
    places: model.places,
    places_on_board: model.places_on_board(),
    left_behind: model.left_behind,
  })

  tables = trips.map(rows_of)
  limits = slacks.limits_near(tables.flat_map(rows => rows), sketch.places, each(1, 997))
  plan = reader.read(file_of(sketch, models, limits))
  expect plan.is_within_limits() == tables.all(rows => is_safe(rows, limits))

  printed = paragraphs_of(report.render(plan, Detail { top, depth }))
  expected = expected_report(trips, limits, top, depth)
  expect printed.size == expected.size
  for at, paragraph in expected { expect printed[at] == paragraph }
}

test "a trip is refused just when it uses what isn't on board, or keeps a namesake" (
  sketch: Sketch,
) {
  models = List.filled_by(sketch.trips.size, i => model_of(sketch, i))
  file = file_of(sketch, models, Map.of(van_settings, setting => (setting, 1)))
  expect reader.read(file) succeeds

  for i, model in models {
    heading = "trip \"Trip {i}\" \{\n"
    line = file.cut_text(heading).0.count("\n") + 2
    for refusal in model.refusals {
      expect reader.read(file.replace(heading, heading + refusal.line)) fails Mistake {
        line: line,
        message: refusal.message,
      }
    }
  }
}

test "a trip's `without` lines change no other trip" (sketch: Sketch) {
  kept = each(0..sketch.trips.size)
  var alone = Sketch { ..sketch, has_without: [false; max_trips] }
  alone.has_without[kept] = sketch.has_without[kept]

  sections = [sketch, alone].map(version => {
    models = List.filled_by(version.trips.size, i => model_of(version, i))
    plan = reader.read(file_of(version, models, Map.of(van_settings, setting => (setting, 1))))
    report.render(plan, Detail { top: 9, depth: 9 }).split_text("\n== ").list()[1 + kept] + ""
  })

  expect sections[0] == sections[1]
}
