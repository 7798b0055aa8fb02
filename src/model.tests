// Checks the whole path from a file's text to the printed report against a slow model. The model
// tries every combination of the estimates' ends, and calls none of the program's code.
import ./contributors { Detail }
import ./reader
import ./report

type Distance = Int where -3000 <= it <= 3000
type Copies = Int where 0 <= it <= 3
type Small = Int where 0 <= it <= 20_000
type Percent = Int where 0 <= it <= 100

// How far above its worst case a limit is set, so that every verdict is a close one.
type Slack = Int where -1 <= it <= 2

data Spot { back: Distance, right: Distance, copies: Copies }

type Step =
  | open(Spot)
  | close
  | part(Spot, low: Small, tolerance: Small)
  | sheet(Spot, length: Small, width: Percent)
  | cable(Spot, length: Small)
  | tank(Spot, level: Percent)
  | passenger(Spot, grams: Small)

type Steps = List<Step> where it.size <= 8

// In grams and millimeters.
data Mass { low: Int, expected: Int, high: Int, back: Int, right: Int }

const wheelbase = 3665
const track = 1730

// The van is so heavy that no load here can lift a wheel.
const empty_axle = 10_000_000_000

type Model { fittings: Text = "", trip: Text = "", open: List<Spot> = [], masses: List<Mass> = [] }

fn Spot.words(self) -> Text {
  along = if @back < 0 { "forward" } else { "back" }
  across = if @right < 0 { "left" } else { "right" }
  "{along} {@back.abs()} mm {across} {@right.abs()} mm qty {@copies}"
}

fn nearest(numerator: Int, denominator: Int) -> Int {
  (2 * numerator + denominator).floor_div(2 * denominator)
}

// One copy weighs from `low / per_gram` to `high / per_gram` grams.
fn Model.add(edit self, spot: Spot, low: Int, high: Int, per_gram: Int, is_single: Bool = false) {
  spots = @open + [spot]
  var copies = 1
  for level in spots {
    if not is_single { copies *= level.copies }
  }

  @masses.push(Mass {
    low: low * copies / per_gram,
    expected: nearest((low + high) * copies, 2 * per_gram),
    high: (high * copies).ceil_div(per_gram),
    back: spots.sum(level => level.back),
    right: spots.sum(level => level.right),
  })
}

fn Model.apply(edit self, step: Step, name: Str) {
  match step {
    :open(spot) => {
      @fittings.add("assembly {name} {spot.words()} \{\n")
      @open.push(spot)
    }
    :close => if @open.pop() is not none { @fittings.add("}\n") }
    :part(spot, low, tolerance) => {
      @fittings.add("part {name} {low + tolerance} g +- {tolerance} g {spot.words()}\n")
      @add(spot, low, low + 2 * tolerance, 1)
    }
    :sheet(spot, length, width) => {
      @fittings.add("sheet {name} {length} mm x {width} cm of \"Ply\" {spot.words()}\n")
      @add(spot, length * width * 7000, length * width * 9000, 100_000)
    }
    :cable(spot, length) => {
      @fittings.add("cable {name} {length} mm of \"Wire\" {spot.words()}\n")
      @add(spot, length * 190, length * 190, 1000)
    }
    :tank(spot, level) => {
      @fittings.add("tank {name} 25 l of \"Fuel\" {spot.words()}\n")
      @trip.add("fill {name} {level}%\n")
      @add(spot, 25 * 833 * level, 25 * 833 * level, 100)
    }
    :passenger(spot, grams) => {
      @fittings.add("seat {name} {spot.words()}\n")
      @trip.add("passenger {name} {grams} g in {name}\n")
      @add(spot, grams, grams, 1, is_single: true)
    }
  }
}

// Returns the highest front, rear and total loads.
fn Model.worst(self) -> (Int, Int, Int) {
  var front = 0, rear = 0, total = 0
  for ends in 0..(1 << @masses.size) {
    var grams = 2 * empty_axle, moment = empty_axle * wheelbase
    for i, mass in @masses {
      actual = if ((ends >> i) & 1) == 1 { mass.high } else { mass.low }
      grams += actual
      moment += actual * mass.back
    }

    front = max(front, (grams * wheelbase - moment).ceil_div(wheelbase))
    rear = max(rear, moment.ceil_div(wheelbase))
    total = max(total, grams)
  }

  (front, rear, total)
}

// Returns the weights, in grams, on the first line that begins with `label`.
fn printed(output: Str, label: Str) -> List<Int> {
  lines = output.lines()
  line = lines.first_where(text => text.starts_with(label)) else panic("a line is missing")
  line.words().filter_map(word => word.replace(",", "").replace(".", "").to_int())
}

test "the report agrees with trying every end of every estimate" (steps: Steps, slack: [Slack; 3]) {
  var model = Model {}
  for i, step in steps { model.apply(step, "\"Item {i}\"") }
  (front, rear, total) = model.worst()
  plan = reader.read("""
    van "Model" \{
      wheelbase {wheelbase} mm
      track {track} mm
      empty-front {empty_axle} g
      empty-rear {empty_axle} g
      max-front {front + slack[0]} g
      max-rear {rear + slack[1]} g
      max-total {total + slack[2]} g
    }
    material "Ply" 7 kg/m2 to 9 kg/m2
    material "Wire" 190 g/m
    material "Fuel" 0.833 kg/l
    trip "Trip" \{
    {model.trip}}
    {model.fittings}{"}\n".repeat(model.open.size)}
    """)
  output = report.render(plan, Detail { top: 2, depth: 2 })

  grams = 2 * empty_axle + model.masses.sum(mass => mass.expected)
  on_front = empty_axle
    + nearest(model.masses.sum(mass => mass.expected * (wheelbase - mass.back)), wheelbase)
  on_left =
    empty_axle + nearest(model.masses.sum(mass => mass.expected * (track / 2 - mass.right)), track)
  expect printed(output, "Front axle") == [on_front, front, front + slack[0], slack[0]]
  expect printed(output, "Rear axle") == [grams - on_front, rear, rear + slack[1], slack[1]]
  expect printed(output, "Total") == [grams, total, total + slack[2], slack[2]]
  expect printed(output, "Side to side")[..2] == [on_left, grams - on_left]

  is_safe = slack.all(spare => spare >= 0)
  expect output.contains("== Trip: within limits ==") == is_safe
  expect plan.is_within_limits() == is_safe
}
