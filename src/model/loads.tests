// Works out a trip's loads by trying every combination of the estimates' ends, and sets limits that
// are close to them.
import ./masses { Laden, Mass, nearest }
import ./sketches { Nook, Slack, track, wheelbase }

// The total, and its moments about the front axle and the center line, at one choice of ends.
data Case { grams: Int = 0, back: Int = 0, right: Int = 0 }

fn Case.adding(self, grams: Int, mass: Mass) -> Case {
  Case {
    grams: @grams + grams,
    back: @back + grams * mass.back,
    right: @right + grams * mass.right,
  }
}

fn cases_of(masses: [Mass]) -> List<Case> {
  var cases: List<Case> = [Case {}]
  for mass in masses {
    lighter = cases.map(case => case.adding(mass.low, mass))
    cases = if mass.low == mass.high {
      lighter
    } else {
      lighter + cases.map(case => case.adding(mass.high, mass))
    }
  }

  cases
}

// The expected loads. The rear and the right take what the front and the left leave.
pub data Shares { total: Int, front: Int, rear: Int, left: Int, right: Int }

pub fn shares_of(masses: [Mass]) -> Shares {
  total = masses.sum(mass => mass.expected)
  front = nearest(masses.sum(mass => mass.expected * (wheelbase - mass.back)), wheelbase)
  left = nearest(masses.sum(mass => mass.expected * (track / 2 - mass.right)), track)
  Shares { total, front, rear: total - front, left, right: total - left }
}

// A row of the table of loads, before it's compared with a limit.
pub data Row { label: Text, expected: Int, worst: Int, setting: Setting?, is_minimum: Bool }

pub type Setting = max_front | max_rear | max_total | min_front | max_side_difference | rating(Size)

pub const van_settings: List<Setting> = [
  :max_front,
  :max_rear,
  :max_total,
  :min_front,
  :max_side_difference,
]

// Returns the highest `moment` of any case, in grams and rounded up.
fn highest(cases: [Case], divisor: Int, moment: fn(Case) -> Int) -> Int {
  (cases.map(moment).max() else panic("there's always a case")).ceil_div(divisor)
}

fn lowest(cases: [Case], divisor: Int, moment: fn(Case) -> Int) -> Int {
  -highest(cases, divisor, case => -moment(case))
}

fn Row.new(label: Str, setting: Setting?, expected: Int, worst: Int) -> Row {
  Row { label, expected, worst, setting, is_minimum: label.ends_with("minimum") }
}

pub fn rows_of(laden: Laden) -> List<Row> {
  var rows = van_rows(laden.masses)
  for place in laden.places_on_board {
    stored = laden.masses.filter(mass => mass.place == place)
    expected = stored.sum(mass => mass.expected)
    rows.push(Row("In Place {place}", :rating(place), expected, stored.sum(mass => mass.high)))
  }

  rows
}

fn van_rows(masses: [Mass]) -> List<Row> {
  cases = cases_of(masses)
  Shares { total, front, rear, left, right } = shares_of(masses)
  [
    Row(
      "Front axle",
      :max_front,
      front,
      highest(cases, wheelbase, c => c.grams * wheelbase - c.back),
    ),
    Row("Rear axle", :max_rear, rear, highest(cases, wheelbase, c => c.back)),
    Row("Total", :max_total, total, highest(cases, 1, c => c.grams)),
    Row(
      "Front axle, minimum",
      :min_front,
      front,
      lowest(cases, wheelbase, c => c.grams * wheelbase - c.back),
    ),
    Row("Rear axle, minimum", none, rear, lowest(cases, wheelbase, c => c.back)),
    Row("Left side, minimum", none, left, lowest(cases, track, c => c.grams * track / 2 - c.right)),
    Row(
      "Right side, minimum",
      none,
      right,
      lowest(cases, track, c => c.grams * track / 2 + c.right),
    ),
    Row(
      "Left minus right",
      :max_side_difference,
      left - right,
      highest(cases, track, c => -2 * c.right),
    ),
    Row(
      "Right minus left",
      :max_side_difference,
      right - left,
      highest(cases, track, c => 2 * c.right),
    ),
  ]
}

// An optional limit that has no slack is left out of the file.
pub data Slacks { front: Slack, rear: Slack, total: Slack, min_front: Slack?, sides: Slack? }

// Each slack is in steps of `step` grams.
pub fn Slacks.limits_near(self, rows: [Row], places: [Nook], step: Int) -> Map<Setting, Int> {
  var limits = Map<Setting, Int>()
  for setting in Set.of(rows.filter_map(row => row.setting)) {
    slack: Slack? = match setting {
      :max_front => @front
      :max_rear => @rear
      :max_total => @total
      :min_front => @min_front
      :max_side_difference => @sides
      :rating(place) => places[place].slack
    }

    spare = step * (slack else continue)
    worst = rows.filter(row => row.setting == setting).map(row => row.worst).sorted()
    limits[setting] =
      max(0, if setting is :min_front { worst[0] - spare } else { worst[worst.size - 1] + spare })

    // Each copy's rating is in whole grams.
    if setting is :rating(place) {
      limits[setting] = limits[setting].round_up(places[place].copies())
    }
  }

  limits
}

pub fn Row.limit(self, limits: Map<Setting, Int>) -> Int? {
  if @setting is some(setting) and limits.get(setting) is some(limit) { return limit }
  if @is_minimum { 0 } else { none }
}

pub fn Row.margin(self, limit: Int) -> Int {
  if @is_minimum { @worst - limit } else { limit - @worst }
}

pub fn broken_labels(rows: [Row], limits: Map<Setting, Int>) -> List<Text> {
  rows
    .filter(row => row.limit(limits) is some(limit) and row.margin(limit) < 0)
    .map(row => row.label)
}

pub fn is_safe(rows: [Row], limits: Map<Setting, Int>) -> Bool {
  broken_labels(rows, limits).is_empty()
}
