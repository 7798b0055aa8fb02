// The van before its conversion, and the `van` block that describes it.
import ./limits { Ratings }
import ./measures
import ./outline { Line, Statement }
import ./placement
import ./statics { Chassis, Grams, Load, Offset, Span }

// `empty` has a load on each axle.
pub data Van { name: Text, chassis: Chassis, ratings: Ratings, empty: List<Load> }

table Setting         | keyword: Str {
  wheelbase           | "wheelbase"
  track               | "track"
  empty_front         | "empty-front"
  empty_rear          | "empty-rear"
  max_front           | "max-front"
  max_rear            | "max-rear"
  max_total           | "max-total"
  min_front           | "min-front"
  max_side_difference | "max-side-difference"
}

pub fn read(van: Statement) -> Van {
  claim if succeeds {
    result.empty is [front, rear]
      and front.position.back == 0
      and rear.position.back == result.chassis.wheelbase
  }

  var line = van.line()
  name = line.expect_name()
  line.expect_block()
  check_keywords(van.block)

  chassis = Chassis {
    wheelbase: read_span(required(van, :wheelbase)),
    track: read_span(required(van, :track)),
  }

  empty: List<Load> = [
    read_axle_load(required(van, :empty_front), 0),
    read_axle_load(required(van, :empty_rear), chassis.wheelbase),
  ]
  var ratings = Ratings {
    max_front: read_rating(required(van, :max_front)),
    max_rear: read_rating(required(van, :max_rear)),
    max_total: read_rating(required(van, :max_total)),
  }

  if optional(van, :min_front) is some(given) { ratings.min_front = read_rating(given) }
  if optional(van, :max_side_difference) is some(given) {
    ratings.max_side_difference = read_rating(given)
  }

  Van { name, chassis, ratings, empty }
}

fn check_keywords(settings: [Statement]) {
  keywords = Setting.all.map(setting => setting.keyword)
  var seen = Set<Text>()
  for setting in settings {
    if not keywords.has(setting.keyword) { fail setting.unknown(keywords) }
    if not seen.add(setting.keyword) { fail setting.mistake("`{setting.keyword}` is given twice") }
  }
}

fn optional(van: Statement, setting: Setting) -> Line? {
  (try van.block.first_where(given => given.keyword == setting.keyword)).line()
}

fn required(van: Statement, setting: Setting) -> Line {
  optional(van, setting) else fail van.mistake("the van has no `{setting.keyword}`")
}

fn read_span(take line: Line) -> Span {
  micrometers = measures.read_exact(edit line, :length)
  line.expect_end()
  Span.of(micrometers) else fail line.mistake("this has to be more than 0 m, and at most 1,000 m")
}

fn read_rating(take line: Line) -> Grams {
  milligrams = measures.read_exact(edit line, :mass)
  line.expect_end()
  measures.to_limit(milligrams, line)
}

fn read_axle_load(take line: Line, back: Offset) -> Load {
  weight = measures.read_weight(edit line)
  on_axle = placement.read_along_axle(edit line, back)
  line.expect_end()
  on_axle.load(weight, line)
}
