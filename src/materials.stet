// Materials, and the weights of the sheets and cables that are cut from them.
import ./estimates { Estimate, Formula }
import ./measures { Dimension, milligrams_per_gram }
import ./outline { Line, Statement }

const micrometers_per_meter = 1_000_000
const square_micrometers_per_square_meter = 1_000_000_000_000
const cubic_micrometers_per_liter = 1_000_000_000_000_000

// `rate` is a weight by length, by area or by volume, as `dimension` says.
data Material { dimension: Dimension, rate: Estimate }

pub type Materials { by_name: Map<Text, Material> }

// Reads those of `statements` that define a material.
pub fn read(statements: [Statement]) -> Materials {
  var by_name = Map<Text, Material>()
  for statement in statements {
    if statement.keyword != "material" { continue }
    var line = statement.line()
    name = line.expect_name()
    (dimension, rate) = measures.read_estimate(edit line, [:per_length, :per_area, :density])
    line.expect_end()
    if by_name.has(name) { fail statement.defined_twice(name) }
    by_name[name] = Material { dimension, rate }
  }

  Materials { by_name }
}

// Reads `of "NAME"`, and returns that material's rate. `user` is what's being made from it.
pub fn Materials.read_rate(self, edit line: Line, needed: Dimension, user: Str) -> Estimate {
  line.expect_word("of")
  name = line.expect_name()
  material = @by_name.get(name) else fail line.mistake("there's no material named \"{name}\"")
  if material.dimension != needed {
    fail line.mistake(
      "{user} needs a material in {measures.symbols([needed])}, and \"{name}\" isn't"
    )
  }

  material.rate
}

fn read_length(edit line: Line) -> Estimate { measures.read_estimate(edit line, [:length]).1 }

// Reads `LENGTH of MATERIAL`.
pub fn Materials.read_cable(self, edit line: Line) -> Formula {
  length = read_length(edit line)
  rate = @read_rate(edit line, :per_length, "a cable")
  Formula { factors: [length, rate], per_gram: micrometers_per_meter * milligrams_per_gram }
}

// Reads `LENGTH x WIDTH of MATERIAL`, or `LENGTH x WIDTH x THICKNESS of MATERIAL`.
pub fn Materials.read_sheet(self, edit line: Line) -> Formula {
  length = read_length(edit line)
  line.expect_word("x")
  width = read_length(edit line)
  if line.eat("x") {
    thickness = read_length(edit line)
    return Formula {
      factors: [
        length,
        width,
        thickness,
        @read_rate(edit line, :density, "a sheet with a thickness"),
      ],
      per_gram: cubic_micrometers_per_liter * milligrams_per_gram,
    }
  }

  Formula {
    factors: [length, width, @read_rate(edit line, :per_area, "a sheet with no thickness")],
    per_gram: square_micrometers_per_square_meter * milligrams_per_gram,
  }
}
