// Tanks, and what their contents weigh at a trip's level.
import ./estimates { Estimate, Formula }
import ./materials { Materials }
import ./measures { hundred_percent, milligrams_per_gram }
import ./outline { Line }
import ./placement { Placement }
import ./statics { Load }

const milliliters_per_liter = 1000

// The capacity is in milliliters. If there are several copies, it's that of each one.
pub type Tank { capacity: Estimate, density: Estimate, placed: Placement }

// Reads `CAPACITY of MATERIAL`, and a placement.
pub fn read(edit line: Line, materials: Materials, outer: Placement) -> Tank {
  (_, capacity) = measures.read_estimate(edit line, [:volume])
  density = materials.read_rate(edit line, :density, "a tank")
  placed = placement.read(edit line, outer)
  line.expect_end()

  // Report a missing position here, and not on the line that fills the tank.
  _ = placed.located(line)
  Tank { capacity, density, placed }
}

// Reads a level, as a percentage or in liters, and returns the load of the contents.
pub fn Tank.read_fill(self, edit line: Line) -> Load {
  (dimension, level) = measures.read_estimate(edit line, [:fraction, :volume])
  line.expect_end()

  full: i128 = if dimension is :fraction { hundred_percent } else { @capacity.high }
  if level.high > full { fail line.mistake("that's more than the tank holds") }

  per_gram = milliliters_per_liter * milligrams_per_gram
  contents = if dimension is :fraction {
    Formula { factors: [level, @capacity, @density], per_gram: per_gram * hundred_percent }
  } else {
    Formula { factors: [level, @density], per_gram }
  }

  @placed.load(contents, line)
}
