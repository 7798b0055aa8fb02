// Tanks, and what their contents weigh at a trip's level.
import ./estimates { Amount, Estimate, Formula }
import ./materials { Materials }
import ./measures { Dimension, hundred_percent, milligrams_per_gram }
import ./outline { Line }
import ./placement { Placement }
import ./places { Places }
import ./statics { Load, Weight }

const milliliters_per_liter = 1000

// The capacity is in milliliters. If there are several copies, it's that of each one.
pub type Tank { capacity: Estimate, density: Estimate, pub readonly placed: Placement }

// Reads `CAPACITY of MATERIAL`, and a placement.
pub fn read(edit line: Line, materials: Materials, places: Places, outer: Placement) -> Tank {
  (_, capacity) = measures.read_estimate(edit line, [:volume])
  density = materials.read_rate(edit line, :density, "a tank")
  placed = places.read_placement(edit line, outer)
  line.expect_end()

  // Report a missing position here, and not on the line that fills the tank.
  _ = placed.located(line)
  Tank { capacity, density, placed }
}

// Reads a level, as a percentage or in liters, and returns the load of the contents.
pub fn Tank.read_fill(self, edit line: Line) -> Load {
  (dimension, level) = measures.read_estimate(edit line, [:fraction, :volume])
  line.expect_end()

  full: i128 = if dimension is :fraction { hundred_percent } else { @capacity.high }
  if level.high > full { fail line.mistake("that's more than the tank holds") }

  @placed.load(@contents(dimension, level), line)
}

// Returns the weight of what one copy holds.
fn Tank.contents(self, dimension: Dimension, level: Estimate) -> Formula {
  per_gram = milliliters_per_liter * milligrams_per_gram
  if dimension is :fraction {
    return Formula { factors: [level, @capacity, @density], per_gram: per_gram * hundred_percent }
  }

  // A tank that turns out small holds less, and lighter can be worse.
  Formula { factors: [level.at_most(@capacity), @density], per_gram }
}

// What a tank's estimates turn out to be.
pub data Actual { level: Amount, capacity: Amount, density: Amount }

// This is in ten-thousandths of a milliliter. What doesn't fit in a tank isn't on board.
spec fn volume_held(dimension: Dimension, level: Int, capacity: Int) -> Int {
  if dimension is :fraction { level * capacity } else { 10_000 * min(level, capacity) }
}

// However the estimates turn out, what's really in the tanks is within the weight that's counted.
pub proof fn a_fill_covers_every_case(
  tank: Tank,
  dimension: Dimension,
  level: Estimate,
  weight: Weight,
  actual: Actual,
) {
  spec copies = tank.placed.quantity

  require tank.contents(dimension, level).rounds_to(weight, copies)
  require level.low <= actual.level <= level.high
  require tank.capacity.low <= actual.capacity <= tank.capacity.high
  require tank.density.low <= actual.density <= tank.density.high

  spec held = volume_held(dimension, actual.level, actual.capacity)
  spec per_gram = 10_000_000_000
  claim weight.low * per_gram <= copies * held * actual.density <= weight.high * per_gram

  spec least = volume_held(dimension, level.low, tank.capacity.low)
  spec most = volume_held(dimension, level.high, tank.capacity.high)
  prove 0 <= least <= held <= most
  prove weight.low * per_gram <= copies * least * tank.density.low by {
    cases dimension is :fraction
  }

  prove copies * most * tank.density.high <= weight.high * per_gram by {
    cases dimension is :fraction
  }

  more_weighs_more(copies, least, tank.density.low, held, actual.density)
  more_weighs_more(copies, held, actual.density, most, tank.density.high)
}

proof fn more_weighs_more(copies: Int, volume: Int, density: Int, larger: Int, denser: Int) {
  require copies >= 0, 0 <= volume <= larger, 0 <= density <= denser

  claim copies * volume * density <= copies * larger * denser
}
