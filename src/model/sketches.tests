// Draws a van. The test runner generates a Sketch, and any one that it picks is valid.

pub const wheelbase = 3665
pub const track = 1730

pub type Distance = Int where -5000 <= it <= 5000
type Copies = Int where 0 <= it <= 3
pub type Few = Int where 1 <= it <= 4
type Small = Int where 0 <= it <= 20_000

// How much room a limit leaves at its worst case, so that every verdict is a close one.
pub type Slack = Int where -1 <= it <= 2

// `place` picks the place that the line names, if it may name one. In a place, a line that
// `stays_put` gives no offsets. `is_unwanted` says which trips would leave it behind, if it's a
// fitting, or leave its namesake behind, if it's a seat, a tank or a place.
pub data Spot {
  back: Distance,
  right: Distance,
  copies: Copies,
  place: Few = 1,
  stays_put: Bool = false,
  is_unwanted: [Bool; max_trips] = [false; max_trips],
}

// A place, and the assembly that it may be in. It's rated if it has a slack.
pub data Nook { spot: Spot, assembly: Spot?, slack: Slack? }

type Nooks = List<Nook> where it.size <= 3

pub const max_trips = 3

type Notation = exact | range | tolerance | percentage

// The seeds of a measure, which `amount` spreads over whatever range suits it.
pub data Guess { notation: Notation, value: Small, spread: Small }

pub data Level { guess: Guess, is_in_liters: Bool }

pub type Step =
  | open(Spot)
  | close
  | part(Spot, weight: Guess)
  | sheet(Spot, length: Guess, width: Guess, thickness: Guess?)
  | cable(Spot, length: Guess)
  | tank(Spot, capacity: Guess, levels: [Level; max_trips])
  | seat(Spot, passengers: [Guess?; max_trips])

type Steps = List<Step> where it.size <= 8
type Cargo = List<Step> where it.size <= 5
type Trips = List<Cargo> where 1 <= it.size <= max_trips

pub data Axle { weight: Guess, right: Distance }
pub data Stock { ply: Guess, wire: Guess, metal: Guess, fuel: Guess }

// All that's drawn for one file.
pub data Sketch {
  front: Axle,
  rear: Axle,
  is_light: Bool,
  stock: Stock,
  fittings: Steps,
  trips: Trips,
  places: Nooks,
  has_without: [Bool; max_trips],
}

// A measure as it's written, and its ends in hundredths of its unit. `skew` is twice as much as its
// expected value is above its middle.
pub data Amount { text: Text, low: Int, high: Int, skew: Int = 0 }

// Drawn numbers lean toward 0, and a product of those would seldom weigh a gram.
fn scatter(seed: Small, most: Int) -> Int { seed * 2_654_435_761 % (most + 1) }

// Returns a measure whose ends are both from 0 to `most`.
pub fn Guess.amount(self, most: Int, unit: Str) -> Amount {
  low = scatter(@value, most)
  width = scatter(@spread, most - low)
  match @notation {
    :exact => Amount { text: "{low} {unit}", low: 100 * low, high: 100 * low }
    :range => Amount {
      text: "{low} {unit} to {low + width} {unit}",
      low: 100 * low,
      high: 100 * (low + width),
    }
    :percentage if unit != "%" => {
      middle = low / 2
      percent = scatter(@spread, 100)
      Amount {
        text: "{middle} {unit} +- {percent}%",
        low: middle * (100 - percent),
        high: middle * (100 + percent),
      }
    }
    else => {
      half = width / 2
      Amount {
        text: "{low + half} {unit} +- {half} {unit}",
        low: 100 * low,
        high: 100 * (low + 2 * half),
      }
    }
  }
}

pub type Material = ply | wire | metal | fuel

pub fn Stock.rate(self, material: Material) -> Amount {
  match material {
    :ply => @ply.amount(9000, "g/m2")
    :wire => @wire.amount(400, "g/m")
    :metal => @metal.amount(2700, "kg/m3")
    :fuel => @fuel.amount(1000, "kg/m3")
  }
}

pub fn Nook.spots(self) -> List<Spot> {
  if @assembly is some(outer) { [outer, @spot] } else { [@spot] }
}

pub fn Nook.copies(self) -> Int { @spot.copies * (@assembly?.copies else 1) }
