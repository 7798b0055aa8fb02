// Works out what's on board for one trip, what each thing weighs and where it is.
import ./layouts { Layout, Line, Trip }
import ./refusals { rulings_for }
import ./sketches { Amount, Nook, Spot, Stock }

// In grams and millimeters. `path` names the assemblies that it's in, and then the thing itself.
// It's empty for the van's own weight.
pub data Mass {
  path: List<Text>,
  low: Int,
  expected: Int,
  high: Int,
  back: Int,
  right: Int,
  place: Size?,
}

// All that a trip's section of the report depends on, apart from the limits.
pub data Laden {
  masses: List<Mass>,
  places: List<Nook>,
  places_on_board: List<Size>,
  left_behind: List<Text>,
}

pub fn laden_for(layout: Layout, trip: Trip) -> Laden {
  rulings = rulings_for(layout, trip)
  var masses = layout.axles.map(axle => {
    mass_at([], weigh([axle.weight], 1), [Spot { back: axle.back, right: axle.right, copies: 1 }])
  })

  for line in layout.fittings.filter(each => not trip.leaves(each)) + trip.cargo {
    spots = if line.place is some(place) {
      layout.places[place].spots() + line.spots()
    } else {
      line.spots()
    }

    if rulings.passengers.get(line.name) is some(weight) {
      // A passenger takes the seat's position, but not its quantity.
      masses.push(mass_at(["Passengers", line.name], weigh([weight], 1), spots))
    } else if recipe_of(line, trip, layout.stock) is some((amounts, per_gram)) {
      masses.push(mass_at(line.path(), weigh(amounts, per_gram, line.copies()), spots, line.place))
    }
  }

  Laden {
    masses,
    places: layout.places,
    places_on_board: rulings.places_on_board(layout),
    left_behind: rulings.left_behind,
  }
}

// Returns the amounts whose product one copy weighs, and how many of those units make a gram.
fn recipe_of(line: Line, trip: Trip, stock: Stock) -> (List<Amount>, Int)? {
  match line.body {
    :assembly | :seat(_) => none
    :part(weight) => ([weight], 1)
    :sheet(sides, material) => (sides + [stock.rate(material)], 100_000)
    :cable(length) => ([length, stock.rate(:wire)], 1000)
    :tank(capacity, fills) => {
      fill = fills[trip.index]
      if fill.is_in_liters {
        ([poured(fill.level, capacity), stock.rate(:fuel)], 1)
      } else {
        ([fill.level, capacity, stock.rate(:fuel)], 100)
      }
    }
  }
}

// Returns as much of `liters` as turns out to fit.
fn poured(liters: Amount, capacity: Amount) -> Amount {
  low = min(liters.low, capacity.low)
  twice_expected = min(liters.low + liters.high, capacity.low + capacity.high)
  Amount { ..liters, low, skew: twice_expected - low - liters.high }
}

data Grams { low: Int, expected: Int, high: Int }

fn weigh(amounts: [Amount], per_gram: Int, copies: i128 = 1) -> Grams {
  var low = copies, middle = copies, high = copies, divisor = i128(per_gram)
  for amount in amounts {
    low *= 2 * amount.low
    middle *= amount.low + amount.high + amount.skew
    high *= 2 * amount.high
    divisor *= 200
  }

  Grams {
    low: Int(low / divisor),
    expected: nearest(middle, divisor),
    high: Int((high + divisor - 1) / divisor),
  }
}

// The offsets of `spots` add up.
fn mass_at(take path: List<Text>, grams: Grams, spots: [Spot], place: Size? = none) -> Mass {
  Grams { low, expected, high } = grams
  back = spots.sum(spot => spot.back)
  right = spots.sum(spot => spot.right)
  Mass { path, low, expected, high, back, right, place }
}

// Returns an exact weight at a place's position. A negative one comes off both ends alike.
pub fn Laden.mass_in(self, place: Size, grams: Int) -> Mass {
  mass_at([], Grams { low: grams, expected: grams, high: grams }, @places[place].spots(), place)
}

// A half is rounded away from zero.
pub fn nearest(numerator: i128, denominator: i128) -> Int {
  size = Int((2 * numerator.abs() + denominator) / (2 * denominator))
  if numerator < 0 { -size } else { size }
}
