// Works out what's on board for one trip, what each thing weighs and where it is.
import ./sketches { Nook }

// In grams and millimeters. `path` names the assemblies that it's in, and then the thing itself.
// It's empty for the van's own weight.
pub data Mass {
  path: List<Text>,
  low: Int,
  expected: Int,
  high: Int,
  back: Int,
  right: Int,
  place: Size?,
}

// All that a trip's section of the report depends on, apart from the limits.
pub data Laden {
  masses: List<Mass>,
  places: List<Nook>,
  places_on_board: List<Size>,
  left_behind: List<Text>,
}

// Returns an exact weight at a place's position. A negative one comes off both ends alike.
pub fn Laden.mass_in(self, place: Size, grams: Int) -> Mass {
  back = @places[place].spots().sum(spot => spot.back)
  right = @places[place].spots().sum(spot => spot.right)
  Mass { path: [], low: grams, expected: grams, high: grams, back, right, place }
}

// A half is rounded away from zero.
pub fn nearest(numerator: i128, denominator: i128) -> Int {
  size = Int((2 * numerator.abs() + denominator) / (2 * denominator))
  if numerator < 0 { -size } else { size }
}
