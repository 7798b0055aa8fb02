// Loads and loadings that the tests of several modules share.
import ./limits { Loading, Place, Ratings }
import ./statics { Chassis, Grams, Load, Position, Weight }

// A wheelbase of 4 m and a track of 2 m keep the answers easy to check by hand.
pub const chassis = Chassis { wheelbase: 4_000_000, track: 2_000_000 }

pub fn estimated(low: Grams, high: Grams, back_mm: Int, right_mm: Int = 0) -> Load {
  Load {
    weight: Weight { low, expected: (low + high) / 2, high },
    position: Position { back: back_mm * 1000, right: right_mm * 1000 },
  }
}

pub fn exact(grams: Grams, back_mm: Int, right_mm: Int = 0) -> Load {
  estimated(grams, grams, back_mm, right_mm)
}

pub fn in_place(place: Size, load: Load) -> Load { Load { ..load, place } }

pub const ratings = Ratings { max_total: 3500, max_front: 1800, max_rear: 2200 }

// With these, the axles fill up before the total does.
pub const roomy = Ratings { ..ratings, max_total: 9000 }

// With these, wheels leave the ground before any maximum is reached.
pub const strong = Ratings { max_total: 9000, max_front: 9000, max_rear: 9000 }

// The empty van has 1,200 g on the front axle and 800 g on the rear.
pub fn loaded(cargo: [Load], take places: List<Place> = [], rated: Ratings = ratings) -> Loading {
  Loading { chassis, ratings: rated, loads: [exact(1200, 0), exact(800, 4000)] + cargo, places }
}
