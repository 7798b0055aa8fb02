// Helpers that the tests of several modules share.
import ./statics { Chassis, Grams, Load, Position, Weight }

// A wheelbase of 4 m and a track of 2 m keep the answers easy to check by hand.
pub const chassis = Chassis { wheelbase: 4_000_000, track: 2_000_000 }

pub fn estimated(low: Grams, high: Grams, back_mm: Int, right_mm: Int = 0) -> Load {
  Load {
    weight: Weight { low, expected: (low + high) / 2, high },
    position: Position { back: back_mm * 1000, right: right_mm * 1000 },
  }
}

pub fn exact(grams: Grams, back_mm: Int, right_mm: Int = 0) -> Load {
  estimated(grams, grams, back_mm, right_mm)
}

pub fn in_place(place: Size, load: Load) -> Load { Load { ..load, place } }

// This takes lines 1 to 9 of a file.
pub const van_block = """
  van "Test van" \{
    wheelbase 4 m
    track 2 m
    empty-front 1200 kg
    empty-rear 800 kg
    max-front 1800 kg
    max-rear 2200 kg
    max-total 3500 kg
  }
  """
