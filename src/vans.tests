import ./outline { Mistake }
import ./sample_files { van_block }
import ./samples { estimated, exact }

fn read_text(text: Str) -> Van { read(outline.parse(text)[0]) }

fn changed(before: Str, after: Str) -> Van { read_text(van_block.replace(before, after)) }

test "a van has a chassis, ratings and a load on each axle" {
  expect read_text(van_block) == Van {
    name: "Test van",
    chassis: samples.chassis,
    ratings: Ratings { max_total: 3_500_000, max_front: 1_800_000, max_rear: 2_200_000 },
    empty: [exact(1_200_000, 0), exact(800_000, 4000)],
  }
}

test "the optional limits are read" {
  ratings = changed("}", "min-front 900 kg\nmax-side-difference 150 kg\n}").ratings
  expect ratings.min_front == 900_000 and ratings.max_side_difference == 150_000
}

test "an empty axle load can be estimated and off center" {
  expect changed("rear 800 kg", "rear 800 kg +- 1% left 20 mm").empty[1]
    == estimated(792_000, 808_000, 4000, -20)
}

test "a setting that's missing, misspelled, repeated or out of range is refused" {
  expect changed("track 2 m", "") fails Mistake { line: 1, message: "the van has no `track`" }
  expect changed("}", "track 1 m\n}") fails Mistake { line: 9, message: "`track` is given twice" }
  expect changed("}", "min-frnt 900 kg\n}") fails Mistake { line: 9, .. }
  expect changed("4 m", each("0 m", "4000 m", "4 m 2 cm")) fails Mistake { line: 2, .. }
  expect changed("rear 800 kg", "rear 800 kg left 1001 m") fails Mistake { line: 5, .. }
  expect changed("3500 kg", each("0.5 g", "9999999999 kg", "3500 kg +- 5%")) fails Mistake {
    line: 8,
    ..,
  }
}
