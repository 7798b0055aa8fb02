// The van of the whole-program cases. A case starts from one of the two here, and changes just the
// settings that matter to it.

pub data SmallVan {
  wheelbase: Text = "3000 mm",
  empty_front: Text,
  empty_rear: Text,
  max_front: Text,
  max_rear: Text,
  max_total: Text = "2800 kg",
  min_front: Text? = none,
  max_side_difference: Text? = none,
}

// Each is named for its empty weight. The first is README.md's.
pub const van_1900_kg = SmallVan {
  empty_front: "1150 kg",
  empty_rear: "750 kg",
  max_front: "1550 kg",
  max_rear: "1450 kg",
}

pub const van_2000_kg = SmallVan {
  empty_front: "1200 kg",
  empty_rear: "800 kg",
  max_front: "1500 kg",
  max_rear: "1400 kg",
}

// Returns a file with this van and then `lines`. Those begin on line 10, unless the van has an
// optional limit.
pub fn SmallVan.file(self, lines: Str) -> Text {
  var text = "van \"Small van\" \{\n"
  text.add("  wheelbase {@wheelbase}\n  track 1600 mm\n")
  text.add("  empty-front {@empty_front}\n  empty-rear {@empty_rear}\n")
  text.add("  max-front {@max_front}\n  max-rear {@max_rear}\n")
  if @min_front is some(limit) { text.add("  min-front {limit}\n") }
  text.add("  max-total {@max_total}\n")
  if @max_side_difference is some(limit) { text.add("  max-side-difference {limit}\n") }
  "{text}}\n{lines}"
}
