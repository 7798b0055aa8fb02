import ./samples { exact }

fn weighing(name: Str, grams: statics.Grams) -> Item {
  Item { name, contents: :load(exact(grams, 0)) }
}

fn outline_of(trip: Trip, ranked: [Contributor]) -> Text {
  ranked
    .map(entry => {
      members = if entry.members.is_empty() { "" } else { " [{outline_of(trip, entry.members)}]" }
      "{entry.name} {entry.loads(trip).sum(load => load.weight.expected)}{members}"
    })
    .join(", ")
}

fn ranking(water: statics.Grams, top: Count, depth: Count) -> Text {
  trip = Trip { name: "Trip", tank_loads: Map.of_pairs([("Water", exact(water, 0))]), cargo: [] }
  plumbing: List<Item> = [weighing("Pump", 3), Item { name: "Water", contents: :fixture(:tank) }]
  items = [
    weighing("Table", 5),
    Item { name: "Plumbing", contents: :assembly(plumbing) },
    Item { name: "Driver", contents: :fixture(:seat) },
    weighing("Bed", 40),
    weighing("Fan", 5),
  ]
  outline_of(trip, rank(trip, items.map(item => item), Detail { top, depth }))
}

test "the heaviest come first, and ties stay in the file's order" {
  expect ranking(water: 0, top: 9, depth: 1) == "Bed 40, Table 5, Fan 5, Plumbing 3"
}

test "a tank's contents count toward its assembly, and the rest are combined" {
  expect ranking(water: 90, top: 2, depth: 1) == "Plumbing 93, Bed 40, (2 more) 10"
}

test "an assembly's members are ranked in the same way" {
  expect ranking(water: 90, top: 1, depth: 2) == "Plumbing 93 [Water 90, (1 more) 3], (3 more) 50"
  expect ranking(water: 0, top: 4, depth: 9).ends_with("Plumbing 3 [Pump 3]")
}
