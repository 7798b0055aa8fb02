// Ranks the assemblies that add most to a trip's weight.
import ./plans { Item, Trip }
import ./statics { Load }

pub type Count = Int where it >= 1

// How many items to name at each level, and how many levels to open.
pub data Detail { top: Count, depth: Count }

// The members are inside this one's items. Those are borrowed, since a list of loads at each level
// would repeat all that's below it.
pub data Contributor { name: Text, items: List<read Item>, members: List<Contributor> = [] }

pub fn Contributor.loads(self, trip: Trip) -> List<Load> {
  @items.flat_map(item => trip.loads_of(item))
}

// Returns the heaviest of `items` first, and ties in the file's order. Those that aren't named are
// combined into a last entry, so that nothing with any weight is left out.
pub fn rank(trip: Trip, items: [read Item], detail: Detail) -> List<Contributor> {
  weights = items.map(item => expected_grams(trip.loads_of(item)))
  order = List
    .filled_by(items.size, i => i)
    .filter_map(i => (-(try weights[i]), i))
    .sorted()
    .map(((_, i)) => i)

  var ranked = order.first_items(detail.top).map(i => Contributor {
    name: items[i].name,
    items: [items[i]],
    members: rank_members(trip, items[i], detail),
  })

  others = order[ranked.size..]
  if not others.is_empty() {
    var rest = List<read Item>()
    for i in others { rest.push(items[i]) }
    ranked.push(Contributor { name: "({others.size} more)", items: rest })
  }

  ranked
}

fn rank_members(trip: Trip, item: Item, detail: Detail) -> List<Contributor> {
  :assembly(members) = item.contents else return []
  depth = Count.of(detail.depth - 1) else return []
  rank(trip, members.map(member => member), Detail { ..detail, depth })
}

// Returns none if `loads` can't weigh anything.
fn expected_grams(loads: [Load]) -> i128? {
  if loads.all(load => load.weight.high == 0) { return none }
  loads.sum(load => i128(load.weight.expected))
}
