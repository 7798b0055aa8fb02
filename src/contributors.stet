// Ranks the assemblies that add most to a trip's weight.
import ./plans { Item, Trip }
import ./statics { Load }

pub type Count = Int where it >= 1

// How many items to name at each level, and how many levels to open.
pub data Detail { top: Count, depth: Count }

// The members' loads are among this one's own.
pub data Contributor { name: Text, loads: List<Load>, members: List<Contributor> = [] }

// Returns the heaviest of `items` first, and ties in the file's order. Those that aren't named are
// combined into a last entry, so that nothing with any weight is left out.
pub fn rank(trip: Trip, items: [Item], detail: Detail) -> List<Contributor> {
  loads = items.map(item => trip.loads_of(item))
  weights = loads.map(own => own.sum(load => i128(load.weight.expected)))
  order = List
    .filled_by(items.size, i => i)
    .filter(i => loads[i].any(load => load.weight.high > 0))
    .sorted_by(i => -weights[i])

  var ranked = order.first_items(detail.top).map(i => Contributor {
    name: items[i].name,
    loads: loads[i],
    members: rank_members(trip, items[i], detail),
  })

  others = order[ranked.size..]
  if not others.is_empty() {
    ranked.push(Contributor { name: "({others.size} more)", loads: others.flat_map(i => loads[i]) })
  }

  ranked
}

fn rank_members(trip: Trip, item: Item, detail: Detail) -> List<Contributor> {
  :assembly(members) = item.contents else return []
  depth = Count.of(detail.depth - 1) else return []
  rank(trip, members, Detail { ..detail, depth })
}
