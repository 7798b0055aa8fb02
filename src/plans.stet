// A conversion, and the trips that it has to be fit for.
import ./limits { Loading }
import ./statics { Load }
import ./vans { Van }

pub data Item { name: Text, contents: Contents }

// A load already has its final position, and the weight of all its copies. What a tank holds
// depends on the trip, and a seat is only a place for passengers.
pub type Contents = load(Load) | tank | seat | assembly(List<Item>)

// `tank_loads` has the contents of every tank, by its name. `cargo` includes the passengers.
pub data Trip { name: Text, tank_loads: Map<Text, Load>, cargo: List<Item> }

// The fittings are on board for every trip.
pub data Plan { van: Van, fittings: List<Item>, trips: List<Trip> }

// Returns what an item weighs on this trip, and where.
pub fn Trip.loads_of(self, item: Item) -> List<Load> {
  var loads = List<Load>()
  @add_loads(item, edit loads)
  loads
}

fn Trip.add_loads(self, item: Item, edit loads: List<Load>) {
  match item.contents {
    :load(load) => loads.push(load)
    :tank => loads.push(@tank_loads.get(item.name) else panic("a trip fills every tank"))
    :seat => {}
    :assembly(members) => for member in members { @add_loads(member, edit loads) }
  }
}

// Everything that a trip adds to the empty van.
pub fn Plan.on_board(self, trip: Trip) -> List<Item> { @fittings + trip.cargo }

pub fn Plan.loading(self, trip: Trip) -> Loading {
  loads = @van.empty + @on_board(trip).flat_map(item => trip.loads_of(item))
  Loading { chassis: @van.chassis, ratings: @van.ratings, loads }
}

pub fn Plan.is_within_limits(self) -> Bool { @trips.all(trip => @loading(trip).is_within_limits()) }
