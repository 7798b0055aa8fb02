// A conversion, and the trips that it has to be fit for.
import ./limits { Loading, Place }
import ./statics { Load, is_possible }
import ./vans { Van }

// `occupies` is the index of the place that it's in, unless its quantity is 0.
pub data Item { name: Text, contents: Contents, occupies: Size? = none }

// A load already has its final position, and the weight of all its copies.
pub type Contents = load(Load) | fixture(Fixture) | assembly(List<Item>)

// A thing that weighs nothing itself, and that other lines name to put weight there. What a tank
// holds depends on the trip.
pub type Fixture = seat | tank | place

pub spec fn Item.tank_names(self) -> [Text] {
  match @contents {
    :load(_) | :fixture(:seat | :place) => []
    :fixture(:tank) => [@name]
    :assembly(members) => members.flat_map(member => member.tank_names())
  }
}

pub spec fn Item.load_count(self) -> Int {
  match @contents {
    :load(_) | :fixture(:tank) => 1
    :fixture(:seat | :place) => 0
    :assembly(members) => members.sum(member => member.load_count())
  }
}

// A `without` can name a part, a sheet, a cable or an assembly.
pub fn Item.can_stay_behind(self) -> Bool { @contents is :load(_) | :assembly(_) }

// Says whether this fitting is among those that a trip's `without` lines name.
pub fn Item.stays_behind(self, without: Set<Text>) -> Bool {
  @can_stay_behind() and without.has(@name)
}

// Says whether this is the seat, the tank or the place `name`, or has it inside.
pub spec fn Item.holds(self, kind: Fixture, name: Str) -> Bool {
  if @contents is :assembly(members) { return members.any(member => member.holds(kind, name)) }
  @contents == :fixture(kind) and @name == name
}

// Returns the names of the seats, the tanks or the places that stay behind, in the file's order.
// Each comes with the index of the fitting that it's in.
pub fn left_behind(kind: Fixture, fittings: [Item], without: Set<Text>) -> Map<Text, Size> {
  claim every name: Text {
    result.has(name)
      == fittings.any(fitting => fitting.stays_behind(without) and fitting.holds(kind, name))
  }

  var found = Map<Text, Size>()
  if without.is_empty() { return found }

  for index, fitting in fittings {
    if fitting.stays_behind(without) { fitting.add_fixtures(kind, index, edit found) }
  }

  found
}

fn Item.add_fixtures(self, kind: Fixture, fitting: Size, edit found: Map<Text, Size>) {
  claim every name: Text {
    found.has(name) == ((old found).has(name) or @holds(kind, name))
  }

  if @contents is :assembly(members) {
    for member in members { member.add_fixtures(kind, fitting, edit found) }
  } else if @contents == :fixture(kind) {
    found[@name] = fitting
  }
}

// `tank_loads` has the contents of every tank, by its name. `cargo` includes the passengers.
// `without` names the fittings that stay behind, in the order of its lines.
pub data Trip {
  name: Text,
  tank_loads: Map<Text, Load>,
  cargo: List<Item>,
  without: Set<Text> = Set(),
}

// Says whether every tank on board is among `fittings`, and has a level on this trip.
pub spec fn Trip.fills_every_tank(self, fittings: [Item]) -> Bool {
  @cargo.flat_map(item => item.tank_names()).is_empty()
    and every tank in fittings.flat_map(item => item.tank_names()) { @tank_loads.has(tank) }
}

// Says whether the seat, the tank or the place `name` is in a fitting that stays behind.
pub spec fn is_behind(kind: Fixture, name: Str, trip: Trip, fittings: [Item]) -> Bool {
  fittings.any(fitting => fitting.stays_behind(trip.without) and fitting.holds(kind, name))
}

// The fittings are on board for every trip that doesn't leave them behind.
pub data Plan { van: Van, places: List<Place>, fittings: List<Item>, trips: List<Trip> }

// One load for each part, passenger and filled tank in `item`, however deeply it's nested.
pub spec fn Trip.loads_within(self, item: Item) -> [Load] {
  match item.contents {
    :load(load) => [load]
    :fixture(:tank) => if @tank_loads.get(item.name) is some(load) { [load] } else { [] }
    :fixture(:seat | :place) => []
    :assembly(members) => members.flat_map(member => @loads_within(member))
  }
}

// A tank with no level is all that `loads_within` can leave out, and the reader allows none.
pub proof fn no_load_is_left_out(trip: Trip, item: Item) {
  require every tank in item.tank_names() { trip.tank_loads.has(tank) }

  claim trip.loads_within(item).size == item.load_count()

  if item.contents is :assembly(members) {
    prove every member in members { trip.loads_within(member).size == member.load_count() } by {
      no_load_is_left_out(trip, member)
    }

    counts_add_up(trip, members)
  }
}

proof fn counts_add_up(trip: Trip, items: [Item]) {
  require every item in items { trip.loads_within(item).size == item.load_count() }

  claim items.flat_map(item => trip.loads_within(item)).size == items.sum(item => item.load_count())

  if not items.is_empty() { counts_add_up(trip, items[..items.size - 1]) }
}

// Returns what an item weighs on this trip, and where.
pub fn Trip.loads_of(self, item: Item) -> List<Load> {
  claim result == @loads_within(item)

  var loads = List<Load>()
  @add_loads(item, edit loads)
  loads
}

fn Trip.add_loads(self, item: Item, edit loads: List<Load>) {
  claim loads == old loads + @loads_within(item)

  match item.contents {
    :load(load) => loads.push(load)
    :fixture(:tank) => loads.push(@tank_loads.get(item.name) else panic("a trip fills every tank"))
    :fixture(:seat | :place) => {}
    :assembly(members) => for member in members { @add_loads(member, edit loads) }
  }
}

// Returns everything that this trip adds to the empty van.
pub fn Trip.on_board(self, fittings: [Item]) -> List<read Item> {
  claim result == fittings.filter(fitting => not fitting.stays_behind(@without)) + @cargo

  // Most trips leave nothing behind, and then no fitting has to be looked at.
  var items = List<read Item>.filled_by(fittings.size, index => fittings[index])
  if not @without.is_empty() { items.retain(fitting => not fitting.stays_behind(@without)) }
  for item in @cargo { items.push(item) }
  items
}

// Returns the indexes of the places that are on board.
pub fn Plan.places_on_board(self, trip: Trip) -> List<Size> {
  // Of the places that are fitted, only those in a fitting that stays behind leave the van.
  claim result == range_list(0, @places.size).filter(index => {
    @places[index].is_fitted and not is_behind(:place, @places[index].name, trip, @fittings)
  })

  behind = left_behind(:place, @fittings, trip.without)
  var indexes = List<Size>()
  for index, place in @places {
    if place.is_fitted and not behind.has(place.name) { indexes.push(index) }
  }

  indexes
}

pub fn Plan.loading(self, trip: Trip) -> Loading {
  claim result.chassis == @van.chassis and result.ratings == @van.ratings
  claim result.places == @places

  // The empty van, the fittings that come along and this trip's cargo each count once, and nothing
  // else does.
  claim result.loads
    == @van.empty
      + @fittings
        .filter(item => not item.stays_behind(trip.without))
        .flat_map(item => trip.loads_within(item))
      + trip.cargo.flat_map(item => trip.loads_within(item))

  var loads = @van.empty
  items = trip.on_board(@fittings)
  for item in items { trip.add_loads(item, edit loads) }

  // The items' loads are those of the fittings that come along, and then the cargo's.
  spec brought = @fittings.filter(item => not item.stays_behind(trip.without))
  proof loads_of_both(trip, items, brought, trip.cargo)
  Loading { chassis: @van.chassis, ratings: @van.ratings, loads, places: @places }
}

proof fn loads_of_both(trip: Trip, items: [read Item], first: [Item], second: [Item]) {
  require items == first + second

  claim items.flat_map(item => trip.loads_within(item))
    == first.flat_map(item => trip.loads_within(item))
      + second.flat_map(item => trip.loads_within(item))
}

// For each place, adds up the light ends of the trip's cargo that's in it, at its very position.
pub fn Plan.removable(self, trip: Trip) -> List<i128> {
  claim result.size == @places.size
  claim every index, place in @places {
    result[index]
      == trip.cargo
        .flat_map(item => trip.loads_within(item))
        .sum(load => if load.is_at(index, place.position) { load.weight.low } else { 0 })
  }

  cargo = trip.cargo.flat_map(item => trip.loads_of(item))
  statics.sum_by_place(@places.size, cargo, load => {
    is_at_its_place = load.place is some(place) and load.position == @places[place].position
    if is_at_its_place { load.weight.low } else { 0 }
  })
}

pub fn Plan.is_within_limits(self) -> Bool {
  claim result == every trip in @trips { @loading(trip).is_within_limits() }

  @trips.all(trip => @loading(trip).is_within_limits())
}

pub proof fn within_limits_is_safe_on_every_trip(plan: Plan, index: Size, actual: [Int]) {
  require index < plan.trips.size

  spec trip = plan.trips[index]
  claim if plan.is_within_limits() returns true and plan.loading(trip) returns loading {
    if is_possible(actual, loading.loads) { loading.is_safe(actual) }
  }

  if plan.loading(trip) returns loading and is_possible(actual, loading.loads) {
    limits.within_limits_is_safe_at_any_weights(loading, actual)
  }
}
