// A storm, and the routes, trucks and drivers for it. Only the functions here can change a board,
// and each has to keep its claims true. A change that names something which has gone, as it may
// have in another tab, does nothing.
import json { Json }
import ./model { Driver, DriverId, Name, Route, RouteId, Storm, Truck, TruckId }

// Ordinary use never comes near this, and other tools that read JSON keep a number this size exact.
const largest_next_id = 1_000_000_000_000_000

pub type Board {
  pub storm: Storm,
  pub readonly routes: List<Route> = [],
  pub readonly trucks: List<Truck> = [],
  pub readonly drivers: List<Driver> = [],
  next_id: Int = 1,
}
  // No driver is in two trucks, and no two trucks share an id.
  // allow(slow-guard): A shed has dozens of trucks, and not thousands.
  claim every i, a in @trucks {
    every j, b in @trucks {
      i == j or (a.id != b.id and (a.driver is none or a.driver != b.driver))
    }
  }
  // A truck's route and its driver are on the board.
  // allow(slow-guard): These lists are as short.
  claim every truck in @trucks {
    (truck.route is none or @routes.any(route => truck.route == route.id))
      and (truck.driver is none or @drivers.any(driver => truck.driver == driver.id))
  }
  // No two routes share an id, and nor do two drivers.
  // allow(slow-guard): These lists are as short.
  claim (every i, a in @routes {
    every j, b in @routes { i == j or a.id != b.id }
  })
    and (every i, a in @drivers {
      every j, b in @drivers { i == j or a.id != b.id }
    })
  // The next id is new, and 0 is left for things that aren't on a board yet.
  claim 0 < @next_id <= largest_next_id
  claim every route in @routes { 0 < Int(route.id) < @next_id }
  claim every truck in @trucks { 0 < Int(truck.id) < @next_id }
  claim every driver in @drivers { 0 < Int(driver.id) < @next_id }

pub Board is Json

pub fn Board.new(storm: Storm) -> Board { Board { storm } }

// Returns an id that nothing on the board has. At the limit it's one that has fallen free, so that
// a board which opened can always be added to, and still opens.
fn Board.new_id(edit self) -> Int {
  if @next_id < largest_next_id {
    @next_id += 1
    return @next_id - 1
  }

  for id in 1..@next_id {
    is_taken = @routes.any(route => Int(route.id) == id)
      or @trucks.any(truck => Int(truck.id) == id)
      or @drivers.any(driver => Int(driver.id) == id)
    if not is_taken { return id }
  }

  panic("a board holds far fewer things than there are ids")
}

pub fn Board.route(self, id: RouteId?) -> Route? {
  claim if result is some(found) { id == found.id and @routes.has(found) }
  claim every route in @routes {
    if id == route.id { result == route }
  }

  @routes.first_where(route => id == route.id)
}

pub fn Board.truck(self, id: TruckId?) -> Truck? { @trucks.first_where(truck => id == truck.id) }

pub fn Board.driver(self, id: DriverId?) -> Driver? {
  @drivers.first_where(driver => id == driver.id)
}

pub fn Board.truck_of(self, driver: DriverId) -> Truck? {
  @trucks.first_where(truck => truck.driver == driver)
}

// Every board counts its ids from 1, so an id alone may mean another route once it's been replaced.
pub fn Board.still_has_route(self, seen: Route) -> Bool { @route(seen.id)?.name == seen.name }

pub fn Board.still_has_truck(self, seen: Truck) -> Bool { @truck(seen.id)?.name == seen.name }

// The routes, the drivers and the storm are all as they were.
pub spec fn Board.differs_only_in_trucks(self, other: Board) -> Bool {
  @storm == other.storm
    and @routes == other.routes
    and @drivers == other.drivers
    and @next_id == other.next_id
}

// The route gets a new id, whatever it came with.
pub fn Board.add_route(edit self, route: Route) -> ignorable RouteId {
  id = RouteId(@new_id())
  @routes.push(Route { ..route, id })
  id
}

pub fn Board.update_route(edit self, changed: Route) {
  at = @routes.find_where(route => route.id == changed.id) else return
  @routes[at] = changed
}

// The route's trucks go back to the yard.
pub fn Board.remove_route(edit self, id: RouteId) {
  @trucks =
    @trucks.map(truck => if truck.route == id { Truck { ..truck, route: none } } else { truck })
  @routes.retain(route => route.id != id)
}

// The truck gets a new id, and starts in the yard with no driver.
pub fn Board.add_truck(edit self, truck: Truck) -> ignorable TruckId {
  id = TruckId(@new_id())
  @trucks.push(Truck { ..truck, id, route: none, driver: none })
  id
}

// Takes only the name, the speed and the hopper from `changed`.
pub fn Board.update_truck(edit self, changed: Truck) {
  at = @trucks.find_where(truck => truck.id == changed.id) else return
  @trucks[at] = Truck {
    ..@trucks[at],
    name: changed.name,
    mph: changed.mph,
    hopper_tons: changed.hopper_tons,
  }
}

pub fn Board.remove_truck(edit self, id: TruckId) { @trucks.retain(truck => truck.id != id) }

// A broken truck keeps its route and its driver, so it goes back to work when it's repaired.
pub fn Board.set_broken(edit self, id: TruckId, is_broken: Bool) {
  claim @trucks
    == old @trucks.map(truck => if truck.id == id { Truck { ..truck, is_broken } } else { truck })
  claim @differs_only_in_trucks(old self)

  at = @trucks.find_where(truck => truck.id == id) else return
  @trucks[at].is_broken = is_broken
}

// Returns the fleet as it would be with one truck on another route, or in the yard.
pub fn after_move(fleet: [Truck], id: TruckId, route: RouteId?) -> List<Truck> {
  // The promises about suggestions are worded with this function, so it has a claim of its own.
  claim result.size == fleet.size
  claim every at, truck in fleet {
    result[at] == Truck { ..truck, route: if truck.id == id { route } else { truck.route } }
  }

  fleet.map(truck => if truck.id == id { Truck { ..truck, route } } else { truck })
}

pub fn Board.assign(edit self, id: TruckId, to: RouteId?) {
  claim if to is none or old @routes.any(route => to == route.id) {
    @trucks == after_move(old @trucks, id, to)
  }

  claim @differs_only_in_trucks(old self)

  if to is none or @routes.any(route => to == route.id) { @trucks = after_move(@trucks, id, to) }
}

// Lists a truck just before another, or last. The order decides who takes which lane.
pub fn Board.list_before(edit self, id: TruckId, next: TruckId?) {
  claim is_permutation(@trucks, old @trucks) and @differs_only_in_trucks(old self)

  from = @trucks.find_where(truck => truck.id == id) else return
  moved = @trucks.remove(from)
  to = @trucks.find_where(truck => next == truck.id) else @trucks.size
  @trucks.insert(to, moved)
}

pub fn Board.add_driver(edit self, name: Name) -> ignorable DriverId {
  id = DriverId(@new_id())
  @drivers.push(Driver { id, name })
  id
}

pub fn Board.remove_driver(edit self, id: DriverId) {
  @trucks = without_driver(@trucks, id)
  @drivers.retain(driver => driver.id != id)
}

// The driver leaves any truck that they were in, and whoever was in this one is left free.
pub fn Board.seat(edit self, id: TruckId, driver: DriverId?) {
  at = @trucks.find_where(truck => truck.id == id) else return
  if driver is not none and not @drivers.any(other => driver == other.id) { return }
  @trucks = without_driver(@trucks, driver)
  @trucks[at].driver = driver
}

// Sets every truck's route and driver at once. The caller has to prove that the board's claims
// hold.
pub fn Board.set_trucks(edit self, take fleet: List<Truck>) {
  proved require fleet.size == @trucks.size and every at, truck in fleet {
    truck.id == @trucks[at].id
      and (truck.route is none or @routes.any(route => truck.route == route.id))
      and (truck.driver is none or @drivers.any(driver => truck.driver == driver.id))
  }

  proved require every i, a in fleet {
    every j, b in fleet { i == j or a.driver is none or a.driver != b.driver }
  }

  claim @trucks == fleet and @differs_only_in_trucks(old self)

  @trucks = fleet
}

fn without_driver(fleet: [Truck], driver: DriverId?) -> List<Truck> {
  fleet.map(truck => if truck.driver == driver { Truck { ..truck, driver: none } } else { truck })
}
