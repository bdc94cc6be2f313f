// The boards of the ticket's cases, and ways to change one by hand.
import random
import ../board { Board }
import ../example
import ../model {
  Lanes, Mph, Name, Priority, Route, RouteId, RouteMiles, SaltRate, TargetMinutes, Tenths, Tons,
  Truck, TruckId,
}
import ../samples

pub fn road(name: Name, priority: Priority, target: TargetMinutes, lanes: Lanes = 1) -> Route {
  Route { ..samples.route(0, lanes, priority, target), name, salt_rate: 0 }
}

pub fn main_street(target: TargetMinutes, lanes: Lanes = 1) -> Route {
  road("Main Street", :major, target, lanes)
}

pub fn farm_lane() -> Route { Route { ..road("Farm Lane", :local, 120), miles: 10.0 } }

// This is a truck's route, counted from 1, its speed and its driver.
pub type Crew = (Int?, Mph, Name?)

// The trucks are named from 1.
pub fn board_with(routes: [Route], crews: [Crew], free: [Name] = []) -> Board {
  var board = Board(samples.storm)
  for route in routes { board.add_route(route) }
  for at, (place, mph, driver) in crews {
    id = board.add_truck(Truck { name: "{at + 1}", mph, hopper_tons: 8.0 })
    board.assign(id, place.map(number => RouteId(number)))
    if driver is some(name) { board.seat(id, board.add_driver(name)) }
  }

  for name in free { board.add_driver(name) }
  board
}

// The seeds give every mix: short of drivers or not, mostly parked or mostly out, and with few
// speeds and hoppers or many. If it needs teams, the roads are wide and the yard is full.
pub fn drawn(seed: Int, routes: Int, sound_trucks: Int, needs_teams: Bool = false) -> Board {
  var rng = random.new(u64.wrap(seed))
  var board = Board(samples.storm)
  (widest, priorities, patience) = (1 + rng.below(3), 1 + rng.below(3), 20 + rng.below(160))
  for number in 1..=routes {
    board.add_route(Route {
      name: "Route {number}",
      priority: Priority.all[2 - rng.below(priorities)],
      miles: RouteMiles(Tenths.units(50 + rng.below(150))),
      lanes: Lanes(if needs_teams { 2 + rng.below(2) } else { 1 + rng.below(widest) }),
      target_minutes: TargetMinutes(20 + rng.below(patience)),
      salt_rate: SaltRate(200 * rng.below(4)),
      shed_miles: 3.0,
    })
  }

  in_yard = if needs_teams { 2 + rng.below(2) } else { rng.below(4) }
  (empty, step) = (rng.below(4), 1 + 11 * rng.below(2))
  for number in 1..=sound_trucks + rng.below(3) {
    id = board.add_truck(Truck {
      name: "{number}",
      mph: Mph(10 + rng.below(36) / step * step),
      hopper_tons: Tons(Tenths.units(10 + 3 * (rng.below(36) / step * step))),
      is_broken: number > sound_trucks,
    })

    if routes > 0 and rng.below(5) >= in_yard { board.assign(id, RouteId(1 + rng.below(routes))) }
    if rng.below(5) >= empty { board.seat(id, board.add_driver("Driver {number}")) }
  }

  for number in 0..rng.below(2) * rng.below(sound_trucks + 1) { board.add_driver("Extra {number}") }
  board
}

pub fn id_of(name: Str, board: Board) -> TruckId {
  board.trucks.first_where(truck => truck.name == name)?.id else panic("there's no such truck")
}

pub fn with_broken(board: Board, names: [Text]) -> Board {
  var changed = copy board
  for name in names { changed.set_broken(id_of(name, board), true) }
  changed
}

pub fn three_breakdowns() -> Board { with_broken(example.district(), ["103", "108", "110"]) }

pub fn moved(board: Board, truck: Str, to: Int?) -> Board {
  var changed = copy board
  changed.assign(id_of(truck, board), to.map(number => RouteId(number)))
  changed
}

pub fn seated(board: Board, truck: Str, driver: Str) -> Board {
  var changed = copy board
  changed.seat(id_of(truck, board), board.drivers.first_where(it => it.name == driver)?.id)
  changed
}
