// The boards of the ticket's cases, and ways to change one by hand.
import ../board { Board }
import ../example
import ../model { Lanes, Mph, Name, Priority, Route, RouteId, TargetMinutes, Truck, TruckId }
import ../samples

pub fn road(name: Name, priority: Priority, target: TargetMinutes, lanes: Lanes = 1) -> Route {
  Route { ..samples.route(0, lanes, priority, target), name, salt_rate: 0 }
}

pub fn main_street(target: TargetMinutes, lanes: Lanes = 1) -> Route {
  road("Main Street", :major, target, lanes)
}

pub fn farm_lane() -> Route { Route { ..road("Farm Lane", :local, 120), miles: 10.0 } }

// This is a truck's route, counted from 1, its speed and its driver.
pub type Crew = (Int?, Mph, Name?)

// The trucks are named from 1.
pub fn district(routes: [Route], crews: [Crew], free: [Name] = []) -> Board {
  var board = Board(samples.storm)
  for route in routes { board.add_route(route) }
  for at, (place, mph, driver) in crews {
    id = board.add_truck(Truck { name: "{at + 1}", mph, hopper_tons: 8.0 })
    board.assign(id, place.map(number => RouteId(number)))
    if driver is some(name) { board.seat(id, board.add_driver(name)) }
  }

  for name in free { board.add_driver(name) }
  board
}

pub fn id_of(name: Str, board: Board) -> TruckId {
  board.trucks.first_where(truck => truck.name == name)?.id else panic("there's no such truck")
}

pub fn with_broken(board: Board, names: [Text]) -> Board {
  var changed = copy board
  for name in names { changed.set_broken(id_of(name, board), true) }
  changed
}

pub fn three_breakdowns() -> Board { with_broken(example.district(), ["103", "108", "110"]) }

pub fn moved(board: Board, truck: Str, to: Int?) -> Board {
  var changed = copy board
  changed.assign(id_of(truck, board), to.map(number => RouteId(number)))
  changed
}

pub fn seated(board: Board, truck: Str, driver: Str) -> Board {
  var changed = copy board
  changed.seat(id_of(truck, board), board.drivers.first_where(it => it.name == driver)?.id)
  changed
}
