// Routes, trucks and boards for the tests, and ways to change a board by hand.
import ./board { Board }
import ./example
import ./model {
  DriverId, Lanes, Mph, Name, Priority, Route, RouteId, Storm, TargetMinutes, Tons, Truck, TruckId,
}
import ./report { route_reports }

pub const storm = Storm { inches_an_hour: 1.5, hours: 10, load_minutes: 10 }

// A usual truck plows this in 60 minutes and spreads 9,000 pounds. Its one refill takes 22 more.
pub fn route(
  id: Int,
  lanes: Lanes = 1,
  priority: Priority = :major,
  target: TargetMinutes = 90,
) -> Route {
  Route {
    id: RouteId(id),
    name: "Route {id}",
    priority,
    miles: 15.0,
    lanes,
    target_minutes: target,
    salt_rate: 300,
    shed_miles: 3.0,
  }
}

// These roads aren't salted, so a usual truck goes round 15 miles in just 60 minutes.
pub fn road(name: Name, priority: Priority, target: TargetMinutes, lanes: Lanes = 1) -> Route {
  Route { ..route(0, lanes, priority, target), name, salt_rate: 0 }
}

pub fn main_street(target: TargetMinutes, lanes: Lanes = 1) -> Route {
  road("Main Street", :major, target, lanes)
}

pub fn farm_lane() -> Route { Route { ..road("Farm Lane", :local, 120), miles: 10.0 } }

// It has a driver.
pub fn truck(id: Int, on: Int? = 1, mph: Mph = 30, tons: Tons = 10.0) -> Truck {
  Truck {
    id: TruckId(id),
    name: "{id}",
    mph,
    hopper_tons: tons,
    route: on.map(number => RouteId(number)),
    driver: DriverId(id),
  }
}

pub fn spare(id: Int, mph: Mph = 30) -> Truck { truck(id, on: none, mph: mph) }

pub fn empty(id: Int, on: Int? = none, mph: Mph = 30) -> Truck {
  Truck { ..truck(id, on: on, mph: mph), driver: none }
}

// The routes are numbered from 1, in order. Truck 7's driver is "Driver 7", and those who are
// `free` have no truck.
pub fn board_of(routes: [Route], trucks: [Truck], free: [Name] = []) -> Board {
  var board = Board(storm)
  for road in routes { board.add_route(road) }
  for plow in trucks {
    id = board.add_truck(plow)
    board.assign(id, plow.route)
    if plow.driver is not none { board.seat(id, board.add_driver("Driver {plow.name}")) }
  }

  for name in free { board.add_driver(name) }
  board
}

pub fn id_of(name: Str, board: Board) -> TruckId {
  board.trucks.first_where(truck => truck.name == name)?.id else panic("there's no such truck")
}

pub fn with_broken(board: Board, names: [Text]) -> Board {
  var changed = copy board
  for name in names { changed.set_broken(id_of(name, board), true) }
  changed
}

pub fn three_breakdowns() -> Board { with_broken(example.district(), ["103", "108", "110"]) }

pub fn moved(board: Board, truck: Str, to: Int?) -> Board {
  var changed = copy board
  changed.assign(id_of(truck, board), to.map(number => RouteId(number)))
  changed
}

pub fn seated(board: Board, truck: Str, driver: Str) -> Board {
  var changed = copy board
  changed.seat(id_of(truck, board), board.drivers.first_where(it => it.name == driver)?.id)
  changed
}

pub fn gaps(board: Board) -> List<Int?> {
  route_reports(board).map(report => report.service.gap_minutes())
}
