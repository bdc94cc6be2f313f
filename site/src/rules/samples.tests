// Routes and trucks for the tests of the rules.
import ./board { Board }
import ./model {
  DriverId, Lanes, Mph, Priority, Route, RouteId, Storm, TargetMinutes, Tons, Truck, TruckId,
}

pub const storm = Storm { inches_an_hour: 1.5, hours: 10, load_minutes: 10 }

// A usual truck plows this in 60 minutes and spreads 9,000 pounds. Its one refill takes 22 more.
pub fn route(
  id: Int,
  lanes: Lanes = 1,
  priority: Priority = :major,
  target: TargetMinutes = 90,
) -> Route {
  Route {
    id: RouteId(id),
    name: "Route {id}",
    priority,
    miles: 15.0,
    lanes,
    target_minutes: target,
    salt_rate: 300,
    shed_miles: 3.0,
  }
}

pub fn truck(id: Int, on: Int? = 1, mph: Mph = 30, tons: Tons = 10.0) -> Truck {
  Truck {
    id: TruckId(id),
    name: "{id}",
    mph,
    hopper_tons: tons,
    route: on.map(number => RouteId(number)),
    driver: DriverId(id),
  }
}

// Routes have to be numbered from 1, in order.
pub fn board_of(routes: [Route], trucks: [Truck]) -> Board {
  var board = Board(storm)
  for road in routes { board.add_route(road) }
  for plow in trucks {
    id = board.add_truck(plow)
    board.assign(id, plow.route)
    if plow.driver is not none { board.seat(id, board.add_driver("Driver {plow.name}")) }
  }

  board
}
