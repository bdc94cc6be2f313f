// A made-up district, which a first visit starts with.
import ./board { Board }
import ./model { Mph, Name, Route, RouteId, Storm, Tons, Truck, TruckId }

const interstate = Route {
  name: "Interstate 41",
  priority: :critical,
  miles: 12.0,
  lanes: 3,
  target_minutes: 80,
  salt_rate: 300,
  shed_miles: 1.5,
}

const pass = Route {
  name: "Summit Pass",
  priority: :critical,
  miles: 9.0,
  lanes: 1,
  target_minutes: 60,
  salt_rate: 600,
  shed_miles: 4.0,
}

const expressway = Route {
  name: "Lakeshore Expressway",
  priority: :major,
  miles: 14.0,
  lanes: 2,
  target_minutes: 100,
  salt_rate: 250,
  shed_miles: 3.0,
}

const creek = Route {
  name: "Mill Creek Road",
  priority: :local,
  miles: 18.0,
  lanes: 1,
  target_minutes: 150,
  salt_rate: 200,
  shed_miles: 5.0,
}

const orchard = Route {
  name: "Orchard Road",
  priority: :local,
  miles: 22.0,
  lanes: 1,
  target_minutes: 120,
  salt_rate: 200,
  shed_miles: 6.0,
}

// This is a truck's number, its speed, its hopper and its driver.
type Entry = (Name, Mph, Tons, Name)

pub fn district() -> Board {
  var board = Board(Storm { inches_an_hour: 1.5, hours: 10, load_minutes: 10 })
  add(edit board, interstate, [
    ("101", 32, 12.0, "Alma Reyes"), ("102", 32, 12.0, "Ben Okafor"),
    ("103", 30, 10.0, "Cal Novak"),
  ])
  add(edit board, pass, [("104", 25, 8.0, "Dana Whitt"), ("105", 25, 5.0, "Eli Strand")])
  add(edit board, expressway, [("106", 30, 10.0, "Faye Lund"), ("107", 28, 8.0, "Gus Tran")])
  add(edit board, creek, [("108", 25, 6.0, "Hana Brandt"), ("109", 24, 5.0, "Ike Moreau")])
  add(edit board, orchard, [("110", 26, 6.0, "Jo Kessler"), ("111", 22, 6.0, "Kit Amari")])
  board.add_truck(Truck { name: "112", mph: 20, hopper_tons: 4.0 })
  board.add_driver("Lou Pruitt")
  board
}

fn add(edit board: Board, route: Route, entries: [Entry]) {
  route_id = board.add_route(route)
  for (name, mph, hopper_tons, driver) in entries {
    truck_id = board.add_truck(Truck { name, mph, hopper_tons })
    board.seat(truck_id, board.add_driver(driver))
    board.assign(truck_id, route_id)
  }
}
