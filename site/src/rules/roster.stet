// The crew sheet's lines: one for each truck, in the order of the routes, and then the yard.
import fields
import ./board { Board }
import ./duty { Duty }
import ./model { Truck }
import ./report { route_reports }
import ./service { Service }

// A truck that isn't plowing has no figures.
pub data Line {
  id: Int,
  truck: Text,
  driver: Text,
  route: Text,
  duty: Text,
  mph: Int? = none,
  refills: Int? = none,
  circuit_minutes: Int? = none,
  start_minute: Int? = none,  // The teams set off one after another, to be evenly spaced.
}

pub Line is fields.Fields

pub fn lines(board: Board) -> List<Line> {
  places = route_reports(board).map(report => some(report.route.id)) + [none]
  places
    .flat_map(place => board.trucks.filter(truck => truck.route == place))
    .map(truck => line_for(truck, board))
}

fn line_for(truck: Truck, board: Board) -> Line {
  job = Duty(truck, board)
  line = Line {
    id: Int(truck.id),
    truck: truck.name,
    driver: "{board.driver(truck.driver)?.name else ""}",
    route: "{board.route(truck.route)?.name else "Yard"}",
    duty: job.label(),
  }

  :plowing(place) = job else return line
  route = board.route(truck.route) else panic("a plow has no route")
  :covered(cover) = Service(route, board.trucks, board.storm) else panic("a plow has no team")
  Line {
    ..line,
    mph: Int(cover.circuit.mph),
    refills: cover.circuit.trips,
    circuit_minutes: cover.circuit.minutes(),
    start_minute: (place.team - 1) * cover.circuit.minutes() / cover.teams,
  }
}
