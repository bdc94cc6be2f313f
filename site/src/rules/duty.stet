// What each truck is doing.
import ./board { Board }
import ./model { Route, Truck }
import ./service { Service }

pub type Duty =
  | broken
  | no_driver
  | spare
  | waiting      // Its route has too few plows to start.
  | standing_by  // Its route can't use it.
  | plowing(Place)

// Teams and lanes are numbered from 1.
pub data Place { team: Int, lane: Int, holds_others_up: Bool }

pub fn Duty.new(truck: Truck, board: Board) -> Duty {
  // Nobody is sent out in a broken truck, and no truck is sent out empty or with no route.
  claim if result is :plowing(_) {
    not truck.is_broken and truck.driver is not none and truck.route is not none
  }

  if truck.is_broken { return :broken }
  if truck.driver is none { return :no_driver }
  route = board.route(truck.route) else return :spare
  :covered(cover) = Service(route, board.trucks, board.storm) else return :waiting
  position = cover.plows.find_where(plow => plow.id == truck.id) else return :standing_by
  :plowing(Place {
    team: position / route.lanes + 1,
    lane: position % route.lanes + 1,
    holds_others_up: truck.mph == cover.circuit.mph
      and cover.plows.any(plow => plow.mph > truck.mph),
  })
}

// The plow that's counted in a team's lane is told to drive there, so no lane is left to a truck
// that has been sent to another.
pub proof fn every_lane_has_its_plow(route: Route, board: Board, team: Int, lane: Int) {
  require board.routes.has(route)
  claim if Service(route, board.trucks, board.storm) returns :covered(cover)
      and 1 <= team <= cover.teams
      and 1 <= lane <= route.lanes {
    plow = cover.plows[(team - 1) * route.lanes + lane - 1]
    board.trucks.has(plow)
      and plow.route == route.id
      and Duty(plow, board) is :plowing(place)
      and place.team == team
      and place.lane == lane
  }
}

// Two trucks are never told to drive in the same lane of the same team.
pub proof fn no_lane_is_shared(a: Truck, b: Truck, board: Board) {
  require a.id != b.id and a.route == b.route
  claim if Duty(a, board) is :plowing(first) and Duty(b, board) is :plowing(second) {
    first.team != second.team or first.lane != second.lane
  }
}

pub fn Duty.label(self) -> Text {
  match self {
    :broken => "Broken"
    :no_driver => "No driver"
    :spare => "Spare"
    :waiting => "Waiting for a team"
    :standing_by => "Standing by"
    :plowing(place) => "Team {place.team}, lane {place.lane}"
  }
}
