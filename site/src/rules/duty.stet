// What each truck is doing.
import ./board { Board }
import ./model { Truck }
import ./service { Service }

pub type Duty =
  | broken
  | no_driver
  | spare
  | waiting      // Its route has too few plows to start.
  | standing_by  // Its route can't use it.
  | plowing(Place)

// Teams and lanes are numbered from 1.
pub data Place { team: Int, lane: Int, holds_others_up: Bool }

pub fn Duty.new(truck: Truck, board: Board) -> Duty {
  if truck.is_broken { return :broken }
  if truck.driver is none { return :no_driver }
  route = board.route(truck.route) else return :spare
  :covered(cover) = Service(route, board.trucks, board.storm) else return :waiting
  position = cover.plows.find_where(plow => plow.id == truck.id) else return :standing_by
  :plowing(Place {
    team: position / route.lanes + 1,
    lane: position % route.lanes + 1,
    holds_others_up: truck.mph == cover.circuit.mph
      and cover.plows.any(plow => plow.mph > truck.mph),
  })
}

pub fn Duty.label(self) -> Text {
  match self {
    :broken => "Broken"
    :no_driver => "No driver"
    :spare => "Spare"
    :waiting => "Waiting for a team"
    :standing_by => "Standing by"
    :plowing(place) => "Team {place.team}, lane {place.lane}"
  }
}
