// A truck that has no driver, with a driver who has nothing to drive, can help a route at no cost
// to any other.
import ./board { Board }
import ./model { Driver, Route, RouteId, Truck }
import ./offer { Cost, Offer }
import ./service { Service, ready_on }

pub data Relief { truck: Truck, driver: Driver, outcome: Service }

// It counts as a truck from the yard, even if it's parked on the needy route.
pub fn Relief.cost(self, needy: Route) -> Cost {
  Offer { truck: @truck, donor: none, outcome: @outcome, needs_partners: false }.cost(needy)
}

// Looks on the route itself and in the yard, for the truck that would help most.
pub fn find(needy: Route, board: Board) -> Relief? {
  // Neither the truck nor the driver is taken from any work.
  claim if result is some(found) {
    board.trucks.has(found.truck)
      and found.truck.driver is none
      and (found.truck.route is none or found.truck.route == needy.id)
      and every truck in board.trucks { truck.driver != found.driver.id or truck.is_broken }
  }

  driver = try free_driver(needy, board)
  var best: Relief? = none
  var to_beat = Service(needy, board.trucks, board.storm)
  for truck in board.trucks {
    is_near = truck.route is none or truck.route == needy.id
    if not is_near or truck.driver is not none { continue }
    crewed = Truck { ..truck, route: needy.id, driver: driver.id }
    outcome = Service(needy, ready_on(needy, board.trucks) + [crewed], board.storm)
    if outcome.is_better_than(to_beat) {
      best = Relief { truck, driver, outcome }
      to_beat = outcome
    }
  }

  best
}

// Makes the change only if it's still suggested, since another tab may have changed the board.
pub fn accept(edit board: Board, relief: Relief, needy_id: RouteId) {
  needy = board.route(needy_id) else return
  if find(needy, board) != relief { return }
  board.seat(relief.truck.id, relief.driver.id)
  board.assign(relief.truck.id, needy_id)
}

// A driver whose truck broke down on this route comes first.
fn free_driver(needy: Route, board: Board) -> Driver? {
  free = board.drivers.filter(driver => board.truck_of(driver.id)?.is_broken else true)
  free.min_by(driver => board.truck_of(driver.id)?.route != needy.id)
}
