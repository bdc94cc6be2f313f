// The page's Crew. A truck that has no driver, with a driver who has nothing to drive, can help a
// route at no cost to any other.
import ./board { Board }
import ./model { Driver, Route, Truck }
import ./offer { Cost, cost_from_yard, minutes_with }
import ./promises {
  can_be_crewed, is_a_gain, is_at_hand, is_first_in_line, is_free, is_just_crewed, is_on_target,
  once_crewed, would_help_once_crewed,
}
import ./service { Service, ready_on, same_plows }

pub data Crew { truck: Truck, driver: Driver, outcome: Service }

// It counts as a truck from the yard, wherever it's parked.
pub fn Crew.cost(self, needy: Route, board: Board) -> Cost {
  cost_from_yard(@truck, @outcome, needy, board)
}

// Looks on the route itself, in the yard and on lesser routes, for the best truck to crew.
pub fn find(needy: Route, board: Board) -> Crew? {
  // The truck is sound, and neither it nor the driver is taken from any work.
  claim if result is some(found) {
    can_be_crewed(found.truck, needy, board) and is_free(found.driver, board)
  }

  // No other free driver should have been named first.
  claim if result is some(found) { is_first_in_line(found.driver, needy, board) }

  // What it promises is what the board would show afterward, and is better than what it shows now.
  claim if result is some(found) {
    found.outcome
        == Service(needy, once_crewed(board.trucks, found.truck, found.driver, needy), board.storm)
      and is_a_gain(Service(needy, board.trucks, board.storm), found.outcome)
  }

  // The driver would do no more good in any other empty truck from the yard or the route itself.
  claim every truck in board.trucks {
    if result is some(found) and can_be_crewed(truck, needy, board) and is_at_hand(truck, needy) {
      not is_a_gain(
        found.outcome,
        Service(needy, once_crewed(board.trucks, truck, found.driver, needy), board.storm),
      )
    }
  }

  // If the driver could restore the target in any empty truck, this one does.
  claim every truck in board.trucks {
    if result is some(found) and can_be_crewed(truck, needy, board) {
      fleet = once_crewed(board.trucks, truck, found.driver, needy)
      is_on_target(found.outcome, needy)
        or not is_on_target(Service(needy, fleet, board.storm), needy)
    }
  }

  // If an empty truck would help, one is found.
  claim every truck in board.trucks {
    if would_help_once_crewed(truck, needy, board) { result is not none }
  }

  // A route that's on target is offered nothing.
  claim if is_on_target(Service(needy, board.trucks, board.storm), needy) { result is none }

  now = Service(needy, board.trucks, board.storm)
  if now.status(needy) == :on_target { return none }
  driver = try free_driver(needy, board)
  helpful = board.trucks.filter_map(truck => crew_for(truck, driver, needy, now, board))
  helpful.min_by(crew => Rank(crew, needy, board))
}

fn crew_for(truck: Truck, driver: Driver, needy: Route, now: Service, board: Board) -> Crew? {
  require board.trucks.has(truck)
  spec crewed = Service(needy, once_crewed(board.trucks, truck, driver, needy), board.storm)
  claim (result is not none) == (can_be_crewed(truck, needy, board) and is_a_gain(now, crewed))
  claim if result is some(found) {
    found.truck == truck and found.driver == driver and found.outcome == crewed
  }

  if truck.is_broken or truck.driver is not none { return none }
  if donor_of(truck, needy, board) is some(donor) and not needy.outranks(donor) { return none }
  plows = plows_once_crewed(board.trucks, truck, driver, needy)
  prove ready_on(needy, plows) == plows
  outcome = Service(needy, plows, board.storm)
  if not outcome.is_better_than(now) { return none }
  Crew { truck, driver, outcome }
}

// Returns the route that would give up the truck, or none if it's in the yard or there already.
pub fn donor_of(truck: Truck, needy: Route, board: Board) -> Route? {
  if truck.route == needy.id { none } else { board.route(truck.route) }
}

// Empty trucks are compared by these fields in turn, and the least is the best.
type Rank {
  leaves_needy_short: Bool,
  leaves_donor_short: Bool = false,  // That route may yet want the truck for itself.
  donor_importance: Int = 0,
  missing_plows: Int,
  minutes: Int,
}

Rank is Ordered

fn Rank.new(crew: Crew, needy: Route, board: Board) -> Rank {
  at_hand = Rank {
    leaves_needy_short: crew.outcome.status(needy) != :on_target,
    missing_plows: if crew.outcome is :uncovered(missing) { missing } else { 0 },
    minutes: minutes_with(crew.truck, crew.outcome, needy, board),
  }

  donor = donor_of(crew.truck, needy, board) else return at_hand
  Rank {
    ..at_hand,
    leaves_donor_short: Service(donor, board.trucks, board.storm).status(donor) != :on_target,
    donor_importance: donor.importance(),
  }
}

// Returns the plows that the route would have, in the board's order, which decides their lanes.
fn plows_once_crewed(fleet: [Truck], empty: Truck, driver: Driver, needy: Route) -> List<Truck> {
  claim result == ready_on(needy, once_crewed(fleet, empty, driver, needy))

  var plows = List<Truck>()
  for truck in fleet {
    if truck.id == empty.id and not truck.is_broken {
      plows.push(Truck { ..truck, route: needy.id, driver: driver.id })
    } else if truck.route == needy.id and truck.is_ready() and truck.driver != driver.id {
      plows.push(truck)
    }
  }

  plows
}

// Makes the change only if it's still suggested, since another tab may have changed the board.
pub fn accept(edit board: Board, crew: Crew, needy: Route) {
  // It makes that change and no other, and a suggestion that has gone stale changes nothing.
  claim is_just_crewed(crew, needy, old board, board)

  // However old the suggestion is, if it changes anything, the route gets just what it promised,
  // and every other route keeps the plows that it had.
  claim if board != old board {
    every route in board.routes {
      if route.id == needy.id {
        Service(route, board.trucks, board.storm) == crew.outcome
      } else {
        ready_on(route, board.trucks) == ready_on(route, old board.trucks)
      }
    }
  }

  if not board.routes.has(needy) or find(needy, board) != crew { return }
  board.seat(crew.truck.id, crew.driver.id)
  board.assign(crew.truck.id, needy.id)
  prove board.trucks == once_crewed(old board.trucks, crew.truck, crew.driver, needy)
  prove every route in board.routes {
    if route.id != needy.id {
      ready_on(route, board.trucks) == ready_on(route, old board.trucks)
    }
  } by {
    others_keep_their_plows(crew, needy, route, old board)
  }
}

// Neither the truck nor its new driver was plowing.
proof fn others_keep_their_plows(crew: Crew, needy: Route, other: Route, board: Board) {
  require can_be_crewed(crew.truck, needy, board) and is_free(crew.driver, board)
  require other.id != needy.id
  claim ready_on(other, once_crewed(board.trucks, crew.truck, crew.driver, needy))
    == ready_on(other, board.trucks)

  same_plows(other, board.trucks, once_crewed(board.trucks, crew.truck, crew.driver, needy))
}

// A driver whose truck broke down on this route comes first, and then one who has no truck.
pub fn free_driver(needy: Route, board: Board) -> Driver? {
  claim if result is some(driver) { is_free(driver, board) }
  claim if result is some(driver) { is_first_in_line(driver, needy, board) }
  claim every driver in board.drivers {
    if is_free(driver, board) { result is not none }
  }

  free = board.drivers.filter(driver => board.truck_of(driver.id)?.is_broken else true)
  free.min_by(driver => {
    truck = board.truck_of(driver.id)
    (truck?.route != needy.id, truck is not none)
  })
}
