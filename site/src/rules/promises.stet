// What a suggestion has to be. These never run, and spares.stet and shortlist.stet are proved to
// meet them.
import ./board { Board, after_move }
import ./model { Route, Truck }
import ./offer { Offer }
import ./service { Service }
import ./shortlist { Suggestion }

// This is the brief's rule, and it protects routes of the same priority too.
pub spec fn respects_priority(truck: Truck, needy: Route, board: Board) -> Bool {
  fleet = after_move(board.trucks, truck.id, needy.id)
  every route in board.routes {
    if truck.route == route.id and route.priority.rank <= needy.priority.rank {
      Service(route, fleet, board.storm) is :covered(cover)
        and cover.gap_minutes <= route.target_minutes
    }
  }
}

// Nobody is told to send a truck that can't go, or one that's there already.
pub spec fn can_go(truck: Truck, needy: Route, board: Board) -> Bool {
  board.trucks.has(truck)
    and not truck.is_broken
    and truck.driver is not none
    and truck.route != needy.id
}

// What an offer promises, for both routes, is what the board would show after the move.
pub spec fn is_truthful(offer: Offer, needy: Route, board: Board) -> Bool {
  fleet = after_move(board.trucks, offer.truck.id, needy.id)
  offer.outcome == Service(needy, fleet, board.storm) and match offer.donor {
    none => offer.truck.route is none
    some(donor) => offer.truck.route == donor.route.id
      and board.routes.has(donor.route)
      and Service(donor.route, board.trucks, board.storm) returns _
      and Service(donor.route, fleet, board.storm) returns _
      and donor.before == Service(donor.route, board.trucks, board.storm)
      and donor.after == Service(donor.route, fleet, board.storm)
  }
}

// The truck is in the yard or on a lesser route, and would cover the needy one or make it less
// late.
pub spec fn would_help(truck: Truck, needy: Route, board: Board) -> Bool {
  before = Service(needy, board.trucks, board.storm)
  :covered(after) =
    Service(needy, after_move(board.trucks, truck.id, needy.id), board.storm) else return false
  can_go(truck, needy, board)
    and board.routes.all(
      route => truck.route != route.id or route.priority.rank > needy.priority.rank
    )
    and if before is :covered(now) {
      now.gap_minutes > max(needy.target_minutes, after.gap_minutes)
    } else {
      true
    }
}

// Following the suggestion would leave too few plows on a road that has enough now.
pub spec fn uncovers_a_road(suggestion: Suggestion, needy: Route, board: Board) -> Bool {
  fleet = after_following(suggestion, needy, board.trucks)
  any route in board.routes {
    plows_on(route, fleet) < route.lanes <= plows_on(route, board.trucks)
  }
}

pub spec fn plows_on(route: Route, fleet: [Truck]) -> Int {
  fleet.count(truck => truck.route == route.id and not truck.is_broken and truck.driver is not none)
}

spec fn after_following(suggestion: Suggestion, needy: Route, fleet: [Truck]) -> [Truck] {
  match suggestion {
    :send(offer) => after_move(fleet, offer.truck.id, needy.id)
    :crew(idle) => fleet.map(truck => {
      if truck.id == idle.truck.id {
        return Truck { ..truck, route: needy.id, driver: idle.driver.id }
      }

      if truck.driver == idle.driver.id { Truck { ..truck, driver: none } } else { truck }
    })
  }
}
