// What a suggestion and a form have to do. These never run, and spares.stet, crewing.stet,
// shortlist.stet and the forms are proved to meet them.
import ./board { Board, after_move }
import ./model { Driver, Route, Truck }
import ./offer { Offer }
import ./crewing { Crew }
import ./service { Service, is_plow_of }
import ./shortlist { Suggestion }
import ./spares

// This is the brief's rule, and it protects routes of the same priority too.
pub spec fn respects_priority(truck: Truck, needy: Route, board: Board) -> Bool {
  fleet = after_move(board.trucks, truck.id, needy.id)
  every route in board.routes {
    if truck.route == route.id and route.priority.rank <= needy.priority.rank {
      Service(route, fleet, board.storm) is :covered(cover)
        and cover.gap_minutes <= route.target_minutes
    }
  }
}

// Nobody is told to send a truck that can't go, or one that's there already.
pub spec fn can_go(truck: Truck, needy: Route, board: Board) -> Bool {
  board.trucks.has(truck)
    and not truck.is_broken
    and truck.driver is not none
    and truck.route != needy.id
}

// What an offer promises, for both routes, is what the board would show after the move.
pub spec fn is_truthful(offer: Offer, needy: Route, board: Board) -> Bool {
  fleet = after_move(board.trucks, offer.truck.id, needy.id)
  offer.outcome == Service(needy, fleet, board.storm) and match offer.donor {
    none => offer.truck.route is none
    some(donor) => offer.truck.route == donor.route.id
      and board.routes.has(donor.route)
      and Service(donor.route, board.trucks, board.storm) returns _
      and Service(donor.route, fleet, board.storm) returns _
      and donor.before == Service(donor.route, board.trucks, board.storm)
      and donor.after == Service(donor.route, fleet, board.storm)
  }
}

// The truck is in the yard or on a lesser route, and would cover the needy one or make it less
// late.
pub spec fn would_help(truck: Truck, needy: Route, board: Board) -> Bool {
  before = Service(needy, board.trucks, board.storm)
  :covered(after) =
    Service(needy, after_move(board.trucks, truck.id, needy.id), board.storm) else return false
  can_go(truck, needy, board)
    and board.routes.all(
      route => truck.route != route.id or route.priority.rank > needy.priority.rank
    )
    and if before is :covered(now) {
      now.gap_minutes > max(needy.target_minutes, after.gap_minutes)
    } else {
      true
    }
}

// The route matters as much or more, has plows, and would miss its target without any one of them.
pub spec fn is_not_asked(route: Route, needy: Route, board: Board) -> Bool {
  route.id != needy.id
    and route.priority.rank <= needy.priority.rank
    and board.trucks.any(truck => is_plow_of(route, truck))
    and every truck in board.trucks {
      if is_plow_of(route, truck) {
        not is_on_target(
          Service(route, after_move(board.trucks, truck.id, needy.id), board.storm),
          route,
        )
      }
    }
}

// The truck is sound and empty, and no other route has it that matters as much or more.
pub spec fn can_be_crewed(truck: Truck, needy: Route, board: Board) -> Bool {
  board.trucks.has(truck)
    and not truck.is_broken
    and truck.driver is none
    and (is_at_hand(truck, needy) or is_on_a_lesser_route(truck, needy, board))
}

pub spec fn is_at_hand(truck: Truck, needy: Route) -> Bool {
  truck.route is none or truck.route == needy.id
}

pub spec fn is_on_a_lesser_route(truck: Truck, needy: Route, board: Board) -> Bool {
  board.routes.any(route => truck.route == route.id and route.priority.rank > needy.priority.rank)
}

// The driver is on the shift, and isn't in a sound truck.
pub spec fn is_free(driver: Driver, board: Board) -> Bool {
  board.drivers.has(driver)
    and every truck in board.trucks { truck.driver != driver.id or truck.is_broken }
}

// No truck is left without its driver while someone has none, except that a driver whose truck
// broke down on the route in need comes before everyone.
pub spec fn is_first_in_line(driver: Driver, needy: Route, board: Board) -> Bool {
  broke_down_on(needy, driver, board) or every other in board.drivers {
    not broke_down_on(needy, other, board)
      and (has_a_truck(other, board) or not has_a_truck(driver, board))
  }
}

spec fn broke_down_on(route: Route, driver: Driver, board: Board) -> Bool {
  board.trucks.any(
    truck => truck.driver == driver.id and truck.is_broken and truck.route == route.id
  )
}

spec fn has_a_truck(driver: Driver, board: Board) -> Bool {
  board.trucks.any(truck => truck.driver == driver.id)
}

// The route misses its target, a driver is free, and this truck would help whichever one took it.
pub spec fn would_help_once_crewed(truck: Truck, needy: Route, board: Board) -> Bool {
  before = Service(needy, board.trucks, board.storm)
  can_be_crewed(truck, needy, board)
    and not is_on_target(before, needy)
    and board.drivers.any(driver => is_free(driver, board))
    and every driver in board.drivers {
      if is_free(driver, board) {
        is_a_gain(
          before,
          Service(needy, once_crewed(board.trucks, truck, driver, needy), board.storm),
        )
      }
    }
}

pub spec fn is_on_target(service: Service, route: Route) -> Bool {
  service is :covered(cover) and cover.gap_minutes <= route.target_minutes
}

// The route is fewer plows short, or is covered at last, or is cleared more often.
pub spec fn is_a_gain(before: Service, after: Service) -> Bool {
  match before {
    :uncovered(missing) => if after is :uncovered(still_missing) {
      still_missing < missing
    } else {
      true
    }
    :covered(was) => after is :covered(now) and now.gap_minutes < was.gap_minutes
  }
}

// If the offer still stands, for the route as it was shown, its truck has moved and that's all. If
// not, nothing has changed.
pub spec fn is_just_sent(offer: Offer, needy: Route, before: Board, after: Board) -> Bool {
  if before.routes.has(needy) and spares.offers(needy, before).has(offer) {
    after.trucks == after_move(before.trucks, offer.truck.id, needy.id)
      and after.differs_only_in_trucks(before)
  } else {
    identical(after, before)
  }
}

// This says the same of a suggestion to crew an empty truck.
pub spec fn is_just_crewed(crew: Crew, needy: Route, before: Board, after: Board) -> Bool {
  if before.routes.has(needy) and crewing.find(needy, before) == crew {
    after.trucks == once_crewed(before.trucks, crew.truck, crew.driver, needy)
      and after.differs_only_in_trucks(before)
  } else {
    identical(after, before)
  }
}

// Following the suggestion would leave too few plows on a road that has enough now.
pub spec fn uncovers_a_road(suggestion: Suggestion, needy: Route, board: Board) -> Bool {
  fleet = after_following(suggestion, needy, board.trucks)
  any route in board.routes {
    plows_on(route, fleet) < route.lanes <= plows_on(route, board.trucks)
  }
}

// Following the suggestion, and doing nothing else, is a gain for the route in need.
pub spec fn helps_at_once(suggestion: Suggestion, needy: Route, board: Board) -> Bool {
  is_a_gain(
    Service(needy, board.trucks, board.storm),
    Service(needy, after_following(suggestion, needy, board.trucks), board.storm),
  )
}

pub spec fn is_covered(route: Route, board: Board) -> Bool {
  plows_on(route, board.trucks) >= route.lanes
}

pub spec fn plows_on(route: Route, fleet: [Truck]) -> Int {
  fleet.count(truck => is_plow_of(route, truck))
}

spec fn after_following(suggestion: Suggestion, needy: Route, fleet: [Truck]) -> [Truck] {
  match suggestion {
    :send(offer) => after_move(fleet, offer.truck.id, needy.id)
    :crew(crew) => once_crewed(fleet, crew.truck, crew.driver, needy)
  }
}

// The truck gets the driver and the route, the driver leaves any other truck, and that's all.
pub spec fn once_crewed(fleet: [Truck], empty: Truck, driver: Driver, needy: Route) -> [Truck] {
  fleet.map(truck => {
    if truck.id == empty.id { return Truck { ..truck, route: needy.id, driver: driver.id } }
    if truck.driver == driver.id { Truck { ..truck, driver: none } } else { truck }
  })
}

// Every route whose name isn't the one that the form opened with is just as it was.
pub spec fn keeps_other_routes(opened: Route, before: Board, after: Board) -> Bool {
  every route in before.routes { route.name == opened.name or after.routes.has(route) }
}

pub spec fn keeps_other_trucks(opened: Truck, before: Board, after: Board) -> Bool {
  every truck in before.trucks { truck.name == opened.name or after.trucks.has(truck) }
}
