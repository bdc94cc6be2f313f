// What a plan for the district has to do, as README.md gives it. These never run, and proposal.stet
// is proved to meet them. Each compares the board that a plan starts from with the one it ends
// with.
import ../board { Board }
import ../model { Priority, Route, Truck }
import ../promises { is_on_target }
import ../service { Service }

pub spec fn is_a_good_plan(before: Board, after: Board) -> Bool {
  only_reassigns(before, after)
    and keeps_first_limit(before, after)
    and keeps_second_limit(before, after)
    and beats(after, before)
}

// Nothing changes but the trucks' routes and drivers, and a broken truck stays put.
pub spec fn only_reassigns(before: Board, after: Board) -> Bool {
  after.storm == before.storm
    and after.routes == before.routes
    and after.drivers == before.drivers
    and after.trucks.size == before.trucks.size
    and every at, was in before.trucks { is_reassigned(was, after.trucks[at], after) }
}

// A driver only ever leaves a truck for another, and the old one stays where it is, empty. Nobody
// leaves a sound truck while anyone is free.
spec fn is_reassigned(was: Truck, now: Truck, after: Board) -> Bool {
  if now != (Truck { ..was, route: now.route, driver: now.driver }) { return false }
  if was.driver is none or now.driver == was.driver { return not was.is_broken or now == was }
  now.driver is none
    and now.route == was.route
    and after.trucks.any(truck => truck.driver == was.driver)
    and (was.is_broken or every driver in after.drivers {
      after.trucks.any(truck => truck.driver == driver.id and not truck.is_broken)
    })
}

pub spec fn keeps_first_limit(before: Board, after: Board) -> Bool {
  every giver in before.routes {
    every taker in before.routes {
      if gives(giver, taker, before, after) and not is_on_target(service_of(giver, after), giver) {
        (taker.priority.rank < giver.priority.rank and gains(taker, before, after))
          or (taker.priority == giver.priority
            and service_of(giver, before) is :uncovered(_)
            and becomes_covered(taker, before, after))
      }
    }
  }
}

// A sound truck that was on one route, or its driver, ends on another.
pub spec fn gives(giver: Route, taker: Route, before: Board, after: Board) -> Bool {
  giver.id != taker.id and any was in before.trucks {
    was.route == giver.id and not was.is_broken and any now in after.trucks {
      now.route == taker.id
        and (now.id == was.id or (was.driver is not none and now.driver == was.driver))
    }
  }
}

spec fn gains(route: Route, before: Board, after: Board) -> Bool {
  becomes_covered(route, before, after)
    or (service_of(route, after) is :covered(_)
      and minutes_late(route, after) < minutes_late(route, before))
}

pub spec fn keeps_second_limit(before: Board, after: Board) -> Bool {
  every route in before.routes {
    if service_of(route, before) is :covered(_) and service_of(route, after) is :uncovered(_) {
      any other in before.routes {
        other.priority.rank < route.priority.rank and becomes_covered(other, before, after)
      }
    }
  }
}

spec fn becomes_covered(route: Route, before: Board, after: Board) -> Bool {
  service_of(route, before) is :uncovered(_) and service_of(route, after) is :covered(_)
}

// A plan changes some truck, so it can't beat the board by the count of changes.
pub spec fn beats(after: Board, before: Board) -> Bool { shortfall(after) < shortfall(before) }

pub spec fn shortfall(board: Board) -> (Int, Int, Int, Int, Int, Int) {
  (
    uncovered(:critical, board),
    uncovered(:major, board),
    uncovered(:local, board),
    lateness(:critical, board),
    lateness(:major, board),
    lateness(:local, board),
  )
}

pub spec fn uncovered(priority: Priority, board: Board) -> Int {
  board.routes.count(
    route => route.priority == priority and service_of(route, board) is :uncovered(_)
  )
}

pub spec fn lateness(priority: Priority, board: Board) -> Int {
  board.routes.sum(route => if route.priority == priority { minutes_late(route, board) } else { 0 })
}

// Beating a target earns nothing, and an uncovered route is counted apart.
pub spec fn minutes_late(route: Route, board: Board) -> Int {
  :covered(cover) = service_of(route, board) else return 0
  max(0, cover.gap_minutes - route.target_minutes)
}

pub spec fn service_of(route: Route, board: Board) -> Service {
  Service(route, board.trucks, board.storm)
}
