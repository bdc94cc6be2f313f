// A plan for the district that has been checked. The searches only propose, and this decides, from
// the two boards alone. So no slip in a search can show or apply a plan that breaks the rules.
import ../board { Board }
import ../model { Priority, Route, RouteId, Truck }
import ../promises { is_on_target }
import ../service { Service }
import ./outlook { Outlook, are_outlooks, outlooks }
import ./terms {
  beats, gives, is_a_good_plan, keeps_first_limit, keeps_second_limit, lateness, only_reassigns,
  service_of, shortfall, uncovered,
}

pub type Proposal { pub readonly before: Board, pub readonly after: Board }
  claim is_a_good_plan(@before, @after)

pub fn Proposal.checked(before: Board, after: Board) -> Proposal? {
  claim (result is not none) == is_a_good_plan(before, after)
  claim if result is some(made) {
    identical(made.before, before) and identical(made.after, after)
  }

  if not is_only_reassigned(before, after) or objection_to(before, after) is not none {
    return none
  }

  Proposal { before, after }
}

// The first two are the two limits.
pub type Objection = robs(giver: Route, taker: Route) | abandons(Route) | gains_nothing

// Returns the first reason that no plan may go from one board to the other.
pub fn objection_to(before: Board, after: Board) -> Objection? {
  claim (result is none)
    == (keeps_first_limit(before, after)
      and keeps_second_limit(before, after)
      and beats(after, before))

  roads = outlooks(before, after)
  if first_robbery(roads, before, after) is some((giver, taker)) { return :robs(giver, taker) }
  if first_abandoned(roads, before, after) is some(route) { return :abandons(route) }
  if totals(after) >= totals(before) { return :gains_nothing }
  none
}

// No route that ends off its target has lost a sound truck, or its driver, to a lesser route.
pub proof fn lesser_routes_take_nothing_needed(proposal: Proposal, route: Route, lesser: Route) {
  require proposal.before.routes.has(route) and proposal.before.routes.has(lesser)
  require lesser.priority.rank > route.priority.rank
  claim if gives(route, lesser, proposal.before, proposal.after) {
    is_on_target(service_of(route, proposal.after), route)
  }
}

// Whatever else a plan does, a critical road that's being plowed goes on being plowed.
pub proof fn no_critical_road_is_abandoned(proposal: Proposal, route: Route) {
  require proposal.before.routes.has(route) and route.priority == :critical
  claim if service_of(route, proposal.before) is :covered(_) {
    service_of(route, proposal.after) is :covered(_)
  }
}

fn is_only_reassigned(before: Board, after: Board) -> Bool {
  claim result == only_reassigns(before, after)

  if after.storm != before.storm or after.routes != before.routes { return false }
  if after.drivers != before.drivers or after.trucks.size != before.trucks.size { return false }
  is_nobody_free = after.drivers.all(
    driver => after.trucks.any(truck => truck.driver == driver.id and not truck.is_broken)
  )

  for at, was in before.trucks {
    now = after.trucks[at]
    if now == was { continue }
    is_allowed = if was.driver is none or now.driver == was.driver {
      not was.is_broken and now == (Truck { ..was, route: now.route, driver: now.driver })
    } else {
      now == (Truck { ..was, driver: none })
        and after.trucks.any(truck => truck.driver == was.driver)
        and (was.is_broken or is_nobody_free)
    }

    if not is_allowed { return false }
  }

  true
}

fn first_robbery(roads: [Outlook], before: Board, after: Board) -> (Route, Route)? {
  proved require are_outlooks(roads, before, after)
  claim (result is none) == keeps_first_limit(before, after)

  for giver in roads {
    if giver.ends_on_target() { continue }
    places = destinations(giver.route, before, after)
    taker = roads.first_where(road => places.has(road.route.id) and not may_give(giver, road))
      else continue
    return (giver.route, taker.route)
  }

  none
}

// Lists the other routes that end with one of this one's sound trucks, or with its driver.
fn destinations(giver: Route, before: Board, after: Board) -> List<RouteId?> {
  claim every taker in before.routes { result.has(taker.id) == gives(giver, taker, before, after) }

  had = before.trucks.filter(was => was.route == giver.id and not was.is_broken)
  gone = after.trucks.filter(
    now => now.route != giver.id
      and had.any(was => now.id == was.id or (was.driver is not none and now.driver == was.driver))
  )
  gone.map(now => now.route)
}

fn may_give(giver: Outlook, taker: Outlook) -> Bool {
  if taker.route.outranks(giver.route) { return taker.gains() }
  taker.route.priority == giver.route.priority
    and giver.before is :uncovered(_)
    and taker.gets_covered()
}

fn first_abandoned(roads: [Outlook], before: Board, after: Board) -> Route? {
  proved require are_outlooks(roads, before, after)
  claim (result is none) == keeps_second_limit(before, after)

  roads.first_where(
    road => road.gets_uncovered()
      and not roads.any(other => other.route.outranks(road.route) and other.gets_covered())
  )?.route
}

fn totals(board: Board) -> (Int, Int, Int, Int, Int, Int) {
  claim result == shortfall(board)

  (critical, major, local) =
    (totals_of(:critical, board), totals_of(:major, board), totals_of(:local, board))
  (critical.0, major.0, local.0, critical.1, major.1, local.1)
}

fn totals_of(priority: Priority, board: Board) -> (Int, Int) {
  claim result == (uncovered(priority, board), lateness(priority, board))

  var unplowed = 0, minutes = 0
  for route in board.routes {
    if route.priority != priority { continue }
    match Service(route, board.trucks, board.storm) {
      :uncovered(_) => unplowed += 1
      :covered(cover) => minutes += max(0, cover.gap_minutes - route.target_minutes)
    }
  }

  (unplowed, minutes)
}
