// Which trucks could be sent to a route that's late or uncovered, and which is best spared.
import ./board { Board, after_move }
import ./model { Priority, Route, RouteId, Truck }
import ./service { Service, ready_on }

pub data Offer {
  truck: Truck,
  donor: Donor?,     // This is none for a truck in the yard.
  outcome: Service,  // This is what the needy route would get.
}

// A route that would give up a truck, and what that would do to it.
pub data Donor { route: Route, before: Service, after: Service }

fn meets_target(route: Route, fleet: [Truck], board: Board) -> Bool {
  Service(route, fleet, board.storm).status(route) == :on_target
}

// This is the brief's rule, and it protects routes of the same priority too.
spec fn respects_priority(truck: Truck, needy: Route, board: Board) -> Bool {
  every route in board.routes {
    if truck.route == route.id and route.priority.rank <= needy.priority.rank {
      meets_target(route, after_move(board.trucks, truck.id, needy.id), board)
    }
  }
}

// Nobody is told to send a truck that can't go, or one that's there already.
spec fn can_go(truck: Truck, needy: Route, board: Board) -> Bool {
  board.trucks.has(truck)
    and not truck.is_broken
    and truck.driver is not none
    and truck.route != needy.id
}

// What an offer promises, for both routes, is what the board would show after the move.
spec fn is_truthful(offer: Offer, needy: Route, board: Board) -> Bool {
  fleet = after_move(board.trucks, offer.truck.id, needy.id)
  offer.outcome == Service(needy, fleet, board.storm) and match offer.donor {
    none => offer.truck.route is none
    some(donor) => offer.truck.route == donor.route.id
      and donor.after == Service(donor.route, fleet, board.storm)
  }
}

spec fn would_help(truck: Truck, needy: Route, board: Board) -> Bool {
  before = Service(needy, board.trucks, board.storm)
  :covered(after) =
    Service(needy, after_move(board.trucks, truck.id, needy.id), board.storm) else return false
  can_go(truck, needy, board)
    and board.routes.all(
      route => truck.route != route.id or route.priority.rank > needy.priority.rank
    )
    and if before is :covered(now) {
      now.gap_minutes > max(needy.target_minutes, after.gap_minutes)
    } else {
      true
    }
}

// Returns the best offer from each route and from the yard, with the best of all first.
pub fn suggestions(needy: Route, board: Board) -> List<Offer> {
  claim every offer in result { respects_priority(offer.truck, needy, board) }
  claim every offer in result { can_go(offer.truck, needy, board) }
  claim every offer in result { is_truthful(offer, needy, board) }

  // If the yard or a lesser route has a truck that would help, something is suggested.
  claim every truck in board.trucks {
    if would_help(truck, needy, board) { not result.is_empty() }
  }

  if meets_target(needy, board.trucks, board) { return [] }
  offers = board.trucks.filter_map(truck => offer_of(truck, needy, board))
  first_from_each_place(offers.sorted_by(offer => offer.cost(needy)))
}

// Makes the move only if it's still suggested, since another tab may have changed the board.
pub fn accept(edit board: Board, offer: Offer, needy_id: RouteId) {
  needy = board.route(needy_id) else return
  if suggestions(needy, board).has(offer) { board.assign(offer.truck.id, needy_id) }
}

fn first_from_each_place(offers: [Offer]) -> List<Offer> {
  claim result.is_empty() == offers.is_empty()
  claim every offer in result { offers.has(offer) }

  var firsts = List<Offer>()
  for at, offer in offers {
    invariant firsts.is_empty() == (at == 0)

    if not firsts.any(other => other.truck.route == offer.truck.route) { firsts.push(offer) }
  }

  firsts
}

// Whoever follows a suggestion never sees a road that matters as much or more fall off its target.
pub proof fn advice_does_no_harm(needy: Route, board: Board, offer: Offer, other: Route) {
  require suggestions(needy, board).has(offer) and board.routes.has(other)
  require other.id != needy.id and other.priority.rank <= needy.priority.rank

  spec fleet = after_move(board.trucks, offer.truck.id, needy.id)
  claim if meets_target(other, board.trucks, board) { meets_target(other, fleet, board) }

  prove if offer.truck.route != other.id { ready_on(other, fleet) == ready_on(other, board.trucks) }
}

fn offer_of(truck: Truck, needy: Route, board: Board) -> Offer? {
  claim if result is some(offer) {
    offer.truck == truck and respects_priority(truck, needy, board)
  }

  claim if would_help(truck, needy, board) { result is not none }

  if not truck.is_ready() or truck.route == needy.id { return none }
  fleet = after_move(board.trucks, truck.id, needy.id)
  outcome = Service(needy, fleet, board.storm)
  if not outcome.is_better_than(Service(needy, board.trucks, board.storm)) { return none }

  route = board.route(truck.route) else return Offer { truck, donor: none, outcome }
  donor = Donor {
    route,
    before: Service(route, board.trucks, board.storm),
    after: Service(route, fleet, board.storm),
  }

  if not needy.outranks(route) and donor.after.status(route) != :on_target { return none }

  // It's no use hurting one road for another that will stay uncovered anyway.
  if outcome is :uncovered(_) and donor.is_hurt() and not could_be_covered(needy, board) {
    return none
  }

  Offer { truck, donor, outcome }
}

// Counts the route's own trucks, and those in the yard or on lesser routes.
fn could_be_covered(needy: Route, board: Board) -> Bool {
  within_reach = board.trucks.filter(truck => truck.is_ready()).count(truck => {
    route = board.route(truck.route) else return true
    route.id == needy.id or needy.outranks(route)
  })

  within_reach >= needy.lanes
}

fn Donor.is_hurt(self) -> Bool {
  @after.status(@route) != :on_target and @before.is_better_than(@after)
}

// Offers are compared by these fields in turn, and the least is the best.
type Cost {
  uncovers_donor: Bool = false,
  leaves_needy_short: Bool,
  hurts_donor: Bool = false,
  donor_importance: Int = 0,
  donor_percent_of_target: Int = 0,
  needy_gap_minutes: Int,
}

Cost is Ordered

fn Offer.cost(self, needy: Route) -> Cost {
  from_yard = Cost {
    leaves_needy_short: @outcome.status(needy) != :on_target,
    needy_gap_minutes: @outcome.gap_minutes() else 0,
  }

  donor = @donor else return from_yard
  Cost {
    ..from_yard,
    uncovers_donor: donor.before is :covered(_) and donor.after is :uncovered(_),
    hurts_donor: donor.is_hurt(),
    donor_importance: Priority.all.size + 1 - donor.route.priority.rank,
    donor_percent_of_target: (donor.after.gap_minutes() else 0) * 100 / donor.route.target_minutes,
  }
}

// Returns the routes that keep all their trucks because of their priority, so the page can say why.
pub fn held_back(needy: Route, board: Board) -> List<Route> {
  board.routes.filter(route => {
    if route.id == needy.id or needy.outranks(route) { return false }
    trucks = ready_on(route, board.trucks)
    not trucks.is_empty()
      and trucks.all(
        truck => not meets_target(route, after_move(board.trucks, truck.id, needy.id), board)
      )
  })
}
