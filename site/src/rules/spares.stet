// Which trucks could be sent to a route that's late or uncovered, and which is best spared.
import ./board { Board, after_move }
import ./model { Route, RouteId, Truck }
import ./offer { Donor, Offer }
import ./promises { can_go, is_truthful, respects_priority, would_help }
import ./service { Service, ready_on }

// Returns the best offer from each route and from the yard, with the best of all first.
pub fn suggestions(needy: Route, board: Board) -> List<Offer> {
  claim every offer in result { respects_priority(offer.truck, needy, board) }
  claim every offer in result { can_go(offer.truck, needy, board) }
  claim every offer in result { is_truthful(offer, needy, board) }

  // If the yard or a lesser route has a truck that would help, something is suggested.
  claim every truck in board.trucks {
    if would_help(truck, needy, board) { not result.is_empty() }
  }

  if meets_target(needy, board.trucks, board) { return [] }
  offers = board.trucks.filter_map(truck => offer_of(truck, needy, board))
  first_from_each_place(offers.sorted_by(offer => offer.cost(needy)))
}

// Makes the move only if it's still suggested, since another tab may have changed the board.
pub fn accept(edit board: Board, offer: Offer, needy_id: RouteId) {
  needy = board.route(needy_id) else return
  if suggestions(needy, board).has(offer) { board.assign(offer.truck.id, needy_id) }
}

fn first_from_each_place(offers: [Offer]) -> List<Offer> {
  claim result.is_empty() == offers.is_empty()
  claim every offer in result { offers.has(offer) }

  var firsts = List<Offer>()
  for at, offer in offers {
    invariant firsts.is_empty() == (at == 0)

    if not firsts.any(other => other.truck.route == offer.truck.route) { firsts.push(offer) }
  }

  firsts
}

// Whoever follows a suggestion never sees a road that matters as much or more fall off its target.
pub proof fn advice_does_no_harm(needy: Route, board: Board, offer: Offer, other: Route) {
  require suggestions(needy, board).has(offer) and board.routes.has(other)
  require other.id != needy.id and other.priority.rank <= needy.priority.rank

  spec fleet = after_move(board.trucks, offer.truck.id, needy.id)
  claim if meets_target(other, board.trucks, board) { meets_target(other, fleet, board) }

  prove if offer.truck.route != other.id { ready_on(other, fleet) == ready_on(other, board.trucks) }
}

fn offer_of(truck: Truck, needy: Route, board: Board) -> Offer? {
  claim if result is some(offer) {
    offer.truck == truck and respects_priority(truck, needy, board)
  }

  claim if would_help(truck, needy, board) { result is not none }

  if not truck.is_ready() or truck.route == needy.id { return none }
  fleet = after_move(board.trucks, truck.id, needy.id)
  outcome = Service(needy, fleet, board.storm)
  if not outcome.is_better_than(Service(needy, board.trucks, board.storm)) { return none }

  route = board.route(truck.route) else return Offer { truck, donor: none, outcome }
  donor = Donor {
    route,
    before: Service(route, board.trucks, board.storm),
    after: Service(route, fleet, board.storm),
  }

  if not needy.outranks(route) and donor.after.status(route) != :on_target { return none }

  // It's no use hurting one road for another that will stay uncovered anyway.
  if outcome is :uncovered(_) and donor.is_hurt() and not could_be_covered(needy, board) {
    return none
  }

  Offer { truck, donor, outcome }
}

// Counts the route's own trucks, and those in the yard or on lesser routes.
fn could_be_covered(needy: Route, board: Board) -> Bool {
  within_reach = board.trucks.filter(truck => truck.is_ready()).count(truck => {
    route = board.route(truck.route) else return true
    route.id == needy.id or needy.outranks(route)
  })

  within_reach >= needy.lanes
}

// Returns the routes that keep all their trucks because of their priority, so the page can say why.
pub fn held_back(needy: Route, board: Board) -> List<Route> {
  board.routes.filter(route => {
    if route.id == needy.id or needy.outranks(route) { return false }
    trucks = ready_on(route, board.trucks)
    not trucks.is_empty()
      and trucks.all(
        truck => not meets_target(route, after_move(board.trucks, truck.id, needy.id), board)
      )
  })
}

fn meets_target(route: Route, fleet: [Truck], board: Board) -> Bool {
  Service(route, fleet, board.storm).status(route) == :on_target
}
