// Which trucks could be sent to a route that's late or uncovered, and which is best spared.
import ./board { Board, after_move }
import ./model { Route, Truck }
import ./offer { Donor, Offer }
import ./promises {
  can_go, is_a_gain, is_just_sent, is_not_asked, is_truthful, respects_priority, would_help,
}
import ./crewing
import ./service { Service, ready_on }

// Returns the best offer from each route and from the yard, with the best of all first.
pub fn offers(needy: Route, board: Board) -> List<Offer> {
  claim every offer in result { respects_priority(offer.truck, needy, board) }
  claim every offer in result { can_go(offer.truck, needy, board) }
  claim every offer in result { is_truthful(offer, needy, board) }

  // An offer helps at once, unless it says that it doesn't.
  claim every offer in result {
    offer.needs_partners != is_a_gain(Service(needy, board.trucks, board.storm), offer.outcome)
  }

  // An offer says when it would uncover its donor for a road that's being plowed.
  claim every offer in result {
    offer.abandons_donor
      == (offer.uncovers_donor() and Service(needy, board.trucks, board.storm) is :covered(_))
  }

  // If the first offer uncovers its donor, they all do.
  claim every offer in result {
    if result[0].uncovers_donor() { offer.uncovers_donor() }
  }

  // If the yard or a lesser route has a truck that would help, something is suggested.
  claim every truck in board.trucks {
    if would_help(truck, needy, board) { not result.is_empty() }
  }

  if meets_target(needy, board.trucks, board) { return [] }
  at_best = with_all_help(needy, board)
  possible = board.trucks.filter_map(truck => offer_of(truck, needy, at_best, board))
  ranked = possible.sorted_by(offer => offer.cost(needy, board))
  prove every offer in ranked { ranked[0].cost(needy, board) <= offer.cost(needy, board) }

  first_from_each_place(ranked)
}

// Makes the move only if it's still suggested, since another tab may have changed the board.
pub fn accept(edit board: Board, offer: Offer, needy: Route) {
  // It makes that move and no other, and an offer that has gone stale changes nothing.
  claim is_just_sent(offer, needy, old board, board)

  // However old the offer is, if it changes anything, both roads get just what it promised.
  claim if board != old board {
    every route in board.routes {
      service = Service(route, board.trucks, board.storm)
      (route.id != needy.id or service == offer.outcome)
        and if offer.donor is some(donor) and route.id == donor.route.id { service == donor.after }
    }
  }

  if not board.routes.has(needy) { return }
  if offers(needy, board).has(offer) { board.assign(offer.truck.id, needy.id) }
}

fn first_from_each_place(ranked: [Offer]) -> List<Offer> {
  claim result.is_empty() == ranked.is_empty()
  claim result.first() == ranked.first()
  claim every offer in result { ranked.has(offer) }

  var firsts = List<Offer>()
  for offer in ranked {
    if not firsts.any(other => other.truck.route == offer.truck.route) { firsts.push(offer) }
  }

  firsts
}

// Whoever follows a suggestion never sees a road that matters as much or more fall off its target.
pub proof fn advice_does_no_harm(needy: Route, board: Board, offer: Offer, other: Route) {
  require offers(needy, board).has(offer) and board.routes.has(other)
  require other.id != needy.id and other.priority.rank <= needy.priority.rank

  spec fleet = after_move(board.trucks, offer.truck.id, needy.id)
  claim if meets_target(other, board.trucks, board) { meets_target(other, fleet, board) }

  prove if offer.truck.route != other.id { ready_on(other, fleet) == ready_on(other, board.trucks) }
}

fn offer_of(truck: Truck, needy: Route, at_best: Service, board: Board) -> Offer? {
  claim if result is some(offer) {
    offer.truck == truck and respects_priority(truck, needy, board)
  }

  claim if would_help(truck, needy, board) { result is not none }

  if not truck.is_ready() or truck.route == needy.id { return none }
  fleet = after_move(board.trucks, truck.id, needy.id)
  outcome = Service(needy, fleet, board.storm)
  now = Service(needy, board.trucks, board.storm)
  needs_partners = not outcome.is_better_than(now)
  if needs_partners and not could_begin_a_team(truck, now, at_best) { return none }

  route = board.route(truck.route) else return Offer { truck, donor: none, outcome, needs_partners }
  donor = Donor {
    route,
    before: Service(route, board.trucks, board.storm),
    after: Service(route, fleet, board.storm),
  }

  if not needy.outranks(route) and donor.after.status(route) != :on_target { return none }

  // It's no use hurting one road for another that gains nothing yet, or that can't be covered.
  if donor.is_hurt()
      and (needs_partners or (outcome is :uncovered(_) and at_best is :uncovered(_))) {
    return none
  }

  offer = Offer { truck, donor, outcome, needs_partners }
  Offer { ..offer, abandons_donor: offer.uncovers_donor() and now is :covered(_) }
}

// Returns what the route would get with every truck from the yard and from lesser routes.
fn with_all_help(needy: Route, board: Board) -> Service {
  within_reach = board.trucks.filter(truck => {
    route = board.route(truck.route) else return true
    route.id == needy.id or needy.outranks(route)
  })

  Service(needy, within_reach.map(truck => Truck { ..truck, route: needy.id }), board.storm)
}

// One truck does nothing for a wide road whose teams are full, but it may begin a team that would.
fn could_begin_a_team(truck: Truck, now: Service, at_best: Service) -> Bool {
  :covered(best) = at_best else return false
  at_best.is_better_than(now)
    and truck.mph >= best.circuit.mph
    and truck.hopper_pounds() >= best.circuit.hopper_pounds
}

// Returns the routes that keep all their trucks because of their priority. The page lists them as
// "Not asked".
pub fn not_asked(needy: Route, board: Board) -> List<Route> {
  claim every route in result {
    board.routes.has(route) and is_not_asked(route, needy, board)
  }

  claim every route in board.routes {
    if is_not_asked(route, needy, board) { result.has(route) }
  }

  board.routes.filter(route => {
    if route.id == needy.id or needy.outranks(route) { return false }
    trucks = ready_on(route, board.trucks)
    not trucks.is_empty()
      and trucks.all(
        truck => not meets_target(route, after_move(board.trucks, truck.id, needy.id), board)
      )
  })
}

// The page never says that a route wasn't asked, beside a suggestion to take one of its trucks.
pub proof fn routes_not_asked_give_nothing(needy: Route, board: Board, route: Route, offer: Offer) {
  require not_asked(needy, board).has(route) and offers(needy, board).has(offer)
  claim offer.truck.route != route.id
}

// Nor does it say so beside a suggestion to crew one of its empty trucks.
pub proof fn routes_not_asked_keep_empty_trucks(needy: Route, board: Board, route: Route) {
  require not_asked(needy, board).has(route)
  claim if crewing.find(needy, board) is some(crew) { crew.truck.route != route.id }
}

fn meets_target(route: Route, fleet: [Truck], board: Board) -> Bool {
  Service(route, fleet, board.storm).status(route) == :on_target
}
