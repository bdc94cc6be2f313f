// The suggestions that a late or uncovered route lists, in order, and which is highlighted.
import ./board { Board, after_move }
import ./model { Route, Truck }
import ./offer { Offer }
import ./promises {
  can_go, helps_at_once, is_at_hand, is_covered, is_just_sent, is_on_a_lesser_route, is_truthful,
  plows_on, respects_priority, uncovers_a_road,
}
import ./crewing { Crew }
import ./service { ready_on }
import ./spares

const most_offers = 3

pub type Suggestion = send(Offer) | crew(Crew)

pub fn Suggestion.truck(self) -> Truck {
  match self {
    :send(offer) => offer.truck
    :crew(crew) => crew.truck
  }
}

pub fn Suggestion.is_highlighted(self, rank: Int) -> Bool {
  rank == 0 and not (self is :send(offer) and (offer.abandons_donor or offer.needs_partners))
}

pub fn for_route(needy: Route, board: Board) -> List<Suggestion> {
  // The first row never uncovers a road when another row uncovers none.
  claim every row in result {
    if not uncovers_a_road(row, needy, board) { not uncovers_a_road(result[0], needy, board) }
  }

  // No row takes a truck from a route that matters as much or more and would miss its target.
  claim every row in result {
    match row {
      :send(offer) => respects_priority(offer.truck, needy, board)
      :crew(crew) => is_at_hand(crew.truck, needy) or is_on_a_lesser_route(crew.truck, needy, board)
    }
  }

  // What's proved of the offers and the empty truck holds for the rows too.
  claim every row in result {
    match row {
      :send(offer) => spares.offers(needy, board).has(offer)
      :crew(crew) => crewing.find(needy, board) == crew
    }
  }

  claim result.is_empty()
    == (spares.offers(needy, board).is_empty() and crewing.find(needy, board) is none)

  var offers = spares.offers(needy, board)
  offers.truncate(most_offers)
  prove every offer in offers {
    uncovers_a_road(:send(offer), needy, board) == offer.uncovers_donor()
  } by {
    only_a_donor_is_uncovered(offer, needy, board)
  }

  var rows = offers.map(offer => Suggestion.send(offer))
  crew = crewing.find(needy, board) else return rows
  proof crewing_uncovers_no_road(crew, needy, board)
  rows.insert(place_among(offers, crew, needy, board), :crew(crew))
  rows
}

// An empty truck that restores the target comes before everything. Any other goes before the first
// offer that costs more, so a truck that has a driver wins a tie.
fn place_among(offers: [Offer], crew: Crew, needy: Route, board: Board) -> Int {
  claim if not offers.is_empty() and offers[0].uncovers_donor() { result == 0 }

  if crew.outcome.status(needy) == :on_target { return 0 }
  offers.find_where(offer => crew.cost(needy, board) < offer.cost(needy, board)) else offers.size
}

pub proof fn rows_are_marked_by_what_they_do(
  needy: Route,
  board: Board,
  row: Suggestion,
  rank: Int,
) {
  require for_route(needy, board).has(row)

  // The page warns of an offer that says it uncovers its donor, and no other row uncovers a road.
  claim uncovers_a_road(row, needy, board) == (row is :send(offer) and offer.uncovers_donor())

  // Only the first row is highlighted. It has to help at once, and mustn't uncover a road for one
  // that's being plowed.
  claim row.is_highlighted(rank)
    == (rank == 0
      and helps_at_once(row, needy, board)
      and not (is_covered(needy, board) and uncovers_a_road(row, needy, board)))

  prove ready_on(needy, board.trucks).size == plows_on(needy, board.trucks)

  match row {
    :send(offer) => only_a_donor_is_uncovered(offer, needy, board)
    :crew(crew) => crewing_uncovers_no_road(crew, needy, board)
  }
}

// Whatever decides the highlight, whoever follows it sees their road gain by that one press.
pub proof fn a_highlighted_row_helps_at_once(
  needy: Route,
  board: Board,
  row: Suggestion,
  rank: Int,
) {
  require for_route(needy, board).has(row) and row.is_highlighted(rank)
  claim helps_at_once(row, needy, board)
}

// However old a highlighted Send is, pressing it for a road that's being plowed leaves every road
// plowed that was.
pub proof fn a_highlighted_send_abandons_no_road(
  offer: Offer,
  rank: Int,
  needy: Route,
  before: Board,
  after: Board,
) {
  require Suggestion.send(offer).is_highlighted(rank) and is_just_sent(offer, needy, before, after)
  require is_covered(needy, before)
  claim every route in before.routes {
    if is_covered(route, before) { is_covered(route, after) }
  }

  prove ready_on(needy, before.trucks).size == plows_on(needy, before.trucks)

  if spares.offers(needy, before).has(offer) { only_a_donor_is_uncovered(offer, needy, before) }
}

// No road but the donor loses a plow, so the offer's own account of the harm is the whole of it.
proof fn only_a_donor_is_uncovered(offer: Offer, needy: Route, board: Board) {
  require can_go(offer.truck, needy, board) and is_truthful(offer, needy, board)
  claim uncovers_a_road(:send(offer), needy, board) == offer.uncovers_donor()

  spec fleet = after_move(board.trucks, offer.truck.id, needy.id)
  if offer.donor is some(donor) {
    prove ready_on(donor.route, board.trucks).size == plows_on(donor.route, board.trucks)
    prove ready_on(donor.route, fleet).size == plows_on(donor.route, fleet)
  }
}

// Neither the truck nor its new driver was plowing, so no road loses a plow.
proof fn crewing_uncovers_no_road(crew: Crew, needy: Route, board: Board) {
  require crewing.find(needy, board) == crew
  claim not uncovers_a_road(:crew(crew), needy, board)
}
