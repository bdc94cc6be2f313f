// The suggestions that a late or uncovered route lists, in order. The page highlights the first.
import ./board { Board }
import ./model { Route, Truck }
import ./offer { Offer }
import ./promises { respects_priority, uncovers_a_road }
import ./relief { Relief }
import ./spares

const most_offers = 3

pub type Suggestion = send(Offer) | crew(Relief)

pub fn Suggestion.truck(self) -> Truck {
  match self {
    :send(offer) => offer.truck
    :crew(idle) => idle.truck
  }
}

pub fn for_route(needy: Route, board: Board) -> List<Suggestion> {
  // The first row never uncovers a road when another row uncovers none.
  claim every row in result {
    if not uncovers_a_road(row, needy, board) { not uncovers_a_road(result[0], needy, board) }
  }

  // No row takes a truck from a route that matters as much or more and would miss its target.
  claim every row in result {
    match row {
      :send(offer) => respects_priority(offer.truck, needy, board)
      :crew(idle) => idle.truck.route is none or idle.truck.route == needy.id
    }
  }

  var offers = spares.suggestions(needy, board)
  offers.truncate(most_offers)
  var rows = offers.map(offer => Suggestion.send(offer))
  idle = relief.find(needy, board) else return rows
  rows.insert(place_among(offers, idle, needy), :crew(idle))
  rows
}

// An empty truck that restores the target comes before everything. Any other goes before the first
// offer that costs more, so a truck that has a driver wins a tie.
fn place_among(offers: [Offer], idle: Relief, needy: Route) -> Int {
  if idle.outcome.status(needy) == :on_target { return 0 }
  offers.find_where(offer => idle.cost(needy) < offer.cost(needy)) else offers.size
}
