import ./circuit { Circuit }
import ./model { Priority }
import ./samples { board_of, route, storm }
import ./service { Service }
import ./sheds { Grade, Shed, Width, graded }

// This is README.md's order, with the least first.
type Standing {
  is_not_an_empty_truck_that_restores_target: Bool,
  uncovers_a_road: Bool,
  misses_target: Bool,
  is_no_help_yet: Bool,
  hurts_donor: Bool,
  donor_weight: Int,
  donor_percent_of_target: Int,
  gap_minutes: Int,
  short_teams_circuit: Int,
  lacks_driver: Bool,
}

Standing is Ordered

table weight(priority: Priority) -> Int {
  :local    => 1
  :major    => 2
  :critical => 3
}

fn service_of(road: Route, board: Board) -> Service { Service(road, board.trucks, storm) }

fn followed(row: Suggestion, needy: Route, before: Board) -> Board {
  var after = copy before
  match row {
    :send(offer) => spares.accept(edit after, offer, needy)
    :crew(crew) => crewing.accept(edit after, crew, needy)
  }

  after
}

// Judges a row by following it and looking at the board, and not by what the row says of itself.
fn standing(row: Suggestion, needy: Route, before: Board) -> Standing {
  standing_of_move(row.truck(), needy, before, followed(row, needy, before))
}

fn standing_of_move(truck: Truck, needy: Route, before: Board, after: Board) -> Standing {
  outcome = service_of(needy, after)
  misses_target = outcome.status(needy) != :on_target
  lacks_driver = truck.driver is none
  donors = before.routes.filter(road => not lacks_driver and truck.route == road.id)
  Standing {
    is_not_an_empty_truck_that_restores_target: misses_target or not lacks_driver,
    uncovers_a_road: before.routes.any(
      road => service_of(road, before) is :covered(_) and service_of(road, after) is :uncovered(_)
    ),
    misses_target,
    is_no_help_yet: not outcome.is_better_than(service_of(needy, before)),
    hurts_donor: donors.any(road => {
      left = service_of(road, after)
      left.status(road) != :on_target and service_of(road, before).is_better_than(left)
    }),
    donor_weight: donors.sum(road => weight(road.priority)),
    donor_percent_of_target: donors.sum(
      road => (service_of(road, after).gap_minutes() else 0) * 100 / road.target_minutes
    ),
    gap_minutes: outcome.gap_minutes() else 0,
    short_teams_circuit: if outcome is :uncovered(_) {
      Circuit(needy, ready_on(needy, after.trucks), storm.load_minutes).minutes()
    } else {
      0
    },
    lacks_driver,
  }
}

test "every row is ranked by what following it does to the roads" (shed: Shed) {
  board = shed.board()
  for needy in board.routes {
    standings = for_route(needy, board).map(row => standing(row, needy, board))
    expect standings == standings.sorted()
  }
}

test "no move that the priorities allow, and that gets a road plowed sooner, beats the first row" (
  shed: Shed,
) {
  board = shed.board()
  for needy in board.routes {
    now = service_of(needy, board)
    if now.status(needy) == :on_target { continue }
    first = for_route(needy, board).first().map(row => standing(row, needy, board))
    for truck in board.trucks {
      var after = copy board
      after.assign(truck.id, needy.id)
      outcome = service_of(needy, after)
      is_barred = board.routes.any(
        road => truck.route == road.id
          and weight(road.priority) >= weight(needy.priority)
          and service_of(road, after).status(road) != :on_target
      )
      if is_barred or outcome is :uncovered(_) or not outcome.is_better_than(now) { continue }
      expect first is some(best) and best <= standing_of_move(truck, needy, board, after)
    }
  }
}

test "a truck for a road that stays uncovered is the best from its place, or the first of those" (
  shed: Shed,
) {
  board = shed.board()
  for needy in board.routes {
    for offer in spares.offers(needy, board) {
      if offer.outcome is :covered(_) { continue }
      rivals = board.trucks.filter(truck => truck.route == offer.truck.route and truck.is_ready())
      ranked = rivals.sorted_by(truck => {
        var after = copy board
        after.assign(truck.id, needy.id)
        standing_of_move(truck, needy, board, after)
      })

      expect offer.truck == ranked[0]
    }
  }
}

test "following the first row until a road is covered gives it the best team that the yard has" (
  lanes: Width,
  parked: [(Grade, Bool); 6],
) {
  road = route(1, lanes: lanes, target: 1)
  yard = List.filled_by(parked.size, id => {
    (grade, has_driver) = parked[id]
    if has_driver { graded(id, grade) } else { Truck { ..graded(id, grade), driver: none } }
  })

  var board = board_of([road], yard)
  for _ in 0..lanes { board.add_driver("Driver") }
  for _ in 0..lanes { board = followed(for_route(road, board)[0], road, board) }

  best = yard.sorted_by(plow => -plow.mph)[..lanes]
  expect service_of(road, board).gap_minutes() == Circuit(road, best, storm.load_minutes).minutes()
}

test "the rows are the three best offers, in their order, and the empty truck" (shed: Shed) {
  board = shed.board()
  for needy in board.routes {
    var sends = List<Offer>(), crews = List<Crew>()
    for row in for_route(needy, board) {
      match row {
        :send(offer) => sends.push(offer)
        :crew(crew) => crews.push(crew)
      }
    }

    offers = spares.offers(needy, board)
    expect sends == offers[..min(offers.size, 3)]
    expect crews.size <= 1 and crews.first() == crewing.find(needy, board)
  }
}
