import ../board { Board }
import ../samples { board_of, empty, farm_lane, gaps, main_street, road, spare, truck }
import ../sheds { drawn }
import ./crews { carried_out }
import ./slow_model { is_allowed, one_step_from, one_team_from, rank }

type Routes = Int where 1 <= it <= 7

fn planned(board: Board, most_work: Int? = none) -> Board {
  shed = District(board)
  carried_out(Search.run(shed, most_work).best, shed, board)
}

fn is_unbeaten(before: Board, after: Board, rivals: [Board]) -> Bool {
  to_beat = rank(before, after)
  rivals.all(rival => rank(before, rival) >= to_beat or not is_allowed(before, rival))
}

test "no further move of a truck or a driver, or swap, improves the plan" (
  seed: Int,
  routes: Routes,
) {
  set_time_limit(120s)
  board = drawn(seed, routes, 12)
  after = planned(board)
  expect is_allowed(board, after) and is_unbeaten(board, after, one_step_from(after))
}

test "no whole team from the yard improves the plan" (seed: Int, routes: Routes) {
  set_time_limit(120s)
  board = drawn(seed, 1 + routes % 3, 10, needs_teams: true)
  after = planned(board)
  expect is_unbeaten(board, after, one_team_from(after))
}

// The best two trucks in this yard include one whose driver the plan has sent to another road.
test "a truck that the plan has emptied doesn't hide a team from the yard" {
  board = drawn(47364640257, 3, 10, needs_teams: true)
  after = planned(board)
  expect is_unbeaten(board, after, one_team_from(after))
}

test "a wide road's drivers leave their slow trucks together, for a team from the yard" {
  fleet = [truck(1, on: 1, mph: 10), truck(2, on: 1, mph: 10), empty(3), empty(4)]
  expect gaps(planned(board_of([main_street(70, lanes: 2)], fleet))) == [some(60)]
}

test "a wide road borrows a whole team from the lesser roads that miss it least" {
  roads = [
    main_street(70, lanes: 2),
    farm_lane(),
    road("Hill Road", :local, 60),
    road("Elm", :local, 60),
  ]
  fleet = [truck(1, on: 2), truck(2, on: 3), truck(3, on: 3), truck(4, on: 4), truck(5, on: 4)]
  expect gaps(planned(board_of(roads, fleet))) == [some(60), 40, 60, 60]
}

test "a road that can't spare a truck lends one, if another can take its place" {
  roads = [main_street(60), road("Bypass", :major, 90)]
  fleet = [truck(1, on: 2), spare(2, mph: 20), spare(3, mph: 5)]
  expect gaps(planned(board_of(roads, fleet))) == [some(60), 90]
}

test "a search that runs out of work says so, and its plan still keeps the rules" (
  seed: Int,
  work: u16,
) {
  board = drawn(seed, 6, 12)
  shed = District(board)
  expect Search.run(shed, 100).is_out_of_work() and not Search.run(shed, none).is_out_of_work()
  expect is_allowed(board, planned(board, Int(work)))
}
