import ../board { Board }
import ./boards { drawn }
import ./crews { carried_out }
import ./slow_model { is_allowed, one_step_from, rank }

type Routes = Int where 1 <= it <= 7

fn planned(board: Board, most_work: Int? = none) -> Board {
  shed = District(board)
  carried_out(Search.run(shed, most_work).best, shed, board)
}

fn is_unbeaten(before: Board, after: Board, rivals: [Board]) -> Bool {
  to_beat = rank(before, after)
  rivals.all(rival => rank(before, rival) >= to_beat or not is_allowed(before, rival))
}

test "no further move of a truck or a driver, or swap, improves the plan" (
  seed: Int,
  routes: Routes,
) {
  set_time_limit(120s)
  board = drawn(seed, routes, 12)
  after = planned(board)
  expect is_allowed(board, after) and is_unbeaten(board, after, one_step_from(after))
}

test "a search that runs out of work says so, and its plan still keeps the rules" (
  seed: Int,
  work: u16,
) {
  board = drawn(seed, 6, 12)
  shed = District(board)
  expect Search.run(shed, 100).is_out_of_work() and not Search.run(shed, none).is_out_of_work()
  expect is_allowed(board, planned(board, Int(work)))
}
