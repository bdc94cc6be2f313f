import ../sheds { drawn }
import ./crews { carried_out }
import ./slow_model { best_rank, is_allowed, rank }

type Few = Int where 0 <= it <= 3

test "no way of placing the trucks and the drivers beats the plan" (seed: Int, routes: Few) {
  set_time_limit(120s)
  board = drawn(seed, routes, 4)
  shed = District(board)
  after = carried_out(best_draft(shed), shed, board)
  expect is_allowed(board, after) and rank(board, after) == best_rank(board)
}

// Tries every post for every plow from this one on, and gives up on nothing.
fn least_score(draft: Draft, plow: Int, shed: District) -> Score? {
  if plow == shed.plows.size {
    is_allowed = draft.keeps_limits(shed) and can_seat_drivers(draft, shed)
    return if is_allowed { draft.score(shed) } else { none }
  }

  posts = List.filled_by(shed.roads.size, road => district.Post.road(road)) + [:yard, :empty]
  posts.filter_map(post => least_score(draft.after([(plow, post)], shed), plow + 1, shed)).min()
}

test "on a busier board, no branch that's given up has a better plan" (seed: Int) {
  set_time_limit(120s)
  shed = District(drawn(seed, 3, 6))
  expect best_draft(shed).score(shed) == least_score(Draft(shed), 0, shed)
}

test "at the largest size, the plan keeps the rules" (seed: Int) {
  board = drawn(seed, most_roads, most_plows)
  shed = District(board)
  expect is_allowed(board, carried_out(best_draft(shed), shed, board))
}
