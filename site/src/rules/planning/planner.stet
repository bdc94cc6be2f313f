// Plans the whole district, by whichever search suits its size.
import ../board { Board }
import ../report { off_target, route_reports }
import ./crews { carried_out }
import ./district { District }
import ./exact
import ./proposal { Proposal }
import ./stepwise { Search }

// Up to this size, a search always runs to its end.
const most_roads = 20
const most_plows = 50

// Past that size, it stops after a few seconds' work.
const work_when_larger = 100_000_000

// This is how sure it is that no plan is better.
pub type Certainty = settled | may_be_bettered | stopped_early

// `proposal` is none if nothing was found that beats the board.
pub data Outcome { proposal: Proposal?, certainty: Certainty }

pub fn plan_district(board: Board, most_work: Int = work_when_larger) -> Outcome {
  claim if result.proposal is some(made) { made.before == board }

  if is_all_on_target(board) { return Outcome { proposal: none, certainty: :settled } }
  district = District(board)
  if exact.can_search(district) {
    return outcome(board, carried_out(exact.best_draft(district), district, board), :settled)
  }

  is_larger = district.roads.size > most_roads or district.plows.size > most_plows
  search = Search.run(district, if is_larger { most_work } else { none })
  after = carried_out(search.best, district, board)
  if is_all_on_target(after) { return outcome(board, after, :settled) }
  outcome(board, after, if search.is_out_of_work() { :stopped_early } else { :may_be_bettered })
}

fn outcome(before: Board, after: Board, certainty: Certainty) -> Outcome {
  if after == before { return Outcome { proposal: none, certainty } }
  proposal = Proposal.checked(before, after) else panic("the search made a plan that breaks a rule")
  Outcome { proposal, certainty }
}

fn is_all_on_target(board: Board) -> Bool { off_target(route_reports(board)).is_empty() }
