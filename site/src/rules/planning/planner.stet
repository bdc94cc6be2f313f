// Plans the whole district.
import ../board { Board }
import ./crews { carried_out }
import ./district { District }
import ./proposal { Proposal }
import ./search { Certainty, best_found }

// On a very large board, the search stops after this much work, which takes a few seconds.
const usual_work = 200_000_000

// `proposal` is none if nothing was found that beats the board.
pub data Outcome { proposal: Proposal?, certainty: Certainty }

pub fn plan_district(board: Board, most_work: Int = usual_work) -> Outcome {
  claim if result.proposal is some(made) { made.before == board }

  district = District(board)
  (draft, certainty) = best_found(district, most_work)
  after = carried_out(draft, district, board)
  if after == board { return Outcome { proposal: none, certainty } }
  proposal = Proposal.checked(board, after) else panic("the search made a plan that breaks a rule")
  Outcome { proposal, certainty }
}
