// Runs whichever search suits a district's size. In the page, this module is Wasm.
import ./district { District }
import ./draft { Draft }
import ./exact
import ./stepwise { Search }

// Up to this size, a search always runs to its end.
const most_roads = 20
const most_plows = 50

// This is how sure it is that no plan is better.
pub type Certainty = settled | may_be_bettered | stopped_early

export fn best_found(district: District, most_work: Int) -> (Draft, Certainty) {
  if exact.can_search(district) { return (exact.best_draft(district), :settled) }

  is_larger = district.roads.size > most_roads or district.plows.size > most_plows
  search = Search.run(district, if is_larger { most_work } else { none })
  if search.best.lateness.all(late => late == 0) { return (search.best, :settled) }
  (search.best, if search.is_out_of_work() { :stopped_early } else { :may_be_bettered })
}
