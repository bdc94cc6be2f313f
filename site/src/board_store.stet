// The board that's on the screen, which is saved in the browser, and its history.
import calls
import storage
import extra/undo as history
import ./rules/board { Board }
import ./rules/example
import ./rules/model { Storm }
import ./rules/report

pub const most_undo_steps = 200

// Undo would erase another tab's work, so that tab's change ends this one's history.
live store = storage.slot(
  "storm-board",
  example.district(),
  from_text: Board.parse,
  on.outside_change: forget_history(),
)

var steps = history.History<Board>.new(most_undo_steps)
var is_sliding = false
var previewed_storm: Storm? = none

pub live board = with_storm(@store.value, @previewed_storm)
pub live reports = report.route_reports(@board)
pub live is_unreadable = @store.is_unreadable
pub live can_undo = @steps.can_undo()
pub live can_redo = @steps.can_redo()

// A change is chosen by looking at the screen. If this tab has missed another's work, its figures
// may be old and its ids may now mean other things. So it fails, and the tab shows the newer board.
pub fn change(make_change: pure fn(edit Board)) {
  shown = copy @store.value
  save_if_up_to_date(make_change)
  record(shown)
}

// This is for a change that does nothing once it's stale. It fails if another tab's work made it
// so. Returns whether anything changed.
pub fn change_unless_stale(make_change: pure fn(edit Board)) -> Bool {
  shown = copy @store.value
  if change_newest(make_change) { return true }
  if @store.value != shown { fail refusal() }
  false
}

// Returns whether anything changed. A caller whose change may be refused has to say so itself.
pub fn change_newest(make_change: pure fn(edit Board)) -> Bool { record(save(make_change)) }

// Takes in any work of another tab's that this one hasn't heard of.
pub fn catch_up() { @store.read_again() }

// A slider changes the storm many times as it's dragged. They make one step, until `end_slide`.
pub fn slide_storm(slide: pure fn(edit Storm)) {
  before = save(saved => slide(edit saved.storm))
  if not @is_sliding { @steps.record(before) }
  @is_sliding = true
}

pub fn end_slide() { @is_sliding = false }

// Shows the board in another storm, and saves nothing. With none, it's in its own again.
pub fn preview_storm(storm: Storm?) { @previewed_storm = storm }

fn with_storm(take saved: Board, storm: Storm?) -> Board {
  if storm is some(other) { saved.storm = other }
  saved
}

pub fn undo() {
  var restored = copy @store.value
  if @steps.undo(edit restored) { save_if_up_to_date(saved => saved = copy restored) }
  end_slide()
}

pub fn redo() {
  var restored = copy @store.value
  if @steps.redo(edit restored) { save_if_up_to_date(saved => saved = copy restored) }
  end_slide()
}

// Returns the board that the change was made to. That's newer than the one on the screen if this
// tab was frozen while another one worked.
fn save(make_change: pure fn(edit Board)) -> Board {
  @store.change(saved => {
    before = copy saved
    make_change(edit saved)
    before
  })
}

// Leaves the board alone, and fails, if it has work that this tab hasn't heard of.
fn save_if_up_to_date(make_change: pure fn(edit Board)) {
  shown = copy @store.value
  if save(saved => if saved == shown { make_change(edit saved) }) != shown { fail refusal() }
}

fn refusal() -> calls.CallError {
  calls.invalid("Another tab has changed the board, so that wasn't done. Check it, and try again.")
}

// Adds a step to undo, unless the board is as it was. Returns whether it did.
fn record(before: Board) -> ignorable Bool {
  end_slide()
  if @store.value == before { return false }
  @steps.record(before)
  true
}

fn forget_history() {
  @steps.clear()
  end_slide()
}
