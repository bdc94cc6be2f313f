// The board that's on the screen, which is saved in the browser, and its history.
import storage
import extra/undo as history
import ./rules/board { Board }
import ./rules/example
import ./rules/model { Storm }
import ./rules/report

// Undo would erase another tab's work, so that tab's change ends this one's history.
live store = storage.slot("storm-board", example.district(), on.outside_change: forget_history())

var steps = history.History<Board>.new(200)
var is_sliding = false

pub live board = @store.value
pub live reports = report.route_reports(@board)
pub live is_unreadable = @store.is_unreadable
pub live can_undo = @steps.can_undo()
pub live can_redo = @steps.can_redo()

// Returns whether anything changed.
pub fn change(make_change: pure fn(edit Board)) -> ignorable Bool {
  before = save(make_change)
  end_slide()
  if @board == before { return false }
  @steps.record(before)
  true
}

// A slider changes the storm many times as it's dragged. They make one step, until `end_slide`.
pub fn slide_storm(storm: Storm) {
  before = save(saved => saved.storm = storm)
  if not @is_sliding { @steps.record(before) }
  @is_sliding = true
}

pub fn end_slide() { @is_sliding = false }

pub fn undo() {
  var restored = copy @board
  if @steps.undo(edit restored) { restore(restored) }
  end_slide()
}

pub fn redo() {
  var restored = copy @board
  if @steps.redo(edit restored) { restore(restored) }
  end_slide()
}

// Returns the board that the change was made to. That's newer than the one on the screen if this
// tab was frozen while another one worked.
fn save(make_change: pure fn(edit Board)) -> ignorable Board {
  @store.change(saved => {
    before = copy saved
    make_change(edit saved)
    before
  })
}

// Leaves the board alone if it has work that this tab hasn't heard of.
fn restore(restored: Board) {
  shown = copy @board
  save(saved => if saved == shown { saved = copy restored })
}

fn forget_history() {
  @steps.clear()
  end_slide()
}
