// The board that's on the screen, which is saved in the browser, and its history.
import storage
import extra/undo as history
import ./rules/board { Board }
import ./rules/example
import ./rules/model { Storm }
import ./rules/report

// Undo would erase another tab's work, so that tab's change ends this one's history.
live store = storage.slot("storm-board", example.district(), on.outside_change: forget_history())

var steps = history.History<Board>.new(200)
var is_sliding = false

pub live board = @store.value
pub live reports = report.route_reports(@board)
pub live is_unreadable = @store.is_unreadable
pub live can_undo = @steps.can_undo()
pub live can_redo = @steps.can_redo()

pub fn change(make_change: pure fn(edit Board)) {
  before = copy @board
  @store.change(saved => make_change(edit saved))
  if @board != before { @steps.record(before) }
  end_slide()
}

// A slider changes the storm many times as it's dragged. They make one step, until `end_slide`.
pub fn slide_storm(storm: Storm) {
  if not @is_sliding { @steps.record(@board) }
  @is_sliding = true
  @store.change(saved => saved.storm = storm)
}

pub fn end_slide() { @is_sliding = false }

pub fn undo() {
  var restored = copy @board
  if @steps.undo(edit restored) { @store.set(restored) }
  end_slide()
}

pub fn redo() {
  var restored = copy @board
  if @steps.redo(edit restored) { @store.set(restored) }
  end_slide()
}

fn forget_history() {
  @steps.clear()
  end_slide()
}
