// The board that's on the screen, which is saved in the browser, and its history.
//
// Tabs share the saved board. A tab is *behind* if it hasn't heard of another's change, as happens
// while it's frozen. Each way to change the board catches such a tab up, and they differ in what
// becomes of the change.
//
// - `change` is the usual way. A tab that's behind refuses it, and refuses `undo` and `redo` too.
// - `change_unless_stale` is for Send, Crew and Apply. They go ahead unless they've gone stale.
// - `slide_storm` is for the sliders, which always go ahead, each with its own setting alone.
//
// A refusal is a failure, which the page shows as a notice unless the caller catches it.
import calls
import storage
import extra/undo as history
import ./rules/board { Board }
import ./rules/board_file
import ./rules/example
import ./rules/model { Storm }
import ./rules/report
import ./slide { Gesture, Slide }

pub const most_undo_steps = 200

// Undo would erase another tab's work, so that tab's change ends this one's history.
live store = storage.slot(
  "storm-board",
  example.district(),
  from_text: board_file.parse,
  on.outside_change: forget_history(),
)

var steps = history.History<Board>.new(most_undo_steps)
var slide = Slide()

// This is apart from `board`, so that a gesture which changes no figure doesn't copy the board.
live previewed_storm = @slide.preview()

pub live board = with_storm(@store.value, @previewed_storm)
pub live reports = report.route_reports(@board)
pub live is_unreadable = @store.is_unreadable
pub live can_undo = @steps.can_undo()
pub live can_redo = @steps.can_redo()

// Catches up first, if the tab is behind.
pub fn newest_board() -> Board {
  @store.read_again()
  copy @board
}

// A change is chosen by looking at the screen. In a tab that's behind, the figures there may be old
// and the ids may now mean other things.
pub fn change(make_change: pure fn(edit Board)) {
  shown = copy @store.value
  save_if_up_to_date(make_change)
  record(shown)
}

// This is for a change that checks the board for itself, and does nothing once it's stale. Returns
// whether anything changed. It's false, with no refusal, if this tab's own work made it stale.
pub fn change_unless_stale(make_change: pure fn(edit Board)) -> Bool {
  shown = copy @store.value
  if record(save(make_change)) { return true }
  if @store.value != shown { fail refusal() }
  false
}

// However many times a slide changes the storm, it makes one step to undo.
pub fn slide_storm(gesture: Gesture) {
  if @slide.setting_to_save(gesture) is some(setting) {
    before = save(saved => saved.storm = setting.applied_to(saved.storm))
    if gesture == :finger_lifts {
      record(before)
    } else if not @slide.has_undo_step {
      @steps.record(before)
    }
  }

  shown = copy @board.storm
  @slide.follow(gesture, shown)
}

pub fn undo() { step(:back) }

pub fn redo() { step(:forward) }

type Direction = back | forward

fn step(direction: Direction) {
  var restored = copy @store.value
  has_stepped = match direction {
    :back => @steps.undo(edit restored)
    :forward => @steps.redo(edit restored)
  }

  if has_stepped { save_if_up_to_date(saved => saved = copy restored) }
  @slide.end_undo_step()
}

// Returns the board that the change was made to, which is newer than the one on the screen if the
// tab was behind.
fn save(make_change: pure fn(edit Board)) -> Board {
  @store.change(saved => {
    before = copy saved
    make_change(edit saved)
    before
  })
}

// Leaves the board alone, and fails, if the tab is behind.
fn save_if_up_to_date(make_change: pure fn(edit Board)) {
  shown = copy @store.value
  if save(saved => if saved == shown { make_change(edit saved) }) != shown { fail refusal() }
}

fn refusal() -> calls.CallError {
  calls.invalid("Another tab has changed the board, so that wasn't done. Check it, and try again.")
}

// Adds a step to undo, unless the board is as it was. Returns whether it did.
fn record(before: Board) -> ignorable Bool {
  @slide.end_undo_step()
  if @store.value == before { return false }
  @steps.record(before)
  true
}

fn forget_history() {
  @steps.clear()
  @slide.end_undo_step()
}

fn with_storm(take saved: Board, storm: Storm?) -> Board {
  if storm is some(other) { saved.storm = other }
  saved
}
