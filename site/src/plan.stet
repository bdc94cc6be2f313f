// The board that's on the screen, which is saved in the browser.
import storage
import ./rules/board { Board }
import ./rules/example
import ./rules/report

live store = storage.slot("storm-board", example.district())

pub live board = @store.value
pub live reports = report.route_reports(@board)

pub fn change(make_change: pure fn(edit Board)) { @store.change(saved => make_change(edit saved)) }
