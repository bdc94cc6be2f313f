// What the page tests share to play the part of another tab.
import json
import test_tabs { BrowserTab }
import ./rules/board { Board }
import ./rules/example

// Nothing is saved until the first change, and until then the board is the example.
pub fn saved_board(tab: BrowserTab) -> Board {
  text = tab.stored(:local, "storm-board") else return example.district()
  json.try_decode<Board>(text) else panic("the saved board can't be read")
}

// A tab that was frozen hasn't heard of another's work, so the old board is still on its screen.
pub fn change_unheard(tab: BrowserTab, make_change: fn(edit Board)) -> Board {
  var changed = saved_board(tab)
  make_change(edit changed)
  tab.store(:local, "storm-board", json.encode(changed), is_heard: false)
  changed
}
