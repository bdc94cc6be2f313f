// What the page tests share: ways to open the page, to work it, to read it, and to play the part of
// another tab.
import json
import test_tabs { BrowserTab, css, open_blank_tab, open_tab, wait }
import ./rules/board { Board }
import ./rules/example
import ./rules/model { Mph, Route, TargetMinutes, Truck }
import ./rules/samples { board_of, farm_lane, main_street, route, truck }

// This isn't taken from the page's code, so that a new key, which would lose every saved board,
// fails the tests.
const storage_key = "storm-board"

pub fn open_board(board: Board) -> BrowserTab {
  tab = open_tab("/")
  store_board(tab, board)
  tab
}

pub fn open_phone(width: Int = 390, height: Int = 844) -> BrowserTab {
  tab = open_blank_tab()
  tab.add_touch_screen()
  tab.resize(width, height)
  tab.visit("/")
  tab
}

pub fn saved_text(tab: BrowserTab) -> Text? { tab.stored(:local, storage_key) }

// Nothing is saved until the first change, and until then the board is the example.
pub fn saved_board(tab: BrowserTab) -> Board {
  text = saved_text(tab) else return example.district()
  json.try_decode<Board>(text) else panic("the saved board can't be read")
}

// These save as another tab would. A tab that doesn't hear of it, as one that was frozen wouldn't,
// is behind, and still has the old board on its screen.
pub fn store_text(tab: BrowserTab, text: Str, is_heard: Bool = true) {
  tab.store(:local, storage_key, text, is_heard: is_heard)
}

pub fn store_board(tab: BrowserTab, board: Board, is_heard: Bool = true) {
  store_text(tab, json.encode(board), is_heard: is_heard)
}

pub fn change_unheard(tab: BrowserTab, make_change: fn(edit Board)) -> Board {
  var changed = saved_board(tab)
  make_change(edit changed)
  store_board(tab, changed, is_heard: false)
  changed
}

pub fn click_each(tab: BrowserTab, targets: List<Text>) {
  for target in targets { tab.click(target) }
}

pub fn mark_broken(tab: BrowserTab, numbers: [Str]) {
  for number in numbers { tab.click("Mark {number} broken") }
}

pub fn broken_trucks(tab: BrowserTab) -> List<Text> { tab.texts(css("[data-duty=broken] .number")) }

pub fn open_file(tab: BrowserTab, text: Str) {
  tab.add_file("board.json", "application/json", text.bytes)
  tab.type(css("input[type=file]"), "board.json")
}

// The wait lets a plan be made, and keeps the next press from being taken for a double click.
pub fn press_and_wait(tab: BrowserTab, button: Str) {
  tab.click(button)
  wait(1s)
}

pub fn preview_of(board: Board, take device: BrowserTab? = none) -> BrowserTab {
  tab = device else open_tab("/")
  store_board(tab, board)
  press_and_wait(tab, "Plan the district")
  tab
}

pub fn planned_changes(tab: BrowserTab) -> List<Text> { tab.texts(css(".changes li")) }

pub const stale_plan_notice =
  "The board has changed since that plan was made, so nothing was applied."

// Opens a shed that has one truck on each of two roads, and these others, and breaks Highway 9's.
pub fn breakdown_with(others: [Truck]) -> BrowserTab {
  routes = [
    Route { ..route(1, priority: :critical, target: 85), name: "Highway 9" },
    Route { ..route(2, priority: :local, target: 120), name: "Farm Road" },
  ]
  var fleet: List<Truck> = [truck(1, on: 1, mph: 30), truck(2, on: 2, mph: 20)]
  fleet.extend(others)
  tab = open_board(board_of(routes, fleet))
  tab.click("Mark 1 broken")
  tab
}

// Farm Lane has the only truck that could help Main Street.
pub fn open_main_street(target: TargetMinutes = 45, mph: Mph = 30) -> BrowserTab {
  open_board(
    board_of(
      [main_street(target), farm_lane()],
      [truck(1, on: 1, mph: mph), truck(2, on: 2, mph: 16)],
    )
  )
}

// Returns the buttons of the first route's suggestions.
pub fn advice_buttons(tab: BrowserTab) -> List<Text> { tab.texts(css("#route-1 .advice button")) }

// Returns the highlighted buttons, and any "Best to spare".
pub fn advice_highlights(tab: BrowserTab) -> List<Text> {
  tab.texts(css("#route-1 .advice .primary"))
}
