// What a tab does when it has missed another's changes. What an open form or preview does when the
// board changes under it, whether or not its tab hears, is tested beside that form or preview.
import json
import test_tabs { BrowserTab, css, open_tab, wait }
import ./page_helpers {
  advice_buttons, advice_highlights, breakdown_with, broken_trucks, change_unheard, click_each,
  open_main_street, planned_changes, press_and_wait, preview_of, saved_board, saved_text,
  stale_plan_notice, store_board, store_text,
}
import ./rules/board { Board }
import ./rules/example
import ./rules/model { Route, Storm }
import ./rules/samples { board_of, empty, id_of, route, spare, three_breakdowns, truck }

with test_tabs

const notice = "Another tab has changed the board, so that wasn't done. Check it, and try again."

// These are all the ways to change the board but Apply, which has tests of its own.
type Control =
  | snowfall
  | storm_length
  | loading
  | wrench
  | drag
  | send_to
  | choose_driver
  | add_driver
  | remove_driver
  | add_truck
  | edit_truck
  | remove_truck
  | add_route
  | edit_route
  | remove_route
  | start_over
  | send
  | crew
  | undo
  | redo
  | undo_key
  | redo_key

// Returns whether it needs a breakdown, a step to undo or one to redo.
fn Control.needs_history(self) -> Bool {
  self is :send | :crew | :undo | :redo | :undo_key | :redo_key
}

fn fill_in(tab: BrowserTab, way_in: List<Text>, field: Str, text: Str) {
  click_each(tab, way_in)
  tab.type(field, text)
  tab.press("enter")
}

fn operate(tab: BrowserTab, control: Control) {
  match control {
    :snowfall => tab.type("Snowfall", "3")
    :storm_length => tab.type("Storm length", "3")
    :loading => tab.type("Loading salt", "3")
    :wrench => tab.click("Mark 101 broken")
    :drag => tab.drag(css(".number", text: "101"), css(".number", text: "112"))
    :send_to => click_each(tab, ["Options for 101", "Send to", "The yard"])
    :choose_driver => click_each(tab, ["Options for 101", "Driver", "Nobody"])
    :add_driver => fill_in(tab, [], "New driver's name", "Mo Diaz")
    :remove_driver => tab.click("Remove Alma Reyes")
    :add_truck => fill_in(tab, ["Add truck"], "Number or name", "113")
    :edit_truck => fill_in(tab, ["Options for 101", "Edit truck"], "Plowing speed in mph", "20")
    :remove_truck => click_each(tab, ["Options for 101", "Edit truck", "Remove"])
    :add_route => fill_in(tab, ["Add route"], "Name", "Hospital Drive")
    :edit_route => fill_in(tab, ["Edit Summit Pass"], "Length one way in miles", "8")
    :remove_route => click_each(tab, ["Edit Summit Pass", "Remove"])
    :start_over => click_each(tab, ["Start over", "Start an empty board", "Replace"])
    :send => tab.click("Send 109 to Interstate 41")
    :crew => tab.click("Crew 112 for Interstate 41")
    :undo => tab.click("Undo")
    :redo => tab.click("Redo")
    :undo_key => tab.press("ctrl+z")
    :redo_key => tab.press("ctrl+shift+z")
  }
}

fn break_unheard(tab: BrowserTab, numbers: [Str]) -> Board {
  change_unheard(
    tab,
    saved => for number in numbers { saved.set_broken(id_of(number, saved), true) },
  )
}

fn tab_with_history() -> BrowserTab {
  tab = open_tab("/")
  click_each(tab, ["Pause the plows", "Mark 103 broken", "Mark 111 broken", "Undo"])
  tab
}

// Every control

// Whatever `operate` touches has other figures and another id here, and what it adds is taken.
fn night_shift_board() -> Board {
  var text = json.encode(example.district())
  for (one, other) in [
    ("101", "104"), ("Alma Reyes", "Gus Tran"), ("Summit Pass", "Orchard Road"),
  ] {
    text = text.replace(one, "~").replace(other, one).replace("~", other)
  }

  text = text.replace("111", "113").replace("Kit Amari", "Mo Diaz")
  var theirs = json.decode<Board>(text.replace("Mill Creek Road", "Hospital Drive"))
  theirs.storm = Storm { inches_an_hour: 0.5, hours: 20, load_minutes: 30 }
  theirs
}

test "a tab that's behind does just what one that's up to date would, or nothing and says so" {
  set_time_limit(240s)
  control = each(Control.all.filter(it => not it.needs_history()))
  theirs = night_shift_board()
  behind = open_tab("/")
  store_board(behind, theirs, is_heard: false)
  operate(behind, control)

  up_to_date = open_tab("/", browser: "another")
  store_board(up_to_date, theirs)
  operate(up_to_date, control)
  is_name_taken = control is :add_driver | :add_truck | :add_route
  expect (saved_board(up_to_date) == theirs) == is_name_taken
  expect up_to_date.has_text(css("body"), "is already on the board.") == is_name_taken

  expected = if behind.has_text(css("body"), notice) { theirs } else { saved_board(up_to_date) }
  expect saved_board(behind) == expected
}

test "whatever is pressed in a tab that's behind, the board changes or the page says why not" {
  set_time_limit(240s)
  control = each(Control.all)
  tab = tab_with_history()
  theirs = change_unheard(tab, saved => saved = board_of([], []))
  operate(tab, control)
  expect (saved_board(tab) == theirs) == tab.has_text(css("body"), notice)
  expect tab.count(css(".route")) == 0
}

test "the second half of a double click doesn't wipe out the notice of a refusal" {
  set_time_limit(120s)
  button = each(
    "Mark 101 broken",
    "Send 109 to Interstate 41",
    "Crew 112 for Interstate 41",
    "Undo",
    "Redo",
  )
  tab = tab_with_history()
  theirs = break_unheard(tab, ["109", "112"])
  tab.double_click(button)
  expect saved_board(tab) == theirs and tab.has_text(css("body"), notice)
}

test "a double click in a tab that's up to date brings no notice" {
  tab = open_tab("/")
  tab.click("Mark 103 broken")
  tab.double_click(each("Send 109 to Interstate 41", "Crew 112 for Interstate 41", "Undo"))
  expect not tab.has_text(css("body"), notice) and tab.texts(css(".gap"))[0] != "Never"
}

// Edits and sliders

test "a wrench doesn't break a different truck on a board that another tab opened" {
  tab = open_tab("/")
  _ = change_unheard(tab, saved => saved = board_of([route(1)], [truck(7)]))
  tab.click("Mark 101 broken")
  expect not saved_board(tab).trucks[0].is_broken
  expect tab.has_text(css("body"), notice) and tab.texts(css(".number")) == ["7"]
  expect tab.is_disabled("Undo")
}

test "a route's form doesn't put back a field that another tab changed" {
  tab = open_tab("/")
  _ = change_unheard(tab, saved => saved.update_route(Route { ..saved.routes[1], lanes: 2 }))
  tab.click("Edit Summit Pass")
  tab.type("Length one way in miles", "8")
  tab.click("Save")
  expect saved_board(tab).routes[1].lanes == 2

  // The form keeps what was typed, and now has the other tab's figure too.
  expect tab.is_visible(notice) and tab.value("Width each way in lanes") == "2"
  tab.click("Save")
  expect tab.texts(css(".facts"))[1] == "Critical · 8 mi · 2 lanes each way · target 60 min"
}

test "a truck that another tab added isn't added again" {
  tab = open_tab("/")
  _ = change_unheard(tab, saved => { saved.add_truck(truck(113)) })
  tab.click("Add truck")
  tab.type("Number or name", "113")
  tab.click("Save")
  expect tab.texts(css("#yard .number")) == ["112", "113"]
}

test "a slider keeps another tab's change to a different one" {
  tab = open_tab("/")
  _ = change_unheard(tab, saved => saved.storm.load_minutes = 30)
  tab.type("Snowfall", "3")
  expect saved_board(tab).storm == Storm { inches_an_hour: 3.0, hours: 10, load_minutes: 30 }
}

// Undo and Redo

test "a tab that's behind can't undo or redo over work that it hasn't heard of" {
  button = each("Undo", "Redo")
  tab = open_tab("/")
  tab.click("Mark 103 broken")
  if button == "Redo" { tab.press("ctrl+z") }
  theirs = json.encode(board_of([route(1)], [truck(1), truck(2), truck(3)]))
  store_text(tab, theirs, is_heard: false)
  tab.click(button)
  expect saved_text(tab) == theirs and tab.count(css(".route")) == 1
  expect tab.is_disabled("Undo") and tab.is_disabled("Redo")
}

test "a Redo in a tab that's behind says so and catches up" {
  tab = open_tab("/")
  click_each(tab, ["Mark 103 broken", "Undo"])
  theirs = break_unheard(tab, ["109", "112"])
  operate(tab, each(Control.redo, Control.redo_key))
  expect tab.has_text(css("body"), notice) and saved_board(tab) == theirs
  expect broken_trucks(tab) == ["109", "112"]
}

test "undoing a slide in a tab that's behind keeps the work that it hasn't heard of" {
  tab = open_tab("/")
  theirs = json.encode(board_of([route(1)], [truck(1), truck(2), truck(3)]))
  store_text(tab, theirs, is_heard: false)
  tab.type("Snowfall", "3")
  tab.click("Undo")
  expect saved_text(tab) == theirs and tab.is_disabled("Undo")
}

test "undoing a Send keeps what another tab did unheard just before it" {
  tab = breakdown_with([spare(4)])
  changed = change_unheard(tab, saved => { saved.add_driver("Night shift") })
  tab.click("Send 4 to Highway 9")
  expect tab.is_visible("Sent 4 to Highway 9.")
  tab.click("Undo")
  expect saved_board(tab) == changed and tab.is_disabled("Undo")
}

// Send and Crew

test "a stale Send or Crew, or an Undo, in a tab that's behind says so and catches up" {
  set_time_limit(120s)
  tab = open_tab("/")
  tab.click("Mark 103 broken")
  theirs = break_unheard(tab, ["109", "112"])
  operate(tab, each(Control.send, Control.crew, Control.undo, Control.undo_key))
  expect tab.has_text(css("body"), notice) and saved_board(tab) == theirs
  expect broken_trucks(tab) == ["103", "109", "112"]
  expect tab.texts(css(".verdict"))[0] == "Uncovered: 1 plow short"
}

test "a suggestion that isn't stale goes ahead in a tab that's behind, with no notice" {
  tab = open_tab("/")
  tab.click("Mark 103 broken")
  _ = break_unheard(tab, ["112"])
  tab.click("Send 109 to Interstate 41")
  expect not tab.has_text(css("body"), notice) and tab.texts(css(".gap"))[0] == "78 min"
}

test "a suggestion for a route that has since been removed changes nothing" {
  button = each("Send 4 to Highway 9", "Crew 3 for Highway 9")
  tab = breakdown_with([empty(3), spare(4)])
  changed = change_unheard(tab, saved => saved.remove_route(route(1).id))
  tab.click(button)
  expect saved_board(tab) == changed and tab.texts(css(".route h2")) == ["Farm Road"]
}

test "a suggestion changes nothing once its route's id has gone to another road" {
  button = each("Send 4 to Highway 9", "Crew 3 for Highway 9")
  tab = breakdown_with([empty(3), spare(4)])
  changed = change_unheard(tab, saved => saved.update_route(Route {
    ..saved.routes[0],
    name: "Quarry Lane",
    target_minutes: 60,
  }))

  tab.click(button)
  expect saved_board(tab) == changed
}

test "a stale Send changes nothing, and leaves nothing for Undo to erase" {
  tab = breakdown_with([spare(4)])
  changed = change_unheard(tab, saved => saved.set_broken(id_of("4", saved), true))
  tab.click("Send 4 to Highway 9")
  expect saved_board(tab) == changed and not tab.is_visible("Sent 4 to Highway 9.")
  expect advice_buttons(tab) == ["Send 2"]
  expect tab.is_disabled("Undo")
}

test "a stale Crew doesn't say that it worked when the same crew has gone to another road" {
  tab = breakdown_with([empty(3)])
  changed = change_unheard(tab, saved => {
    saved.seat(id_of("3", saved), saved.drivers[0].id)
    saved.assign(id_of("3", saved), route(2).id)
  })

  tab.click("Crew 3 for Highway 9")
  expect saved_board(tab) == changed
  expect not tab.is_visible("Driver 1 is driving 3 on Highway 9.")
}

test "a stale Crew changes nothing once its route is on target" {
  tab = breakdown_with([empty(3), truck(4, on: 1, mph: 20)])
  changed = change_unheard(tab, saved => saved.update_route(Route {
    ..saved.routes[0],
    target_minutes: 200,
  }))

  tab.click("Crew 3 for Highway 9")
  expect saved_board(tab) == changed
}

// Truck 1 is so slow that it would stand by, so the row's times are the same once it's repaired.
test "a highlighted row doesn't uncover a road once another tab has got its own plowed" {
  tab = open_main_street(mph: 5)
  tab.click("Mark 1 broken")
  expect advice_highlights(tab) == ["Best to spare", "Send 2"]
  changed = change_unheard(tab, saved => saved.set_broken(id_of("1", saved), false))
  tab.click("Send 2 to Main Street")
  expect saved_board(tab) == changed
  expect advice_buttons(tab) == ["Send 2"] and advice_highlights(tab) == []
}

// Plan the district

test "a tab that has missed another's change plans for the newer board" {
  tab = open_tab("/")
  _ = change_unheard(tab, saved => saved = three_breakdowns())
  press_and_wait(tab, "Plan the district")
  expect planned_changes(tab).size == 4
}

test "a double click on a stale plan's Apply doesn't apply the fresh one unseen" {
  tab = preview_of(three_breakdowns())
  theirs = change_unheard(tab, saved => saved.storm.hours = 11)
  tab.double_click("Apply")
  wait(1s)
  expect saved_board(tab) == theirs and tab.has_text(css("dialog"), stale_plan_notice)
}
