// What a tab does when it has missed another's changes.
import json
import test_tabs { BrowserTab, css, open_tab }
import ./page_helpers {
  broken_trucks, change_unheard, click_each, mark_broken, saved_board, store_board,
}
import ./rules/model { Route }
import ./rules/samples { board_of, id_of, route, truck }

with test_tabs

const notice = "Another tab has changed the board, so that wasn't done. Check it, and try again."

test "a slider keeps another tab's change to a different one" {
  tab = open_tab("/")
  _ = change_unheard(tab, saved => saved.storm.load_minutes = 30)
  tab.type("Snowfall", "3")
  expect saved_board(tab).storm == Storm { inches_an_hour: 3.0, hours: 10, load_minutes: 30 }
}

test "a route's form doesn't put back a field that another tab changed" {
  tab = open_tab("/")
  _ = change_unheard(tab, saved => saved.update_route(Route { ..saved.routes[1], lanes: 2 }))
  tab.click("Edit Summit Pass")
  tab.type("Length one way in miles", "8")
  tab.click("Save")
  expect saved_board(tab).routes[1].lanes == 2

  // The form keeps what was typed, and now has the other tab's figure too.
  expect tab.is_visible(notice) and tab.value("Width each way in lanes") == "2"
  tab.click("Save")
  expect tab.texts(css(".facts"))[1] == "Critical · 8 mi · 2 lanes each way · target 60 min"
}

test "a wrench doesn't break a different truck on a board that another tab opened" {
  tab = open_tab("/")
  _ = change_unheard(tab, saved => saved = board_of([route(1)], [truck(7)]))
  tab.click("Mark 101 broken")
  expect not saved_board(tab).trucks[0].is_broken
  expect tab.has_text(css("body"), notice) and tab.texts(css(".number")) == ["7"]
  expect tab.is_disabled("Undo")
}

test "a truck that another tab added isn't added again" {
  tab = open_tab("/")
  _ = change_unheard(tab, saved => { saved.add_truck(truck(113)) })
  tab.click("Add truck")
  tab.type("Number or name", "113")
  tab.click("Save")
  expect tab.texts(css("#yard .number")) == ["112", "113"]
}

test "a tab whose saves fail isn't taken to be behind" {
  tab = open_tab("/")
  tab.click("Mark 101 broken")
  tab.set_storage_full(true)
  mark_broken(tab, ["104", "108"])
  expect broken_trucks(tab) == ["101", "104", "108"]
}

// A name that has a + in it is a key.
fn click_or_press(tab: BrowserTab, name: Str) {
  if name.has('+') { tab.press(name) } else { tab.click(name) }
}

fn break_unheard(tab: BrowserTab, numbers: [Str]) -> Board {
  change_unheard(
    tab,
    saved => for number in numbers { saved.set_broken(id_of(number, saved), true) },
  )
}

test "a stale Send or Crew, or an Undo, in a tab that's behind says so and catches up" {
  set_time_limit(120s)
  tab = open_tab("/")
  tab.click("Mark 103 broken")
  theirs = break_unheard(tab, ["109", "112"])
  click_or_press(
    tab,
    each("Send 109 to Interstate 41", "Crew 112 for Interstate 41", "Undo", "ctrl+z"),
  )
  expect tab.has_text(css("body"), notice) and saved_board(tab) == theirs
  expect broken_trucks(tab) == ["103", "109", "112"]
  expect tab.texts(css(".verdict"))[0] == "Uncovered: 1 plow short"
}

test "a Redo in a tab that's behind says so and catches up" {
  tab = open_tab("/")
  click_each(tab, ["Mark 103 broken", "Undo"])
  theirs = break_unheard(tab, ["109", "112"])
  click_or_press(tab, each("Redo", "ctrl+shift+z"))
  expect tab.has_text(css("body"), notice) and saved_board(tab) == theirs
  expect broken_trucks(tab) == ["109", "112"]
}

test "a suggestion that isn't stale goes ahead in a tab that's behind, with no notice" {
  tab = open_tab("/")
  tab.click("Mark 103 broken")
  _ = break_unheard(tab, ["112"])
  tab.click("Send 109 to Interstate 41")
  expect not tab.has_text(css("body"), notice) and tab.texts(css(".gap"))[0] == "78 min"
}

test "a double click in a tab that's up to date brings no notice" {
  tab = open_tab("/")
  tab.click("Mark 103 broken")
  tab.double_click(each("Send 109 to Interstate 41", "Crew 112 for Interstate 41", "Undo"))
  expect not tab.has_text(css("body"), notice) and tab.texts(css(".gap"))[0] != "Never"
}

// These are all the ways to change the board but Apply, which has tests of its own, and the
// `sequels`.
type Control =
  | snowfall
  | storm_length
  | loading
  | wrench
  | drag
  | send_to
  | choose_driver
  | add_driver
  | remove_driver
  | add_truck
  | edit_truck
  | remove_truck
  | add_route
  | edit_route
  | remove_route
  | start_over

fn fill_in(tab: BrowserTab, way_in: List<Text>, field: Str, text: Str) {
  click_each(tab, way_in)
  tab.type(field, text)
  tab.press("enter")
}

fn operate(tab: BrowserTab, control: Control) {
  match control {
    :snowfall => tab.type("Snowfall", "3")
    :storm_length => tab.type("Storm length", "3")
    :loading => tab.type("Loading salt", "3")
    :wrench => tab.click("Mark 101 broken")
    :drag => tab.drag(css(".number", text: "101"), css(".number", text: "112"))
    :send_to => click_each(tab, ["Options for 101", "Send to", "The yard"])
    :choose_driver => click_each(tab, ["Options for 101", "Driver", "Nobody"])
    :add_driver => fill_in(tab, [], "New driver's name", "Mo Diaz")
    :remove_driver => tab.click("Remove Alma Reyes")
    :add_truck => fill_in(tab, ["Add truck"], "Number or name", "113")
    :edit_truck => fill_in(tab, ["Options for 101", "Edit truck"], "Plowing speed in mph", "20")
    :remove_truck => click_each(tab, ["Options for 101", "Edit truck", "Remove"])
    :add_route => fill_in(tab, ["Add route"], "Name", "Hospital Drive")
    :edit_route => fill_in(tab, ["Edit Summit Pass"], "Length one way in miles", "8")
    :remove_route => click_each(tab, ["Edit Summit Pass", "Remove"])
    :start_over => click_each(tab, ["Start over", "Start an empty board", "Replace"])
  }
}

// Whatever `operate` touches has other figures and another id here, and what it adds is taken.
fn night_shift_board() -> Board {
  var text = json.encode(example.district())
  for (one, other) in [
    ("101", "104"), ("Alma Reyes", "Gus Tran"), ("Summit Pass", "Orchard Road"),
  ] {
    text = text.replace(one, "~").replace(other, one).replace("~", other)
  }

  text = text.replace("111", "113").replace("Kit Amari", "Mo Diaz")
  var theirs = json.decode<Board>(text.replace("Mill Creek Road", "Hospital Drive"))
  theirs.storm = Storm { inches_an_hour: 0.5, hours: 20, load_minutes: 30 }
  theirs
}

test "a tab that's behind does just what one that's up to date would, or nothing and says so" {
  set_time_limit(240s)
  control = each(Control.all)
  theirs = night_shift_board()
  behind = open_tab("/")
  store_board(behind, theirs, is_heard: false)
  operate(behind, control)

  up_to_date = open_tab("/", browser: "another")
  store_board(up_to_date, theirs)
  operate(up_to_date, control)
  is_name_taken = control is :add_driver | :add_truck | :add_route
  expect (saved_board(up_to_date) == theirs) == is_name_taken
  expect up_to_date.has_text(css("body"), "is already on the board.") == is_name_taken

  expected = if behind.has_text(css("body"), notice) { theirs } else { saved_board(up_to_date) }
  expect saved_board(behind) == expected
}

// Each of these needs a breakdown, a step to undo or one to redo.
const sequels: List<Text> = [
  "Send 109 to Interstate 41",
  "Crew 112 for Interstate 41",
  "Undo",
  "Redo",
  "ctrl+z",
  "ctrl+shift+z",
]

type Press = control(Control) | sequel(Text)

fn tab_with_history() -> BrowserTab {
  tab = open_tab("/")
  click_each(tab, ["Pause the plows", "Mark 103 broken", "Mark 111 broken", "Undo"])
  tab
}

test "whatever is pressed in a tab that's behind, the board changes or the page says why not" {
  set_time_limit(240s)
  press = each(sequels.map(it => Press.sequel(it)) + Control.all.map(it => Press.control(it)))
  tab = tab_with_history()
  theirs = change_unheard(tab, saved => saved = board_of([], []))
  match press {
    :control(control) => operate(tab, control)
    :sequel(name) => click_or_press(tab, name)
  }

  expect (saved_board(tab) == theirs) == tab.has_text(css("body"), notice)
  expect tab.count(css(".route")) == 0
}

test "the second half of a double click doesn't wipe out the notice of a refusal" {
  set_time_limit(120s)
  button = each(["Mark 101 broken"] + sequels.filter(it => not it.has('+')))
  tab = tab_with_history()
  theirs = break_unheard(tab, ["109", "112"])
  tab.double_click(button)
  expect saved_board(tab) == theirs and tab.has_text(css("body"), notice)
}

test "every dialog about a route or a truck closes for good when that has gone" {
  way_in = each("Edit Summit Pass", "Show the math for Summit Pass", "Options for 112")
  tab = open_tab("/")
  tab.click(way_in)
  if way_in == "Options for 112" { tab.click("Edit truck") }
  expect tab.count(css("dialog")) == 1
  for theirs in [board_of([], []), example.district()] {
    store_board(tab, theirs)
    expect tab.count(css(".route")) == theirs.routes.size and tab.count(css("dialog")) == 0
  }
}
