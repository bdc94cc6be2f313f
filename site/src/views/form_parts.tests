// What an open form does when another tab renames or removes its route or truck.
import json
import test_tabs { BrowserTab, css, open_tab, wait }
import ../page_helpers { change_unheard, open_file, saved_board, store_board }
import ../rules/board { Board }
import ../rules/example
import ../rules/model { Name, Route, Truck }
import ../rules/samples { board_of, route, storm }

with test_tabs

type Subject = route | truck

// Opens the form of Interstate 41 or of 101, which are the example's first, and types in it.
fn start_editing(tab: BrowserTab, subject: Subject) {
  match subject {
    :route => {
      tab.click("Edit Interstate 41")
      tab.type("Length one way in miles", "14")
    }
    :truck => {
      tab.click("Options for 101")
      tab.click("Edit truck")
      tab.type("Plowing speed in mph", "20")
    }
  }
}

fn notice(from: Str, to: Str) -> Text {
  "Another tab changed {from} to {to}, so its form was closed and nothing was saved."
}

table hospital_notice(subject: Subject) -> Text {
  :route => notice("Interstate 41", "Hospital Drive")
  :truck => notice("101", "7")
}

// Its route and its truck have the same ids as Interstate 41 and 101.
fn hospital_board() -> Board {
  var board = Board(storm)
  board.add_route(Route { ..route(1), name: "Hospital Drive", miles: 3.0 })
  board.add_truck(Truck { name: "7", mph: 30, hopper_tons: 8.0 })
  board
}

test "a form closes and says why when another tab opens a different board" {
  subject = each(Subject.all)
  (first, second) = (open_tab("/"), open_tab("/"))
  start_editing(first, subject)
  open_file(second, json.encode(hospital_board()))
  second.click("Replace")
  expect first.count(css("dialog")) == 0 and first.is_visible(hospital_notice(subject))
  expect saved_board(first) == hospital_board()

  // What was typed doesn't turn up in the next form either.
  first.click("Edit Hospital Drive")
  expect first.value("Length one way in miles") == "3"
}

test "the reason that a form closed is still there when the supervisor comes back to its tab" {
  tab = open_tab("/")
  tab.click("Pause the plows")
  start_editing(tab, :route)
  store_board(tab, hospital_board())
  wait(20s)
  expect tab.is_visible(hospital_notice(:route))
}

test "in a tab that missed the different board, Save changes nothing and the form closes" {
  subject = each(Subject.all)
  tab = open_tab("/")
  start_editing(tab, subject)
  theirs = change_unheard(tab, saved => saved = hospital_board())
  tab.click("Save")
  expect saved_board(tab) == theirs
  expect tab.count(css("dialog")) == 0 and tab.is_visible(hospital_notice(subject))
}

// The example's first route and first truck get these names. Without its route, the truck is in
// the yard, and the card that it was on has gone.
type Change { route_name: Name?, truck_name: Name }

const changes = [
  Change { route_name: "Interstate 41", truck_name: "201" },
  Change { route_name: "INTERSTATE 41", truck_name: "101" },
  Change { route_name: none, truck_name: "101" },
  Change { route_name: none, truck_name: "201" },
]

fn Change.apply(self, edit board: Board) {
  board.update_truck(Truck { ..board.trucks[0], name: @truck_name, hopper_tons: 3.0 })
  name = @route_name else return board.remove_route(board.routes[0].id)
  board.update_route(Route { ..board.routes[0], name, lanes: 2 })
}

test "a form stays open just while its name does, and otherwise closes for good with nothing done" {
  set_time_limit(240s)
  (subject, change, way_to_learn) =
    (each(Subject.all), each(changes), each("by hearing", "Save", "Remove"))
  (opened_with, name) = match subject {
    :route => ("Interstate 41", change.route_name else return)
    :truck => ("101", change.truck_name)
  }

  tab = open_tab("/")
  start_editing(tab, subject)
  var theirs = example.district()
  change.apply(edit theirs)
  store_board(tab, theirs, is_heard: way_to_learn == "by hearing")
  if way_to_learn != "by hearing" { tab.click(way_to_learn) }

  expect saved_board(tab) == theirs
  is_renamed = name != opened_with
  expect tab.is_visible(notice(opened_with, name)) == is_renamed
  expect tab.count(css("dialog")) == if is_renamed { 0 } else { 1 }
  if is_renamed {
    store_board(tab, example.district())
    expect tab.count(css("dialog")) == 0
    return
  }

  var expected = copy theirs
  match subject {
    :route => expected.update_route(Route { ..theirs.routes[0], miles: 14.0 })
    :truck => expected.update_truck(Truck { ..theirs.trucks[0], mph: 20 })
  }

  tab.click("Save")
  expect saved_board(tab) == expected
}

test "a form that renames its own route or truck saves it, and doesn't blame another tab" {
  (subject, field) = each((Subject.route, "Name"), (Subject.truck, "Number or name"))
  tab = open_tab("/")
  start_editing(tab, subject)
  tab.type(field, "Big Blue")
  tab.click("Save")
  expect tab.is_visible("Big Blue") and not tab.has_text(css("body"), "Another tab")
}

test "every dialog about a route or a truck closes for good when that has gone" {
  way_in = each("Edit Summit Pass", "Show the math for Summit Pass", "Options for 112")
  tab = open_tab("/")
  tab.click(way_in)
  if way_in == "Options for 112" { tab.click("Edit truck") }
  expect tab.count(css("dialog")) == 1
  for theirs in [board_of([], []), example.district()] {
    store_board(tab, theirs)
    expect tab.count(css(".route")) == theirs.routes.size and tab.count(css("dialog")) == 0
  }
}
