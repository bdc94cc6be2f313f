// What an open form does when another tab changes the name of its route or truck.
import json
import test_tabs { BrowserTab, css, open_tab }
import ../other_tab { change_unheard, saved_board }
import ../rules/board { Board }
import ../rules/model { Route, Truck }
import ../rules/samples { route, storm }

with test_tabs

type Subject = route | truck

// Opens the form of Interstate 41 or of 101, which are the example's first, and types in it.
fn start_editing(tab: BrowserTab, subject: Subject) {
  match subject {
    :route => {
      tab.click("Edit Interstate 41")
      tab.type("Length one way in miles", "14")
    }
    :truck => {
      tab.click("Options for 101")
      tab.click("Edit truck")
      tab.type("Plowing speed in mph", "20")
    }
  }
}

fn notice(from: Str, to: Str) -> Text {
  "Another tab changed {from} to {to}, so its form was closed and nothing was saved."
}

table hospital_notice(subject: Subject) -> Text {
  :route => notice("Interstate 41", "Hospital Drive")
  :truck => notice("101", "7")
}

// Its route and its truck have the same ids as Interstate 41 and 101.
fn hospital_board() -> Board {
  var board = Board(storm)
  board.add_route(Route { ..route(1), name: "Hospital Drive", miles: 3.0 })
  board.add_truck(Truck { name: "7", mph: 30, hopper_tons: 8.0 })
  board
}

test "a form closes and says why when another tab opens a different board" {
  subject = each(Subject.all)
  (first, second) = (open_tab("/"), open_tab("/"))
  start_editing(first, subject)
  second.add_file("board.json", "application/json", json.encode(hospital_board()).bytes)
  second.type(css("input[type=file]"), "board.json")
  second.click("Replace")
  expect first.count(css("dialog")) == 0 and first.is_visible(hospital_notice(subject))
  expect saved_board(first) == hospital_board()

  // What was typed doesn't turn up in the next form either.
  first.click("Edit Hospital Drive")
  expect first.value("Length one way in miles") == "3"
}

test "in a tab that missed the different board, Save changes nothing and the form closes" {
  subject = each(Subject.all)
  tab = open_tab("/")
  start_editing(tab, subject)
  theirs = change_unheard(tab, saved => saved = hospital_board())
  tab.click("Save")
  expect saved_board(tab) == theirs
  expect tab.count(css("dialog")) == 0 and tab.is_visible(hospital_notice(subject))
}
