import json
import test_tabs { BrowserTab, css, open_tab }
import ../page_helpers { broken_trucks, mark_broken, open_file, saved_text, store_text }
import ../rules/samples { board_of, empty, route }

with test_tabs

fn start_over(tab: BrowserTab, choice: Str, answer: Str) {
  tab.click("Start over")
  tab.click(choice)
  tab.click(answer)
}

test "the board is emptied only after a yes, and then says what to do" {
  tab = open_tab("/")
  start_over(tab, "Start an empty board", "Cancel")
  expect tab.count(css(".route")) == 5
  start_over(tab, "Start an empty board", "Replace")
  expect tab.texts(css(".summary dd")) == ["0 of 0", "0 of 0", "0 tons"]
  expect tab.is_visible("There are no routes yet. Add one, and then give it trucks and drivers.")
  tab.click("Crew sheet")
  expect tab.is_visible("There are no trucks yet.")
  start_over(tab, "Load the example", "Replace")
  expect tab.texts(css(".summary dd"))[0] == "5 of 5"
}

test "an empty board keeps the storm, the example brings its own, and each is a step to undo" {
  tab = open_tab("/")
  tab.type("Snowfall", "3")
  start_over(tab, "Start an empty board", "Replace")
  expect tab.texts(css(".sliders b")) == ["3.0 in/h", "10 h, 30.0 in total", "10 min a trip"]
  start_over(tab, "Load the example", "Replace")
  expect tab.value("Snowfall") == "1.5"
  tab.click("Undo")
  expect tab.count(css(".route")) == 0 and tab.texts(css(".sliders b"))[0] == "3.0 in/h"
  tab.click("Undo")
  expect tab.texts(css(".depth")) == ["3.2 in", "2.6 in", "4.2 in", "3.2 in", "4.1 in"]
}

test "the question before replacing a board warns that another tab can end Undo" {
  (first, second) = (open_tab("/"), open_tab("/"))
  first.click("Start over")
  first.click("Start an empty board")
  expect first.has_text(css("dialog"), "change the board in another tab")
  first.click("Replace")
  expect first.is_enabled("Undo")
  second.type("Snowfall", "2")
  expect first.is_disabled("Undo") and first.count(css(".route")) == 0
}

test "a board that's saved to a file opens in another browser" {
  (day, night) = (open_tab("/"), open_tab("/", browser: "night shift"))
  day.click("Mark 103 broken")
  day.click("Save to a file")
  open_file(night, day.downloads()[0].text())
  night.click("Replace")
  expect broken_trucks(night) == ["103"]
}

test "an empty board opens again, after a reload or from a file" {
  (day, night) = (open_tab("/"), open_tab("/", browser: "night shift"))
  start_over(day, "Start an empty board", "Replace")
  day.reload()
  day.click("Save to a file")
  open_file(night, day.downloads()[0].body.utf8_lossy())
  night.click("Replace")
  for tab in [day, night] {
    expect tab.texts(css(".summary dd")) == ["0 of 0", "0 of 0", "0 tons"]
  }
}

fn file_with_breakdowns(numbers: [Str]) -> Text {
  tab = open_tab("/", browser: "day shift")
  mark_broken(tab, numbers)
  tab.click("Save to a file")
  tab.downloads()[0].text()
}

fn damaged_boards() -> List<Text> {
  var damaged: List<Text> = [`{"routes": []}`]
  sound = file_with_breakdowns(["103", "108", "110"])
  for (was, now) in [
    (`"trucks"`, `"truks"`),
    (`"is_broken"`, `"isbroken"`),
    (`"route":`, `"rout":`),
    (`"driver":`, `"drivr":`),
    (`"driver":7,"is_broken":true`, `"driver":7`),
    (`"next_id":30`, `"next_id":9223372036854775807`),
  ] {
    expect sound.contains(was)
    damaged.push(sound.replace(was, now))
  }

  // Nothing on this board names anything else on it, so losing a list breaks no other rule.
  unlinked = json.encode(board_of([route(1)], [empty(1)], free: ["Lou"]))
  for list in [`"routes":`, `"trucks":`, `"drivers":`] {
    damaged.push(unlinked.replace(list, `"other":`))
    damaged.push(unlinked.replace(list, list + `null,"other":`))
  }

  damaged
}

test "a damaged board is refused and changes nothing, in a file or in the browser" {
  set_time_limit(240s)
  damaged = each(damaged_boards())
  tab = open_tab("/")
  open_file(tab, damaged)
  expect tab.count(css("dialog")) == 0 and tab.is_visible("That file isn't a storm board.")
  expect tab.count(css(".route")) == 5 and tab.count(css(".truck")) == 12
  expect saved_text(tab) is none and tab.is_disabled("Undo")
  store_text(tab, damaged)
  tab.reload()
  expect tab.is_visible("The saved board couldn't be read, so this is the example.")
}

test "an empty truck in the yard opens whether its route and driver are left out or null" {
  sound = file_with_breakdowns(["103", "108", "110"])
  end_of_112 = `"hopper_tons":4.0,"is_broken":false`
  expect sound.contains(end_of_112)
  tab = open_tab("/")
  open_file(tab, sound.replace(end_of_112, end_of_112 + each("", `,"route":null,"driver":null`)))
  tab.click("Replace")
  expect tab.texts(css("#yard .crew")) == ["112"]
  expect tab.texts(css(".verdict"))[0] == "Uncovered: 1 plow short"
  expect tab.texts(css(".gap"))[3] == "125 min" and tab.texts(css(".verdict"))[4] == "43 min late"
  tab.type("New driver's name", "Mo Diaz")
  tab.press("enter")
  tab.reload()
  expect tab.is_visible(css("#drivers .name", text: "Mo Diaz"))
}

test "a file is refused if it has a key twice or a next id past the limit, and opens at the limit" {
  set_time_limit(120s)
  sound = file_with_breakdowns(["103"])
  tab = open_tab("/")
  open_file(
    tab,
    each(
      sound.replace(`"is_broken":true`, `"is_broken":true,"is_broken":true`),
      sound.replace(`"next_id":30`, `"next_id":1000000000000001`),
    ),
  )
  expect tab.count(css("dialog")) == 0 and tab.is_visible("That file isn't a storm board.")
  expect saved_text(tab) is none and tab.is_disabled("Undo") and broken_trucks(tab) == []

  open_file(tab, sound.replace(`"next_id":30`, `"next_id":1000000000000000`))
  tab.click("Replace")
  expect tab.texts(css(".gap"))[0] == "Never"
  expect saved_text(tab)?.contains(`"next_id":1000000000000000`) == true
}

test "a file that was edited by hand may repeat a name" {
  tab = open_tab("/")
  open_file(tab, file_with_breakdowns([]).replace(`"name":"102"`, `"name":"101"`))
  tab.click("Replace")
  expect tab.texts(css("#route-1 .number")) == ["101", "101", "103"]
  expect tab.texts(css(".gap")) == ["64 min", "52 min", "83 min", "63 min", "82 min"]
}
