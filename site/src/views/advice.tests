import test_tabs { BrowserTab, css, open_tab }
import ../page_helpers {
  advice_buttons, advice_highlights, breakdown_with, click_each, mark_broken, open_board,
  open_main_street, open_phone, saved_board,
}
import ../rules/model { Mph, Route, TargetMinutes, Truck }
import ../rules/samples { board_of, empty, id_of, road, route, spare, truck }

with test_tabs

test "a breakdown shows who can best spare a truck, and sending it does what was promised" {
  tab = open_tab("/")
  expect tab.count(css(".advice")) == 0
  tab.click("Mark 103 broken")
  expect tab.texts(css(".offer"))
    == ["109 from Mill Creek Road", "110 from Orchard Road", "106 from Lakeshore Expressway"]
  expect tab.texts(css(".effect")) == [
    "Interstate 41 → On target, every 78 min, 2.0 in deep",
    "Mill Creek Road → On target, every 121 min, 3.1 in deep",
    "Interstate 41 → On target, every 73 min, 1.9 in deep",
    "Orchard Road → 43 min late, every 163 min, 4.1 in deep",
    "Interstate 41 → 11 min late, every 91 min, 2.3 in deep",
    "Interstate 41 → On target, every 64 min, 1.6 in deep",
    "Lakeshore Expressway → Uncovered: 1 plow short, 15.0 in deep",
  ]
  expect tab.texts(css(".offer:has(+ .badge.primary)")) == ["109 from Mill Creek Road"]
  expect tab.texts(css(".advice .badge"))
    == ["Best to spare", "Leaves Lakeshore Expressway unplowed"]
  tab.click("Send 109 to Interstate 41")
  expect tab.is_visible("Sent 109 to Interstate 41.")
  expect tab.texts(css(".gap")) == ["78 min", "52 min", "83 min", "121 min", "82 min"]
  expect tab.count(css(".advice")) == 0
}

test "higher routes aren't asked for a truck that they need, and the page says so" {
  tab = open_tab("/")
  tab.click("Mark 107 broken")
  expect tab.texts(css(".offer")) == ["109 from Mill Creek Road", "110 from Orchard Road"]
  expect tab.texts(css(".not-asked"))[0].ends_with("targets: Interstate 41, Summit Pass.")
}

test "the driver of a broken truck can take the empty one from the yard" {
  tab = open_tab("/")
  tab.click("Mark 107 broken")
  expect tab.texts(css(".crewing")) == ["112 has no driver, and Gus Tran is free"]
  expect tab.texts(css(".effect")).last()
    == "Lakeshore Expressway → 12 min late, every 112 min, 2.8 in deep"
  tab.click("Crew 112 for Lakeshore Expressway")
  expect tab.is_visible(css(".route .crew", text: "112 Gus Tran"))
  expect tab.texts(css(".gap"))[2] == "112 min"
}

test "when nobody can spare a truck, nothing is suggested" {
  tab = open_tab("/")
  mark_broken(tab, ["112", "109", "111"])
  expect tab.texts(css(".verdict"))[4] == "20 min late"
  expect tab.count(css(".advice li")) == 0 and tab.is_visible(css(".nothing"))
  expect tab.has_text(css(".nothing"), "Try “Plan the district”, add trucks, or move them by hand.")
}

test "a double click sends one truck, though the route needs two" {
  tab = open_tab("/")
  mark_broken(tab, ["102", "103"])
  tab.double_click("Send 109 to Interstate 41")
  expect tab.texts(css("#route-1 .number")) == ["101", "102", "103", "109"]
  expect tab.texts(css(".verdict"))[0] == "Uncovered: 1 plow short"
}

test "a wide road that needs a whole second team is given one, a truck at a time" {
  tab = with_a_target_of_60("Lakeshore Expressway")
  expect tab.texts(css(".offer")) == ["109 from Mill Creek Road"]
  expect tab.is_visible("Helps once more trucks join it")
  tab.click("Send 109 to Lakeshore Expressway")
  expect not tab.is_visible("Helps once more trucks join it")
  tab.click("Send 111 to Lakeshore Expressway")
  expect tab.texts(css(".gap"))[2] == "52 min"
}

fn with_a_target_of_60(route_name: Str) -> BrowserTab {
  tab = open_tab("/")
  tab.click("Edit {route_name}")
  tab.type("Target between passes in minutes", "60")
  tab.click("Save")
  tab
}

test "a truck that helps only once more join it is never highlighted, or called best to spare" {
  tab = with_a_target_of_60(each("Interstate 41", "Lakeshore Expressway"))
  expect tab.texts(css(".advice button")) == ["Send 109"]
  expect tab.texts(css(".advice .badge")) == ["Helps once more trucks join it"]
  expect tab.count(css(".advice .primary")) == 0
}

test "once a team has been begun, the row that completes it is highlighted" {
  tab = with_a_target_of_60("Lakeshore Expressway")
  tab.click("Send 109 to Lakeshore Expressway")
  expect tab.texts(css(".advice button")) == ["Crew 112", "Send 111", "Send 108"]
  expect tab.texts(css(".advice .primary")) == ["Crew 112"]
}

test "an empty truck that restores the target comes before taking one from another route" {
  tab = open_tab("/")
  tab.click("Remove Alma Reyes")
  expect tab.texts(css(".advice button"))[..2] == ["Crew 101", "Send 109"]
  expect tab.texts(css(".advice .primary")) == ["Crew 101"]
}

test "an empty truck on a lesser route comes before making another road late" {
  tab = open_tab("/")
  tab.click("Remove Ike Moreau")
  tab.click("Mark 103 broken")
  expect advice_highlights(tab) == ["Crew 109"]
  expect tab.texts(css(".crewing"))
    == ["109 on Mill Creek Road has no driver, and Cal Novak is free"]
  tab.click("Crew 109 for Interstate 41")
  expect tab.texts(css(".gap")) == ["78 min", "52 min", "83 min", "121 min", "82 min"]
}

test "the page doesn't say that no truck would help while a lesser route has an empty one" {
  tab = breakdown_with([empty(3, on: 2)])
  tab.click("Mark 2 broken")
  expect not tab.is_visible(css("#route-1 .nothing")) and advice_buttons(tab) == ["Crew 3"]
}

test "a road that's two plows short isn't given the slowest empty truck" {
  fleet = [truck(1), truck(2), empty(3, mph: 15), empty(4), empty(5)]
  tab = open_board(board_of([route(1, lanes: 2)], fleet))
  mark_broken(tab, ["1", "2"])
  for _ in 0..2 { tab.press_in(css(".advice button.primary"), "enter") }

  expect tab.texts(css(".verdict")) == ["On target"]
}

test "crewing an empty truck comes before leaving a road unplowed, though it misses the target" {
  tab = breakdown_with([empty(3, mph: 25)])
  expect advice_buttons(tab) == ["Crew 3", "Send 2"]
  expect advice_highlights(tab) == ["Crew 3"] and not tab.is_visible("Best to spare")
  expect tab.texts(css(".effect")) == [
    "Highway 9 → 12 min late, every 97 min, 2.5 in deep",
    "Highway 9 → 33 min late, every 118 min, 3.0 in deep",
    "Farm Road → Uncovered: 1 plow short, 15.0 in deep",
  ]
  tab.click(css(".advice button.primary"))
  expect tab.texts(css(".gap")) == ["97 min", "118 min"]
}

test "an empty truck comes before a slower one in the yard that has a driver" {
  tab = breakdown_with([empty(3, mph: 25), spare(4, mph: 22)])
  expect advice_buttons(tab) == ["Crew 3", "Send 4", "Send 2"]
  expect advice_highlights(tab) == ["Crew 3"]
  expect tab.texts(css(".effect"))[..2] == [
    "Highway 9 → 12 min late, every 97 min, 2.5 in deep",
    "Highway 9 → 24 min late, every 109 min, 2.8 in deep",
  ]
}

test "a truck in the yard that has a driver wins a tie with an empty one" {
  tab = breakdown_with([empty(3, mph: 25), spare(4, mph: 25)])
  expect advice_buttons(tab) == ["Send 4", "Crew 3", "Send 2"]
  expect advice_highlights(tab) == ["Best to spare", "Send 4"]
  expect tab.texts(css(".effect"))[..2] == [
    "Highway 9 → 12 min late, every 97 min, 2.5 in deep",
    "Highway 9 → 12 min late, every 97 min, 2.5 in deep",
  ]
}

test "an empty truck that restores the target comes before even a faster one in the yard" {
  tab = breakdown_with([empty(3), spare(4, mph: 35)])
  expect advice_buttons(tab) == ["Crew 3", "Send 4", "Send 2"]
  expect advice_highlights(tab) == ["Crew 3"]
  expect tab.texts(css(".effect"))[..2] == [
    "Highway 9 → On target, every 82 min, 2.1 in deep",
    "Highway 9 → On target, every 73 min, 1.9 in deep",
  ]
}

test "an empty truck that's parked on the needy route ranks as one from the yard" {
  tab = breakdown_with([empty(3, on: 1, mph: 25), spare(4, mph: 22)])
  expect advice_buttons(tab) == ["Crew 3", "Send 4", "Send 2"]
}

test "an empty truck that misses the target is highlighted when it's the only row" {
  tab = breakdown_with([empty(3, mph: 25)])
  tab.click("Mark 2 broken")
  expect advice_buttons(tab) == ["Crew 3"]
  expect advice_highlights(tab) == ["Crew 3"]
}

test "an empty truck comes before three offers that each uncover a road, and all four are listed" {
  tab = open_tab("/")
  mark_broken(tab, ["103", "108", "110"])
  expect advice_buttons(tab) == ["Crew 112", "Send 109", "Send 106", "Send 111"]
  expect advice_highlights(tab) == ["Crew 112"]
  expect tab.texts(css(".effect"))[0] == "Interstate 41 → 11 min late, every 91 min, 2.3 in deep"
  expect tab.count(css("#route-1 .effect[data-status=uncovered]")) == 3
}

test "an empty truck that misses the target follows offers that restore it and uncover nothing" {
  tab = open_tab("/")
  tab.click("Mark 103 broken")
  expect advice_buttons(tab) == ["Send 109", "Send 110", "Crew 112", "Send 106"]
  expect advice_highlights(tab) == ["Best to spare", "Send 109"]
}

test "each row's button makes its own move and no other, as one step to undo" {
  set_time_limit(120s)
  (button, number) = each(
    ("Send 109 to", "109"),
    ("Send 110 to", "110"),
    ("Crew 112 for", "112"),
    ("Send 106 to", "106"),
  )
  tab = open_tab("/")
  tab.click("Mark 103 broken")
  before = saved_board(tab)
  var expected = copy before
  expected.assign(id_of(number, before), before.routes[0].id)
  if number == "112" { expected.seat(id_of("112", before), before.trucks[2].driver) }

  tab.click("{button} Interstate 41")
  expect saved_board(tab) == expected
  tab.click("Undo")
  expect saved_board(tab) == before
}

test "a row that uncovers a road for one that's only late warns, isn't highlighted, and works" {
  (target, now, then) = each((45, "15 min late", "12 min late"), (58, "2 min late", "On target"))
  tab = open_main_street(target: TargetMinutes(target))
  expect tab.texts(css(".verdict"))[0] == now and tab.texts(css(".offer")) == ["2 from Farm Lane"]
  expect tab.texts(css(".effect")) == [
    "Main Street → {then}, every 57 min, 1.5 in deep",
    "Farm Lane → Uncovered: 1 plow short, 15.0 in deep",
  ]
  expect advice_highlights(tab) == []
  expect tab.texts(css(".advice .badge")) == ["Leaves Farm Lane unplowed"]
  tab.click("Send 2 to Main Street")
  expect tab.texts(css(".gap")) == ["57 min", "Never"]
}

test "a row that uncovers a road for one that's uncovered is highlighted, and warns" {
  tab = open_main_street()
  tab.click("Mark 1 broken")
  expect tab.texts(css(".effect"))[0] == "Main Street → 68 min late, every 113 min, 2.9 in deep"
  expect advice_highlights(tab) == ["Best to spare", "Send 2"]
  expect tab.texts(css(".advice .badge")) == ["Best to spare", "Leaves Farm Lane unplowed"]
}

test "a truck from a road that's already uncovered is highlighted, with no warning" {
  routes = [route(1, target: 45), route(2, lanes: 2, priority: :local)]
  tab = open_board(board_of(routes, [truck(1, on: 1), truck(2, on: 2)]))
  expect advice_highlights(tab) == ["Best to spare", "Send 2"]
  expect tab.texts(css("#route-1 .advice .badge")) == ["Best to spare"]
}

// Bypass is two plows short, and these trucks are in the yard.
fn open_bypass(yard: [Truck]) -> BrowserTab {
  open_board(board_of([road("Bypass", :major, 70, lanes: 2)], yard, free: ["Lou"]))
}

test "a road that's two plows short is sent the fastest trucks, in the board's order" {
  tab = open_bypass([spare(1, mph: 15), spare(2), spare(3)])
  for button in ["Send 2", "Send 3"] {
    expect advice_highlights(tab) == ["Best to spare", button]
    tab.press_in(css(".advice button.primary"), "enter")
  }

  expect tab.texts(css(".verdict")) == ["On target"] and tab.texts(css(".gap")) == ["60 min"]
  expect tab.texts(css("#yard .number")) == ["1"]
}

test "on a road that stays uncovered, an empty truck goes before a slower one that has a driver" {
  tab = open_bypass([spare(1, mph: 15), empty(2)])
  expect advice_buttons(tab) == ["Crew 2", "Send 1"] and advice_highlights(tab) == ["Crew 2"]
}

test "on a road that stays uncovered, a truck that has a driver goes before an empty one as fast" {
  tab = open_bypass([spare(1), empty(2)])
  expect advice_buttons(tab) == ["Send 1", "Crew 2"]
    and advice_highlights(tab) == ["Best to spare", "Send 1"]
}

fn first_row_for_orchard_road(tab: BrowserTab) -> List<Text> {
  tab.texts(css("[aria-label='Orchard Road'] .advice li:first-child :is(.crewing, .effect)"))
}

test "a driver who has no truck is named before one whose truck is being repaired elsewhere" {
  tab = open_tab("/")
  click_each(tab, ["Mark 108 broken", "Options for 111", "Send to", "The yard"])
  effect = "Orchard Road → On target, every 112 min, 2.8 in deep"
  expect first_row_for_orchard_road(tab) == ["112 has no driver, and Lou Pruitt is free", effect]
  tab.click("Remove Lou Pruitt")
  expect first_row_for_orchard_road(tab) == ["112 has no driver, and Hana Brandt is free", effect]
}

test "a driver whose truck broke down on the route is named before any other" {
  tab = open_tab("/")
  mark_broken(tab, ["108", "111"])
  expect first_row_for_orchard_road(tab)[0] == "112 has no driver, and Kit Amari is free"
}

test "on a phone, a breakdown is marked and made good by taps" {
  tab = open_phone()
  tab.tap("Mark 103 broken")
  expect tab.texts(css(".verdict"))[0] == "Uncovered: 1 plow short"
  tab.tap("Send 109 to Interstate 41")
  expect tab.texts(css(".gap")) == ["78 min", "52 min", "83 min", "121 min", "82 min"]
  tab.tap("Undo")
  tab.tap("Crew 112 for Interstate 41")
  expect tab.texts(css(".gap")) == ["91 min", "52 min", "83 min", "63 min", "82 min"]
  expect not tab.overflows_horizontally(css("html"))
}
