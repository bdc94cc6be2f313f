import json
import test_tabs { BrowserTab, css, open_tab }
import ../rules/model { Mph, Route, Truck }
import ../rules/samples { board_of, route, truck }

with test_tabs

test "a breakdown shows who can best spare a truck, and sending it does what was promised" {
  tab = open_tab("/")
  expect tab.count(css(".advice")) == 0
  tab.click("Mark 103 broken")
  expect tab.texts(css(".offer"))
    == ["109 from Mill Creek Road", "110 from Orchard Road", "106 from Lakeshore Expressway"]
  expect tab.texts(css(".effect"))[..6] == [
    "Interstate 41 → On target, every 78 min, 2.0 in deep",
    "Mill Creek Road → On target, every 121 min, 3.1 in deep",
    "Interstate 41 → On target, every 73 min, 1.9 in deep",
    "Orchard Road → 43 min late, every 163 min, 4.1 in deep",
    "Interstate 41 → On target, every 64 min, 1.6 in deep",
    "Lakeshore Expressway → Uncovered: 1 plow short, 15.0 in deep",
  ]
  expect tab.texts(css(".offer:has(+ .badge)")) == ["109 from Mill Creek Road"]
  tab.click("Send 109 to Interstate 41")
  expect tab.is_visible("Sent 109 to Interstate 41.")
  expect tab.texts(css(".gap")) == ["78 min", "52 min", "83 min", "121 min", "82 min"]
  expect tab.count(css(".advice")) == 0
}

test "higher routes aren't asked for a truck that they need, and the page says so" {
  tab = open_tab("/")
  tab.click("Mark 107 broken")
  expect tab.texts(css(".offer")) == ["109 from Mill Creek Road", "110 from Orchard Road"]
  expect tab.texts(css(".protected"))[0].ends_with("targets: Interstate 41, Summit Pass.")
}

test "the driver of a broken truck can take the empty one from the yard" {
  tab = open_tab("/")
  tab.click("Mark 107 broken")
  expect tab.texts(css(".relief")) == ["112 has no driver, and Gus Tran is free"]
  expect tab.texts(css(".effect")).last()
    == "Lakeshore Expressway → 12 min late, every 112 min, 2.8 in deep"
  tab.click("Crew 112 for Lakeshore Expressway")
  expect tab.is_visible(css(".route .crew", text: "112 Gus Tran"))
  expect tab.texts(css(".gap"))[2] == "112 min"
}

test "when nobody can spare a truck, nothing is suggested" {
  tab = open_tab("/")
  for number in ["112", "109", "111"] { tab.click("Mark {number} broken") }
  expect tab.texts(css(".verdict"))[4] == "20 min late"
  expect tab.count(css(".advice li")) == 0 and tab.is_visible(css(".nothing"))
}

test "a double click sends one truck, though the route needs two" {
  tab = open_tab("/")
  for number in ["102", "103"] { tab.click("Mark {number} broken") }
  tab.double_click("Send 109 to Interstate 41")
  expect tab.texts(css("#route-1 .number")) == ["101", "102", "103", "109"]
  expect tab.texts(css(".verdict"))[0] == "Uncovered: 1 plow short"
}

test "a wide road that needs a whole second team is given one, a truck at a time" {
  tab = open_tab("/")
  tab.click("Edit Lakeshore Expressway")
  tab.type("Target between passes in minutes", "60")
  tab.click("Save")
  expect tab.texts(css(".offer")) == ["109 from Mill Creek Road"]
  expect tab.is_visible("Helps once more trucks join it")
  tab.click("Send 109 to Lakeshore Expressway")
  expect not tab.is_visible("Helps once more trucks join it")
  tab.click("Send 111 to Lakeshore Expressway")
  expect tab.texts(css(".gap"))[2] == "52 min"
}

test "an idle truck that restores the target comes before taking one from another route" {
  tab = open_tab("/")
  tab.click("Remove Alma Reyes")
  expect tab.texts(css(".advice button"))[..2] == ["Crew 101", "Send 109"]
  expect tab.texts(css(".advice .primary")) == ["Crew 101"]
}

fn spare(id: Int, mph: Mph) -> Truck { truck(id, on: none, mph: mph, tons: 8.0) }

fn empty(id: Int, mph: Mph) -> Truck { Truck { ..spare(id, mph), driver: none } }

// Opens a shed that has one truck on each of two roads, and these others, and breaks Highway 9's.
fn breakdown_with(others: [Truck]) -> BrowserTab {
  routes = [
    Route { ..route(1, priority: :critical, target: 85), name: "Highway 9" },
    Route { ..route(2, priority: :local, target: 120), name: "Farm Road" },
  ]
  var fleet: List<Truck> = [
    truck(1, on: 1, mph: 30, tons: 8.0),
    truck(2, on: 2, mph: 20, tons: 8.0),
  ]
  fleet.extend(others)
  tab = open_tab("/")
  tab.store(:local, "storm-board", json.encode(board_of(routes, fleet)))
  tab.click("Mark 1 broken")
  tab
}

fn buttons(tab: BrowserTab) -> List<Text> { tab.texts(css("#route-1 .advice button")) }

// Returns the highlighted buttons, and any "Best to spare".
fn highlights(tab: BrowserTab) -> List<Text> { tab.texts(css("#route-1 .advice .primary")) }

test "crewing an empty truck comes before leaving a road unplowed, though it misses the target" {
  tab = breakdown_with([empty(3, 25)])
  expect buttons(tab) == ["Crew 3", "Send 2"]
  expect highlights(tab) == ["Crew 3"] and not tab.is_visible("Best to spare")
  expect tab.texts(css(".effect")) == [
    "Highway 9 → 12 min late, every 97 min, 2.5 in deep",
    "Highway 9 → 33 min late, every 118 min, 3.0 in deep",
    "Farm Road → Uncovered: 1 plow short, 15.0 in deep",
  ]
  tab.click(css(".advice button.primary"))
  expect tab.texts(css(".gap")) == ["97 min", "118 min"]
}
