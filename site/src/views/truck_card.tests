import test_tabs { css, open_tab }
import ../page_helpers { open_phone }

with test_tabs

test "a breakdown uncovers a wide road until the truck is repaired, even after a reload" {
  tab = open_tab("/")
  tab.click("Mark 103 broken")
  tab.reload()
  expect tab.texts(css(".verdict"))[0] == "Uncovered: 1 plow short"
  expect tab.texts(css(".gap"))[0] == "Never" and tab.texts(css(".depth"))[0] == "15.0 in"
  expect tab.texts(css(".duty"))[..3] == ["Waiting for a team", "Waiting for a team", "Broken"]
  expect tab.texts(css(".summary dd"))
    == ["4 of 5", "8 of 12", "180 tons", "15.0 in, on Interstate 41"]
  tab.click("Mark 103 repaired")
  expect tab.texts(css(".verdict"))[0] == "On target"
  expect tab.texts(css(".duty"))[..5] == [
    "Team 1, lane 1",
    "Team 1, lane 2",
    "Team 1, lane 3 · slowest",
    "Team 1, lane 1",
    "Team 2, lane 1",
  ]
}

test "a double click on the wrench leaves the truck broken" {
  tab = open_tab("/")
  tab.double_click("Mark 103 broken")
  expect tab.texts(css(".duty"))[2] == "Broken"
}

test "a truck that's sent to a full team stands by, and its old route runs late" {
  tab = open_tab("/")
  tab.click("Options for 111")
  tab.click("Send to")
  tab.click(css("[role=menuitemradio]", text: "Interstate 41"))
  expect tab.texts(css("#route-1 .duty"))[3] == "Standing by"
  expect tab.texts(css(".gap")) == ["64 min", "52 min", "83 min", "63 min", "140 min"]
  expect tab.texts(css(".verdict"))[4] == "20 min late"
}

test "a driver who's put in another truck leaves their own" {
  tab = open_tab("/")
  tab.click("Options for 112")
  tab.click("Driver")
  tab.click("Alma Reyes (leaves 101)")
  expect tab.texts(css("#yard .crew")) == ["112 Alma Reyes"]
  expect tab.texts(css("#yard .duty")) == ["Spare"]
  expect tab.texts(css(".duty"))[0] == "No driver"
  expect tab.texts(css(".verdict"))[0] == "Uncovered: 1 plow short"
}

test "a truck's menu sends it to the yard and takes its driver out, by taps" {
  tab = open_phone()
  for target in ["Options for 105", "Send to", "The yard", "Options for 105", "Driver"] {
    tab.tap(target)
  }

  tab.tap("Nobody")
  expect tab.texts(css("#yard .crew")) == ["105", "112"]
  expect tab.texts(css(".gap"))[1] == "74 min"
}
