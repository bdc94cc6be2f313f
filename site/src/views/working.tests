import test_tabs { css, open_tab }
import ../page_helpers { click_each }

with test_tabs

test "a route's math is shown step by step" {
  tab = open_tab("/")
  tab.click("Show the math for Summit Pass")
  expect tab.texts(css(".answer")) == ["44 min", "2 trips", "30 min", "104 min", "52 min", "1.3 in"]
  expect tab.texts(css(".how")) == [
    "18 mi out and back, at the slowest plow's 25 mph.",
    "Each plow spreads 10,800 lb, at 600 lb a mile. The smallest hopper holds 10,000 lb, and trips count whole.",
    "8 mi to the shed and back, and 10 min to load.",
    "44 min + 2 × 30 min.",
    "104 min ÷ 2 teams. The target is 60 min.",
    "52 min at 1.5 in/h.",
  ]
  tab.press("escape")
  expect tab.count(css("dialog")) == 0
}

test "a route that isn't salted has no trips in its math, and adds nothing to the salt" {
  tab = open_tab("/")
  tab.click("Edit Summit Pass")
  tab.type("Salt per lane-mile in pounds", "0")
  click_each(tab, ["Save", "Show the math for Summit Pass"])
  expect tab.texts(css(".answer")) == ["44 min", "0 trips", "30 min", "44 min", "22 min", "0.6 in"]
  expect tab.texts(css(".summary dd"))[2] == "219 tons"
}

test "the chart rises between passes, and stops with the storm" {
  tab = open_tab("/")
  tab.type("Storm length", "2")
  tab.click("Show the math for Interstate 41")
  expect tab.attribute(css(".chart polygon"), "points") == "0,0 64,-16 64,0 64,0 120,-14 120,0"
  expect tab.texts(css(".limit")) == ["2.0 in falls in the target time"]
  expect tab.attribute(css(".chart svg"), "viewBox") == "0 -20 120 20"
  expect tab.texts(css(".chart text:not(.limit)")) == ["0 h", "1 h", "2 h"]
}

test "an uncovered route's math says why, and its snow passes the target's line" {
  tab = open_tab("/")
  tab.click("Mark 103 broken")
  tab.click("Show the math for Interstate 41")
  expect tab.texts(css(".answer")) == ["1 short", "15.0 in"]
  expect tab.texts(css(".how")) == [
    "A team needs a plow for each lane, and has 2 of 3.",
    "The whole 10-hour storm at 1.5 in/h.",
  ]
  expect tab.attribute(css(".chart polygon"), "points") == "0,0 600,-150 600,0"
  expect tab.attribute(css(".chart line"), "y1") == "122"
}
