import test_tabs { css, open_tab }
import ../page_helpers { click_each }

with test_tabs

test "a new truck waits in the yard, and can't share a number" {
  tab = open_tab("/")
  tab.click("Add truck")
  tab.type("Number or name", "101")
  tab.type("Salt hopper in tons", "7.5")
  tab.click("Save")
  expect tab.texts(css(".field-error")) == ["101 is already on the board."]
  tab.type("Number or name", "Big Blue")
  tab.click("Save")
  expect tab.texts(css("#yard .number")) == ["112", "Big Blue"]
  expect tab.is_visible("30 mph · 7.5-ton hopper")
}

test "one slower truck with a smaller hopper holds up its whole team" {
  tab = open_tab("/")
  tab.click("Options for 101")
  tab.click("Edit truck")
  tab.type("Plowing speed in mph", "20")
  tab.type("Salt hopper in tons", "3.5")
  tab.click("Save")

  // That's 72 minutes of plowing, and two trips of 19 to fetch 7,200 pounds.
  expect tab.texts(css(".gap"))[0] == "110 min" and tab.texts(css(".refills"))[0] == "2 a circuit"
}

test "a speed or a hopper that's just past its limit is refused" {
  tab = open_tab("/")
  click_each(tab, ["Options for 101", "Edit truck"])
  tab.type("Plowing speed in mph", "61")
  tab.type("Salt hopper in tons", "0.4")
  tab.click("Save")
  expect tab.texts(css(".field-error")) == ["Enter 1 to 60 mph.", "Enter 0.5 to 30 tons."]
  expect tab.is_disabled("Undo")
}

test "removing a truck frees its driver, and Undo doesn't reopen the form" {
  tab = open_tab("/")
  tab.click("Options for 101")
  tab.click("Edit truck")
  tab.click("Remove")
  expect tab.texts(css("#drivers li:has(.badge) .name")) == ["Alma Reyes", "Lou Pruitt"]
  tab.click("Undo")
  expect tab.count(css("dialog")) == 0 and tab.count(css(".truck")) == 12
}

test "a form that closed when another tab removed its truck doesn't open by itself later" {
  (first, second) = (open_tab("/"), open_tab("/"))
  for tab in [first, second] {
    tab.click("Options for 101")
    tab.click("Edit truck")
  }

  second.click("Remove")
  expect first.count(css("dialog")) == 0
  second.click("Undo")
  expect first.count(css(".truck")) == 12 and first.count(css("dialog")) == 0
}
