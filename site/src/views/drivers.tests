import test_tabs { css, open_tab }

with test_tabs

test "a new driver is listed as free, and can't be added twice" {
  tab = open_tab("/")
  for _ in 0..2 {
    expect tab.value("New driver's name") == ""
    tab.type("New driver's name", "Mo Diaz")
    tab.click("Add driver")
  }

  expect tab.texts(css("#drivers .name"))[..3] == ["Lou Pruitt", "Mo Diaz", "Alma Reyes"]
  expect tab.texts(css("#drivers .seat"))[..3] == ["Free", "Free", "101"]
  expect tab.is_visible("Mo Diaz is already on the board.")
}

test "a double click removes one driver, whose truck then stops" {
  tab = open_tab("/")
  tab.double_click("Remove Alma Reyes")
  expect tab.count(css("#drivers li")) == 11
  expect tab.texts(css(".verdict"))[0] == "Uncovered: 1 plow short"
  expect tab.texts(css(".crewing")) == ["101 has no driver, and Lou Pruitt is free"]
}
