import test_tabs { BrowserTab, css, open_tab }

with test_tabs

test "a new route is listed by its priority, and is worked out from what was entered" {
  tab = open_tab("/")
  tab.click("Add route")
  tab.type("Name", " Hospital Drive ")
  tab.type("Priority", "critical")
  tab.type("Target between passes in minutes", "70")
  tab.type("Length one way in miles", "5.5")
  tab.type("Salt per lane-mile in pounds", "1000")
  tab.type("Distance to the shed in miles", "2")
  tab.click("Save")
  expect tab.texts(css(".route h2"))[2] == "Hospital Drive"
  expect tab.texts(css(".facts"))[2] == "Critical · 5.5 mi · 1 lane each way · target 70 min"
  expect tab.is_visible("Nobody is plowing this road.")

  // That's 28 minutes of plowing, and two trips of 20.
  tab.click("Send 109 to Hospital Drive")
  expect tab.texts(css(".gap"))[2] == "68 min"
}

test "editing a route changes only what was typed, and keeps its trucks" {
  tab = open_tab("/")
  tab.click("Edit Summit Pass")
  tab.type("Width each way in lanes", "2")
  tab.click("Save")
  expect tab.texts(css(".facts"))[1] == "Critical · 9 mi · 2 lanes each way · target 60 min"
  expect tab.texts(css(".verdict"))[1] == "44 min late"
}

test "mistakes are explained, and a canceled form leaves nothing behind" {
  tab = open_tab("/")
  tab.click("Add route")
  tab.type("Width each way in lanes", "0")
  tab.click("Save")
  expect tab.texts(css(".field-error"))
    == ["Enter a name of up to 40 characters.", "Enter 1 to 6 lanes."]
  tab.type("Width each way in lanes", "2")
  tab.type("Name", "summit pass")
  tab.click("Save")
  expect tab.texts(css(".field-error")) == ["summit pass is already on the board."]
  tab.click("Cancel")
  expect tab.count(css(".route")) == 5 and tab.is_disabled("Undo")
  tab.click("Add route")
  expect tab.value("Name") == ""
}

fn save_figures(tab: BrowserTab, figures: [Str; 5]) {
  fields: List<Text> = [
    "Target between passes in minutes",
    "Length one way in miles",
    "Width each way in lanes",
    "Salt per lane-mile in pounds",
    "Distance to the shed in miles",
  ]
  for at, field in fields { tab.type(field, figures[at]) }
  tab.click("Save")
}

test "a figure that's just past its limit is refused, and one that's at it is worked out" {
  tab = open_tab("/")
  tab.click("Edit Summit Pass")
  save_figures(tab, ["1441", "200.1", "7", "1501", "100.1"])
  expect tab.texts(css(".field-error")) == [
    "Enter 1 to 1,440 minutes.",
    "Enter 0.1 to 200 miles.",
    "Enter 1 to 6 lanes.",
    "Enter 0 to 1,500 pounds.",
    "Enter 0 to 100 miles.",
  ]
  expect tab.is_disabled("Undo")
  save_figures(tab, ["1440", "200", "1", "1500", "100"])
  expect tab.texts(css(".refills"))[1] == "60 a circuit"
  expect tab.texts(css(".gap"))[1] == "15180 min" and tab.texts(css(".depth"))[1] == "15.0 in"
  expect tab.texts(css(".verdict"))[1] == "13740 min late"
}

test "a removed route's trucks go to the yard, and Undo puts it all back" {
  tab = open_tab("/")
  tab.click("Edit Summit Pass")
  tab.click("Remove")
  expect tab.count(css("dialog")) == 0 and tab.count(css(".route")) == 4
  expect tab.texts(css("#yard .number")) == ["104", "105", "112"]
  tab.click("Undo")
  expect tab.texts(css(".gap"))[1] == "52 min"
}

test "saving a route keeps what another tab changed while the form was open" {
  (first, second) = (open_tab("/"), open_tab("/"))
  first.click("Edit Summit Pass")
  first.type("Length one way in miles", "8")
  second.click("Edit Summit Pass")
  second.type("Target between passes in minutes", "75")
  second.click("Save")
  first.click("Save")
  expect second.texts(css(".facts"))[1] == "Critical · 8 mi · 1 lane each way · target 75 min"
}
