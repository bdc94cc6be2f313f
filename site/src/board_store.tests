import test_tabs { css, open_tab }
import ./page_helpers { broken_trucks, mark_broken, store_text }

with test_tabs

test "changes are undone and redone one at a time, by button or by key" {
  tab = open_tab("/")
  expect tab.is_disabled("Undo")
  tab.type("Snowfall", "3")
  tab.click("Mark 103 broken")
  tab.click("Undo")
  expect tab.texts(css(".depth"))[0] == "3.2 in"
  tab.press("ctrl+z")
  expect tab.texts(css(".depth"))[0] == "1.6 in" and tab.value("Snowfall") == "1.5"
  expect tab.is_disabled("Undo")
  tab.press("ctrl+shift+z")
  tab.click("Redo")
  expect tab.texts(css(".depth"))[0] == "30.0 in" and tab.is_disabled("Redo")
}

test "Undo goes back just 200 changes" {
  set_time_limit(240s)
  tab = open_tab("/")
  tab.click("Pause the plows")
  for press in 0..201 {
    tab.click("Mark 112 {if press % 2 == 0 { "broken" } else { "repaired" }}")
  }

  for _ in 0..200 {
    expect tab.is_enabled("Undo")
    tab.click("Undo")
  }

  expect tab.is_disabled("Undo") and broken_trucks(tab) == ["112"]
}

test "two tabs share a board, and neither can undo the other's work" {
  (first, second) = (open_tab("/"), open_tab("/"))
  first.click("Mark 103 broken")
  second.click("Mark 104 broken")
  expect first.count(css("[data-duty=broken]")) == 2 and first.is_disabled("Undo")
  second.click("Undo")
  expect broken_trucks(first) == ["103"]
}

test "a saved board that can't be read is reported" {
  tab = open_tab("/")
  store_text(tab, "nonsense")
  tab.reload()
  expect tab.is_visible("The saved board couldn't be read, so this is the example.")
}

test "a tab whose saves fail isn't taken to be behind" {
  tab = open_tab("/")
  tab.click("Mark 101 broken")
  tab.set_storage_full(true)
  mark_broken(tab, ["104", "108"])
  expect broken_trucks(tab) == ["101", "104", "108"]
}
