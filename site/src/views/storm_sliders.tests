import random
import test_tabs { BrowserTab, css, open_tab }
import ../page_helpers { broken_trucks, change_unheard, click_each, open_phone, saved_board }
import ../rules/model { Storm }

with test_tabs

test "the sliders change the depths and the circuits" {
  tab = open_tab("/")
  tab.type("Snowfall", "3")
  expect tab.texts(css(".depth")) == ["3.2 in", "2.6 in", "4.2 in", "3.2 in", "4.1 in"]
  tab.type("Loading salt", "20")
  expect tab.texts(css(".gap")) == ["74 min", "62 min", "93 min", "68 min", "87 min"]
  expect tab.texts(css(".verdict"))[1] == "2 min late"
  tab.type("Storm length", "1")
  expect tab.texts(css(".depth")).all(depth => depth == "3.0 in")
  expect tab.texts(css(".sliders b")) == ["3.0 in/h", "1 h, 3.0 in total", "20 min a trip"]
}

test "one drag of a slider is one step to undo" {
  tab = open_tab("/")
  tab.point_at("Snowfall", 60.0, 8.0)
  tab.pointer_down()
  for x in [80.0, 100.0, 400.0] { tab.point_at("Snowfall", x, 8.0) }
  tab.pointer_up()
  expect tab.texts(css(".sliders b"))[0] == "5.0 in/h"
  tab.click("Undo")
  expect tab.value("Snowfall") == "1.5" and tab.is_disabled("Undo")
}

test "each press of an arrow key on a slider is a step to undo" {
  tab = open_tab("/")
  for _ in 0..3 { tab.press_in("Loading salt", "right") }
  expect tab.texts(css(".gap")) == ["67 min", "55 min", "86 min", "64 min", "83 min"]
  tab.click("Undo")
  expect tab.texts(css(".sliders b"))[2] == "12 min a trip"
  expect tab.texts(css(".gap")) == ["66 min", "54 min", "85 min", "64 min", "83 min"]
}

// Puts a finger this far along a slider, and returns that in pixels.
fn touch(tab: BrowserTab, slider: Str, share: F64) -> F64 {
  x = tab.bounding_box(slider).width * share
  tab.finger_down(slider, x, 12.0)
  x
}

fn has_scrolled(tab: BrowserTab) -> Bool { tab.bounding_box(css("html")).y < 0.0 }

fn knobs(tab: BrowserTab) -> List<Text> {
  ["Snowfall", "Storm length", "Loading salt"].map(slider => tab.value(slider))
}

fn shows_the_example(tab: BrowserTab) -> Bool {
  knobs(tab) == ["1.5", "10", "10"]
    and tab.texts(css(".sliders b")) == ["1.5 in/h", "10 h, 15.0 in total", "10 min a trip"]
    and tab.texts(css(".summary dd"))[0] == "5 of 5"
    and tab.is_disabled("Undo")
}

// Each knob is about a quarter of the way along.
test "a swipe up from a slider's track or knob scrolls the page, and leaves the storm alone" {
  set_time_limit(120s)
  slider = each("Loading salt", "Snowfall", "Storm length")
  tab = open_phone()
  x = touch(tab, slider, each(0.75, 0.27))
  tab.finger_move(slider, x, -200.0)
  tab.finger_up()
  expect has_scrolled(tab) and shows_the_example(tab)
  tab.reload()
  expect shows_the_example(tab)
}

// Leaves one step to undo and one to redo.
fn phone_with_history() -> BrowserTab {
  tab = open_phone()
  click_each(tab, ["Pause the plows", "Mark 112 broken", "Mark 111 broken", "Undo"])
  tab
}

fn expect_the_same_history(tab: BrowserTab) {
  tab.click("Redo")
  expect broken_trucks(tab) == ["111", "112"] and tab.is_disabled("Redo")
  for _ in 0..2 { tab.click("Undo") }
  expect broken_trucks(tab) == [] and shows_the_example(tab)
}

test "no swipe that scrolls changes anything, whatever control it begins on" {
  set_time_limit(240s)
  tab = phone_with_history()
  (before, settings) = (saved_board(tab), knobs(tab))
  sliders: List<Text> = ["Snowfall", "Storm length", "Loading salt"]
  others: List<Text> = [
    "Undo", "Redo", "Plan the district", css("#route-1 .road"), "Mark 101 broken",
  ]
  var rng = random.new(1)
  for control in sliders + sliders + sliders + sliders + others {
    tab.scroll_by(css("html"), 0.0, tab.bounding_box(control).y - 400.0)
    top = tab.bounding_box(css("html")).y
    x = touch(tab, control, 0.05 + 0.9 * rng.float())

    // A finger wobbles as it lands, and seldom goes straight.
    tab.finger_move(control, x + 8.0 * rng.float() - 4.0, 12.0)
    tab.finger_move(control, x + 40.0 * rng.float() - 20.0, -45.0)
    expect saved_board(tab) == before
    tab.finger_up()
    expect tab.bounding_box(css("html")).y < top
    expect saved_board(tab) == before and knobs(tab) == settings
  }

  expect_the_same_history(tab)
}

// Near 45 degrees, Chromium may both scroll the page and move the knob.
test "a slanting swipe scrolls the page or sets the slider, and never does both" {
  set_time_limit(120s)
  tab = open_phone()
  tab.click("Pause the plows")
  track = tab.bounding_box("Storm length")
  (x, y) = (track.x + 60.0, track.y + 12.0)
  for across in [-48.0, -40.0, -32.0, 32.0, 39.0, 40.0, 41.0, 48.0] {
    tab.finger_down(css("html"), x, y)
    tab.finger_move(css("html"), x + across, y - 40.0)
    tab.finger_up()
    if not has_scrolled(tab) { tab.click("Undo") }
    expect shows_the_example(tab)
    tab.scroll_by(css("html"), 0.0, -1000.0)
  }
}

test "a touch that's interrupted changes nothing, even once it has slid a slider" {
  tab = phone_with_history()
  before = saved_board(tab)
  x = touch(tab, "Loading salt", 0.5)
  tab.finger_move("Loading salt", x + each(0.0, 40.0), 12.0)
  tab.cancel_touch()
  expect saved_board(tab) == before and knobs(tab) == ["1.5", "10", "10"]
  expect_the_same_history(tab)
}

test "a tap sets a slider, as one step to undo" {
  tab = open_phone()
  tab.tap(each("Snowfall", "Storm length", "Loading salt"))
  set = knobs(tab)
  expect set != ["1.5", "10", "10"]
  tab.tap("Undo")
  expect shows_the_example(tab)
  tab.tap("Redo")
  tab.reload()
  expect knobs(tab) == set
}

test "a finger's slide of the snowfall is one step to undo" {
  tab = open_phone()
  tab.finger_down("Snowfall", 35.0, 8.0)
  for x in [55.0, 75.0, 200.0] { tab.finger_move("Snowfall", x, 8.0) }
  tab.finger_up()
  expect tab.value("Snowfall") == "5"
  tab.tap("Undo")
  expect tab.value("Snowfall") == "1.5" and tab.is_disabled("Undo")
}

test "the figures follow a finger's slide, which saves its own setting alone" {
  tab = open_phone()
  _ = change_unheard(tab, saved => saved.storm.hours = 20)
  x = touch(tab, "Snowfall", 0.3)
  tab.finger_move("Snowfall", x + 150.0, 12.0)
  expect tab.texts(css(".depth"))[0] == "5.4 in"
  tab.finger_up()
  expect saved_board(tab).storm == Storm { inches_an_hour: 5.0, hours: 20, load_minutes: 10 }
}

test "the keys and the mouse still set a slider after a swipe from it" {
  tab = open_phone()
  x = touch(tab, "Loading salt", 0.75)
  tab.finger_move("Loading salt", x, -100.0)
  tab.finger_up()
  tab.press_in("Loading salt", "right")
  expect saved_board(tab).storm.load_minutes == 11
  tab.point_at("Loading salt", 1.0, 12.0)
  tab.pointer_down()
  expect saved_board(tab).storm.load_minutes == 0
}
