import test_tabs { BrowserTab, css, open_blank_tab, wait }

with test_tabs

fn open_phone() -> BrowserTab {
  tab = open_blank_tab()
  tab.add_touch_screen()
  tab.resize(390, 844)
  tab.visit("/")
  tab
}

fn card(number: Str) -> Text { css(".number", text: number) }

// The trucks on Interstate 41 and on Summit Pass.
fn first_two_routes(tab: BrowserTab) -> (List<Text>, List<Text>) {
  (tab.texts(css("#route-1 .number")), tab.texts(css("[aria-label='Summit Pass'] .number")))
}

fn is_untouched(tab: BrowserTab) -> Bool {
  first_two_routes(tab) == (["101", "102", "103"], ["104", "105"]) and tab.is_disabled("Undo")
}

// Puts a finger on 104, keeps it still for a while, and slides it up to 103.
fn slide_104_to_the_interstate(tab: BrowserTab, rest: Duration) {
  tab.scroll_by(css("html"), 0.0, 400.0)
  tab.finger_down(card("104"), 4.0, 4.0)
  wait(rest)
  tab.finger_move(card("104"), 4.0, -40.0)
  tab.finger_move(css("#route-1 ul"), 150.0, 150.0)
  wait(100ms)  // The card follows the finger at the next frame.
}

test "on a phone, a breakdown is marked and made good by taps" {
  tab = open_phone()
  tab.tap("Mark 103 broken")
  expect tab.texts(css(".verdict"))[0] == "Uncovered: 1 plow short"
  tab.tap("Send 109 to Interstate 41")
  expect tab.texts(css(".gap")) == ["78 min", "52 min", "83 min", "121 min", "82 min"]
  tab.tap("Undo")
  tab.tap("Crew 112 for Interstate 41")
  expect tab.texts(css(".gap")) == ["91 min", "52 min", "83 min", "63 min", "82 min"]
  expect not tab.overflows_horizontally(css("html"))
}

test "a finger that rests on a truck can drag it to another route" {
  tab = open_phone()
  slide_104_to_the_interstate(tab, 1s)
  tab.finger_up()
  (interstate, pass) = first_two_routes(tab)
  expect interstate.sorted() == ["101", "102", "103", "104"] and pass == ["105"]
  expect tab.texts(css(".gap"))[..2] == ["64 min", "104 min"]
}

test "a finger that swipes across a truck moves nothing" {
  tab = open_phone()
  slide_104_to_the_interstate(tab, 0ms)
  tab.finger_up()
  expect is_untouched(tab)
}

test "a touch that's interrupted in the middle of a drag moves nothing" {
  tab = open_phone()
  slide_104_to_the_interstate(tab, 1s)
  expect tab.count(css("#route-1 li")) == 4  // A gap has opened for it.
  tab.cancel_touch()
  wait(1s)
  expect is_untouched(tab)
}

test "a truck's menu sends it to the yard and takes its driver out, by taps" {
  tab = open_phone()
  for target in ["Options for 105", "Send to", "The yard", "Options for 105", "Driver"] {
    tab.tap(target)
  }

  tab.tap("Nobody")
  expect tab.texts(css("#yard .crew")) == ["105", "112"]
  expect tab.texts(css(".gap"))[1] == "74 min"
}

test "a finger's slide of the snowfall is one step to undo" {
  tab = open_phone()
  tab.finger_down("Snowfall", 35.0, 8.0)
  for x in [55.0, 75.0, 200.0] { tab.finger_move("Snowfall", x, 8.0) }
  tab.finger_up()
  expect tab.value("Snowfall") == "5"
  tab.tap("Undo")
  expect tab.value("Snowfall") == "1.5" and tab.is_disabled("Undo")
}
