import test_tabs { BrowserTab, css }
import ../phone { open_phone }

with test_tabs

// Puts a finger this far along a slider, and returns that in pixels.
fn touch(tab: BrowserTab, slider: Str, share: F64) -> F64 {
  x = tab.bounding_box(slider).width * share
  tab.finger_down(slider, x, 12.0)
  x
}

fn has_scrolled(tab: BrowserTab) -> Bool { tab.bounding_box(css("html")).y < 0.0 }

fn knobs(tab: BrowserTab) -> List<Text> {
  ["Snowfall", "Storm length", "Loading salt"].map(slider => tab.value(slider))
}

fn shows_the_example(tab: BrowserTab) -> Bool {
  knobs(tab) == ["1.5", "10", "10"]
    and tab.texts(css(".sliders b")) == ["1.5 in/h", "10 h, 15.0 in total", "10 min a trip"]
    and tab.texts(css(".summary dd"))[0] == "5 of 5"
    and tab.is_disabled("Undo")
}

// Each knob is about a quarter of the way along.
test "a swipe up from a slider's track or knob scrolls the page, and leaves the storm alone" {
  set_time_limit(120s)
  slider = each("Loading salt", "Snowfall", "Storm length")
  tab = open_phone()
  x = touch(tab, slider, each(0.75, 0.27))
  tab.finger_move(slider, x, -200.0)
  tab.finger_up()
  expect has_scrolled(tab) and shows_the_example(tab)
  tab.reload()
  expect shows_the_example(tab)
}
