import test_tabs { BrowserTab, css, open_blank_tab, open_tab, wait }

with test_tabs

fn number_in(tab: BrowserTab, selector: Str, attribute: Str) -> F64 {
  text = tab.attribute(css(selector), attribute) else panic("there's no {attribute}")
  text.replace("%", "").to_float() else panic("{text} isn't a number")
}

// Returns how far out the interstate's first plow is, in percent.
fn lead_plow(tab: BrowserTab) -> F64 {
  number_in(tab, "#route-1 .carriageway:not(.homeward) g:first-of-type .plow", "x").round()
}

test "the plows go at their circuit's pace, stop to refill, and can be paused" {
  set_time_limit(120s)
  tab = open_tab("/")
  tab.set_frame_rate(20)
  expect tab.count(css("#route-1 .carriageway:not(.homeward) .plow")) == 3

  // The way out takes 24 minutes, and the clock starts at 14.
  expect lead_plow(tab) == 58.0
  wait(2050ms)
  expect lead_plow(tab) == 75.0
  tab.click("Pause the plows")
  wait(5s)
  expect lead_plow(tab) == 75.0 and tab.count(css("#route-1 .busy")) == 0
  tab.click("Run the plows")
  wait(16s)
  expect tab.count(css("#route-1 .busy")) == 1
}

test "heavier snow whitens the road ahead of a plow, and not just behind it" {
  tab = open_tab("/")
  (behind, ahead) = ("#route-1 .homeward stop:nth-child(2)", "#route-1 .homeward stop:nth-child(3)")
  expect number_in(tab, ahead, "stop-opacity").to_fixed(2) == "0.86"
  tab.type("Snowfall", "3")
  expect number_in(tab, ahead, "stop-opacity").to_fixed(2) == "0.98"
  expect number_in(tab, behind, "stop-opacity").to_fixed(2) == "0.00"
}

test "an uncovered road has no plows on it" {
  tab = open_tab("/")
  tab.click("Mark 103 broken")
  expect tab.count(css("#route-1 .plow")) == 0
  expect tab.is_visible("This road needs 3 plows side by side, and has 2.")
}

test "the plows stand still for someone who asks for less motion" {
  tab = open_blank_tab()
  tab.set_reduced_motion(true)
  tab.visit("/")
  wait(2s)
  expect lead_plow(tab) == 58.0
}

test "the plows come home on the other carriageway" {
  tab = open_tab("/")

  // Summit Pass's second team is 14 minutes into the 22 that the way back takes.
  second_team = "[aria-label='Summit Pass'] .homeward .plow:last-of-type"
  expect number_in(tab, second_team, "x").round() == 64.0
}
