// Dragging a truck by mouse, finger and keys.
import random
import test_tabs { BoundingBox, BrowserTab, css, open_tab, wait }
import ../page_helpers { click_each, open_phone, saved_board, store_board }
import ../rules/board { after_move }
import ../rules/samples { id_of }

with test_tabs

fn card(number: Str) -> Text { css(".number", text: number) }

test "a truck can be dragged to the yard, and to a route" {
  tab = open_tab("/")
  tab.drag(css(".crew", text: "105 Eli Strand"), css("#yard .crew"))
  expect tab.texts(css("#yard .number")).sorted() == ["105", "112"]
  expect tab.texts(css(".gap"))[1] == "74 min"
  tab.drag(css(".crew", text: "105 Eli Strand"), css(".number", text: "102"))
  expect tab.texts(css("#route-1 .number")) == ["101", "105", "102", "103"]
  expect tab.texts(css("#route-1 .duty"))[1] == "Standing by"
}

test "a drag that's given up changes nothing" {
  tab = open_tab("/")
  tab.point_at(css(".number", text: "101"), 2.0, 2.0)
  tab.pointer_down()
  tab.point_at(css("#yard ul"), 20.0, 20.0)
  tab.point_at(css("#yard ul"), 25.0, 25.0)
  wait(100ms)                             // The card follows the pointer at the next frame.
  expect tab.count(css("#yard li")) == 2  // A gap has opened for it.
  tab.press("escape")
  tab.pointer_up()
  expect tab.texts(css("#route-1 .number")) == ["101", "102", "103"]
  expect tab.texts(css(".gap"))[0] == "64 min"
}

// The trucks on Interstate 41 and on Summit Pass.
fn first_two_routes(tab: BrowserTab) -> (List<Text>, List<Text>) {
  (tab.texts(css("#route-1 .number")), tab.texts(css("[aria-label='Summit Pass'] .number")))
}

fn is_untouched(tab: BrowserTab) -> Bool {
  first_two_routes(tab) == (["101", "102", "103"], ["104", "105"]) and tab.is_disabled("Undo")
}

// Puts a finger on 104, keeps it still for a while, and slides it up to 103.
fn slide_104_to_the_interstate(tab: BrowserTab, rest: Duration) {
  tab.scroll_by(css("html"), 0.0, 400.0)
  tab.finger_down(card("104"), 4.0, 4.0)
  wait(rest)
  tab.finger_move(card("104"), 4.0, -40.0)
  tab.finger_move(css("#route-1 ul"), 150.0, 150.0)
  wait(100ms)  // The card follows the finger at the next frame.
}

test "a finger that rests on a truck can drag it to another route" {
  tab = open_phone()
  slide_104_to_the_interstate(tab, 1s)
  tab.finger_up()
  (interstate, pass) = first_two_routes(tab)
  expect interstate.sorted() == ["101", "102", "103", "104"] and pass == ["105"]
  expect tab.texts(css(".gap"))[..2] == ["64 min", "104 min"]
}

test "a finger that swipes across a truck moves nothing" {
  tab = open_phone()
  slide_104_to_the_interstate(tab, 0ms)
  tab.finger_up()
  expect is_untouched(tab)
}

test "a touch that's interrupted in the middle of a drag moves nothing" {
  tab = open_phone()
  slide_104_to_the_interstate(tab, 1s)
  expect tab.count(css("#route-1 li")) == 4  // A gap has opened for it.
  tab.cancel_touch()
  wait(1s)
  expect is_untouched(tab)
}

type Hand = mouse | finger

// Scrolls the page until the target is in the middle of the window, if it can go that far.
fn bring_into_view(tab: BrowserTab, target: Str) {
  tab.scroll_by(css("html"), 0.0, tab.bounding_box(target).y - 400.0)
}

fn Hand.lift(self, tab: BrowserTab, number: Str) {
  if self == :mouse {
    tab.point_at(card(number), 4.0, 4.0)
    tab.pointer_down()
  } else {
    tab.finger_down(card(number), 4.0, 4.0)
    wait(1s)
  }
}

fn Hand.move(self, tab: BrowserTab, target: Str, x: F64 = 8.0, y: F64 = 8.0) {
  if self == :mouse { tab.point_at(target, x, y) } else { tab.finger_move(target, x, y) }
}

fn Hand.let_go(self, tab: BrowserTab) {
  if self == :mouse { tab.pointer_up() } else { tab.finger_up() }
}

fn Hand.drag(self, tab: BrowserTab, number: Str, target: Str) {
  @lift(tab, number)
  @move(tab, target)
  @let_go(tab)
}

fn trucks_on(tab: BrowserTab, route: Str) -> List<Text> {
  tab.texts(css("[aria-label='{route}'] .number"))
}

test "a truck that's let go on a route's name goes to that route, as one step to undo" {
  tab = open_tab("/")
  bring_into_view(tab, card("110"))
  Hand.mouse.drag(tab, "110", css("h2", text: "Mill Creek Road"))
  expect trucks_on(tab, "Mill Creek Road").sorted() == ["108", "109", "110"]
  expect trucks_on(tab, "Lakeshore Expressway") == ["106", "107"]
  expect tab.texts(css(".gap"))[3..] == ["42 min", "163 min"]
  expect tab.texts(css(".verdict"))[4] == "43 min late"
  tab.click("Undo")
  expect trucks_on(tab, "Orchard Road") == ["110", "111"] and tab.is_disabled("Undo")
}

test "a card takes its truck after the routes have been reordered, and the page keeps its size" {
  tab = open_tab("/")
  tab.click("Edit Interstate 41")
  tab.type("Priority", "major")
  tab.click("Save")
  expect tab.texts(css(".route h2"))[..2] == ["Summit Pass", "Interstate 41"]

  Hand.mouse.lift(tab, "101")
  Hand.mouse.move(tab, css("h2", text: "Summit Pass"))
  wait(100ms)
  expect tab.count(css(".aimed")) == 1 and not tab.overflows_horizontally(css("html"))
  Hand.mouse.let_go(tab)
  expect trucks_on(tab, "Summit Pass").sorted() == ["101", "104", "105"]
  expect trucks_on(tab, "Interstate 41") == ["102", "103"]
}

test "a truck that's let go on any part of an uncovered route's card covers it" {
  set_time_limit(120s)
  hand = each(Hand.all)
  part = css(each("#route-1 h2", "#route-1 .buried", "#route-1 .not-asked"))
  tab = if hand == :mouse { open_tab("/") } else { open_phone() }
  tab.click("Mark 103 broken")
  bring_into_view(tab, card("109"))
  hand.lift(tab, "109")
  hand.move(tab, card("109"), 20.0, 4.0)
  bring_into_view(tab, part)
  hand.move(tab, part)
  hand.let_go(tab)
  expect tab.texts(css(".verdict"))[0] == "On target"
  expect tab.texts(css(".gap")) == ["78 min", "52 min", "83 min", "121 min", "82 min"]
}

test "a truck that's let go off every card stays where it was, and the Yard's heading takes it" {
  tab = open_tab("/")
  tab.resize(1280, 1700)
  for elsewhere in ["h1", "#drivers li:last-child .name"] {
    Hand.mouse.drag(tab, "109", css(elsewhere))
    expect trucks_on(tab, "Mill Creek Road") == ["108", "109"] and tab.is_disabled("Undo")
  }

  Hand.mouse.drag(tab, "109", css("#yard h2"))
  expect tab.texts(css("#yard .number")).sorted() == ["109", "112"]
  expect tab.texts(css(".gap"))[3] == "121 min"
}

test "a drag still reorders a row, and the keys still move a truck after one that went astray" {
  tab = open_tab("/")
  Hand.mouse.drag(tab, "103", card("101"))
  expect trucks_on(tab, "Interstate 41") == ["103", "101", "102"]
  Hand.mouse.drag(tab, "103", css("h1"))
  tab.focus("Move truck 103")
  for key in ["space", "down", "space"] { tab.press(key) }
  expect first_two_routes(tab) == (["101", "102"], ["103", "104", "105"])
}

test "a truck that's held at the top of a long list of drivers brings the yard back into reach" {
  tab = open_tab("/")
  var board = saved_board(tab)
  for number in 0..50 { board.add_driver("Driver {number}") }
  store_board(tab, board)
  top = tab.bounding_box(css("#yard")).y
  tab.scroll_by(css("aside"), 0.0, 400.0)
  expect tab.bounding_box(css("#yard")).y == top - 400.0

  Hand.mouse.lift(tab, "101")
  Hand.mouse.move(tab, css("aside"), 100.0, 20.0)
  wait(2s)
  tab.pointer_up()
  expect tab.texts(css("#yard .number")).sorted() == ["101", "112"]
}

fn is_in(box: BoundingBox, x: F64, y: F64) -> Bool {
  box.x <= x <= box.x + box.width and box.y <= y <= box.y + box.height
}

// Wherever the truck is let go, this goes only by the boxes that are on the screen at that moment.
test "anywhere on the page, a truck and its gap go to the panel that it's over, or stay put" {
  set_time_limit(240s)
  (hand, width, height) = each((Hand.mouse, 1280, 2600), (Hand.finger, 390, 5500))
  tab = if hand == :mouse { open_tab("/") } else { open_phone() }
  tab.resize(width, height)
  tab.set_frame_rate(10)

  // This gives the board a card with suggestions, and a route that has no trucks.
  tab.click("Pause the plows")
  tab.click("Mark 103 broken")
  for number in ["104", "105"] {
    click_each(tab, ["Options for {number}", "Send to", "The yard"])
  }

  before = saved_board(tab)
  places = before.routes.map(route => some(route.id)) + [none]
  page = tab.bounding_box(css("main"))
  expect page.y + page.height <= F64(height)  // So nothing scrolls.
  var rng = random.new(1)
  var reached = Set<Int?>()
  regions = tab.bounding_boxes(css(".masthead, .route, #yard, #drivers"))
  for region in regions + regions + regions {
    number = before.trucks[rng.below(before.trucks.size)].name
    id = id_of(number, before)
    home = tab.bounding_box(css("li:has(> #truck-{Int(id)})"))

    // This is in the region, or just outside it.
    x = region.x - 10.0 + rng.float() * (region.width + 20.0)
    y = region.y - 10.0 + rng.float() * (region.height + 20.0)
    hand.lift(tab, number)
    hand.move(tab, card(number), 20.0, 4.0)
    hand.move(tab, css("html"), x, y)
    wait(300ms)

    panels = tab.bounding_boxes(css(".route, #yard"))
    under = panels.find_where(panel => is_in(panel, x, y))
    gap = tab.bounding_box(css(".sortable-gap"))
    reached.add(under)
    hand.let_go(tab)
    after = saved_board(tab)
    if under is some(at) {
      expect is_in(panels[at], gap.x, gap.y)
      expect after.trucks.sorted_by(truck => Int(truck.id))
        == after_move(before.trucks, id, places[at])
    } else {
      expect gap == home and after == before
    }

    if after != before { tab.click("Undo") }
    expect saved_board(tab) == before
  }

  expect reached.size == places.size + 1
}
