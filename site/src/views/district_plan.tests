import test_tabs { BrowserTab, css, open_tab, wait }
import ../page_helpers {
  change_unheard, mark_broken, open_board, planned_changes, press_and_wait, preview_of, saved_board,
  stale_plan_notice, store_board,
}
import ../rules/example
import ../rules/model { Name, Route, Truck }
import ../rules/samples {
  board_of, empty, farm_lane, id_of, main_street, road, spare, three_breakdowns, truck,
}
import ../rules/sheds { drawn }

with test_tabs

fn has_no_plan(tab: BrowserTab) -> Bool {
  tab.is_visible("No better plan found") and tab.texts(css("dialog footer button")) == ["Cancel"]
}

test "the plan is previewed, applied and undone" {
  set_time_limit(120s)
  tab = open_tab("/")
  mark_broken(tab, ["103", "108", "110"])
  press_and_wait(tab, "Plan the district")
  expect planned_changes(tab) == [
    "104, with Dana Whitt, goes from Summit Pass to Interstate 41.",
    "105, with Eli Strand, goes from Summit Pass to Interstate 41.",
    "101, with Alma Reyes, goes from Interstate 41 to Summit Pass.",
    "112, with Jo Kessler, goes from the yard to Orchard Road. "
      + "New driver: Jo Kessler leaves 110, broken on Orchard Road.",
  ]
  expect tab.texts(css(".outlook")) == [
    "Uncovered: 1 plow short never cleared, 15.0 in deep",
    "On target every 76 min, 1.9 in deep",
    "On target every 52 min, 1.3 in deep",
    "On target every 59 min, 1.5 in deep",
    "On target every 83 min, 2.1 in deep",
    "On target every 83 min, 2.1 in deep",
    "On target every 125 min, 3.2 in deep",
    "On target every 125 min, 3.2 in deep",
    "43 min late every 163 min, 4.1 in deep",
    "On target every 112 min, 2.8 in deep",
  ]
  expect tab.texts(css("dialog .name")) == [
    "Interstate 41",
    "Summit Pass Gets worse",
    "Lakeshore Expressway",
    "Mill Creek Road",
    "Orchard Road",
  ]
  expect tab.count(css("dialog .alert, .standing p")) == 0
  expect saved_board(tab) == three_breakdowns()

  tab.click("Apply")
  expect tab.texts(css(".gap")) == ["76 min", "59 min", "83 min", "125 min", "112 min"]
  expect tab.count(css("dialog, .shortfalls")) == 0
  press_and_wait(tab, "Undo")
  expect saved_board(tab) == three_breakdowns()
  expect tab.is_visible(css(".route .crew", text: "110 Jo Kessler"))
}

test "Cancel and Escape change nothing, even before the plan is ready" {
  (is_ready, uses_key) = each((true, false), (true, true), (false, false))
  tab = open_board(three_breakdowns())
  tab.click("Plan the district")
  if is_ready { wait(1s) }
  expect tab.is_visible("Planning…") != is_ready
  if uses_key { tab.press("escape") } else { tab.click("Cancel") }
  wait(1s)
  expect tab.count(css("dialog")) == 0 and tab.is_disabled("Undo")
  expect saved_board(tab) == three_breakdowns()
}

test "the example has no better plan, and nothing to apply" {
  tab = preview_of(example.district())
  expect has_no_plan(tab) and tab.texts(css(".standing p")) == ["No better plan found"]
}

test "both ends of a change of driver are listed" {
  fleet = [truck(1, on: 1, mph: 15), empty(2)]
  expect planned_changes(preview_of(board_of([main_street(70)], fleet))) == [
    "2, with Driver 1, goes from the yard to Main Street. New driver: Driver 1 leaves 1, on Main Street.",
    "1, empty, stays on Main Street. Driver 1 leaves it for 2.",
  ]
  expect planned_changes(preview_of(board_of([main_street(70)], [empty(1, on: 1)], free: ["Lou"])))
    == ["1, with Lou, stays on Main Street. New driver: Lou had no truck."]
}

test "a plan that uncovers a road warns of it" {
  tab = preview_of(board_of([main_street(45), farm_lane()], [spare(1), spare(2, mph: 16)]))
  expect tab.count(css(".uncovering, .worse")) == 0
  press_and_wait(tab, "Apply")
  press_and_wait(tab, "Plan the district")
  expect has_no_plan(tab)
  press_and_wait(tab, "Cancel")
  tab.click("Mark 1 broken")
  press_and_wait(tab, "Plan the district")
  expect planned_changes(tab) == ["2, with Driver 2, goes from Farm Lane to Main Street."]
  expect tab.texts(css(".uncovering")) == ["Leaves Farm Lane unplowed"]
  expect tab.texts(css("dialog .name")) == ["Main Street", "Farm Lane Left unplowed"]
  expect tab.texts(css(".outlook"))[1] == "68 min late every 113 min, 2.9 in deep"
}

test "a road that was already uncovered gets worse, but isn't warned of" {
  roads = [main_street(70, lanes: 2), road("Bypass", :major, 50, lanes: 2)]
  tab = preview_of(board_of(roads, [truck(1, on: 1), truck(2, on: 2)]))
  expect tab.texts(css("dialog .name")) == ["Main Street", "Bypass Gets worse"]
  expect tab.texts(css(".outlook b")) == [
    "Uncovered: 1 plow short",
    "On target",
    "Uncovered: 1 plow short",
    "Uncovered: 2 plows short",
  ]
  expect tab.count(css(".uncovering")) == 0
}

test "a plan for a board that has changed is refused, and a fresh one is shown" {
  set_time_limit(120s)
  is_heard = each(true, false)
  tab = preview_of(three_breakdowns())
  if is_heard {
    open_tab("/").click("Mark 112 broken")
  } else {
    _ = change_unheard(tab, saved => saved.set_broken(id_of("112", saved), true))
  }

  theirs = saved_board(tab)
  expect planned_changes(tab).size == 4 and not tab.has_text(css("dialog"), stale_plan_notice)
  press_and_wait(tab, "Apply")
  expect saved_board(tab) == theirs and tab.has_text(css("dialog"), stale_plan_notice)
  expect not tab.has_text(css("body"), "Another tab")  // The dialog's own notice is enough.
  expect planned_changes(tab).size == 6
    and planned_changes(tab).all(change => not change.contains("112"))

  tab.click("Apply")
  expect tab.texts(css(".gap")) == ["78 min", "59 min", "83 min", "137 min", "116 min"]
  press_and_wait(tab, "Undo")
  expect saved_board(tab) == theirs and tab.is_disabled("Undo")
}

test "a preview outlasts the board that it was made for" {
  tab = preview_of(three_breakdowns())
  shown = planned_changes(tab)
  store_board(tab, board_of([], []))
  expect planned_changes(tab) == shown and tab.count(css(".outlook")) == 10
  press_and_wait(tab, "Apply")
  expect has_no_plan(tab) and saved_board(tab) == board_of([], [])
}

test "a tab whose saves fail plans for the board on its screen, and can apply that" {
  tab = open_tab("/")
  tab.click("Mark 103 broken")
  tab.set_storage_full(true)
  mark_broken(tab, ["108", "110"])
  press_and_wait(tab, "Plan the district")
  tab.click("Apply")
  expect tab.texts(css(".gap")) == ["76 min", "59 min", "83 min", "125 min", "112 min"]
}

test "a larger board that isn't all on target says that a better plan may exist" {
  trucks = each(0, 1)
  tab = preview_of(board_of(List.filled(6, farm_lane()), List.filled(trucks, spare(1))))
  expect tab.has_text(css(".standing"), "so a better plan may exist.")
  expect has_no_plan(tab) == (trucks == 0)
}

test "a large plan with long names fits a phone, and the cards then show what it did" {
  set_time_limit(240s)
  var board = drawn(3, 20, 50)
  for route in copy board.routes {
    board.update_route(Route { ..route, name: Name(route.name.pad_end(40, 'W')) })
  }

  for truck in copy board.trucks {
    board.update_truck(Truck { ..truck, name: Name(truck.name.pad_end(40, 'W')) })
  }

  tab = open_board(board)
  tab.resize(360, 800)
  press_and_wait(tab, "Plan the district")
  expect not tab.overflows_horizontally(css("dialog"))
    and not tab.overflows_horizontally(css("html"))
  expect not tab.overflows_horizontally(css(".outlooks"))
  button = tab.bounding_box("Apply")
  expect button.y + button.height <= 800.0

  promised = tab.texts(css("td:last-child .outlook"))
  tab.click("Apply")
  (verdicts, gaps, depths) =
    (tab.texts(css(".verdict")), tab.texts(css(".gap")), tab.texts(css(".depth")))
  expect promised == List.filled_by(20, at => {
    gap = if gaps[at] == "Never" { "never cleared" } else { "every {gaps[at]}" }
    "{verdicts[at]} {gap}, {depths[at]} deep"
  })
}
