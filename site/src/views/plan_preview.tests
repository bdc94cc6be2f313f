// Leaving changes out of a plan.
import test_tabs { BrowserTab, css, open_tab, wait }
import ../page_helpers {
  change_unheard, open_phone, planned_changes, press_and_wait, preview_of, saved_board,
  stale_plan_notice,
}
import ../rules/example
import ../rules/samples {
  board_of, empty, farm_lane, id_of, main_street, moved, seated, spare, three_breakdowns, truck,
  with_broken,
}

with test_tabs

// The lines are counted from 1, as they are on the screen.
fn box(line: Int) -> Text { css(".changes li:nth-child({line}) input") }

fn ticks(tab: BrowserTab) -> List<Bool> {
  List.filled_by(planned_changes(tab).size, at => tab.is_checked(box(at + 1)))
}

fn heading(tab: BrowserTab) -> Text { tab.texts(css("dialog h3"))[0] }

fn figures(tab: BrowserTab) -> List<Text> { tab.texts(css(".outlook")) }

test "with one change left out, the other three are applied, and undone as one" {
  set_time_limit(120s)
  tab = preview_of(three_breakdowns())
  lines = planned_changes(tab)
  expect ticks(tab) == [true, true, true, true] and lines[3].starts_with("112")
  tab.click(box(4))
  expect heading(tab) == "3 of 4 changes" and ticks(tab) == [true, true, true, false]
  expect planned_changes(tab) == lines and tab.texts(css(".left-out")) == lines[3..]
  expect figures(tab)[8..] == List.filled(2, "43 min late every 163 min, 4.1 in deep")

  tab.click("Apply")
  expect tab.texts(css(".gap")) == ["76 min", "59 min", "83 min", "125 min", "163 min"]
  after = saved_board(tab)
  expect after.truck(id_of("112", after)) is some(truck)
    and truck.route is none
    and truck.driver is none
  expect tab.is_visible(css(".route .crew", text: "110 Jo Kessler"))
  press_and_wait(tab, "Undo")
  expect saved_board(tab) == three_breakdowns() and tab.is_disabled("Undo")
}

test "a change can be ticked again, and Cancel forgets the ticks" {
  tab = preview_of(three_breakdowns())
  tab.click(box(4))
  tab.click(box(4))
  expect heading(tab) == "4 changes" and tab.count(css(".left-out")) == 0
  expect figures(tab)[9] == "On target every 112 min, 2.8 in deep"
  tab.click(box(4))
  press_and_wait(tab, "Cancel")
  expect saved_board(tab) == three_breakdowns()
  press_and_wait(tab, "Plan the district")
  expect ticks(tab) == [true, true, true, true]
}

test "the drivers who were named for trucks that are left out stay free" {
  set_time_limit(120s)
  var board = example.district()
  for truck in copy board.trucks {
    board.assign(truck.id, none)
    board.seat(truck.id, none)
  }

  tab = preview_of(board)
  lines = planned_changes(tab)
  for at, line in lines {
    if line.contains("to Orchard Road") { tab.click(box(at + 1)) }
  }

  expect planned_changes(tab) == lines and tab.count(css(".left-out")) > 0
  tab.click("Apply")
  expect tab.texts(css(".verdict"))
    == List<Text>.filled(4, "On target") + ["Uncovered: 1 plow short"]
  after = saved_board(tab)
  for line in lines {
    truck = after.truck(id_of(line[..3], after)) else panic("a truck has gone")
    driver = after.drivers.first_where(it => line.contains(it.name)) else panic("nobody is named")
    if line.contains("to Orchard Road") {
      expect truck.route is none and truck.driver is none and after.truck_of(driver.id) is none
    } else {
      expect truck.driver == driver.id
    }
  }
}

test "a road that stays uncovered isn't warned of, and is offered its truck again" {
  before = board_of([main_street(45), farm_lane()], [spare(1), spare(2, mph: 16)])
  tab = preview_of(before)
  tab.click(box(2))
  expect figures(tab)[2..] == List.filled(2, "Uncovered: 1 plow short never cleared, 15.0 in deep")
  expect tab.count(css("dialog .alert, .worse")) == 0
  press_and_wait(tab, "Apply")
  expect tab.texts(css(".verdict"))[0] == "15 min late" and tab.texts(css(".gap"))[0] == "60 min"
  expect saved_board(tab) == moved(before, "1", 1)
  press_and_wait(tab, "Plan the district")
  expect planned_changes(tab) == ["2, with Driver 2, goes from the yard to Farm Lane."]
    and ticks(tab) == [true]
}

test "the warning and the mark go with their change, and none ticked can't be applied" {
  board = board_of([main_street(45), farm_lane()], [truck(1, on: 1), truck(2, on: 2, mph: 16)])
  tab = preview_of(with_broken(board, ["1"]))
  planned = figures(tab)
  tab.click(box(1))
  expect tab.count(css("dialog .alert, .worse")) == 0
  expect figures(tab) == [planned[0], planned[0], planned[2], planned[2]]
  expect heading(tab) == "0 of 1 change" and tab.is_disabled("Apply")
  tab.click(box(1))
  expect tab.texts(css("dialog .alert, .worse")) == ["Left unplowed", "Leaves Farm Lane unplowed"]
  expect figures(tab) == planned and heading(tab) == "1 change" and tab.is_enabled("Apply")
}

test "the fresh plan for a board that has changed has every change ticked" {
  set_time_limit(120s)

  // The second repair leaves 112's change in the fresh plan.
  (is_heard, repaired) = (each(true, false), each("108", "103"))
  tab = preview_of(three_breakdowns())
  tab.click(box(4))
  if is_heard {
    open_tab("/").click("Mark {repaired} repaired")
  } else {
    _ = change_unheard(tab, saved => saved.set_broken(id_of(repaired, saved), false))
  }

  theirs = saved_board(tab)
  expect heading(tab) == "3 of 4 changes"
  press_and_wait(tab, "Apply")
  expect saved_board(tab) == theirs and tab.has_text(css("dialog"), stale_plan_notice)
  expect not ticks(tab).is_empty() and not ticks(tab).has(false)
  expect repaired == "108" or planned_changes(tab).any(line => line.starts_with("112"))
}

test "the two lines of a driver who changes trucks share a tick" {
  (first, second) = (each(1, 2), each(1, 2))
  before = board_of([main_street(70)], [truck(1, on: 1, mph: 15), empty(2)])
  tab = preview_of(before)
  expect tab.has_text(css("dialog"), "both lines share a tick")
  tab.click(box(first))
  expect ticks(tab) == [false, false] and heading(tab) == "0 of 2 changes"
  tab.click(box(second))
  expect ticks(tab) == [true, true]
  tab.click("Apply")
  expect saved_board(tab) == moved(seated(before, "2", "Driver 1"), "2", 1)
}

test "half of a swap is previewed, and the preview says why it can't be applied" {
  (line, why, uncovered) = each(
    (
      1,
      "Main Street would give a truck or driver to Farm Lane, and miss its own target",
      "Main Street",
    ),
    (2, "Farm Lane would be uncovered without covering a road that matters more", "Farm Lane"),
  )
  tab = preview_of(
    board_of([main_street(70), farm_lane()], [truck(1, on: 1, mph: 15), truck(2, on: 2)])
  )
  tab.click(box(line))
  expect heading(tab) == "1 of 2 changes" and tab.is_disabled("Apply")
  expect tab.texts(css("dialog .alert"))
    == ["These changes can't be applied. {why}.", "Leaves {uncovered} unplowed"]
  tab.click(box(line))
  expect tab.count(css("dialog .alert")) == 0 and tab.is_enabled("Apply")
}

test "changes that help no road by themselves can't be applied" {
  tab = preview_of(board_of([main_street(70, lanes: 2)], [spare(1), spare(2)]))
  tab.click(box(1))
  expect tab.is_disabled("Apply") and tab.has_text(css(".objection"), "don't improve on the board")
}

test "on a phone, a tap on a line's words ticks it, and the line stays under the finger" {
  set_time_limit(120s)
  board = board_of([main_street(45), farm_lane()], [truck(1, on: 1), truck(2, on: 2, mph: 16)])
  tab = preview_of(with_broken(board, ["1"]), device: open_phone(width: 360, height: 700))
  line = tab.bounding_box(css(".changes label"))
  expect line.height >= 44.0 and line.width >= 240.0
  for is_ticked in [false, true] {
    tab.tap(css(".changes strong"))
    wait(1s)
    expect ticks(tab) == [is_ticked] and tab.bounding_box(css(".changes label")) == line
  }
}

test "a long plan is worked by keyboard, with the focus and the reason for a refusal in sight" {
  set_time_limit(240s)
  fleet = List.filled_by(12, at => spare(at + 1))
  board = board_of(List.filled(2, main_street(70, lanes: 6)), fleet)
  tab = preview_of(board, device: open_phone(width: 360, height: 700))
  expect tab.name_of(box(1)) == planned_changes(tab)[0]
  for line in 1..=12 {
    tab.press("tab")
    expect tab.is_focused(box(line))
    focus = tab.bounding_box(box(line))
    expect focus.y + focus.height <= tab.bounding_box(css("dialog footer")).y
    if line == 1 or line == 12 { tab.press("space") }
  }

  expect heading(tab) == "10 of 12 changes" and tab.is_focused(box(12))
  reason = tab.bounding_box(css(".objection"))
  expect reason.y >= 0.0 and reason.y + reason.height <= tab.bounding_box("Apply").y <= 700.0
  tab.press("space")
  tab.press_in("Apply", "enter")
  expect tab.texts(css(".verdict")) == ["Uncovered: 1 plow short", "On target"]
}
