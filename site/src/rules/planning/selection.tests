import random
import ../samples {
  board_of, empty, farm_lane, id_of, main_street, moved, seated, spare, three_breakdowns, truck,
}
import ../sheds { drawn }
import ./planner { plan_district }
import ./preview { Change }

fn planned_without(names: [Text], board: Board) -> Selection {
  var selection = Selection(plan_district(board).proposal else panic("no plan was found"))
  for name in names { selection.set_ticked(id_of(name, board), false) }
  selection
}

fn applied(selection: Selection) -> Board {
  var board = copy selection.proposal.before
  selection.apply(edit board)
  board
}

test "a driver stays in a broken truck if the truck that they'd take is left out" {
  before = three_breakdowns()
  [interstate, pass, _, _, orchard] =
    before.routes.map(route => Int(route.id)) else panic("not five")
  expect applied(planned_without(["112"], before))
    == moved(moved(moved(before, "104", interstate), "105", interstate), "101", pass)
  expect applied(planned_without(["101", "104", "105"], before))
    == moved(seated(before, "112", "Jo Kessler"), "112", orchard)
}

test "both ends of a driver's move between sound trucks are left out or put back together" {
  (unticked, ticked) = (each("1", "2"), each("1", "2"))
  before = board_of([main_street(70)], [truck(1, on: 1, mph: 15), empty(2)])
  var selection = planned_without([unticked], before)
  expect selection.after == before
  selection.set_ticked(id_of(ticked, before), true)
  expect applied(selection) == moved(seated(before, "2", "Driver 1"), "2", 1)
}

test "a driver may leave a sound truck though a change that's left out leaves another free" {
  fleet = [truck(1, on: 1, mph: 15), empty(2), empty(3, on: 2, mph: 12)]
  before = board_of([main_street(70), farm_lane()], fleet, free: ["Lou"])
  without_lou = moved(seated(before, "2", "Driver 1"), "2", 1)
  whole = Proposal.checked(before, seated(without_lou, "3", "Lou")) else panic("it was refused")
  var selection = Selection(whole)
  selection.set_ticked(id_of("3", before), false)
  expect applied(selection) == without_lou
}

test "half of a swap isn't applied if it breaks a limit" {
  before = board_of([main_street(70), farm_lane()], [truck(1, on: 1, mph: 15), truck(2, on: 2)])
  (main, farm) = (before.routes[0], before.routes[1])
  (robbing, abandoning) = (planned_without(["2"], before), planned_without(["1"], before))
  expect robbing.objection() == some(:robs(main, farm)) and applied(robbing) == before
  expect abandoning.objection() == some(:abandons(farm)) and applied(abandoning) == before
}

test "half of a team is applied only along with a change that helps" {
  fleet = [spare(1), spare(2), spare(3, mph: 12)]
  before = board_of([main_street(70, lanes: 2), farm_lane()], fleet)
  expect applied(planned_without(["2"], before)) == moved(moved(before, "1", 1), "3", 2)
  alone = planned_without(["2", "3"], before)
  expect alone.objection() == some(:gains_nothing) and applied(alone) == before
}

test "a plan is applied only to the board that it was made for" {
  before = board_of([main_street(70)], [spare(1)])
  proposal = Proposal.checked(before, moved(before, "1", 1)) else panic("it was refused")
  var same = copy before, stormier = copy before
  stormier.storm.hours = 11
  Selection(proposal).apply(edit same)
  Selection(proposal).apply(edit stormier)
  expect same == proposal.after and stormier.trucks == before.trucks and stormier.storm.hours == 11
}

// Makes the changes one at a time, as a supervisor would from the trucks' menus.
fn made_by_hand(changes: [Change], before: Board) -> Board {
  var board = copy before
  for change in changes {
    board.assign(change.now.id, change.now.route)
    board.seat(change.now.id, change.now.driver)
  }

  board
}

test "any ticks give the board that making the ticked changes by hand would" (seed: Int) {
  before = drawn(seed, 6, 14)
  var selection = Selection(plan_district(before).proposal else return)
  var rng = random.new(u64.wrap(seed))
  changes = preview.changes(selection.proposal)
  var left_out = List<Change>()
  for _ in 0..12 {
    (pressed, is_ticked) = (changes[rng.below(changes.size)], rng.below(2) == 0)
    selection.set_ticked(pressed.was.id, is_ticked)
    driver = pressed.now.driver else pressed.was.driver
    lines = changes.filter(change => change.now.driver == driver or change.was.driver == driver)
    left_out.retain(change => not lines.has(change))
    if not is_ticked { left_out.extend(lines) }

    ticked = changes.filter(change => not left_out.has(change))
    expect changes.filter(change => selection.is_ticked(change.was.id)) == ticked
    expect selection.after == made_by_hand(ticked, before)
    expect left_out.all(change => selection.after.trucks.has(change.was))
  }
}
