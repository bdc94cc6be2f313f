import ./boards { board_with, farm_lane, main_street, moved, road, seated, with_broken }

fn is_accepted(before: Board, after: Board) -> Bool { Proposal.checked(before, after) is not none }

test "a swap gives a truck away, so the greater route has to end on target" {
  (target, expected) = each((70, true), (50, false))
  before = board_with([main_street(target), farm_lane()], [(1, 15, "Ann"), (2, 30, "Bo")])
  expect is_accepted(before, moved(moved(before, "1", 2), "2", 1)) == expected
}

test "a route that ends late gives no driver and no empty truck to a lesser route" {
  roads = [main_street(45), farm_lane()]
  two_crews = board_with(roads, [(1, 30, "Ann"), (1, 30, "Bo"), (2, 30, none)])
  expect not is_accepted(two_crews, seated(two_crews, "3", "Bo"))

  spare = board_with(roads, [(1, 30, "Ann"), (1, 30, none)], free: ["Lou"])
  expect not is_accepted(spare, moved(seated(spare, "2", "Lou"), "2", 2))
  expect is_accepted(spare, seated(spare, "2", "Lou"))
}

test "a route that ends late gives nothing to a greater one that doesn't gain" {
  roads = [main_street(70), road("Hill Road", :local, 45), farm_lane()]
  before = board_with(roads, [(1, 30, "Ann"), (2, 30, "Bo"), (2, 30, "Cy"), (none, 30, "Di")])
  covered = moved(before, "4", 3)
  expect is_accepted(before, covered) and not is_accepted(before, moved(covered, "3", 1))
}

test "only a road that's already uncovered may go short for one of its own priority" {
  (lanes, expected) = each((2, true), (1, false))
  roads = [main_street(70, lanes: 2), road("Bypass", :major, 50, lanes)]
  trucks = [(1, 30, "Ann"), (2, 30, "Bo"), (2, 30, "Cy")]
  before = board_with(roads, trucks[..4 - lanes].map(it => (some(it.0), it.1, some(it.2))))
  expect is_accepted(before, moved(before, "2", 1)) == expected
}

test "a road is uncovered only to cover a greater one" {
  roads = [main_street(45), farm_lane(), road("Hill Road", :local, 90), road("Elm", :local, 90)]
  bare = board_with(roads, [(2, 30, "Bo")])
  expect is_accepted(bare, moved(bare, "1", 1))

  late = board_with(roads, [(2, 30, "Bo"), (1, 30, "Ann"), (none, 30, "Cy"), (none, 30, "Di")])
  covered = moved(moved(late, "3", 3), "4", 4)
  expect is_accepted(late, covered) and not is_accepted(late, moved(covered, "1", 1))
}

test "a plan has to beat the board, and beating a target earns nothing" {
  before = board_with([main_street(70)], [(1, 30, "Ann"), (none, 30, "Bo")])
  expect not is_accepted(before, before) and not is_accepted(before, moved(before, "2", 1))
}

test "a driver leaves a sound truck only if nobody is free, and the truck stays where it is" {
  alone = board_with([main_street(70)], [(1, 15, "Ann"), (none, 30, none)])
  changed = moved(seated(alone, "2", "Ann"), "2", 1)
  expect is_accepted(alone, changed) and not is_accepted(alone, moved(changed, "1", none))

  with_lou = board_with([main_street(70)], [(1, 15, "Ann"), (none, 30, none)], free: ["Lou"])
  expect not is_accepted(with_lou, moved(seated(with_lou, "2", "Ann"), "2", 1))
}

test "a broken truck stays put" {
  before = with_broken(board_with([main_street(70)], [(1, 30, "Ann"), (none, 30, "Bo")]), ["1"])
  after = moved(before, "2", 1)
  expect is_accepted(before, after) and not is_accepted(before, moved(after, "1", none))
}

test "an objection names the roads that it's about" {
  roads = [road("Hill Road", :local, 90), main_street(45), farm_lane()]
  before = board_with(roads, [(1, 30, "Ann"), (2, 30, "Bo"), (3, 30, "Cy"), (none, 30, "Di")])
  (main, farm) = (before.routes[1], before.routes[2])
  expect objection_to(before, moved(before, "2", 3)) == some(:robs(main, farm))
  expect objection_to(before, moved(before, "3", 2)) == some(:abandons(farm))
  expect objection_to(before, moved(before, "4", 3)) == some(:gains_nothing)
  expect objection_to(before, moved(before, "4", 2)) is none
}
