import ../samples {
  board_of, empty, farm_lane, main_street, moved, road, seated, spare, truck, with_broken,
}

fn is_accepted(before: Board, after: Board) -> Bool { Proposal.checked(before, after) is not none }

test "a swap gives a truck away, so the greater route has to end on target" {
  (target, expected) = each((70, true), (50, false))
  before = board_of([main_street(target), farm_lane()], [truck(1, on: 1, mph: 15), truck(2, on: 2)])
  expect is_accepted(before, moved(moved(before, "1", 2), "2", 1)) == expected
}

test "a route that ends late gives no driver and no empty truck to a lesser route" {
  roads = [main_street(45), farm_lane()]
  two_crews = board_of(roads, [truck(1, on: 1), truck(2, on: 1), empty(3, on: 2)])
  expect not is_accepted(two_crews, seated(two_crews, "3", "Driver 2"))

  one_crew = board_of(roads, [truck(1, on: 1), empty(2, on: 1)], free: ["Lou"])
  expect not is_accepted(one_crew, moved(seated(one_crew, "2", "Lou"), "2", 2))
  expect is_accepted(one_crew, seated(one_crew, "2", "Lou"))
}

test "a route that ends late gives nothing to a greater one that doesn't gain" {
  roads = [main_street(70), road("Hill Road", :local, 45), farm_lane()]
  before = board_of(roads, [truck(1, on: 1), truck(2, on: 2), truck(3, on: 2), spare(4)])
  covered = moved(before, "4", 3)
  expect is_accepted(before, covered) and not is_accepted(before, moved(covered, "3", 1))
}

test "only a road that's already uncovered may go short for one of its own priority" {
  (lanes, expected) = each((2, true), (1, false))
  roads = [main_street(70, lanes: 2), road("Bypass", :major, 50, lanes)]
  trucks = [truck(1, on: 1), truck(2, on: 2), truck(3, on: 2)]
  before = board_of(roads, trucks[..4 - lanes])
  expect is_accepted(before, moved(before, "2", 1)) == expected
}

test "a road is uncovered only to cover a greater one" {
  roads = [main_street(45), farm_lane(), road("Hill Road", :local, 90), road("Elm", :local, 90)]
  bare = board_of(roads, [truck(1, on: 2)])
  expect is_accepted(bare, moved(bare, "1", 1))

  late = board_of(roads, [truck(1, on: 2), truck(2, on: 1), spare(3), spare(4)])
  covered = moved(moved(late, "3", 3), "4", 4)
  expect is_accepted(late, covered) and not is_accepted(late, moved(covered, "1", 1))
}

test "a plan has to beat the board, and beating a target earns nothing" {
  before = board_of([main_street(70)], [truck(1, on: 1), spare(2)])
  expect not is_accepted(before, before) and not is_accepted(before, moved(before, "2", 1))
}

test "a driver leaves a sound truck only if nobody is free, and the truck stays where it is" {
  alone = board_of([main_street(70)], [truck(1, on: 1, mph: 15), empty(2)])
  changed = moved(seated(alone, "2", "Driver 1"), "2", 1)
  expect is_accepted(alone, changed) and not is_accepted(alone, moved(changed, "1", none))

  with_lou = board_of([main_street(70)], [truck(1, on: 1, mph: 15), empty(2)], free: ["Lou"])
  expect not is_accepted(with_lou, moved(seated(with_lou, "2", "Driver 1"), "2", 1))
}

test "a broken truck stays put" {
  before = with_broken(board_of([main_street(70)], [truck(1, on: 1), spare(2)]), ["1"])
  after = moved(before, "2", 1)
  expect is_accepted(before, after) and not is_accepted(before, moved(after, "1", none))
}

test "an objection names the roads that it's about" {
  roads = [road("Hill Road", :local, 90), main_street(45), farm_lane()]
  before = board_of(roads, [truck(1, on: 1), truck(2, on: 2), truck(3, on: 3), spare(4)])
  (main, farm) = (before.routes[1], before.routes[2])
  expect objection_to(before, moved(before, "2", 3)) == some(:robs(main, farm))
  expect objection_to(before, moved(before, "3", 2)) == some(:abandons(farm))
  expect objection_to(before, moved(before, "4", 3)) == some(:gains_nothing)
  expect objection_to(before, moved(before, "4", 2)) is none
}
