import ../samples { board_of, empty, farm_lane, main_street, road, spare, truck, with_broken }

// The trucks here have the same hopper, so the sound ones keep their order.
fn drivers_after(moves: [(Int, Post)], board: Board) -> List<Text>? {
  shed = District(board)
  draft = Draft(shed).after(moves, shed)
  if not can_seat_drivers(draft, shed) { return none }
  after = carried_out(draft, shed, board)
  after.trucks.map(truck => "{after.driver(truck.driver)?.name else "nobody"}")
}

test "a driver whose truck broke down on the route comes first, and then one who has no truck" {
  fleet = [empty(1), empty(2), empty(3), spare(4), truck(5, on: 2)]
  board = with_broken(board_of([main_street(70), farm_lane()], fleet, free: ["Lou"]), ["4", "5"])
  expect drivers_after([(0, :road(0))], board)
    == ["Lou", "nobody", "nobody", "Driver 4", "Driver 5"]
  expect drivers_after([(0, :road(1))], board)
    == ["Driver 5", "nobody", "nobody", "Driver 4", "nobody"]
  expect drivers_after([(0, :road(0)), (1, :road(0)), (2, :road(1))], board)
    == ["Lou", "Driver 4", "Driver 5", "nobody", "nobody"]
}

test "a greater route doesn't take the driver who broke down on another that's being crewed" {
  fleet = [empty(1), empty(2), spare(3, mph: 9), truck(4, on: 2)]
  board = with_broken(board_of([main_street(70), farm_lane()], fleet), ["4"])
  expect drivers_after([(0, :road(0)), (1, :road(1)), (2, :empty)], board)
    == ["Driver 3", "Driver 4", "nobody", "nobody"]
}

test "no truck goes out empty, and nobody leaves a truck while anyone is free" {
  fleet = [truck(1, on: 1, mph: 15), empty(2)]
  alone = board_of([main_street(70)], fleet)
  expect drivers_after([(1, :road(0))], alone) is none
  expect drivers_after([(0, :empty)], alone) is none
  expect drivers_after([(0, :empty), (1, :road(0))], alone) == ["nobody", "Driver 1"]
  with_lou = board_of([main_street(70)], fleet, free: ["Lou"])
  expect drivers_after([(0, :empty), (1, :road(0))], with_lou) is none
}

test "a driver from a route that ends late takes the one seat that the limit allows" {
  roads = [road("Bridge", :critical, 70), main_street(45), farm_lane()]
  fleet = [spare(1, mph: 9), truck(2, on: 2, mph: 9), truck(3, on: 2), empty(4), empty(5)]
  board = board_of(roads, fleet)
  (first, second, in_first, in_second) =
    each((0, 2, "Driver 2", "Driver 1"), (2, 0, "Driver 1", "Driver 2"))
  moves: List<(Int, Post)> = [(0, :empty), (1, :empty), (3, :road(first)), (4, :road(second))]
  expect drivers_after(moves, board) == ["nobody", "nobody", "Driver 3", in_first, in_second]
  expect drivers_after([(1, :empty), (3, :road(2))], board) is none
}
