import ./boards { board_with, farm_lane, main_street, road, with_broken }

// The trucks here have the same hopper, so the sound ones keep their order.
fn drivers_after(moves: [(Int, Post)], board: Board) -> List<Text>? {
  shed = District(board)
  draft = Draft(shed).after(moves, shed)
  if not can_be_crewed(draft, shed) { return none }
  after = carried_out(draft, shed, board)
  after.trucks.map(truck => "{after.driver(truck.driver)?.name else "nobody"}")
}

test "a driver whose truck broke down on the route comes first, and then one who has no truck" {
  crews: List<boards.Crew> = [
    (none, 30, none), (none, 30, none), (none, 30, none), (none, 30, "Ann"), (2, 30, "Bo"),
  ]
  board = with_broken(board_with([main_street(70), farm_lane()], crews, ["Lou"]), ["4", "5"])
  expect drivers_after([(0, :road(0))], board) == ["Lou", "nobody", "nobody", "Ann", "Bo"]
  expect drivers_after([(0, :road(1))], board) == ["Bo", "nobody", "nobody", "Ann", "nobody"]
  expect drivers_after([(0, :road(0)), (1, :road(0)), (2, :road(1))], board)
    == ["Lou", "Ann", "Bo", "nobody", "nobody"]
}

test "a greater route doesn't take the driver who broke down on another that's being crewed" {
  crews: List<boards.Crew> = [(none, 30, none), (none, 30, none), (none, 9, "Ann"), (2, 30, "Bo")]
  board = with_broken(board_with([main_street(70), farm_lane()], crews), ["4"])
  expect drivers_after([(0, :road(0)), (1, :road(1)), (2, :empty)], board)
    == ["Ann", "Bo", "nobody", "nobody"]
}

test "no truck goes out empty, and nobody leaves a truck while anyone is free" {
  crews: List<boards.Crew> = [(1, 15, "Ann"), (none, 30, none)]
  alone = board_with([main_street(70)], crews)
  expect drivers_after([(1, :road(0))], alone) is none
  expect drivers_after([(0, :empty)], alone) is none
  expect drivers_after([(0, :empty), (1, :road(0))], alone) == ["nobody", "Ann"]
  expect drivers_after([(0, :empty), (1, :road(0))], board_with([main_street(70)], crews, ["Lou"]))
    is none
}

test "a driver from a route that ends late takes the one seat that the limit allows" {
  roads = [road("Bridge", :critical, 70), main_street(45), farm_lane()]
  crews: List<boards.Crew> = [
    (none, 9, "Ann"), (2, 9, "Bo"), (2, 30, "Cy"), (none, 30, none), (none, 30, none),
  ]
  board = board_with(roads, crews)
  (first, second, in_first, in_second) = each((0, 2, "Bo", "Ann"), (2, 0, "Ann", "Bo"))
  moves: List<(Int, Post)> = [(0, :empty), (1, :empty), (3, :road(first)), (4, :road(second))]
  expect drivers_after(moves, board) == ["nobody", "nobody", "Cy", in_first, in_second]
  expect drivers_after([(1, :empty), (3, :road(2))], board) is none
}
