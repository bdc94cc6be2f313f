import ./samples { route, storm, truck }

test "a driver who changes trucks leaves the first one empty" {
  var board = Board(storm)
  (first, second) = (board.add_truck(truck(1)), board.add_truck(truck(2)))
  (ada, ben) = (board.add_driver("Ada"), board.add_driver("Ben"))
  board.seat(first, ada)
  board.seat(second, ben)
  board.seat(second, ada)
  expect board.trucks.map(it => it.driver) == [none, some(ada)]
  expect board.truck_of(ben) is none
}

test "removing a route or a driver keeps their truck" {
  var board = Board(storm)
  (road, plow, ada) =
    (board.add_route(route(1)), board.add_truck(truck(1)), board.add_driver("Ada"))
  board.assign(plow, road)
  board.seat(plow, ada)
  board.remove_route(road)
  expect board.trucks[0].route is none and board.trucks[0].driver == ada
  board.remove_driver(ada)
  expect board.trucks[0].driver is none

  // Now that they've gone, neither can be given to it again.
  before = copy board
  board.assign(plow, road)
  board.seat(plow, ada)
  board.update_route(Route { ..route(1), id: road })
  expect board == before
}

test "a change to a truck that has gone does nothing" {
  var board = Board(storm)
  (road, ada) = (board.add_route(route(1)), board.add_driver("Ada"))
  (gone, kept) = (board.add_truck(truck(1)), board.add_truck(truck(2)))
  board.seat(kept, ada)
  board.remove_truck(gone)
  before = copy board
  board.assign(gone, road)
  board.seat(gone, ada)
  board.set_broken(gone, true)
  board.list_before(gone, kept)
  board.update_truck(Truck { ..truck(3), id: gone })
  expect board == before and board.trucks.map(it => it.id) == [kept]
}

test "editing a truck leaves its route, its driver and its breakdown alone" {
  var board = Board(storm)
  (road, plow, ada) =
    (board.add_route(route(1)), board.add_truck(truck(1)), board.add_driver("Ada"))
  board.assign(plow, road)
  board.seat(plow, ada)
  board.set_broken(plow, true)
  changed = Truck { id: plow, name: "7", mph: 22, hopper_tons: 4.0 }
  board.update_truck(changed)
  expect board.trucks == [Truck { ..changed, route: road, driver: ada, is_broken: true }]
}

test "a truck can be listed before another, or last" {
  var board = Board(storm)
  ids = [board.add_truck(truck(1)), board.add_truck(truck(2)), board.add_truck(truck(3))]
  board.list_before(ids[0], ids[2])
  expect board.trucks.map(it => it.name) == ["2", "1", "3"]
  board.list_before(ids[1], none)
  expect board.trucks.map(it => it.name) == ["1", "3", "2"]
}
