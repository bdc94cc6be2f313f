import ./example
import ./samples { route, storm, truck }
import ./sheds { Shed }

test "a driver who changes trucks leaves the first one empty" {
  var board = Board(storm)
  (first, second) = (board.add_truck(truck(1)), board.add_truck(truck(2)))
  (ada, ben) = (board.add_driver("Ada"), board.add_driver("Ben"))
  board.seat(first, ada)
  board.seat(second, ben)
  board.seat(second, ada)
  expect board.trucks.map(it => it.driver) == [none, some(ada)]
  expect board.truck_of(ben) is none
}

test "removing a route or a driver keeps their truck" {
  var board = Board(storm)
  (road, plow, ada) =
    (board.add_route(route(1)), board.add_truck(truck(1)), board.add_driver("Ada"))
  board.assign(plow, road)
  board.seat(plow, ada)
  board.remove_route(road)
  expect board.trucks[0].route is none and board.trucks[0].driver == ada
  board.remove_driver(ada)
  expect board.trucks[0].driver is none

  // Now that they've gone, neither can be given to it again.
  before = copy board
  board.assign(plow, road)
  board.seat(plow, ada)
  board.update_route(Route { ..route(1), id: road })
  expect board == before
}

test "a change to a truck that has gone does nothing" {
  var board = Board(storm)
  (road, ada) = (board.add_route(route(1)), board.add_driver("Ada"))
  (gone, kept) = (board.add_truck(truck(1)), board.add_truck(truck(2)))
  board.seat(kept, ada)
  board.remove_truck(gone)
  before = copy board
  board.assign(gone, road)
  board.seat(gone, ada)
  board.set_broken(gone, true)
  board.list_before(gone, kept)
  board.update_truck(Truck { ..truck(3), id: gone })
  expect board == before and board.trucks.map(it => it.id) == [kept]
}

test "editing a truck leaves its route, its driver and its breakdown alone" {
  var board = Board(storm)
  (road, plow, ada) =
    (board.add_route(route(1)), board.add_truck(truck(1)), board.add_driver("Ada"))
  board.assign(plow, road)
  board.seat(plow, ada)
  board.set_broken(plow, true)
  changed = Truck { id: plow, name: "7", mph: 22, hopper_tons: 4.0 }
  board.update_truck(changed)
  expect board.trucks == [Truck { ..changed, route: road, driver: ada, is_broken: true }]
}

test "a truck can be listed before another, or last" {
  var board = Board(storm)
  ids = [board.add_truck(truck(1)), board.add_truck(truck(2)), board.add_truck(truck(3))]
  board.list_before(ids[0], ids[2])
  expect board.trucks.map(it => it.name) == ["2", "1", "3"]
  board.list_before(ids[1], none)
  expect board.trucks.map(it => it.name) == ["1", "3", "2"]
}

test "a saved board reads back, unless it has a driver in two trucks" {
  var board = Board(storm)
  (ada, ben) = (board.add_driver("Ada"), board.add_driver("Ben"))
  (first, second) = (board.add_truck(truck(1)), board.add_truck(truck(2)))
  board.seat(first, ada)
  board.seat(second, ben)
  saved = json.encode(board)
  expect Board.parse(saved) == board
  expect Board.parse(saved.replace(`"driver":2`, `"driver":1`)) is none
}

test "whatever the page saves reads back, with any of its lists empty" (
  shed: Shed,
  has_routes: Bool,
  has_trucks: Bool,
  has_drivers: Bool,
) {
  full = shed.board()
  var board = copy full
  if not has_routes {
    for road in full.routes { board.remove_route(road.id) }
  }

  if not has_trucks {
    for plow in full.trucks { board.remove_truck(plow.id) }
  }

  if not has_drivers {
    for driver in full.drivers { board.remove_driver(driver.id) }
  }

  expect Board.parse(json.encode(board)) == board
}

test "any name that the page saves reads back" (name: Name) {
  var board = Board(storm)
  board.add_driver(name)
  expect Board.parse(json.encode(board)) == board
}

// Returns copies with each key in turn given a stray neighbor, misspelled, left out or made null. A
// truck needn't have a route or a driver, so those two get only the first two faults.
fn with_one_key_wrong(tree: json.Tree) -> List<json.Tree> {
  max_depth 10

  var copies = List<json.Tree>()
  if tree is :list(items) {
    for at, item in items {
      for wrong in with_one_key_wrong(item) {
        var changed = copy items
        changed[at] = wrong
        copies.push(:list(changed))
      }
    }
  }

  for member in tree.root().as_object() else return copies {
    (name, value) = (member.name, member.value.tree())
    var changed = copy tree
    _ = changed.put("{name}_", value)
    copies.push(changed)
    _ = changed.remove(name)
    copies.push(changed)
    _ = changed.remove("{name}_")
    if name is not ("route" | "driver") {
      copies.push(changed)
      _ = changed.put(name, :null)
      copies.push(changed)
    }

    for wrong in with_one_key_wrong(value) {
      _ = changed.put(name, wrong)
      copies.push(changed)
    }
  }

  copies
}

test "a board is refused if any one key is misspelled, missing or extra" (
  has_route: Bool,
  has_truck: Bool,
  has_driver: Bool,
  is_broken: Bool,
) {
  var board = Board(storm)
  road = if has_route { some(board.add_route(route(1))) } else { none }
  driver = if has_driver { some(board.add_driver("Ada")) } else { none }
  if has_truck {
    plow = board.add_truck(Truck { ..truck(1), is_broken })
    board.assign(plow, road)
    board.seat(plow, driver)
  }

  saved = json.parse(json.encode(board)).tree()
  expect Board.parse(saved.json()) == board
  for damaged in with_one_key_wrong(saved) { expect Board.parse(damaged.json()) is none }
}

fn opened_with_next_id(next_id: Int) -> Board? {
  saved = json.encode(example.district())
  Board.parse(saved.replace(`"next_id":30`, "\"next_id\":{next_id}"))
}

// A limit on files alone would let one that's just within it be saved just beyond it.
test "however large its next id, a board that opens can be added to, and then opens again" {
  var opens = 30, refused = Int.max_value()
  if opened_with_next_id(refused) is not none { opens = refused }
  while refused - opens > 1 {
    middle = opens + (refused - opens) / 2
    if opened_with_next_id(middle) is none { refused = middle } else { opens = middle }
  }

  var board = opened_with_next_id(opens - each(0..8)) else panic("it's within the limit")
  board.remove_driver(board.drivers[0].id)
  for number in 1..=3 {
    (road, plow) = (board.add_route(route(number)), board.add_truck(truck(number)))
    board.assign(plow, road)
    board.seat(plow, board.add_driver("Driver {number}"))
    expect Board.parse(json.encode(board)) == board
  }

  expect (board.routes.size, board.trucks.size, board.drivers.size) == (8, 15, 14)
}
