import ./example
import ./model { Name, Truck }
import ./samples { route, storm, truck }
import ./sheds { Shed }

test "a saved board reads back, unless it has a driver in two trucks" {
  var board = Board(storm)
  (ada, ben) = (board.add_driver("Ada"), board.add_driver("Ben"))
  (first, second) = (board.add_truck(truck(1)), board.add_truck(truck(2)))
  board.seat(first, ada)
  board.seat(second, ben)
  saved = json.encode(board)
  expect parse(saved) == board
  expect parse(saved.replace(`"driver":2`, `"driver":1`)) is none
}

test "whatever the page saves reads back, with any of its lists empty" (
  shed: Shed,
  has_routes: Bool,
  has_trucks: Bool,
  has_drivers: Bool,
) {
  full = shed.board()
  var board = copy full
  if not has_routes {
    for road in full.routes { board.remove_route(road.id) }
  }

  if not has_trucks {
    for plow in full.trucks { board.remove_truck(plow.id) }
  }

  if not has_drivers {
    for driver in full.drivers { board.remove_driver(driver.id) }
  }

  expect parse(json.encode(board)) == board
}

test "any name that the page saves reads back" (name: Name) {
  var board = Board(storm)
  board.add_driver(name)
  expect parse(json.encode(board)) == board
}

// Returns copies with each key in turn given a stray neighbor, misspelled, left out or made null. A
// truck needn't have a route or a driver, so those two get only the first two faults.
fn with_one_key_wrong(tree: json.Tree) -> List<json.Tree> {
  max_depth 10

  var copies = List<json.Tree>()
  if tree is :list(items) {
    for at, item in items {
      for wrong in with_one_key_wrong(item) {
        var changed = copy items
        changed[at] = wrong
        copies.push(:list(changed))
      }
    }
  }

  for member in tree.root().as_object() else return copies {
    (name, value) = (member.name, member.value.tree())
    var changed = copy tree
    _ = changed.put("{name}_", value)
    copies.push(changed)
    _ = changed.remove(name)
    copies.push(changed)
    _ = changed.remove("{name}_")
    if name is not ("route" | "driver") {
      copies.push(changed)
      _ = changed.put(name, :null)
      copies.push(changed)
    }

    for wrong in with_one_key_wrong(value) {
      _ = changed.put(name, wrong)
      copies.push(changed)
    }
  }

  copies
}

test "a board is refused if any one key is misspelled, missing or extra" (
  has_route: Bool,
  has_truck: Bool,
  has_driver: Bool,
  is_broken: Bool,
) {
  var board = Board(storm)
  road = if has_route { some(board.add_route(route(1))) } else { none }
  driver = if has_driver { some(board.add_driver("Ada")) } else { none }
  if has_truck {
    plow = board.add_truck(Truck { ..truck(1), is_broken })
    board.assign(plow, road)
    board.seat(plow, driver)
  }

  saved = json.parse(json.encode(board)).tree()
  expect parse(saved.json()) == board
  for damaged in with_one_key_wrong(saved) { expect parse(damaged.json()) is none }
}

fn opened_with_next_id(next_id: Int) -> Board? {
  saved = json.encode(example.district())
  parse(saved.replace(`"next_id":30`, "\"next_id\":{next_id}"))
}

// A limit on files alone would let one that's just within it be saved just beyond it.
test "however large its next id, a board that opens can be added to, and then opens again" {
  var opens = 30, refused = Int.max_value()
  if opened_with_next_id(refused) is not none { opens = refused }
  while refused - opens > 1 {
    middle = opens + (refused - opens) / 2
    if opened_with_next_id(middle) is none { refused = middle } else { opens = middle }
  }

  var board = opened_with_next_id(opens - each(0..8)) else panic("it's within the limit")
  board.remove_driver(board.drivers[0].id)
  for number in 1..=3 {
    (road, plow) = (board.add_route(route(number)), board.add_truck(truck(number)))
    board.assign(plow, road)
    board.seat(plow, board.add_driver("Driver {number}"))
    expect parse(json.encode(board)) == board
  }

  expect (board.routes.size, board.trucks.size, board.drivers.size) == (8, 15, 14)
}
