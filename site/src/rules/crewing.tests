import ./circuit { Circuit }
import ./model { Mph }
import ./samples { board_of, empty, route, truck }
import ./sheds { Grade, Shed, Width, graded }

fn service_if_crewed(truck: Truck, driver: Driver, needy: Route, board: Board) -> Service {
  var after = copy board
  after.seat(truck.id, driver.id)
  after.assign(truck.id, needy.id)
  Service(needy, after.trucks, after.storm)
}

// This is the plows that are missing, and then the gap. The least is the best.
fn shortfall(service: Service) -> (Int, Int) {
  match service {
    :uncovered(missing) => (missing, 0)
    :covered(cover) => (0, cover.gap_minutes)
  }
}

// This is README.md's order for empty trucks, with the least first.
fn standing(truck: Truck, outcome: Service, needy: Route, board: Board) -> List<Int> {
  donors = board.routes.filter(road => road != needy and truck.route == road.id)
  (missing, gap) = shortfall(outcome)
  [
    if outcome.status(needy) == :on_target { 0 } else { 1 },
    donors.count(road => Service(road, board.trucks, board.storm).status(road) != :on_target),
    donors.sum(road => if road.priority == :local { 1 } else { 2 }),
    missing,
    gap,
  ]
}

test "what's found is the best of trying each free driver in each empty truck by hand" (
  shed: Shed,
) {
  board = shed.board()
  free = board.drivers.filter(
    driver => not board.trucks.any(truck => truck.driver == driver.id and not truck.is_broken)
  )
  for needy in board.routes {
    now = Service(needy, board.trucks, board.storm)
    if now.status(needy) == :on_target {
      expect find(needy, board) is none
      continue
    }

    var standings = List<List<Int>>()
    for truck in board.trucks {
      is_kept = board.routes.any(
        road => truck.route == road.id
          and road != needy
          and Int(road.priority) <= Int(needy.priority)
      )
      if truck.driver is not none or is_kept { continue }
      for driver in free {
        outcome = service_if_crewed(truck, driver, needy, board)
        if shortfall(outcome) < shortfall(now) {
          standings.push(standing(truck, outcome, needy, board))
        }
      }
    }

    if find(needy, board) is some(found) {
      expect standing(found.truck, found.outcome, needy, board) == standings.min()
      expect found.outcome == service_if_crewed(found.truck, found.driver, needy, board)
    } else {
      expect standings.is_empty()
    }
  }
}

test "the driver of a broken truck is offered an empty one that works" {
  fleet = [
    Truck { ..truck(1, on: 2), is_broken: true },
    Truck { ..truck(2), is_broken: true },
    Truck { ..empty(3), is_broken: true },
    empty(4, on: 2),
    empty(5),
  ]
  routes = [route(1), route(2)]
  found = find(routes[0], board_of(routes, fleet)) else panic("nothing is found")
  expect found.truck.name == "5" and found.driver.name == "Driver 2"
  expect find(routes[0], board_of(routes, fleet[..4])) is none
}

test "empty trucks go from the yard, then routes that are on target, and the lowest priority first" {
  routes = [
    route(1, priority: :critical),
    route(2, priority: :critical),
    route(3, priority: :local),
    route(4),
    route(5, priority: :local),
  ]
  var board = board_of(routes, [
    truck(20, on: 2),
    truck(40, on: 4),
    truck(50, on: 5),
    empty(2, on: 2, mph: 60),
    empty(3, on: 3, mph: 50),
    empty(4, on: 4, mph: 40),
    empty(5, on: 5, mph: 35),
    empty(6, mph: 20),
    empty(7),
  ])
  board.add_driver("Lou")
  var names = List<Text>()
  while find(routes[0], board) is some(found) {
    names.push(found.truck.name)
    board.remove_truck(found.truck.id)
  }

  // 6 is too slow to restore the target, and 2's route matters as much.
  expect names == ["7", "5", "4", "3", "6"]
}

test "following Crew until a road is covered gives it the best team that the yard has" (
  lanes: Width,
  grades: [Grade; 6],
) {
  road = route(1, lanes: lanes, target: 1)
  yard = List.filled_by(grades.size, id => Truck { ..graded(id, grades[id]), driver: none })
  var board = board_of([road], yard)
  for _ in 0..lanes { board.add_driver("Driver") }
  while find(road, board) is some(found) { accept(edit board, found, road) }

  best = yard.sorted_by(plow => -plow.mph)[..lanes]
  expect Service(road, board.trucks, board.storm).gap_minutes()
    == Circuit(road, best, board.storm.load_minutes).minutes()
}

type Seat = broken_here | no_truck | broken_in_the_yard | broken_elsewhere | plowing_elsewhere

test "the driver who's named is the first in the list of those who are best placed" (
  seats: [Seat; 5],
) {
  var board = board_of([route(1), route(2)], [empty(0)])
  for number, seat in seats {
    driver = board.add_driver("Driver {number}")
    if seat == :no_truck { continue }
    id = board.add_truck(truck(number + 1))
    board.seat(id, driver)
    board.list_before(id, board.trucks[0].id)
    board.set_broken(id, seat != :plowing_elsewhere)
    if seat != :broken_in_the_yard {
      board.assign(id, route(if seat == :broken_here { 1 } else { 2 }).id)
    }
  }

  var expected = seats.find(:broken_here)
  if expected is none { expected = seats.find(:no_truck) }
  if expected is none {
    expected = seats.find_where(seat => seat != :plowing_elsewhere)
  }

  expect find(route(1), board)?.driver == expected.map(at => board.drivers[at])
}
