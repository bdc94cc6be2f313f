import ./model { Lanes, Mph, Priority, TargetMinutes, Tons }
import ./samples { board_of, route, storm, truck }
import ./sheds { Shed }

fn suggested(routes: [Route], trucks: [Truck]) -> List<Text> {
  offers(routes[0], board_of(routes, trucks)).map(offer => "{offer.truck.name}")
}

test "a route that's on target needs nothing" {
  expect suggested([route(1)], [truck(1), truck(2, on: none)]) == []
}

test "a route that matters as much or more gives a truck only if it stays on target" {
  priority = each(Priority.critical, Priority.major)
  fleet = [truck(1, on: 2), truck(2, on: 2)]
  expect suggested([route(1), route(2, priority: priority, target: 82)], fleet) == ["1"]

  tight = [route(1), route(2, priority: priority, target: 81)]
  expect suggested(tight, fleet) == []
  expect not_asked(tight[0], board_of(tight, fleet)) == [tight[1]]
}

test "a higher route that's already uncovered keeps what it has" {
  expect suggested([route(1), route(2, lanes: 2, priority: :critical)], [truck(1, on: 2)]) == []
}

test "a route isn't listed as not asked if it's lesser, has no plows, or could give even one" {
  routes = [
    route(1),
    route(2, priority: :local),
    route(3, priority: :critical),
    route(4, priority: :critical),
    route(5),
    route(6, lanes: 3, priority: :critical),
  ]
  fleet = [
    truck(1, mph: 10),
    truck(2, on: 2),
    Truck { ..truck(3, on: 3), is_broken: true },
    Truck { ..truck(4, on: 3), driver: none },
    truck(5, on: 4),
    truck(6, on: 4, mph: 10),
    truck(7, on: 5),
    Truck { ..truck(8, on: 5), is_broken: true },
    truck(9, on: 6),
  ]
  expect not_asked(routes[0], board_of(routes, fleet)) == [routes[4], routes[5]]
}

test "the routes not asked are those that any one breakdown would leave off target" (shed: Shed) {
  board = shed.board()
  for needy in board.routes {
    var expected = List<Route>()
    for road in board.routes {
      if road == needy or Int(road.priority) > Int(needy.priority) { continue }
      gaps = board.trucks.filter(plow => plow.route == road.id and plow.is_ready()).map(plow => {
        var after = copy board
        after.set_broken(plow.id, true)
        Service(road, after.trucks, storm).gap_minutes() else Int.max_value()
      })

      if gaps.min() is some(best) and best > road.target_minutes { expected.push(road) }
    }

    expect not_asked(needy, board) == expected
  }
}

test "the yard comes first, then routes that stay on target, and last one that's left uncovered" {
  routes = [
    route(1, priority: :critical),
    route(2, priority: :local),
    route(3, priority: :local, target: 60),
    route(4, priority: :major, target: 200),
    route(5, priority: :local),
    route(6, priority: :local, target: 120),
  ]
  var fleet: List<Truck> = [truck(20, on: 2)]
  for number in 3..=6 {
    fleet.extend([truck(number * 10, on: number), truck(number * 10 + 1, on: number)])
  }

  fleet.push(truck(9, on: none))
  expect suggested(routes, fleet) == ["9", "60", "50", "40", "30", "20"]
}

test "a truck that restores the target beats a slow one from the yard" {
  fleet = [truck(1, on: none, mph: 20), truck(2, on: 2), truck(3, on: 2)]
  expect suggested([route(1), route(2, priority: :local)], fleet) == ["2", "1"]
}

test "a truck that would only stand by isn't suggested" {
  expect suggested([route(1, lanes: 2, target: 60)], [truck(1), truck(2), truck(3, on: none)]) == []
}

test "a second team is begun with trucks that can be spared without harm" {
  routes = [route(1, lanes: 2, target: 60), route(2, priority: :local)]
  fleet = [truck(1), truck(2), truck(3, on: 2), truck(4, on: none, mph: 5), truck(5, on: none)]
  expect suggested(routes, fleet) == ["5"]
}

test "a lesser road isn't stripped for a route that can't be covered anyway" {
  routes = [route(1, lanes: 2), route(2, priority: :local), route(3, priority: :local)]
  expect suggested(routes, [truck(1, on: 2)]) == []
  expect suggested(routes, [truck(1, on: 2), truck(2, on: 3)]) == ["1", "2"]
}

test "an offer isn't accepted once its donor can no longer spare the truck" {
  var board =
    board_of([route(1), route(2, priority: :critical)], [truck(1, on: 2), truck(2, on: 2)])
  offer = offers(route(1), board)[0]
  board.set_broken(board.trucks[1].id, true)
  before = copy board
  accept(edit board, offer, route(1))
  expect board == before
}

const hoppers: List<Tons> = [10.0, 4.5, 2.0]

// These have few values, so that routes often have just enough trucks.
type Few = Int where 0 <= it <= 2
type Place = Int where 0 <= it <= 3
type Road = (Priority, Few, Few)
type Fleet = List<(Place, Few, Few)> where 3 <= it.size <= 12

test "taking advice comes to an end, and never costs an equal or higher route its target" (
  roads: [Road; 3],
  fleet: Fleet,
) {
  routes = List.filled_by(
    3,
    i => route(i + 1, Lanes(roads[i].1 + 1), roads[i].0, TargetMinutes(45 + 45 * roads[i].2)),
  )
  trucks = List.filled_by(
    fleet.size,
    i => truck(i, on: fleet[i].0, mph: Mph(35 - 5 * fleet[i].1), tons: hoppers[fleet[i].2]),
  )
  var board = board_of(routes, trucks)
  for _ in 0..100 {
    needy = routes.first_where(road => not offers(road, board).is_empty()) else return
    offer = offers(needy, board)[0]
    safe =
      routes.filter(road => not needy.outranks(road) and meets_target(road, board.trucks, board))
    board.assign(offer.truck.id, needy.id)
    expect Service(needy, board.trucks, storm) == offer.outcome
    expect safe.all(road => meets_target(road, board.trucks, board))
  }

  panic("the advice goes round in circles")
}
