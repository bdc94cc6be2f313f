import ./model { Mph, Tons }
import ./samples { route, storm, truck }

fn gap(road: Route, fleet: [Truck]) -> Int? { Service(road, fleet, storm).gap_minutes() }

test "a wide road is uncovered until it has a plow for every lane" {
  wide = route(1, lanes: 3)
  expect Service(wide, [], storm) == :uncovered(3)
  expect Service(wide, [truck(1), truck(2)], storm) == :uncovered(1)
  expect gap(wide, [truck(1), truck(2), truck(3)]) == 82
}

test "a truck doesn't count if it's broken, has no driver or is somewhere else" {
  fleet = [
    Truck { ..truck(1), is_broken: true },
    Truck { ..truck(2), driver: none },
    truck(3, on: 2),
    truck(4, on: none),
  ]
  expect Service(route(1), fleet, storm) == :uncovered(1)
}

test "a second team halves the gap, but half a team does nothing" {
  wide = route(1, lanes: 2)
  expect gap(wide, [truck(1), truck(2), truck(3)]) == 82
  expect gap(wide, [truck(1), truck(2), truck(3), truck(4)]) == 41
}

test "a slow truck sets the pace if it's needed, and stands by if it isn't" {
  wide = route(1, lanes: 2)
  expect gap(wide, [truck(1, mph: 20), truck(2)]) == 118
  expect gap(wide, [truck(1, mph: 20), truck(2), truck(3)]) == 82
  expect gap(route(1), [truck(1, mph: 5), truck(2)]) == 82
}

test "in a large shed, the best teams are neither all the trucks nor just the best ones" {
  // These give circuits of 82, 97, 250 and 258 minutes. All twelve would make six teams that take
  // 650 minutes, and the first kind alone would come every 41.
  kinds: List<(Mph, Tons)> = [(30, 10.0), (25, 10.0), (9, 10.0), (30, 0.5)]
  fleet = [2, 0, 3, 1, 0, 1, 2, 0, 1, 3, 1, 0].map(kind => kinds[kind])
  trucks = List.filled_by(fleet.size, i => truck(i, mph: fleet[i].0, tons: fleet[i].1))
  :covered(cover) = Service(route(1, lanes: 2), trucks, storm) else panic("it's uncovered")
  expect cover.plows.map(plow => Int(plow.id)) == [1, 3, 4, 5, 7, 8, 10, 11]
  expect (cover.teams, cover.circuit.minutes(), cover.gap_minutes) == (4, 97, 25)
}

test "a gap that equals the target is on target" {
  for (target, expected) in [(82, Status.on_target), (81, Status.late)] {
    road = route(1, target: target)
    expect Service(road, [truck(1)], storm).status(road) == expected
  }
}

// This counts out the minutes and the loads one at a time, and shares nothing with the real code.
fn counted_gap(road: Route, plows: [Truck]) -> Int {
  var plowing = 0, driving = 0, loads = 0
  while plows.any(plow => plowing * plow.mph < road.miles.units * 12) { plowing += 1 }
  while plows.any(plow => driving * plow.mph < road.shed_miles.units * 12) { driving += 1 }
  while plows.any(
    plow => loads * plow.hopper_tons.units * 1000 < road.miles.units * road.salt_rate
  ) {
    loads += 1
  }

  total = plowing + loads * (driving + storm.load_minutes)
  teams = plows.size / road.lanes
  minutes = total / teams
  if minutes * teams < total { minutes + 1 } else { minutes }
}

type FewTrucks = List<(Mph, Tons)> where it.size <= 6

test "the gap is the best that any choice of full teams could give" (
  road: Route,
  kinds: FewTrucks,
) {
  fleet = List.filled_by(kinds.size, i => Truck {
    ..truck(i, mph: kinds[i].0, tons: kinds[i].1),
    route: road.id,
  })

  var gaps = List<Int>()
  for choice in 1..(1 << fleet.size) {
    plows = fleet.filter(plow => (choice >> Int(plow.id)) & 1 == 1)
    if plows.size % road.lanes == 0 { gaps.push(counted_gap(road, plows)) }
  }

  expect gap(road, fleet) == gaps.min()
}
