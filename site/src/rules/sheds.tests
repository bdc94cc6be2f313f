// Districts for the tests to draw at random.
import random
import ./board { Board }
import ./model {
  Lanes, Mph, Priority, Route, RouteId, RouteMiles, SaltRate, TargetMinutes, Tenths, Tons, Truck,
}
import ./samples { board_of, route, storm, truck }

// These have few values, so that routes are often short and trucks often tie.
type Few = Int where 0 <= it <= 2
type Place = Int where 0 <= it <= 4
type Road { priority: Priority, width: Few, patience: Few }
type Plow { place: Place, slowness: Few, has_small_hopper: Bool }

// The broken truck's driver is free to crew an empty one. The wreck is both broken and empty.
pub type Shed {
  roads: [Road; 4],
  crewed: [Plow; 7],
  empty: [Plow; 2],
  broken: Plow,
  wreck: Plow,
  has_extra_driver: Bool,
}

pub fn Shed.board(self) -> Board {
  routes = List.filled_by(@roads.size, i => {
    road = @roads[i]
    route(i + 1, Lanes(road.width + 1), road.priority, TargetMinutes(45 + 40 * road.patience))
  })

  var fleet: List<Truck> = [Truck { ..@wreck.numbered(0), driver: none, is_broken: true }]
  for plow in @empty[..1] {
    fleet.push(Truck { ..plow.numbered(fleet.size), driver: none })
  }

  for plow in @crewed { fleet.push(plow.numbered(fleet.size)) }
  for plow in @empty[1..] {
    fleet.push(Truck { ..plow.numbered(fleet.size), driver: none })
  }

  fleet.push(Truck { ..@broken.numbered(fleet.size), is_broken: true })

  var drawn = board_of(routes, fleet)
  if @has_extra_driver { drawn.add_driver("Extra") }
  drawn
}

fn Plow.numbered(self, id: Int) -> Truck {
  place = if @place == 0 { none } else { @place }
  truck(
    id,
    on: place,
    mph: Mph(30 - 5 * @slowness),
    tons: if @has_small_hopper { 2.0 } else { 10.0 },
  )
}

pub type Width = Int where 1 <= it <= 4
pub type Grade = Int where 0 <= it <= 5

// This is in the yard. A higher grade is faster and carries more, so the best team is plain to see.
pub fn graded(id: Int, grade: Grade) -> Truck {
  truck(id, on: none, mph: Mph(15 + 4 * grade), tons: Tons(Tenths.units(10 + 8 * grade)))
}

// The seeds give every mix: short of drivers or not, mostly parked or mostly out, and with few
// speeds and hoppers or many. If it needs teams, the roads are wide and the yard is full.
pub fn drawn(seed: Int, routes: Int, sound_trucks: Int, needs_teams: Bool = false) -> Board {
  var rng = random.new(u64.wrap(seed))
  var board = Board(storm)
  (widest, priorities, patience) = (1 + rng.below(3), 1 + rng.below(3), 20 + rng.below(160))
  for number in 1..=routes {
    board.add_route(Route {
      name: "Route {number}",
      priority: Priority.all[2 - rng.below(priorities)],
      miles: RouteMiles(Tenths.units(50 + rng.below(150))),
      lanes: Lanes(if needs_teams { 2 + rng.below(2) } else { 1 + rng.below(widest) }),
      target_minutes: TargetMinutes(20 + rng.below(patience)),
      salt_rate: SaltRate(200 * rng.below(4)),
      shed_miles: 3.0,
    })
  }

  in_yard = if needs_teams { 2 + rng.below(2) } else { rng.below(4) }
  (empty, step) = (rng.below(4), 1 + 11 * rng.below(2))
  for number in 1..=sound_trucks + rng.below(3) {
    id = board.add_truck(Truck {
      name: "{number}",
      mph: Mph(10 + rng.below(36) / step * step),
      hopper_tons: Tons(Tenths.units(10 + 3 * (rng.below(36) / step * step))),
      is_broken: number > sound_trucks,
    })

    if routes > 0 and rng.below(5) >= in_yard { board.assign(id, RouteId(1 + rng.below(routes))) }
    if rng.below(5) >= empty { board.seat(id, board.add_driver("Driver {number}")) }
  }

  for number in 0..rng.below(2) * rng.below(sound_trucks + 1) { board.add_driver("Extra {number}") }
  board
}
