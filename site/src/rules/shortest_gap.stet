// The proof that no choice of trucks would clear a route more often than the one that's made.
// Nothing here runs.
//
// A circuit's time depends only on the slowest speed and the smallest hopper. So any choice of
// trucks is matched or beaten by all the trucks that are at least that fast and that large, and
// service.stet tries each such group.
import ./circuit { Circuit, minutes_at }
import ./model { Route, Storm, Truck }
import ./service { Cover, Service, has_no_repeats, is_honest, ready_on }

// However the route's sound, crewed trucks are formed into full teams, the lanes wait at least as
// long as the board says.
pub proof fn no_choice_is_better(
  route: Route,
  fleet: [Truck],
  storm: Storm,
  chosen: List<Truck>,
  teams: Int,
) {
  require teams > 0 and chosen.size == teams * route.lanes <= Size.max_items()
  require has_no_repeats(chosen) and every truck in chosen { ready_on(route, fleet).has(truck) }
  claim Service(route, fleet, storm) is :covered(cover)
    and cover.gap_minutes <= Circuit(route, chosen, storm.load_minutes).minutes().ceil_div(teams)

  ready = ready_on(route, fleet)
  circuit = Circuit(route, chosen, storm.load_minutes)
  able = at_least(circuit.mph, circuit.hopper_pounds, ready)
  pigeonhole(chosen, truck => truck.id, able.map(truck => truck.id))

  // The group includes every chosen truck, so it makes at least as many teams.
  prove teams <= able.size / route.lanes
  larger_divisor(circuit.minutes(), teams, able.size / route.lanes)
  if Service(route, fleet, storm) is :covered(cover) {
    prove is_unbeaten_at(cover.gap_minutes, circuit.mph, circuit.hopper_pounds, route, ready, storm)
  }
}

// Giving a route more trucks never makes its lanes wait longer, however slow or small they are.
pub proof fn more_trucks_never_hurt(route: Route, fewer: [Truck], more: [Truck], storm: Storm) {
  require has_no_repeats(fewer) and every truck in ready_on(route, fewer) { more.has(truck) }
  claim if Service(route, fewer, storm) is :covered(before) {
    Service(route, more, storm) is :covered(after) and after.gap_minutes <= before.gap_minutes
  }

  if Service(route, fewer, storm) is :covered(before) {
    no_choice_is_better(route, more, storm, before.plows, before.teams)
    prove before.circuit.minutes().ceil_div(before.teams) == before.gap_minutes
  }
}

pub spec fn is_unbeaten(gap: Int, route: Route, ready: [Truck], storm: Storm) -> Bool {
  every slowest in ready {
    every smallest in ready {
      is_unbeaten_at(gap, slowest.mph, smallest.hopper_pounds(), route, ready, storm)
    }
  }
}

// The trucks that could keep this speed with this much salt would give no shorter a gap.
pub spec fn is_unbeaten_at(
  gap: Int,
  mph: Int,
  pounds: Int,
  route: Route,
  ready: [Truck],
  storm: Storm,
) -> Bool {
  able = at_least(mph, pounds, ready)
  able.size < route.lanes or gap <= gap_at(mph, pounds, able.size, route, storm)
}

spec fn at_least(mph: Int, pounds: Int, ready: [Truck]) -> [Truck] {
  ready.filter(truck => truck.mph >= mph and truck.hopper_pounds() >= pounds)
}

spec fn gap_at(mph: Int, pounds: Int, trucks: Int, route: Route, storm: Storm) -> Int {
  opaque
  teams = trucks / route.lanes
  if teams <= 0 { return 0 }
  minutes_at(mph, pounds, route, storm.load_minutes).ceil_div(teams)
}

// Whichever of a group are left out, the rest are no slower than the least that the group allows.
pub proof fn group_keeps_its_pace(
  cover: Cover,
  able: [Truck],
  mph: Int,
  pounds: Int,
  route: Route,
  storm: Storm,
) {
  require mph > 0 and pounds > 0 and is_honest(cover, route, able, storm)
  require cover.teams == able.size / route.lanes
  require every truck in able { truck.mph >= mph and truck.hopper_pounds() >= pounds }
  claim cover.gap_minutes <= gap_at(mph, pounds, able.size, route, storm)

  faster_is_no_longer(
    mph, cover.circuit.mph, pounds, cover.circuit.hopper_pounds, route, storm.load_minutes,
  )
  prove cover.circuit.minutes() <= minutes_at(mph, pounds, route, storm.load_minutes)
  prove (cover.gap_minutes - 1) * cover.teams < minutes_at(mph, pounds, route, storm.load_minutes)
}

proof fn faster_is_no_longer(
  slow: Int,
  fast: Int,
  small: Int,
  large: Int,
  route: Route,
  load_minutes: Int,
) {
  require 0 < slow <= fast and 0 < small <= large and load_minutes >= 0
  claim minutes_at(fast, large, route, load_minutes) <= minutes_at(slow, small, route, load_minutes)

  salt = (2 * route.miles.units * route.salt_rate).ceil_div(10)
  larger_divisor(120 * route.miles.units, 10 * slow, 10 * fast)  // The plowing takes no longer.
  larger_divisor(120 * route.shed_miles.units, 10 * slow, 10 * fast)  // Nor does a trip.
  larger_divisor(salt, small, large)  // There are no more trips.
  smaller_product(
    salt.ceil_div(large),
    salt.ceil_div(small),
    (120 * route.shed_miles.units).ceil_div(10 * fast) + load_minutes,
    (120 * route.shed_miles.units).ceil_div(10 * slow) + load_minutes,
  )
}

proof fn smaller_product(few: Int, many: Int, short: Int, long: Int) {
  require 0 <= few <= many and 0 <= short <= long
  claim few * short <= many * long
}

proof fn larger_divisor(amount: Int, small: Int, large: Int) {
  require amount >= 0 and 0 < small <= large
  claim amount.ceil_div(large) <= amount.ceil_div(small)
}
