// What a route gets from the trucks that are on it. They form teams with a plow for each lane. The
// teams keep one pace, so they stay evenly spaced and share the circuit's time between them.
import ./circuit { Circuit }
import ./model { Route, Storm, Truck }
import ./shortest_gap { group_keeps_its_pace, is_unbeaten, is_unbeaten_at }

pub data Cover {
  plows: List<Truck>,  // These are in order, a team at a time. Any other trucks stand by.
  teams: Int,
  circuit: Circuit,
  gap_minutes: Int,  // This is how long a lane waits between passes.
}

pub type Service = uncovered(missing_plows: Int) | covered(Cover)

pub fn Service.gap_minutes(self) -> Int? {
  :covered(cover) = self else return none
  cover.gap_minutes
}

pub fn Service.is_better_than(self, other: Service) -> Bool {
  match (self, other) {
    (:covered(a), :covered(b)) => a.gap_minutes < b.gap_minutes
    (:uncovered(a), :uncovered(b)) => a < b
    else => self is :covered(_)
  }
}

// The cases go from best to worst.
pub type Status = on_target | late | uncovered

pub fn Service.status(self, route: Route) -> Status {
  claim (result == :on_target)
    == (self is :covered(cover) and cover.gap_minutes <= route.target_minutes)
  claim (result == :uncovered) == (self is :uncovered(_))

  :covered(cover) = self else return :uncovered
  if cover.gap_minutes > route.target_minutes { :late } else { :on_target }
}

pub fn ready_on(route: Route, fleet: [Truck]) -> List<Truck> {
  claim result == fleet.filter(
    truck => truck.route == route.id and not truck.is_broken and truck.driver is not none
  )

  fleet.filter(truck => truck.route == route.id and truck.is_ready())
}

// A change to trucks that aren't plowing a route, before or after, makes no difference to it.
pub proof fn same_plows(route: Route, before: [Truck], after: [Truck]) {
  require before.size == after.size
  require every at, was in before {
    after[at] == was or not (is_plow_of(route, was) or is_plow_of(route, after[at]))
  }

  claim after.filter(truck => is_plow_of(route, truck))
    == before.filter(truck => is_plow_of(route, truck))

  if before.size > 0 {
    same_plows(route, before[..before.size - 1], after[..after.size - 1])
  }
}

pub spec fn is_plow_of(route: Route, truck: Truck) -> Bool {
  truck.route == route.id and not truck.is_broken and truck.driver is not none
}

pub fn Service.new(route: Route, fleet: [Truck], storm: Storm) -> Service {
  // A route is uncovered just when it has fewer plows than lanes.
  claim match result {
    :uncovered(missing) => missing > 0 and ready_on(route, fleet).size + missing == route.lanes
    :covered(cover) => ready_on(route, fleet).size >= route.lanes
      and is_honest(cover, route, ready_on(route, fleet), storm)
  }

  // No truck is counted in two lanes or two teams. A board's trucks all have different ids.
  claim if has_no_repeats(fleet) and result is :covered(cover) { has_no_repeats(cover.plows) }

  // No other choice of its trucks would give a shorter gap, as `no_choice_is_better` spells out.
  claim if result is :covered(cover) {
    is_unbeaten(cover.gap_minutes, route, ready_on(route, fleet), storm)
  }

  ready = ready_on(route, fleet)
  if ready.size < route.lanes { return :uncovered(route.lanes - ready.size) }
  :covered(best_cover(route, ready, storm))
}

pub spec fn has_no_repeats(trucks: [Truck]) -> Bool { trucks.all_distinct(truck => truck.id) }

proof fn fewer_have_no_repeats(trucks: [Truck], is_kept: fn(Truck) -> Bool) {
  claim if has_no_repeats(trucks) { has_no_repeats(trucks.filter(is_kept)) }
}

// Only full teams of the route's own trucks count, each truck once, and the gap is never rounded
// down.
pub spec fn is_honest(cover: Cover, route: Route, ready: [Truck], storm: Storm) -> Bool {
  total = cover.circuit.plow_minutes + cover.circuit.trips * cover.circuit.trip_minutes
  0 < cover.plows.size <= ready.size
    and cover.plows.size == cover.teams * route.lanes
    and cover.plows.all(plow => ready.has(plow))
    and (not has_no_repeats(ready) or has_no_repeats(cover.plows))
    and cover.circuit == Circuit(route, cover.plows, storm.load_minutes)
    and cover.gap_minutes * cover.teams >= total
    and (cover.gap_minutes - 1) * cover.teams < total
}

// A slow truck or a small hopper can cost the others more than it adds. So this tries each speed
// and each hopper as the least that a plow may have, and keeps whichever gives the shortest gap.
fn best_cover(route: Route, ready: [Truck], storm: Storm) -> Cover {
  require ready.size >= route.lanes
  claim is_honest(result, route, ready, storm)
  claim is_unbeaten(result.gap_minutes, route, ready, storm)

  speeds = Set.of(ready.map(truck => truck.mph))
  hoppers = Set.of(ready.map(truck => truck.hopper_pounds()))
  var best = cover_with(route, ready, storm)
  for least_mph in speeds {
    invariant is_honest(best, route, ready, storm)
    invariant every mph in speeds {
      _rest.has(mph) or every pounds in hoppers {
        is_unbeaten_at(best.gap_minutes, mph, pounds, route, ready, storm)
      }
    }

    spec gap_before = best.gap_minutes
    for least_pounds in hoppers {
      invariant is_honest(best, route, ready, storm)
      invariant best.gap_minutes <= gap_before
      invariant every pounds in hoppers {
        _rest.has(pounds)
          or is_unbeaten_at(best.gap_minutes, least_mph, pounds, route, ready, storm)
      }

      able = ready.filter(truck => truck.mph >= least_mph and truck.hopper_pounds() >= least_pounds)
      if able.size < route.lanes { continue }
      proof fewer_have_no_repeats(
        ready,
        truck => truck.mph >= least_mph and truck.hopper_pounds() >= least_pounds,
      )
      cover = cover_with(route, able, storm)
      proof group_keeps_its_pace(cover, able, least_mph, least_pounds, route, storm)
      prove is_unbeaten_at(cover.gap_minutes, least_mph, least_pounds, route, ready, storm)
      if cover.gap_minutes < best.gap_minutes { best = cover }
    }
  }

  best
}

// Makes as many full teams as it can, and leaves out the last few trucks.
fn cover_with(route: Route, trucks: [Truck], storm: Storm) -> Cover {
  require trucks.size >= route.lanes
  claim is_honest(result, route, trucks, storm)
  claim result.teams == trucks.size / route.lanes

  teams = trucks.size / route.lanes
  plows = trucks[..teams * route.lanes]
  circuit = Circuit(route, plows, storm.load_minutes)
  Cover { plows, teams, circuit, gap_minutes: circuit.minutes().ceil_div(teams) }
}
