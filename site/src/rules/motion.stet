// Where the teams are at a moment, and how long each part of the road has waited. A place is a
// fraction of the circuit: 0 is the start, 0.5 is the far end, and 1 is the start again.
import ./circuit { Circuit }
import ./service { Cover }

pub data Team { place: F64, is_refilling: Bool }

// The wait changes evenly from each of these to the next.
pub data Wait { place: F64, minutes: F64 }

// The plowing is cut into equal legs, and each ends with a trip to the shed if there's salt to get.
fn legs(circuit: Circuit) -> Int { max(circuit.trips, 1) }

// This is the gap between passes before it's rounded.
fn spacing(cover: Cover) -> F64 { F64(cover.circuit.minutes()) / F64(cover.teams) }

fn wrap(value: F64, period: F64) -> F64 { value - (value / period).floor() * period }

pub fn teams_at(cover: Cover, minute: F64) -> List<Team> {
  List.filled_by(cover.teams, team => team_at(cover.circuit, minute - F64(team) * spacing(cover)))
}

fn team_at(circuit: Circuit, minute: F64) -> Team {
  leg_count = F64(legs(circuit))
  legs_done = wrap(minute / F64(circuit.minutes()), 1.0) * leg_count
  plowing_share = F64(circuit.plow_minutes) / F64(circuit.minutes())
  of_this_leg = wrap(legs_done, 1.0) / plowing_share
  Team {
    place: (legs_done.floor() + min(of_this_leg, 1.0)) / leg_count,
    is_refilling: of_this_leg > 1.0,
  }
}

// The wait jumps at each team and wherever the teams leave to refill, so those places come twice.
pub fn waits_at(cover: Cover, minute: F64) -> List<Wait> {
  leg_count = legs(cover.circuit)
  var jumps = List.filled_by(leg_count + 1, leg => F64(leg) / F64(leg_count))
  jumps.extend(teams_at(cover, minute).map(team => team.place))
  jumps.sort_with((a, b) => a < b)

  var waits = List<Wait>()
  for index in 1..jumps.size {
    (from, to) = (jumps[index - 1], jumps[index])
    if from == to { continue }
    midway = wrap(minute - first_pass(cover.circuit, (from + to) / 2.0), spacing(cover))
    half_the_plowing = (to - from) * F64(cover.circuit.plow_minutes) / 2.0
    waits.push(Wait { place: from, minutes: midway + half_the_plowing })
    waits.push(Wait { place: to, minutes: max(midway - half_the_plowing, 0.0) })
  }

  waits
}

// Returns the minute at which the first team first reaches a place.
fn first_pass(circuit: Circuit, place: F64) -> F64 {
  trips_made = (place * F64(legs(circuit))).floor()
  place * F64(circuit.plow_minutes) + trips_made * F64(circuit.trip_minutes)
}
