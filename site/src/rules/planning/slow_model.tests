// README.md's rules for planning, tried on whole boards. It shares nothing with the searches.
import ../board { Board }
import ../model { Priority, RouteId, Truck }
import ../service { Service }
import ./proposal { Proposal }

// The least is the best.
pub fn rank(before: Board, after: Board) -> List<Int> {
  var uncovered = List<Int>(), late = List<Int>()
  for priority in [Priority.critical, :major, :local] {
    routes = after.routes.filter(route => route.priority == priority)
    gaps = routes.map(
      route => (Service(route, after.trucks, after.storm).gap_minutes(), route.target_minutes)
    )
    uncovered.push(gaps.count(((gap, _)) => gap is none))
    late.push(gaps.sum(((gap, target)) => max(0, (gap else 0) - target)))
  }

  uncovered + late + [sound(after).count(truck => not before.trucks.has(truck))]
}

pub fn sound(board: Board) -> List<Truck> { board.trucks.filter(truck => not truck.is_broken) }

pub fn places(board: Board) -> List<RouteId?> { [none] + board.routes.map(route => some(route.id)) }

pub fn is_allowed(before: Board, after: Board) -> Bool {
  after == before or Proposal.checked(before, after) is not none
}

// Lists the boards that are one move of a truck or a driver, or one swap, away from this one.
pub fn one_step_from(board: Board) -> List<Board> {
  var found = List<Board>()
  for truck in sound(board) {
    for place in places(board) {
      var moved = copy board
      moved.assign(truck.id, place)
      if truck.driver is none {
        for driver in board.drivers {
          var crewed = copy moved
          crewed.seat(truck.id, driver.id)
          found.push(crewed)
        }
      }

      found.push(moved)
    }

    for other in sound(board) {
      var swapped = copy board
      swapped.assign(truck.id, other.route)
      swapped.assign(other.id, truck.route)
      found.push(swapped)
    }
  }

  found
}

// Lists the boards on which up to a whole team has gone from the yard to a route. Its empty trucks
// take any drivers who are free, in the yard or on that route.
pub fn one_team_from(board: Board) -> List<Board> {
  yard = sound(board).filter(truck => truck.route is none)
  board.routes.flat_map(route => teams_sent(yard, route.lanes, route.id, board))
}

fn teams_sent(yard: [Truck], most: Int, route: RouteId, board: Board) -> List<Board> {
  truck = yard.first() else return [copy board]
  if most == 0 { return [copy board] }

  var found = teams_sent(yard[1..], most, route, board)
  for driver in board.drivers {
    driving = board.truck_of(driver.id)
    is_at_hand = if driving is some(it) {
      it.is_broken or (it.route else route) == route
    } else {
      true
    }

    if not is_at_hand or (truck.driver else driver.id) != driver.id { continue }
    var sent = copy board
    sent.assign(truck.id, route)
    sent.seat(truck.id, driver.id)
    found.append(teams_sent(yard[1..], most - 1, route, sent))
  }

  found
}

// Tries each sound truck in each place, even the yard, and each empty one with each driver.
pub fn best_rank(board: Board) -> List<Int> {
  var best = rank(board, board)
  try_all(edit best, sound(board), board, board)
  best
}

fn try_all(edit best: List<Int>, undecided: [Truck], so_far: Board, before: Board) {
  truck = undecided.first() else {
    found = rank(before, so_far)
    if found < best and is_allowed(before, so_far) { best = found }
    return
  }

  for place in places(before) {
    var next = copy so_far
    next.assign(truck.id, place)
    try_all(edit best, undecided[1..], next, before)
    if truck.driver is not none { continue }
    for driver in before.drivers {
      var crewed = copy next
      crewed.seat(truck.id, driver.id)
      try_all(edit best, undecided[1..], crewed, before)
    }
  }
}
