import ../example
import ../model { DriverId, RouteId }
import ../report { off_target, route_reports }
import ../samples {
  board_of, empty, farm_lane, gaps, main_street, road, spare, three_breakdowns, truck, with_broken,
}
import ../sheds { drawn }

fn planned(board: Board) -> Board {
  plan_district(board).proposal?.after else panic("no plan was found")
}

fn has_no_plan(board: Board) -> Bool {
  plan_district(board) == Outcome { proposal: none, certainty: :settled }
}

fn places(board: Board) -> List<Text> {
  board.trucks.map(truck => {
    driver = board.driver(truck.driver)?.name else "nobody"
    "{truck.name} {driver} {board.route(truck.route)?.name else "yard"}"
  })
}

test "four changes put every road on target after three breakdowns" {
  before = three_breakdowns()
  after = planned(before)
  changed = places(after).filter(place => not places(before).has(place))
  expect ["101 Alma Reyes Summit Pass", "102 Ben Okafor Summit Pass"].has(changed[0])
  expect changed[1..] == [
    "104 Dana Whitt Interstate 41",
    "105 Eli Strand Interstate 41",
    "110 nobody Orchard Road",
    "112 Jo Kessler Orchard Road",
  ]
  expect gaps(after) == [some(76), 59, 83, 125, 112]
}

test "the example needs no plan, and can be planned from an empty start" {
  var board = example.district()
  expect has_no_plan(board)
  for truck in copy board.trucks {
    board.assign(truck.id, none)
    board.seat(truck.id, none)
  }

  expect off_target(route_reports(planned(board))).is_empty()
  expect plan_district(board).certainty == :settled
  drivers = planned(board).trucks.filter_map(truck => truck.driver)
  expect Set.of(drivers).size == drivers.size
}

test "two trucks swap, unless the greater road would still be late" {
  fleet = [truck(1, on: 1, mph: 15), truck(2, on: 2)]
  before = board_of([main_street(70), farm_lane()], fleet)
  expect places(planned(before)) == ["1 Driver 1 Farm Lane", "2 Driver 2 Main Street"]
  expect gaps(before) == [some(120), 40] and gaps(planned(before)) == [some(60), 80]
  expect has_no_plan(board_of([main_street(50), farm_lane()], fleet))
}

test "a driver changes trucks only if nobody is free" {
  fleet = [truck(1, on: 1, mph: 15), empty(2)]
  alone = planned(board_of([main_street(70)], fleet))
  expect places(alone) == ["1 nobody Main Street", "2 Driver 1 Main Street"]
    and gaps(alone) == [some(60)]
  expect places(planned(board_of([main_street(70)], fleet, free: ["Lou"])))
    == ["1 Driver 1 Main Street", "2 Lou Main Street"]
}

test "covering a lesser road comes before lateness, but not before covering a greater one" {
  after = planned(board_of([main_street(45), farm_lane()], [spare(1), spare(2, mph: 16)]))
  expect places(after) == ["1 Driver 1 Main Street", "2 Driver 2 Farm Lane"]
    and gaps(after) == [some(60), 75]
  expect has_no_plan(after)
  expect gaps(planned(with_broken(after, ["1"]))) == [some(113), none]
}

test "a greater road gives a truck only if it stays on target" {
  fleet = [truck(1, on: 1), truck(2, on: 1)]
  expect has_no_plan(board_of([main_street(45), farm_lane()], fleet))
  expect gaps(planned(board_of([main_street(60), farm_lane()], fleet))) == [some(60), 40]
}

test "of two uncovered roads of one priority, one gives its truck to cover the other" {
  roads = [main_street(70, lanes: 2), road("Bypass", :major, 50, lanes: 2)]
  after = planned(board_of(roads, [truck(1, on: 1), truck(2, on: 2)]))
  expect places(after) == ["1 Driver 1 Main Street", "2 Driver 2 Main Street"]
    and gaps(after) == [some(60), none]
}

test "a board with no routes, or no trucks, has no plan" {
  expect has_no_plan(board_of([], [spare(1)]))
  expect has_no_plan(board_of([farm_lane()], []))
}

// This is Crew's order, with the least first.
fn place_in_line(driver: DriverId, route: RouteId?, board: Board) -> (Int, Int) {
  truck = board.truck_of(driver) else return (1, Int(driver))
  (if truck.route == route { 0 } else { 2 }, Int(driver))
}

test "nobody is left free who comes before a driver that the plan names" (seed: Int) {
  before = with_broken(drawn(seed, 4, 13), ["1", "2", "3"])
  after = plan_district(before).proposal?.after else copy before
  left_free = after.drivers.filter(driver => after.truck_of(driver.id)?.is_broken else true)
  for at, truck in after.trucks {
    named = truck.driver else continue
    if before.trucks[at].driver == named { continue }
    for other in left_free {
      expect place_in_line(named, truck.route, before)
        < place_in_line(other.id, truck.route, before)
    }
  }
}

// No number of these trucks gets a road on target.
fn hopeless(routes: Int, trucks: Int) -> Board {
  board_of(List.filled(routes, main_street(1)), List.filled_by(trucks, at => spare(at + 1)))
}

test "a plan is only sure to be the best up to five routes and nine sound trucks" {
  expect plan_district(hopeless(5, 9)).certainty == :settled
  expect plan_district(with_broken(hopeless(5, 10), ["1"])).certainty == :settled
  expect plan_district(hopeless(6, 9)).certainty == :may_be_bettered
  expect plan_district(hopeless(5, 10)).certainty == :may_be_bettered
}

test "a search only stops early past twenty routes or fifty sound trucks" {
  expect plan_district(hopeless(20, 50), most_work: 1000).certainty == :may_be_bettered
  expect plan_district(hopeless(21, 50), most_work: 1000).certainty == :stopped_early
  expect plan_district(hopeless(20, 51), most_work: 1000).certainty == :stopped_early
  expect plan_district(hopeless(21, 51)).certainty == :may_be_bettered
}

test "twenty routes and fifty trucks get a plan that passes the check" (seed: Int) {
  set_time_limit(120s)
  expect plan_district(drawn(seed, 20, 50)).certainty != :stopped_early
}
