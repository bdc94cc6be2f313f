// Who drives the empty trucks that a draft puts to work.
import ../board { Board }
import ../model { DriverId, Route, Truck }
import ../crewing { free_driver }
import ./district { District, Post }
import ./draft { Draft }

// Returns how many more drivers the draft needs than there are. It's negative if some are left
// free.
pub fn drivers_short(draft: Draft, district: District) -> Int {
  draft.posts.count(post => post != :empty)
    - district.plows.count(plow => plow.start != :empty)
    - district.free_drivers
}

// Every truck that's put to work gets a driver. Nobody leaves a sound truck while anyone is free,
// or goes where the first limit forbids.
pub fn can_seat_drivers(draft: Draft, district: District) -> Bool {
  (leavers, short) = (vacated(draft, district), drivers_short(draft, district))
  if leavers.is_empty() { return short <= 0 }
  short == 0
    and pair_up(leavers, newly_crewed(draft, district), draft, district).all(it => it is not none)
}

// Returns the board that the draft ends with.
pub fn carried_out(draft: Draft, district: District, board: Board) -> Board {
  require can_seat_drivers(draft, district)

  var after = copy board
  for plow, post in draft.posts {
    if post is :road(road) {
      after.assign(district.plows[plow].truck.id, district.roads[road].route.id)
    }
  }

  // Free drivers are named from the front of this list, and the others fill it from the back.
  seats = stranded_first(newly_crewed(draft, district), draft, district, board)
  leavers = vacated(draft, district)
  taken = pair_up(leavers, seats.reversed(), draft, district)
  for seat in seats {
    if taken.has(seat) { continue }
    driver = free_driver(route_of(seat, draft, district), after) else panic("nobody is free")
    after.seat(district.plows[seat].truck.id, driver.id)
  }

  for at, leaver in leavers {
    seat = taken[at] else panic("a driver has no truck to go to")
    after.seat(district.plows[seat].truck.id, district.plows[leaver].truck.driver)
  }

  after
}

fn vacated(draft: Draft, district: District) -> List<Int> {
  district.plows_where(plow => draft.posts[plow] == :empty and district.plows[plow].start != :empty)
}

fn newly_crewed(draft: Draft, district: District) -> List<Int> {
  district.plows_where(plow => draft.posts[plow] != :empty and district.plows[plow].start == :empty)
}

fn route_of(plow: Int, draft: Draft, district: District) -> Route {
  :road(road) = draft.posts[plow] else panic("a truck was crewed only to stay in the yard")
  district.roads[road].route
}

// A route has first call on the drivers whose trucks broke down on it. So one seat for each of them
// goes to the front, and otherwise the routes that matter most come first.
fn stranded_first(seats: [Int], draft: Draft, district: District, board: Board) -> List<Int> {
  seats.sorted_by(seat => {
    route = route_of(seat, draft, district)
    stranded = board.trucks.count(
      truck => truck.route == route.id and truck.is_broken and truck.driver is not none
    )
    earlier = seats.count(other => other < seat and draft.posts[other] == draft.posts[seat])
    (earlier >= stranded, route.priority.rank)
  })
}

// Returns the seat that each leaver's driver takes. It places as many drivers as can be placed, and
// uses the earliest seats that it can.
fn pair_up(leavers: [Int], seats: [Int], draft: Draft, district: District) -> List<Int?> {
  var pairing = Pairing {
    homes: leavers.map(leaver => district.plows[leaver].home),
    seats: leavers.map(_ => none),
    is_asked: leavers.map(_ => false),
  }

  for seat in seats {
    if pairing.fill(seat, draft, district) { pairing.is_asked.fill(false) }
  }

  pairing.seats
}

// Each list has an entry for each driver who leaves a truck.
type Pairing { homes: List<Int?>, seats: List<Int?>, is_asked: List<Bool> }

// Finds a driver for the seat: one who has none yet, from the same road if possible, or else one
// whose seat can be filled by somebody else.
fn Pairing.fill(edit self, seat: Int, draft: Draft, district: District) -> Bool {
  // No driver is asked twice, so this ends.
  claim @is_asked.count(it => not it) <= old @is_asked.count(it => not it)
  decreases @is_asked.count(it => not it)

  post = draft.posts[seat]
  var unplaced: Int? = none
  for driver, home in @homes {
    if @seats[driver] is not none or not draft.may_give(home, post, district) { continue }
    if unplaced is none or (post is :road(road) and home == road) { unplaced = driver }
  }

  if unplaced is some(driver) {
    @seats[driver] = seat
    return true
  }

  for driver in 0..@homes.size {
    invariant @is_asked.count(it => not it) <= old @is_asked.count(it => not it)

    if @is_asked[driver] or not draft.may_give(@homes[driver], post, district) { continue }
    @is_asked[driver] = true
    if @seats[driver] is some(other) and @fill(other, draft, district) {
      @seats[driver] = seat
      return true
    }
  }

  false
}
