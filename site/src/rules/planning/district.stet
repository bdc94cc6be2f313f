// A board, boiled down for the searches, which try far too many plans to work each one out as a
// card does. Roads and plows are known by their positions here.
import ../board { Board }
import ../circuit { Circuit }
import ../model { Route, Truck }

// This is where a sound truck is with its driver. An empty truck stays where the board has it.
pub type Post = empty | yard | road(Int)

// `home` is the road that has the truck now, with or without a driver.
pub data Plow { truck: Truck, home: Int?, start: Post }

// `alone` has the circuit that each plow would drive by itself.
pub data Road { route: Route, alone: List<Circuit> }

// This is how many minutes late a road is, or none if it's uncovered.
pub type Lateness = Int?

pub data District {
  roads: List<Road>,  // Those that matter most come first.
  plows: List<Plow>,  // These are the sound trucks, from the largest hopper down.
  free_drivers: Int,
  lateness: List<Lateness>,  // This is each road's, before any plan.
}

pub fn District.new(board: Board) -> District {
  routes = board.routes.sorted_by(route => route.priority.rank)
  sound = board.trucks.filter(truck => not truck.is_broken)
  plows = sound.sorted_by(truck => -truck.hopper_pounds()).map(truck => {
    home = routes.find_where(route => truck.route == route.id)
    parked: Post = if home is some(road) { :road(road) } else { :yard }
    Plow { truck, home, start: if truck.driver is none { :empty } else { parked } }
  })

  roads = routes.map(route => Road {
    route,
    alone: plows.map(plow => Circuit(route, [plow.truck], board.storm.load_minutes)),
  })

  starts = plows.map(plow => plow.start)
  District {
    lateness: List.filled_by(roads.size, road => roads[road].lateness(crew_of(road, starts))),
    free_drivers: board.drivers.size - sound.count(truck => truck.is_ready()),
    roads,
    plows,
  }
}

pub fn District.plows_where(self, is_wanted: fn(Int) -> Bool) -> List<Int> {
  var found = List<Int>()
  for plow in 0..@plows.size {
    if is_wanted(plow) { found.push(plow) }
  }

  found
}

pub fn crew_of(road: Int, posts: [Post]) -> List<Int> {
  var crew = List<Int>()
  for plow, post in posts {
    if post is :road(other) and other == road { crew.push(plow) }
  }

  crew
}

// This gives what a Service would. Each plow is tried as the slowest, and since the crew is in
// order of hoppers, the plow that completes a team has the smallest so far.
pub fn Road.lateness(self, crew: [Int]) -> Lateness {
  var shortest: Int? = none
  for slowest in crew {
    pace = @alone[slowest]
    var able = 0
    for plow in crew {
      if @alone[plow].mph < pace.mph { continue }
      able += 1
      if able % @route.lanes != 0 { continue }
      minutes = pace.plow_minutes + @alone[plow].trips * pace.trip_minutes
      gap = minutes.ceil_div(able / @route.lanes)
      if gap <= @route.target_minutes { return 0 }
      shortest = min(gap, shortest else gap)
    }
  }

  try shortest - @route.target_minutes
}
