// A plan as the searches hold it: a post for each sound truck. Drivers are all alike to a road, so
// they're only named once the search is over.
import ../model { Priority }
import ./district { District, Lateness, Post, crew_of }

pub data Draft {
  posts: List<Post>,
  lateness: List<Lateness>,
  work: Int = 0,  // This is roughly how many steps it took to make from the last one.
}

// This is a plow and its new post.
pub type Move = (Int, Post)

// Plans are compared by these fields in turn, and the least is the best.
pub data Score {
  uncovered: [Int; 3] = [0, 0, 0],  // These two go by priority.
  minutes_late: [Int; 3] = [0, 0, 0],
  changes: Int = 0,
}

pub Score is Ordered

pub fn Score.add_road(edit self, priority: Priority, lateness: Lateness) {
  match lateness {
    none => @uncovered[Int(priority)] += 1
    some(minutes) => @minutes_late[Int(priority)] += minutes
  }
}

pub fn Score.plus(self, other: Score) -> Score {
  Score {
    uncovered: added(@uncovered, other.uncovered),
    minutes_late: added(@minutes_late, other.minutes_late),
    changes: @changes + other.changes,
  }
}

fn added(a: [Int; 3], b: [Int; 3]) -> [Int; 3] { [a[0] + b[0], a[1] + b[1], a[2] + b[2]] }

// Returns the plan that changes nothing.
pub fn Draft.new(district: District) -> Draft {
  Draft { posts: district.plows.map(plow => plow.start), lateness: district.lateness }
}

pub fn Draft.after(self, moves: [Move], district: District) -> Draft {
  var next = Draft { ..copy self, work: @posts.size + @lateness.size }
  var touched = List<Int>()
  for (plow, post) in moves {
    for place in [@posts[plow], post] {
      if place is :road(road) and not touched.has(road) { touched.push(road) }
    }

    next.posts[plow] = post
  }

  for road in touched {
    crew = crew_of(road, next.posts)
    next.lateness[road] = district.roads[road].lateness(crew)
    next.work += crew.size * crew.size
  }

  next
}

pub fn Draft.score(self, district: District) -> Score {
  var score = Score {}
  for road, late in @lateness { score.add_road(district.roads[road].route.priority, late) }
  for plow, post in @posts {
    if post != district.plows[plow].start { score.changes += 1 }
  }

  score
}

// This leaves out what the first limit says of drivers who change trucks, which is in crews.stet.
pub fn Draft.keeps_limits(self, district: District) -> Bool {
  for plow, post in @posts {
    if not @may_give(district.plows[plow].home, post, district) { return false }
  }

  // The roads are in order of priority, so none outranks the first that gets covered.
  var first_covered: Int? = none
  for road, late in @lateness {
    was = district.lateness[road]
    if was is none and late is not none and first_covered is none { first_covered = road }
    if was is not none and late is none {
      greatest = first_covered else return false
      if not district.roads[greatest].route.outranks(district.roads[road].route) { return false }
    }
  }

  true
}

// Returns whether the first limit lets a truck or a driver go from its home to this post.
pub fn Draft.may_give(self, home: Int?, post: Post, district: District) -> Bool {
  giver = home else return true
  :road(taker) = post else return true
  if giver == taker or @lateness[giver] == 0 { return true }

  late = @lateness[taker] else return false
  (from, to) = (district.roads[giver].route.priority, district.roads[taker].route.priority)
  was = district.lateness[taker]
    else return to.rank < from.rank or (to == from and district.lateness[giver] is none)
  to.rank < from.rank and late < was
}
