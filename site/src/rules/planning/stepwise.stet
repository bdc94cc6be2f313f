// A good plan for a district of any size. Each road in turn takes the best step that would bring it
// plows, until no step improves the plan. The limits are always judged from the board as it stands.
import ./crews { can_seat_drivers, drivers_short }
import ./district { District, Post, Road }
import ./draft { Draft, Move, Score }

// Work is counted and not timed, so that the same board always gets the same plan.
pub type Search { pub readonly best: Draft, score: Score, work_left: Int? }

pub fn Search.run(district: District, most_work: Int?) -> Search {
  start = Draft(district)
  var search = Search { score: start.score(district), best: start, work_left: most_work }
  posts = List.filled_by(district.roads.size, road => Post.road(road)) + [:yard, :empty]

  // Pairs of moves take far longer to try, so they wait until nothing else helps.
  var tries_pairs = false
  loop {
    score_before = copy search.score
    for post in posts { search.take_best_step(post, tries_pairs, district) }
    is_stuck = search.score == score_before
    if is_stuck and tries_pairs { return search }
    tries_pairs = is_stuck
  }
}

pub fn Search.is_out_of_work(self) -> Bool { @work_left is some(left) and left < 0 }

fn Search.take_best_step(edit self, post: Post, tries_pairs: Bool, district: District) {
  from = copy @best
  @try_one_truck(from, post, tries_pairs, district)
  if post is :road(road) and from.lateness[road] != 0 and district.roads[road].route.lanes > 1 {
    @try_yard_teams(from, road, district)
    @try_borrowed_team(from, road, district)
  }
}

fn Search.try_one_truck(edit self, from: Draft, post: Post, tries_pairs: Bool, district: District) {
  for plow, was in from.posts {
    if was == post or is_sent_away(plow, post, district) { continue }
    moved = @consider(from, [(plow, post)], district) else return
    if not (tries_pairs and is_worth_a_second_move(plow, from, moved, district)) { continue }

    // Another takes its old post, as in a swap. If it was empty, that one gives it a driver.
    for other, others_post in from.posts {
      if others_post != was and not is_sent_away(other, was, district) {
        @consider(moved, [(other, was)], district)
      }
    }
  }
}

// Another truck never makes a road worse, so leaving one where it is beats sending it to the yard.
fn is_sent_away(plow: Int, post: Post, district: District) -> Bool {
  post == :yard and district.plows[plow].start != :yard
}

// A pair of moves can only win by helping a road or by undoing a change. A swap that does so by its
// second move is found when the other post has its turn.
fn is_worth_a_second_move(plow: Int, from: Draft, moved: Draft, district: District) -> Bool {
  (start, post) = (district.plows[plow].start, moved.posts[plow])
  if post == :empty { return false }
  post == start
    or (from.posts[plow] == :empty and start != :empty)
    or (post is :road(road) and moved.lateness[road] != from.lateness[road])
}

// One truck may do nothing for a wide road. Its own empty trucks count as the yard's here.
fn Search.try_yard_teams(edit self, from: Draft, road: Int, district: District) {
  parked = district.plows_where(
    plow => from.posts[plow] is not :road(_) and (district.plows[plow].home else road) == road
  )

  // A truck that the plan has emptied can only have its own driver back, which may not be possible.
  untouched = parked.filter(plow => from.posts[plow] == district.plows[plow].start)
  for team in Set.of(
    [untouched, parked].flat_map(plows => best_teams(plows, district.roads[road]))
  ) {
    sent = @consider(from, team.map(plow => (plow, :road(road))), district) else return
    if sent.lateness[road] != from.lateness[road] { @try_drivers(sent, road, district) }
  }
}

// Whatever a team's slowest speed, the best plows that keep it are those that need the fewest
// refills. So no team of these plows, or part of a team, could do better than all that are listed.
fn best_teams(plows: [Int], road: Road) -> List<List<Int>> {
  ranked = plows.sorted_by(plow => (road.alone[plow].trips, -road.alone[plow].mph))
  var teams = List<List<Int>>()
  for least_mph in Set.of(plows.map(plow => road.alone[plow].mph)) {
    able = ranked.filter(plow => road.alone[plow].mph >= least_mph)
    for size in 2..=min(able.size, road.route.lanes) { teams.push(able[..size]) }
  }

  teams
}

// Takes trucks from anywhere, each time the one that's least missed, until the road gains.
fn Search.try_borrowed_team(edit self, from: Draft, road: Int, district: District) {
  var sent = copy from
  for _ in 0..district.roads[road].route.lanes {
    others = district.plows_where(plow => sent.posts[plow] != :road(road))
    trials = others.filter_map(plow => {
      var hoped = try @consider(sent, [(plow, :road(road))], district)
      hoped.lateness[road] = 0  // The limits would refuse a truck that hasn't helped yet.
      if not hoped.keeps_limits(district) { return none }
      minutes = district.roads[road].alone[plow].minutes()
      (drivers_short(hoped, district), hoped.score(district), minutes, plow)
    })

    (_, _, _, plow) =
      trials.min_by(((short, score, minutes, _)) => (max(0, short), score, minutes)) else return
    sent = sent.after([(plow, :road(road))], district)
    if sent.lateness[road] != from.lateness[road] { @try_drivers(sent, road, district) }
  }
}

// Finds drivers for a road's new team, each time the one who's least missed.
fn Search.try_drivers(edit self, sent: Draft, road: Int, district: District) {
  var crewed = copy sent
  while drivers_short(crewed, district) > 0 {
    trials = district.plows_where(plow => crewed.posts[plow] != :empty).filter_map(plow => {
      left = try @consider(crewed, [(plow, :empty)], district)
      may_go = left.may_give(district.plows[plow].home, :road(road), district)
      if may_go and left.keeps_limits(district) { left } else { none }
    })

    crewed = trials.min_by(left => left.score(district)) else return
  }
}

// Makes the moves, and keeps that draft if it's the best yet and is allowed. Returns it either way,
// unless the work has run out.
fn Search.consider(edit self, from: Draft, moves: [Move], district: District) -> ignorable Draft? {
  if @is_out_of_work() { return none }
  next = from.after(moves, district)
  if @work_left is some(left) { @work_left = left - next.work }
  score = next.score(district)
  if score < @score and next.keeps_limits(district) and can_seat_drivers(next, district) {
    (@best, @score) = (copy next, score)
  }

  next
}
