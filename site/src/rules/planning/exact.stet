// The best plan of all for a small district. It gives each road a set of plows in turn, and gives
// up on a branch once that breaks a limit, or couldn't win even if there were no more limits.
import ./crews { can_seat_drivers, drivers_short }
import ./district { District, Lateness }
import ./draft { Draft, Score }

const most_roads = 5
const most_plows = 9

pub fn can_search(district: District) -> Bool {
  district.roads.size <= most_roads and district.plows.size <= most_plows
}

// This has a bit for each plow.
type Group = Int

// This is what one road would get from one group, and what that adds to the score.
type Share { lateness: Lateness, score: Score }

type Tables {
  shares: List<List<Share>>,  // These go by road, and then by group.
  // This is the best that a group could do for a road and those after it, whatever the limits. It's
  // none if there aren't the drivers for it.
  at_best: List<List<Score?>>,
}

pub fn best_draft(district: District) -> Draft {
  require can_search(district)

  start = Draft(district)
  var best = copy start
  explore(edit best, start, 0, everyone(district), Score {}, Tables(district), district)
  best
}

// The roads before this one have their plows, which came to `spent`.
fn explore(
  edit best: Draft,
  so_far: Draft,
  road: Int,
  left: Group,
  spent: Score,
  tables: Tables,
  district: District,
) {
  if road == district.roads.size {
    finished = with_idle(left, so_far, district)
    if can_seat_drivers(finished, district) { best = finished }
    return
  }

  var to_beat = best.score(district)
  for group in groups_within(left) {
    share = tables.shares[road][group]
    rest = tables.at_best[road + 1][left - group] else continue
    if spent.plus(share.score).plus(rest) >= to_beat { continue }

    var next = copy so_far
    next.lateness[road] = share.lateness
    for plow in members(group, district) { next.posts[plow] = :road(road) }

    // A later road can do no better than with all that's left. If that breaks a limit, so will
    // less.
    for later in road + 1..district.roads.size {
      next.lateness[later] = tables.shares[later][left - group].lateness
    }

    if not next.keeps_limits(district) { continue }
    explore(edit best, next, road + 1, left - group, spent.plus(share.score), tables, district)
    to_beat = best.score(district)
  }
}

// No road took these plows. Those that were on a road give up their drivers, and so do as many in
// the yard as it takes.
fn with_idle(idle: Group, draft: Draft, district: District) -> Draft {
  var next = copy draft
  for plow in members(idle, district) {
    if next.posts[plow] != :yard { next.posts[plow] = :empty }
  }

  for plow in members(idle, district) {
    if drivers_short(next, district) > 0 { next.posts[plow] = :empty }
  }

  next
}

fn Tables.new(district: District) -> Tables {
  group_count = everyone(district) + 1
  shares = List.filled_by(district.roads.size, road => {
    List.filled_by(group_count, group => Share(road, members(group, district), district))
  })

  var at_best: List<List<Score?>> = [
    List.filled_by(group_count, idle => idle_score(idle, district)),
  ]
  for road in reverse 0..district.roads.size {
    row = List.filled_by(group_count, left => {
      groups_within(left)
        .filter_map(group => shares[road][group].score.plus(try at_best[0][left - group]))
        .min()
    })

    at_best.insert(0, row)
  }

  Tables { shares, at_best }
}

fn Share.new(road: Int, crew: [Int], district: District) -> Share {
  lateness = district.roads[road].lateness(crew)
  var score = Score { changes: crew.count(plow => district.plows[plow].start != :road(road)) }
  score.add_road(district.roads[road].route.priority, lateness)
  Share { lateness, score }
}

// Once the free drivers run out, each truck that's crewed leaves an idle one empty. That's also the
// only way for a road's truck to be idle.
fn idle_score(idle: Group, district: District) -> Score? {
  starts = members(idle, district).map(plow => district.plows[plow].start)
  crewed = district.plows.count(plow => plow.start == :empty) - starts.count(it => it == :empty)
  emptied = max(0, crewed - district.free_drivers)
  if not (starts.count(it => it is :road(_)) <= emptied <= starts.count(it => it != :empty)) {
    return none
  }

  Score { changes: emptied }
}

fn everyone(district: District) -> Group { (1 << district.plows.size) - 1 }

fn members(group: Group, district: District) -> List<Int> {
  district.plows_where(plow => ((group >> plow) & 1) == 1)
}

// Lists every part of a group, from the whole of it down to none.
fn groups_within(whole: Group) -> List<Group> {
  var groups: List<Group> = [whole], part = whole
  while part > 0 {
    part = (part - 1) & whole
    groups.push(part)
  }

  groups
}
