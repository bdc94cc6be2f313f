// A good plan for a district of any size. Each road in turn takes the best step that would bring it
// plows, until no step improves the plan. The limits are always judged from the board as it stands.
import ./crews { can_be_crewed }
import ./district { District, Post }
import ./draft { Draft, Move, Score }

// Work is counted and not timed, so that the same board always gets the same plan.
pub type Search { pub readonly best: Draft, score: Score, work_left: Int? }

pub fn Search.run(district: District, most_work: Int?) -> Search {
  start = Draft(district)
  var search = Search { score: start.score(district), best: start, work_left: most_work }
  posts = List.filled_by(district.roads.size, road => Post.road(road)) + [:yard, :empty]
  loop {
    score_before = copy search.score
    for post in posts { search.take_best_step(post, district) }
    if search.score == score_before { return search }
  }
}

pub fn Search.is_out_of_work(self) -> Bool { @work_left is some(left) and left < 0 }

fn Search.take_best_step(edit self, post: Post, district: District) {
  from = copy @best
  for plow, was in from.posts {
    if was == post or is_sent_away(plow, post, district) { continue }
    moved = @consider(from, [(plow, post)], district) else return
    if not is_worth_a_second_move(plow, from, moved, district) { continue }
    for other, others_post in from.posts {
      // Any driver could take an empty truck, and a crewed one could swap with one that's here.
      is_partner = if was == :empty { others_post != :empty } else { others_post == post }
      if is_partner and not is_sent_away(other, was, district) {
        @consider(moved, [(other, was)], district)
      }
    }
  }
}

// Another truck never makes a road worse, so leaving one where it is beats sending it to the yard.
fn is_sent_away(plow: Int, post: Post, district: District) -> Bool {
  post == :yard and district.plows[plow].start != :yard
}

// A pair of moves can only win by helping a road or by undoing a change. A swap that does so by its
// second move is found when the other post has its turn.
fn is_worth_a_second_move(plow: Int, from: Draft, moved: Draft, district: District) -> Bool {
  (start, post) = (district.plows[plow].start, moved.posts[plow])
  if post == :empty { return false }
  post == start
    or (from.posts[plow] == :empty and start != :empty)
    or (post is :road(road) and moved.lateness[road] != from.lateness[road])
}

// Makes the moves, and keeps that draft if it's the best yet and is allowed. Returns it either way,
// unless the work has run out.
fn Search.consider(edit self, from: Draft, moves: [Move], district: District) -> ignorable Draft? {
  if @is_out_of_work() { return none }
  next = from.after(moves, district)
  if @work_left is some(left) { @work_left = left - next.work }
  score = next.score(district)
  if score < @score and next.keeps_limits(district) and can_be_crewed(next, district) {
    (@best, @score) = (copy next, score)
  }

  next
}
