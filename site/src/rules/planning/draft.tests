import ../service { Service }
import ../sheds { drawn }

type Small = Int where 0 <= it <= 11

test "a draft's roads are as late as their cards would say" (
  seed: Int,
  moves: [(Small, Small); 4],
) {
  var board = drawn(seed, 3, 12)
  shed = District(board)
  var draft = Draft(shed)
  for (plow, place) in moves {
    if shed.plows[plow].start != :empty {
      draft = draft.after([(plow, :road(place % 3))], shed)
      board.assign(shed.plows[plow].truck.id, shed.roads[place % 3].route.id)
    }

    expect draft.lateness == shed.roads.map(road => {
      gap = Service(road.route, board.trucks, board.storm).gap_minutes()
      gap.map(minutes => max(0, minutes - road.route.target_minutes))
    })
  }
}
