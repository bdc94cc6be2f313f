import ./report
import ./sheds { Shed }

test "the crew sheet has each truck once, and agrees with the routes and the totals" (shed: Shed) {
  board = shed.board()
  sheet = lines(board)
  expect sheet.map(line => line.id).sorted() == board.trucks.map(truck => Int(truck.id)).sorted()
  expect sheet.count(line => line.mph is not none) == report.totals(board).plowing

  for card in route_reports(board) {
    plowing = sheet.filter(line => line.route == card.route.name and line.mph is not none)
    :covered(cover) = card.service else {
      expect plowing.is_empty()
      continue
    }

    // Every lane has one plow, and each team sets off no more than a gap after the one before.
    expect plowing.size == cover.teams * card.route.lanes
    for at, line in plowing {
      (team, lane) = (at / card.route.lanes, at % card.route.lanes)
      expect line.duty == "Team {team + 1}, lane {lane + 1}"
      expect line.mph == Int(cover.circuit.mph) and line.refills == cover.circuit.trips
      start = line.start_minute else panic("a plow has no time to set off")
      next = plowing.get(at + card.route.lanes)?.start_minute else cover.circuit.minutes()
      expect cover.gap_minutes - 1 <= next - start <= cover.gap_minutes
      expect line.start_minute == plowing[team * card.route.lanes].start_minute
    }
  }
}
