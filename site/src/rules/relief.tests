import ./sheds { Shed }

fn service_if_crewed(truck: Truck, driver: Driver, needy: Route, board: Board) -> Service {
  var after = copy board
  after.seat(truck.id, driver.id)
  after.assign(truck.id, needy.id)
  Service(needy, after.trucks, after.storm)
}

// This is the plows that are missing, and then the gap. The least is the best.
fn shortfall(service: Service) -> (Int, Int) {
  match service {
    :uncovered(missing) => (missing, 0)
    :covered(cover) => (0, cover.gap_minutes)
  }
}

test "what's found is the best of trying each free driver in each empty truck by hand" (
  shed: Shed,
) {
  board = shed.board()
  free = board.drivers.filter(
    driver => not board.trucks.any(truck => truck.driver == driver.id and not truck.is_broken)
  )
  for needy in board.routes {
    now = Service(needy, board.trucks, board.storm)
    if now.status(needy) == :on_target {
      expect find(needy, board) is none
      continue
    }

    var best = shortfall(now)
    for truck in board.trucks {
      if truck.driver is not none or (truck.route else needy.id) != needy.id { continue }
      for driver in free {
        best = min(best, shortfall(service_if_crewed(truck, driver, needy, board)))
      }
    }

    if find(needy, board) is some(found) {
      expect shortfall(found.outcome) == best and best < shortfall(now)
      expect found.outcome == service_if_crewed(found.truck, found.driver, needy, board)
    } else {
      expect best == shortfall(now)
    }
  }
}
