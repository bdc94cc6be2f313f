import ./samples { route, storm, truck }

test "the deepest snow is what falls between two passes" {
  // At 1.5 inches an hour, 82 minutes bring 2.05 inches and 41 bring 1.025.
  expect deepest_snow(Service(route(1), [truck(1)], storm), storm) == 2.1
  expect deepest_snow(Service(route(1), [truck(1), truck(2)], storm), storm) == 1.1
}

test "an uncovered route gets the whole storm, and no salt" {
  expect deepest_snow(:uncovered(1), storm) == 15.0
  expect salt_pounds(:uncovered(1), storm) == 0
}

test "snow stops piling up when the storm ends" {
  expect snow_after(82, Storm { ..storm, hours: 1 }) == 1.5
}

test "a truck that stands by spreads no salt" {
  // Two plows spread 18,000 pounds every 82 minutes, for 600 minutes.
  service = Service(route(1, lanes: 2), [truck(1), truck(2), truck(3)], storm)
  expect salt_pounds(service, storm) == 131_708
}
