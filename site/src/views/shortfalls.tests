import test_tabs { css, open_tab, wait }
import ../page_helpers { mark_broken, open_board }
import ../rules/model { Priority }
import ../rules/samples { board_of, route, truck }

with test_tabs

test "the routes that are uncovered or late are listed, each with its verdict" {
  tab = open_tab("/")
  expect tab.count(css(".shortfalls")) == 0
  mark_broken(tab, ["103", "108", "110"])
  expect tab.texts(css(".shortfalls li"))
    == ["Interstate 41 Uncovered: 1 plow short", "Orchard Road 43 min late"]
}

test "the list goes by priority, and not by the board's order or by the verdict" {
  routes = [route(1, priority: :local), route(2), route(3, priority: :critical, target: 80)]
  tab = open_board(board_of(routes, [truck(1, on: 2), truck(2, on: 3)]))
  expect tab.texts(css(".shortfalls li"))
    == ["Route 3 2 min late", "Route 1 Uncovered: 1 plow short"]
}

test "pressing a route in the list goes to its card" {
  set_time_limit(120s)
  routes = List.filled_by(15, i => route(i + 1, priority: Priority.all[i / 5]))
  tab = open_board(board_of(routes, []))
  tab.resize(390, 800)
  expect tab.bounding_box(css("#route-9")).y > 800.0
  tab.click("Route 9 Uncovered: 1 plow short")
  wait(1s)
  expect tab.is_focused(css("#route-9")) and 0.0 <= tab.bounding_box(css("#route-9")).y < 40.0
}
