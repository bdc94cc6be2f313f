import test_tabs { css, open_tab }
import ./page_helpers { open_board }
import ./rules/board { Board }
import ./rules/model { Mph, Name, Priority, Route, Tenths, Tons, Truck }
import ./rules/samples

with test_tabs

// The figures here were worked out by hand. Summit Pass, for one, takes 44 minutes to plow and two
// trips of 30, which its two teams share.
test "the example district shows each route's figures, and their totals" {
  tab = open_tab("/")
  expect tab.texts(css(".route h2"))
    == ["Interstate 41", "Summit Pass", "Lakeshore Expressway", "Mill Creek Road", "Orchard Road"]
  expect tab.texts(css(".facts"))[0] == "Critical · 12 mi · 3 lanes each way · target 80 min"
  expect tab.texts(css(".gap")) == ["64 min", "52 min", "83 min", "63 min", "82 min"]
  expect tab.texts(css(".depth")) == ["1.6 in", "1.3 in", "2.1 in", "1.6 in", "2.1 in"]
  expect tab.texts(css(".refills"))[..2] == ["1 a circuit", "2 a circuit"]
  expect tab.texts(css(".summary dd"))
    == ["5 of 5", "11 of 12", "282 tons", "2.1 in, on Lakeshore Expressway"]
}

test "README.md's example runs as it's shown" {
  tab = open_tab("/")
  expect tab.texts(css("#route-1 .number")) == ["101", "102", "103"]
  expect tab.texts(css(".gap"))[0] == "64 min" and tab.texts(css(".summary dd"))[0] == "5 of 5"
  tab.click("Mark 103 broken")
  expect tab.texts(css(".verdict"))[0] == "Uncovered: 1 plow short"
  expect tab.texts(css(".depth"))[0] == "15.0 in" and tab.is_visible("Who can spare a truck?")
  expect tab.texts(css(".advice li:first-child :is(.offer, .badge, .effect, button)")) == [
    "109 from Mill Creek Road",
    "Best to spare",
    "Interstate 41 → On target, every 78 min, 2.0 in deep",
    "Mill Creek Road → On target, every 121 min, 3.1 in deep",
    "Send 109",
  ]
  tab.click("Send 109 to Interstate 41")
  expect tab.texts(css(".summary dd"))[0] == "5 of 5"
  tab.press("ctrl+z")
  expect tab.texts(css(".verdict"))[0] == "Uncovered: 1 plow short"
}

test "on a short page, the background reaches the window's foot and no further" {
  tab = open_board(Board(samples.storm))
  tab.resize(1280, 900)
  page = tab.bounding_box(css("body"))
  expect tab.bounding_box(css("main")).height < 500.0
  expect page.y == 0.0 and page.height == 900.0
}

// Every name is as long as it may be, and every route is late, so each has advice to work out.
fn large_district(route_count: Int) -> Board {
  var board = Board(samples.storm)
  for number in 0..route_count {
    road = samples.route(number, lanes: 2, priority: Priority.all[number % 3], target: 45)
    route_id = board.add_route(Route { ..road, name: long_name(number) })
    for index in number * 3..number * 3 + 3 {
      hopper_tons = Tons(Tenths.units(40 + index % 7 * 10))
      truck_id =
        board.add_truck(Truck { name: long_name(index), mph: Mph(18 + index % 8), hopper_tons })
      board.assign(truck_id, route_id)
      board.seat(truck_id, board.add_driver(long_name(index)))
    }
  }

  board
}

fn long_name(number: Int) -> Name { Name("{number}".pad_start(40, 'W')) }

test "a large district with long names works, and fits a phone" {
  set_time_limit(120s)
  tab = open_board(large_district(20))
  tab.resize(360, 800)
  tab.click("Mark {long_name(0)} broken")
  expect tab.texts(css(".summary dd"))[..2] == ["0 of 20", "40 of 60"]
  expect tab.count(css("#route-1 .offer")) == 3
  expect not tab.overflows_horizontally(css("html"))
}

test "clicking and typing at random never breaks the page" {
  set_time_limit(120s)
  open_tab("/").run_random_steps(60)
}
