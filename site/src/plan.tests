// What a tab does when it has missed another's changes.
import test_tabs { css, open_tab }
import ./other_tab { change_unheard, saved_board }
import ./rules/model { Route }
import ./rules/samples { board_of, route, truck }

with test_tabs

test "a slider keeps another tab's change to a different one" {
  tab = open_tab("/")
  _ = change_unheard(tab, saved => saved.storm.load_minutes = 30)
  tab.type("Snowfall", "3")
  expect saved_board(tab).storm == Storm { inches_an_hour: 3.0, hours: 10, load_minutes: 30 }
}

test "a route's form doesn't put back a field that another tab changed" {
  tab = open_tab("/")
  _ = change_unheard(tab, saved => saved.update_route(Route { ..saved.routes[1], lanes: 2 }))
  tab.click("Edit Summit Pass")
  tab.type("Length one way in miles", "8")
  tab.click("Save")
  expect saved_board(tab).routes[1].lanes == 2
}

test "a wrench doesn't break a different truck on a board that another tab opened" {
  tab = open_tab("/")
  _ = change_unheard(tab, saved => saved = board_of([route(1)], [truck(7)]))
  tab.click("Mark 101 broken")
  expect not saved_board(tab).trucks[0].is_broken
}

test "a truck that another tab added isn't added again" {
  tab = open_tab("/")
  _ = change_unheard(tab, saved => { saved.add_truck(truck(113)) })
  tab.click("Add truck")
  tab.type("Number or name", "113")
  tab.click("Save")
  expect tab.texts(css("#yard .number")) == ["112", "113"]
}
