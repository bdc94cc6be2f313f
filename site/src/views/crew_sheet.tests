import test_tabs { BrowserTab, css, open_tab }
import ../page_helpers { click_each, open_board }
import ../rules/model { Name, Route, Truck }
import ../rules/samples { board_of, route, truck }

with test_tabs

test "the crew sheet gives each driver their team's pace, and not their truck's own" {
  tab = open_tab("/")
  tab.click("Mark 111 broken")
  tab.click("Crew sheet")
  expect tab.texts(css("tbody :is(td, th)")).filter(cell => cell != "")[..8]
    == ["101", "Alma Reyes", "Interstate 41", "Team 1, lane 1", "30", "1", "64", "0"]
  for (search, expected) in [
    ("Eli", "105|Eli Strand|Summit Pass|Team 2, lane 1|25|2|104|52"),
    ("Kit", "111|Kit Amari|Orchard Road|Broken"),
    ("Yard", "112|Yard|No driver"),
  ] {
    tab.type("Search the crew sheet", search)
    expect tab.texts(css("tbody :is(td, th)")).filter(cell => cell != "").join("|") == expected
  }
}

// Returns a truck's cells on the crew sheet, but for those that are blank.
fn line_of(tab: BrowserTab, number: Str) -> Text {
  cells = tab.texts(css("tbody :is(td, th)"))
  row = cells.chunks(8).first_where(it => it[0] == number) else panic("it isn't listed")
  row.filter(cell => cell != "").join("|")
}

test "the crew sheet goes by route, and gives no figures to a truck that waits or stands by" {
  tab = open_tab("/")
  click_each(tab, ["Mark 103 broken", "Options for 111", "Send to"])
  tab.click(css("[role=menuitemradio]", text: "Lakeshore Expressway"))
  at = tab.texts(css("#drivers .name")).find("Cal Novak") else panic("he isn't listed")
  expect tab.texts(css("#drivers .seat"))[at] == "103, broken"

  tab.click("Crew sheet")
  expect tab.texts(css("tbody tr > :first-child")).join(" ")
    == "101 102 103 104 105 106 107 111 108 109 110 112"
  expect line_of(tab, "101") == "101|Alma Reyes|Interstate 41|Waiting for a team"
  expect line_of(tab, "102") == "102|Ben Okafor|Interstate 41|Waiting for a team"
  expect line_of(tab, "111") == "111|Kit Amari|Lakeshore Expressway|Standing by"
  expect line_of(tab, "109") == "109|Ike Moreau|Mill Creek Road|Team 2, lane 1|24|1|125|62"
}

// This is a sheet of A4 within half-inch margins. Letter is a little wider.
fn put_on_paper(tab: BrowserTab) {
  tab.resize(698, 1026)
  tab.set_printing(true)
}

fn has_no_column_cut_off(tab: BrowserTab) -> Bool {
  panel = tab.bounding_box(css(".panel"))
  headings = tab.bounding_boxes(css("thead th"))
  headings.size == 8
    and headings.all(it => it.width > 0.0 and it.x + it.width <= panel.x + panel.width)
    and not tab.overflows_horizontally(css("html"))
}

test "a printout has every crew and the storm, and none of the controls" {
  tab = open_tab("/")
  tab.click("Crew sheet")
  controls: List<Text> = [
    "Print",
    "Search the crew sheet",
    "Undo",
    css("[role=tablist]"),
    css("[type=range]"),
  ]
  expect controls.all(control => tab.is_visible(control))
  cells = tab.texts(css("tbody :is(td, th)"))

  tab.click("Print")
  put_on_paper(tab)
  expect not controls.any(control => tab.is_visible(control))
  expect tab.count(css("tbody tr")) == 12 and tab.texts(css("tbody :is(td, th)")) == cells
  expect tab.texts(css(".sliders b")) == ["1.5 in/h", "10 h, 15.0 in total", "10 min a trip"]
  expect has_no_column_cut_off(tab)

  tab.set_printing(false)
  expect controls.all(control => tab.is_visible(control))
}

test "a printout of many trucks with the longest names loses no row or column" {
  set_time_limit(120s)
  longest = Name("W".repeat(40))
  fleet = List.filled_by(60, id => Truck { ..truck(id), name: Name("{id}".pad_start(33, 'W')) })
  tab = open_board(board_of([Route { ..route(1), name: longest }], fleet))
  tab.click("Crew sheet")
  put_on_paper(tab)
  expect tab.count(css("tbody tr")) == 60 and has_no_column_cut_off(tab)
  expect not tab.overflows_horizontally(css("tbody :is(td, th)", text: fleet[0].name))
  last_row = tab.bounding_boxes(css("tbody tr"))[59]
  panel = tab.bounding_box(css(".panel"))
  expect last_row.y + last_row.height <= panel.y + panel.height
}

test "a search prints one route's crews, and the paper says that others are left out" {
  tab = open_tab("/")
  tab.click("Crew sheet")
  tab.type("Search the crew sheet", "Summit")
  put_on_paper(tab)
  expect tab.texts(css("tbody tr > :first-child")) == ["104", "105"]
  expect tab.is_visible("Showing only 2 of 12 trucks, from a search for “Summit”.")
}

test "whatever is searched for, the paper has every truck or says how many it has" {
  set_time_limit(120s)
  tab = open_tab("/")
  tab.click("Crew sheet")
  for search in ["", " ", "1", "104", "road team 2", "yard", "nowhere"] {
    tab.set_printing(false)
    tab.type("Search the crew sheet", search)
    put_on_paper(tab)
    printed = tab.texts(css("tbody tr > :first-child")).count(cell => cell.to_int() is not none)
    expect tab.has_text(css("main"), "{printed} of 12 trucks") == (printed < 12)
  }
}
