import test_tabs { css, open_tab }

with test_tabs

test "the crew sheet gives each driver their team's pace, and not their truck's own" {
  tab = open_tab("/")
  tab.click("Mark 111 broken")
  tab.click("Crew sheet")
  expect tab.texts(css("tbody :is(td, th)")).filter(cell => cell != "")[..8]
    == ["101", "Alma Reyes", "Interstate 41", "Team 1, lane 1", "30", "1", "64", "0"]
  for (search, expected) in [
    ("Eli", "105|Eli Strand|Summit Pass|Team 2, lane 1|25|2|104|52"),
    ("Kit", "111|Kit Amari|Orchard Road|Broken"),
    ("Yard", "112|Yard|No driver"),
  ] {
    tab.type("Search the crew sheet", search)
    expect tab.texts(css("tbody :is(td, th)")).filter(cell => cell != "").join("|") == expected
  }
}
