import test_tabs { css, open_tab }

with test_tabs

// The figures here were worked out by hand. Summit Pass, for one, takes 44 minutes to plow and two
// trips of 30, which its two teams share.
test "the example district shows each route's figures, and their totals" {
  tab = open_tab("/")
  expect tab.texts(css(".route h2"))
    == ["Interstate 41", "Summit Pass", "Lakeshore Expressway", "Mill Creek Road", "Orchard Road"]
  expect tab.texts(css(".facts"))[0] == "Critical · 12 mi · 3 lanes each way · target 80 min"
  expect tab.texts(css(".gap")) == ["64 min", "52 min", "83 min", "63 min", "82 min"]
  expect tab.texts(css(".depth")) == ["1.6 in", "1.3 in", "2.1 in", "1.6 in", "2.1 in"]
  expect tab.texts(css(".refills"))[..2] == ["1 a circuit", "2 a circuit"]
  expect tab.texts(css(".summary dd"))
    == ["5 of 5", "11 of 12", "282 tons", "2.1 in, on Lakeshore Expressway"]
}
