import test_tabs { css, open_tab }

with test_tabs

test "the map counts each city's waiting tickets, and tells its time" {
  tab = open_tab("/")
  expect tab.texts(css(".city .dot")) == ["2", "", "", "3", "2", "1", "", "1", "2"]
  expect tab.texts(css(".city small"))
    == ["03:00", "05:00", "08:00", "12:00", "13:00", "16:30", "18:00", "20:00", "22:00"]
}

test "there's a line for each answer that's being written, and none at night" {
  tab = open_tab("/")
  expect tab.count(css(".route")) == 4 and tab.count(css(".hub.closed")) == 0
  expect tab.attribute(css(".route:nth-of-type(4)"), "d") == globe.route_to(:mumbai)

  tab.type("Time of the week", "1440")
  expect tab.count(css(".route")) == 0 and tab.count(css(".hub.closed")) == 1
}
