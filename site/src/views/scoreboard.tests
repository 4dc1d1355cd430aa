import test_tabs { css, open_tab }
import ../rules/priorities { Preset }
import ../rules/week { Week }
import ../screens { search_tickets }

with test_tabs

test "the forecast is just how the week turns out" {
  tab = open_tab("/")
  expect tab.texts(css(".figure")) == ["15", "0.59"]
  expect tab.texts(css(".baseline")) == ["22 with Oldest first", "0.87 with Oldest first"]

  tab.type("Time of the week", "3600")
  tab.click("Quickest first")
  forecast = tab.texts(css(".figure"))
  expect forecast != ["15", "0.59"]

  tab.click("Skip to the end")
  expect tab.is_visible("How your week went") and tab.texts(css(".figure")) == forecast
}

// By 11:00 only Yui Sato's promise has broken, and the average is of the nine resolved tickets.
test "the figures so far agree with the list of tickets" {
  tab = open_tab("/")
  search_tickets(tab, "Resolved")
  days = tab.texts(css(".all-tickets tbody td:last-child")).filter_map(text => text.to_float())
  expect days.size == 9 and tab.has_text(css(".scoreboard"), " 9 are resolved so far.")
  expect tab.texts(css(".so-far")) == ["1 so far", "{(days.sum() / 9.0).to_fixed(2)} so far"]
}

// This takes its figures from the rules, so it needn't be redone when the simulation changes.
test "each place on the scoreboard shows the results of the right hub" {
  tab = open_tab("/")
  tab.click("Promises first")
  tab.type("Time of the week", "4005")

  week = Week { seed: 47, demand: :busy }.run_on(Preset.promises.priorities)
  places = [
    (css(".figure"), week.ending()),
    (css(".so-far"), week.hub_at(4005)),
    (css(".baseline"), week.run_on(Preset.oldest.priorities).ending()),
  ]

  for (place, hub) in places {
    total = results(hub)
    expect tab.texts(place).map(text => Text(text.cut(' ').0))
      == ["{total.broken}", words.days(total.average_days())]
  }
}
