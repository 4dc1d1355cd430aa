import test_tabs { css, open_tab }

with test_tabs

test "the examples are the tickets that gained and lost the most, and their times add up" {
  tab = open_tab("/")
  tab.click("Compare")
  expect tab.texts(css(".summary")) == ["Your week resolves 180 tickets sooner, and 32 later."]
  expect tab.texts(css(".difference"))
    == ["46h 56m sooner", "40h 43m sooner", "18h 58m later", "8h 30m later"]
  expect tab.texts(css(".took"))
    == ["19h 47m", "66h 43m", "5h 23m", "46h 6m", "51h 9m", "32h 11m", "50h 38m", "42h 8m"]
}

test "swapping the two weeks swaps the gains and the losses" {
  tab = open_tab("/")
  tab.click("Compare")
  tab.click("Oldest first")
  expect tab.is_visible(
    "Every ticket ends just as it does with Oldest first. Try other priorities."
  )

  tab.type(css(".rival select"), "awake")
  expect tab.texts(css(".summary")) == ["Your week resolves 32 tickets sooner, and 180 later."]
}

// The tickets add up to the week's 235, and the broken promises to its 17 and 22.
test "each city has its own share of both weeks" {
  tab = open_tab("/")
  tab.click("Compare")
  expect tab.texts(css(".cities tbody tr")) == [
    "San Francisco 22 2 / 0 0.80 / 1.09",
    "Mexico City 26 0 / 0 0.46 / 0.75",
    "São Paulo 29 0 / 0 0.36 / 0.59",
    "Berlin 26 0 / 0 0.40 / 0.57",
    "Cairo 29 0 / 0 0.51 / 0.62",
    "Mumbai 23 1 / 2 0.51 / 0.84",
    "Jakarta 28 5 / 6 0.47 / 0.73",
    "Tokyo 31 7 / 10 0.95 / 1.41",
    "Sydney 21 2 / 4 0.71 / 1.17",
  ]
}

test "the cities' bars are drawn to one scale, which the slowest fills" {
  tab = open_tab("/")
  tab.click("Compare")

  // Tokyo takes 0.95 days in the lead's week, which is 67% of its 1.41 in the other.
  tokyo = ".cities tbody tr:nth-child(8) .bars"
  expect tab.attribute(css("{tokyo} div:last-child"), "style") == "width: 100%;"
  expect (tab.attribute(css("{tokyo} div:first-child"), "style") else "").starts_with("width: 67.")
}
