import test_tabs { css, open_tab }

with test_tabs

test "the examples are the tickets that gained and lost the most, and their times add up" {
  tab = open_tab("/")
  tab.click("Compare")
  expect tab.texts(css(".summary")) == ["Your week resolves 193 tickets sooner, and 24 later."]
  expect tab.texts(css(".difference"))
    == ["46h 16m sooner", "39h 16m sooner", "18h later", "11h 42m later"]
  expect tab.texts(css(".took"))
    == ["20h 27m", "66h 43m", "56h 18m", "95h 34m", "45h 5m", "27h 5m", "53h 33m", "41h 51m"]
}

test "swapping the two weeks swaps the gains and the losses" {
  tab = open_tab("/")
  tab.click("Compare")
  tab.click("Oldest first")
  expect tab.is_visible(
    "Every ticket ends just as it does with Oldest first. Try other priorities."
  )

  tab.type(css(".rival select"), "awake")
  expect tab.texts(css(".summary")) == ["Your week resolves 24 tickets sooner, and 193 later."]
}

// The tickets add up to the week's 235, and the broken promises to its 15 and 22.
test "each city has its own share of both weeks" {
  tab = open_tab("/")
  tab.click("Compare")
  expect tab.texts(css(".cities tbody tr")) == [
    "San Francisco 22 0 / 0 0.87 / 1.07",
    "Mexico City 26 0 / 0 0.49 / 0.83",
    "São Paulo 29 0 / 0 0.43 / 0.58",
    "Berlin 26 0 / 0 0.40 / 0.61",
    "Cairo 29 0 / 0 0.52 / 0.66",
    "Mumbai 23 1 / 2 0.51 / 0.86",
    "Jakarta 28 5 / 6 0.47 / 0.73",
    "Tokyo 31 6 / 10 0.89 / 1.40",
    "Sydney 21 3 / 4 0.75 / 1.15",
  ]
}

test "the cities' bars are drawn to one scale, which the slowest fills" {
  tab = open_tab("/")
  tab.click("Compare")

  // Tokyo takes 0.89 days in the lead's week, which is 63% of its 1.40 in the other.
  tokyo = ".cities tbody tr:nth-child(8) .bars"
  expect tab.attribute(css("{tokyo} div:last-child"), "style") == "width: 100%;"
  expect (tab.attribute(css("{tokyo} div:first-child"), "style") else "").starts_with("width: 63.")
}
