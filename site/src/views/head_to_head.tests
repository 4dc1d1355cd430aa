import test_tabs { css, open_tab }

with test_tabs

test "the examples are the tickets that gained and lost the most, and their times add up" {
  tab = open_tab("/")
  tab.click("Compare")
  expect tab.texts(css(".summary")) == ["Your week resolves 187 tickets sooner, and 27 later."]
  expect tab.texts(css(".difference"))
    == ["47h 14m sooner", "46h 54m sooner", "16h 6m later", "10h 44m later"]
  expect tab.texts(css(".took"))
    == ["47h 50m", "95h 4m", "19h 49m", "66h 43m", "23h 59m", "7h 53m", "53h 5m", "42h 21m"]
}

test "swapping the two weeks swaps the gains and the losses" {
  tab = open_tab("/")
  tab.click("Compare")
  tab.click("Oldest first")
  expect tab.is_visible(
    "Every ticket ends just as it does with Oldest first. Try other priorities."
  )

  tab.type(css(".rival select"), "awake")
  expect tab.texts(css(".summary")) == ["Your week resolves 27 tickets sooner, and 187 later."]
}

// The tickets add up to the week's 235, and the broken promises to its 16 and 24.
test "each city has its own share of both weeks" {
  tab = open_tab("/")
  tab.click("Compare")
  expect tab.texts(css(".cities tbody tr")) == [
    "San Francisco 22 1 / 2 0.84 / 1.10",
    "Mexico City 26 0 / 0 0.58 / 0.80",
    "São Paulo 29 0 / 0 0.38 / 0.61",
    "Berlin 26 0 / 0 0.41 / 0.62",
    "Cairo 29 0 / 0 0.51 / 0.65",
    "Mumbai 23 1 / 2 0.51 / 0.86",
    "Jakarta 28 5 / 6 0.48 / 0.73",
    "Tokyo 31 6 / 10 0.91 / 1.41",
    "Sydney 21 3 / 4 0.72 / 1.17",
  ]
}

test "the cities' bars are drawn to one scale, which the slowest fills" {
  tab = open_tab("/")
  tab.click("Compare")

  // Tokyo takes 0.91 days in the lead's week, which is 64% of its 1.41 in the other.
  tokyo = ".cities tbody tr:nth-child(8) .bars"
  expect tab.attribute(css("{tokyo} div:last-child"), "style") == "width: 100%;"
  expect (tab.attribute(css("{tokyo} div:first-child"), "style") else "").starts_with("width: 64.")
}
