import test_tabs { css, open_tab }
import ../hands { open_phone, swipe }

with test_tabs

test "a preset reorders the queue at once, below the ticket that's about to break" {
  tab = open_tab("/")
  tab.click("Oldest first")
  expect tab.texts(css(".ticket .who"))[..3] == [
    "Greta Winter, 12:00 in Berlin",
    "Nora Reed, 03:00 in San Francisco",
    "June Ellis, 03:00 in San Francisco",
  ]

  expect tab.texts(css(".presets [aria-pressed=true]")) == ["Oldest first"]
  expect tab.texts(css(".setting b")) == ["2h", "0", "0", "10", "0"]
}

test "each slider changes its own setting, and leaves the presets behind" {
  tab = open_tab("/")
  tab.type("About to break its promise", "60")
  for i, factor in Factor.all { tab.type(factor.label, "{i + 5}") }
  expect tab.texts(css(".setting b")) == ["1h", "5", "6", "7", "8"]

  tab.type("About to break its promise", "45")
  expect tab.texts(css(".setting b")) == ["45m", "5", "6", "7", "8"]
  expect tab.count(css(".presets [aria-pressed=true]")) == 0
}

test "a change counts from when it's made, until the week is redone" {
  tab = open_tab("/")
  tab.click("Skip to the end")
  figures = tab.texts(css(".figure"))
  tab.click("Oldest first")
  expect tab.texts(css(".figure")) == figures
  expect tab.is_visible("The week is over, so a change can’t affect it.")

  tab.click("Redo the week with these")
  expect tab.texts(css(".clock strong")) == ["Mon 11:00"]
  expect tab.texts(css(".figure")) == ["22", "0.87"]
}

test "after a rewind, later moves are played again unless a new one replaces them" {
  tab = open_tab("/")
  tab.click("+1 hour")
  tab.click("Quickest first")
  tab.type("Time of the week", "660")
  expect tab.texts(css(".presets [aria-pressed=true]")) == ["Awake first"]
  expect tab.has_text(css(".priorities .alert"), "before 1 move of yours")

  tab.click("+1 hour")
  expect tab.texts(css(".presets [aria-pressed=true]")) == ["Quickest first"]

  tab.type("Time of the week", "660")
  tab.click("Promises first")
  expect tab.count(css(".priorities .alert")) == 0
  tab.click("+1 hour")
  expect tab.texts(css(".presets [aria-pressed=true]")) == ["Promises first"]
}

test "a swipe up or down from a weight's slider leaves the weight, and a later pin" {
  set_time_limit(2m)
  tab = open_phone()
  tab.click("+1 hour")
  tab.click("Pin June Ellis")
  tab.type("Time of the week", "660")
  tab.click("Fine-tune")
  _ = swipe(tab, "Another exchange today", 0.1, [(0.0, each(-60.0, 60.0))])
  expect tab.value("Another exchange today") == "10"

  tab.click("+1 hour")
  expect tab.attribute("Pin June Ellis", "aria-pressed") == "true"
}
