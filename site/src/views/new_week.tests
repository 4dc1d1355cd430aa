import test_tabs { css, open_tab }

with test_tabs

test "a new week brings other customers, and keeps the lead's priorities" {
  tab = open_tab("/")
  tab.click("+1 hour")
  tab.click("Quickest first")
  tab.click("New week")
  expect tab.has_text(css("dialog"), "the rest of sample week 47 is forgotten")
  expect tab.value("Sample week number") == "48"

  tab.type("Sample week number", "7")
  tab.type("Demand", "quiet")
  tab.click("Start")
  expect tab.texts(css(".clock")) == ["Mon 11:00 in Lisbon, sample week 7"]
  expect tab.has_text(css(".scoreboard"), "All 190 tickets")
  expect tab.texts(css(".presets [aria-pressed=true]")) == ["Quickest first"]

  // The presets are played again for the new week, so the lead's row matches its own.
  tab.click("Compare")
  rows = tab.texts(css(".runs tbody tr"))
  expect rows[0].replace("Your week", "Quickest first") == rows[4]
}

test "a week number that's blank or out of range can't be started, and Cancel changes nothing" {
  tab = open_tab("/")
  tab.click("New week")
  tab.type("Sample week number", each("", "0", "10000", "soon"))
  expect tab.is_disabled("Start")

  tab.click("Cancel")
  expect tab.count(css("dialog")) == 0
  expect tab.texts(css(".clock")) == ["Mon 11:00 in Lisbon, sample week 47"]
}

test "after the last sample week, the first is offered" {
  tab = open_tab("/")
  tab.click("New week")
  tab.type("Sample week number", "9999")
  tab.click("Start")
  expect tab.texts(css(".clock")) == ["Mon 11:00 in Lisbon, sample week 9999"]

  tab.click("New week")
  expect tab.value("Sample week number") == "1"
}
