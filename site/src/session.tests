import test_tabs { css, wait }
import ./moments { expect_to_survive_reload, open_at }
import ./rules/hours { hour }
import ./rules/samples { rota_with, round_the_clock }
import ./screens { open_desk }

with test_tabs

test "the rota stays through a rewind, a redo, a new week and a reload" {
  tab = open_at(15 * hour, rota: rota_with([(:haruka, 4)]))
  expect tab.texts(css(".clock strong, .figure")) == ["Mon 15:00", "7", "0.55"]
  tab.press("b")
  expect tab.texts(css(".clock strong, .figure")) == ["Mon 14:00", "7", "0.55"]
  tab.click("Redo the week with these")
  expect tab.texts(css(".clock strong, .figure")) == ["Mon 11:00", "7", "0.55"]

  tab.click("New week")
  tab.click("Start")
  expect tab.texts(css(".agent"))[0] == "Haruka Japanese, 04–12"
  expect_to_survive_reload(tab)
}

test "all that shows the hub's hours goes by the rota in use" {
  long_days = rota_with([(:haruka, 0), (:mateo, 16), (:tomas, 4), (:lucia, 13)])
  tab = open_at(day + 2 * hour, rota: long_days)
  expect tab.count(css(".hub.closed")) == 0
  expect tab.texts(css(".agent small"))[0] == "Japanese, 00–08"
  expect tab.texts(css(".agent small"))[5] == "Spanish, 16–24"
  expect tab.attribute(css(".days li:nth-child(5)"), "style") == "--opens: 0; --closes: 24;"
  expect tab.attribute(css(".days li:nth-child(6)"), "style") == "--opens: 4; --closes: 22;"

  // Nights only pass faster while the hub is closed.
  tab.click("Play")
  wait(1s)
  expect tab.texts(css(".clock strong")) == ["Tue 03:00"]

  tab.click("Pause")
  tab.type("Time of the week", "{5 * day + 2 * hour}")
  expect tab.count(css(".hub.closed")) == 1
    and tab.texts(css(".doing")) == ["In at 04:00", "In at 13:00"]

  tab.click("How it works")
  expect tab.has_text(css(".guide"), "open 00:00–24:00 on weekdays and 04:00–22:00 at the weekend")
}

test "a sheet says that a deadline comes while the hub is closed only if it does on this rota" {
  tab = open_at(day - 1, rota: round_the_clock())
  open_desk(tab, :mateo)
  expect tab.texts(css(".promise-fact small")) == ["running, due Tue 02:33 in Lisbon"]
}

test "the presets are played on the rota in use, and Compare says so" {
  tab = open_at(takeover, rota: rota_with([(:haruka, 4)]))
  expect tab.texts(css(".baseline")) == ["19 with Oldest first", "0.90 with Oldest first"]

  tab.click("Compare")
  expect tab.texts(css(".runs tbody tr")).map(row => Text(row.cut_last(' ').0)) == [
    "Your week 7 0.55",
    "Awake first 7 0.55",
    "Promises first 6 0.63",
    "Oldest first 19 0.90",
    "Quickest first 22 0.67",
  ]

  expect tab.has_text(
    css("main"),
    "All five use your rota, with the hub open 04:00–23:00 on weekdays and 06:00–23:00 at the weekend.",
  )
}
