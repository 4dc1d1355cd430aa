import test_tabs { css, open_tab }
import ../rules/priorities { Preset }
import ../rules/week { Week, takeover }
import ../screens { queued_names }

with test_tabs

// The figures here were worked out by hand from each customer's hours and messages.
test "each row shows its customer's time, the outlook and the promise clock" {
  tab = open_tab("/")
  rows = tab.texts(css(".ticket"))
  expect tab.texts(css(".queue h2")) == ["11 waiting"] and rows.size == 11
  expect rows[0]
    == "1 Weekend prices are wrong About to break Greta Winter, 12:00 in Berlin "
      + "100% chance bedtime in 11h 1h 46m of 4h running, due Mon 13:14"
  expect rows[6]
    == "7 One room was booked twice Mei Hayashi, 20:00 in Tokyo "
      + "32% chance bedtime in 2h 2h 58m of 8h stopped, due Tue 04:32"
  expect rows[7]
    == "8 Guests get no confirmation Angus Murray, 22:00 in Sydney "
      + "Not today too late for a reply 3h 33m of 8h stopped, due Tue 02:27"
  expect rows[9]
    == "10 Tourist tax is missing Nora Reed, 03:00 in San Francisco "
      + "Asleep wakes in 4h 0m of 4h stopped, due Mon 20:30"

  tab.click("+1 hour")
  expect tab.texts(css(".ticket"))[0]
    == "1 Payout hasn't arrived Budi Gunawan, 19:00 in Jakarta to translate "
      + "100% chance bedtime in 2h 30m 44m of 16h stopped, due Wed 08:46"
}

// This takes its order from the rules, so it needn't be redone when the simulation changes.
test "the rows are in the order that the rules give" {
  preset = each(Preset.all)
  tab = open_tab("/")
  tab.click(preset.label)

  hub = Week { seed: 47, demand: :busy }.run_on(preset.priorities).hub_at(takeover)
  names = hub.queue().map(it => hub.tickets[it.id].request.customer.name)
  expect names.size > 1 and queued_names(tab) == names
}

test "a strip shows the customer's next 24 hours, and where the promise breaks" {
  tab = open_tab("/")

  // At 03:00, Nora gets up in 4 hours, works from 08:30 for 8, and has a promise of 4.
  awake = css(".ticket:nth-child(10) .awake")
  working = css(".ticket:nth-child(10) .working")
  expect tab.attribute(awake, "x") == "240" and tab.attribute(awake, "width") == "840"
  expect tab.attribute(working, "x") == "330" and tab.attribute(working, "width") == "480"
  expect tab.attribute(css(".ticket:nth-child(10) .deadline"), "x1") == "570"
}

test "the legend names a strip's three colors, and the mark where a promise breaks" {
  expect open_tab("/").texts(css(".queue .legend li"))
    == ["Asleep", "Awake", "At work", "Promise breaks"]
}

test "a promise's meter is as full as its clock" {
  // Greta has used 106 of 240 minutes.
  expect open_tab("/").attribute(css(".ticket:first-child .meter div"), "style") == "width: 44%;"
}

test "the queue says so when it's empty" {
  tab = open_tab("/")
  expect not tab.is_visible("Nobody is waiting for an agent.")
  tab.click("Skip to the end")
  expect tab.is_visible("Nobody is waiting for an agent.")
}
