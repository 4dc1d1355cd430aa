import test_tabs { css, open_tab, wait }
import ../moments { open_at }
import ../rules/hours { day, hour }
import ../screens { open_sheet, search_tickets }

with test_tabs

const isla = "Tourist tax is missing, from Isla Kelly"

test "a ticket's sheet has its facts and its conversation so far" {
  tab = open_tab("/")
  tab.click(isla)
  expect tab.texts(css(".customer"))
    == ["Isla Kelly writes in English from Sydney, where it’s Mon 22:00."]
  expect tab.texts(css(".facts dd")) == [
    "Waiting for an agent",
    "3h 29m of 16h stopped, due Wed 02:31 in Lisbon, while the hub is closed",
    "Up 07:30–22:00 At work 09:00–17:00",
    "Replies in about 2h, if awake",
  ]

  expect tab.count(css(".conversation li")) == 3

  tab.click("Close")
  tab.type("Time of the week", "1305")
  tab.click(isla)
  expect tab.texts(css(".conversation li"))[2..] == [
    "Per guest, but children don't pay. Isla Kelly, Mon 18:59 their time",
    "I've added it. Up to what age is it waived? Duarte, Mon 23:36 their time",
    "Under thirteen. Isla Kelly, Tue 08:38 their time",
  ]
}

test "the timeline marks as counted just the part of the wait that was in working hours" {
  tab = open_tab("/")
  tab.type("Time of the week", "1305")
  tab.click(isla)

  // She wrote at 13:31 and left work at 17:00. The drawing starts at her midnight.
  counted = css(".history rect.counted")
  expect tab.attribute(counted, "x") == "811" and tab.attribute(counted, "width") == "209"
  expect tab.count(css(".history rect.waited")) == 3
  expect tab.texts(css(".history .day-names li")) == ["Mon", "Tue"]
}

test "opening a ticket stops time, and Escape closes it" {
  tab = open_tab("/")
  tab.click("Play")
  tab.click("Writing to Tokyo, 14m left")
  wait(5s)
  expect tab.texts(css(".stage")) == ["Haruka is writing"]

  tab.press("escape")
  expect tab.count(css("dialog")) == 0 and tab.texts(css(".clock strong")) == ["Mon 11:00"]
}

test "a sheet says how much of the clock was counted while the hub was closed" {
  tab = open_tab("/")
  tab.click("Skip to the end")
  search_tickets(tab, "Yui Sato")
  tab.click("Guest wants a refund, from Yui Sato")
  expect tab.texts(css(".while-closed"))
    == ["Of the 4h 52m on its clock, 4h 42m was while the hub was closed."]
}

test "a resolved ticket's sheet has its whole conversation, and nothing left to do" {
  tab = open_tab("/")
  tab.click("Skip to the end")
  expect tab.is_visible("All 235 tickets are resolved, and 41 took over a day.")

  search_tickets(tab, "Budi Gunawan")
  tab.click("Payout hasn't arrived, from Budi Gunawan")
  expect tab.texts(css(".stage")) == ["Resolved in 15h 37m"]
  expect tab.count(css(".hand-over, .reasons")) == 0

  messages = tab.texts(css(".conversation .theirs, .conversation .ours"))
  expect messages.size == 9
  expect tab.texts(css(".conversation .ours small"))[0]
    == "Duarte, by translation, Mon 18:28 their time"
  expect messages[8] == "That’s everything. Thank you! Budi Gunawan, Tue 07:23 their time"
}

test "a sheet whose clock has no room for its answers gives both figures, and no time to spare" {
  set_time_limit(2m)
  (seed, name, minutes, place, left, writing) = each(
    (50, "Takumi Ono", 7 * hour + 15, "number 5 of 28", "16m", "1h 24m"),
    (47, "Rin Abe", 7 * hour, "number 3 of", "51m", "52m"),
  )
  tab = open_at(3 * day + minutes, seed: seed)
  open_sheet(tab, name)
  expect tab.has_text(css(".reasons h3"), place)
  expect tab.texts(css(".figure")) == if seed == 50 { ["13", "0.58"] } else { ["15", "0.59"] }
  expect not tab.has_text(css("dialog"), "time to spare")
  expect tab.texts(css(".reasons > p")) == [
    "It goes by its score, but has {left} left on its clock, and this answer and all later answers "
      + "take {writing} to write. Its promise may break unless some of that writing is done outside "
      + "the customer’s working hours.",
  ]
}

test "a sheet whose clock has a minute more than its answers take says that it has time to spare" {
  set_time_limit(2m)
  tab = open_at(3 * day + 8 * hour + 30)
  open_sheet(tab, "Sora Ito")
  expect tab.has_text(css(".reasons h3"), "number 2 of")
  expect tab.texts(css(".reasons > p")) == [
    "Its promise has time to spare, counting this answer and all later answers, so it goes by its score.",
  ]
}
