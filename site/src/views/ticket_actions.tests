import test_tabs { BrowserTab, css, open_tab }
import ../rules/hours { day, hour }

with test_tabs

const budi = "Payout hasn't arrived, from Budi Gunawan"

test "a ticket's score is shown as a sum that adds up" {
  tab = open_tab("/")

  // Her chance is 32%, less 2 for the 2 hours that her day has left. She has used 178 of 480
  // minutes, waited 58 of a day's 1,440, and needs 22 + 32 minutes more work.
  tab.click("One room was booked twice, from Mei Hayashi")
  expect tab.is_visible("Why it’s number 7 of 11")
  expect tab.texts(css(".points"))
    == ["30 × 10 = 300", "37 × 3 = 111", "4 × 0 = 0", "46 × 4 = 184", "595"]

  // His next answer is translated, so he needs 48 + 32.
  tab.click("Close")
  tab.click("+1 hour")
  tab.click(budi)
  expect tab.texts(css(".points"))
    == ["93 × 10 = 930", "4 × 3 = 12", "0 × 0 = 0", "20 × 4 = 80", "1022"]
}

test "a pin moves a ticket up, but never past one that's about to break" {
  tab = open_tab("/")
  before = tab.texts(css(".who"))
  tab.click("Pin June Ellis")
  expect tab.texts(css(".who")) == [before[0], before[10]] + before[1..10].list()
  expect tab.texts(css(".ticket .badge")) == ["About to break", "Pinned by you"]

  tab.click("Pin June Ellis")
  expect tab.texts(css(".who")) == before
}

test "handing a ticket over, and then over again, leaves its clock as it was" {
  tab = open_tab("/")
  tab.click("+1 hour")
  tab.click(budi)
  expect tab.texts(css(".agents small"))[3] == "By translation, sets a draft aside"
  tab.click("Hand to Duarte")
  expect tab.texts(css(".stage")) == ["Duarte is translating"]
  expect tab.is_visible("Duarte has it now. Its clock still reads 44m.")

  expect tab.is_disabled("Hand to Duarte")
  tab.click("Hand to Haruka")
  expect tab.texts(css(".stage")) == ["Haruka is translating"]
  expect tab.texts(css(".promise-fact")) == ["44m of 16h stopped, due Wed 08:46 in Lisbon"]
  expect tab.texts(css(".handover"))
    == ["Duarte handed over an unfinished answer. The clock wasn’t reset."]
}

test "an agent who can't take a ticket says why" {
  tab = open_tab("/")
  tab.click("Locked out of my account, from Moritz Yilmaz")
  expect tab.is_disabled("Hand to Jonas") and tab.is_disabled("Hand to Haruka")
  expect tab.texts(css(".agents button"))[1..3]
    == ["Samira Someone fluent is on shift", "Jonas Has a promise to save first"]
}

// Opens the sheet of the draft that's on a desk, in a busy week with no moves. The time bar only
// stops every quarter of an hour, so this starts from a saved place.
fn open_draft(seed: Int, now: Int, writer: Agent) -> BrowserTab {
  place = `{"week":{"seed":` + "{seed}" + `,"demand":"busy","moves":[]},"now":` + "{now}}"
  open_tab("/").store(:local, "bookmark", place)
  tab = open_tab("/")
  tab.click(css(".desk:nth-child({Int(writer) + 1}) .doing"))
  tab
}

test "a draft can be handed over until the minute when it would miss its deadline" {
  minute = each(46, 47)
  tab = open_draft(52, 2 * day + 8 * hour + minute, :jonas)
  expect tab.has_text(css(".customer"), "Intan Lubis")

  says = if minute == 46 { "By translation, sets a draft aside" } else { "Would miss the deadline" }
  expect tab.texts(css(".agents button"))
    == ["Haruka {says}", "Samira {says}", "Jonas Already has it"]
  for name in ["Haruka", "Samira"] { expect tab.is_disabled("Hand to {name}") == (minute == 47) }
}

test "a draft that's about to break can't go to someone who'd go home first" {
  tab = open_draft(47, 3 * day + 13 * hour + 26, :samira)
  expect tab.has_text(css(".customer"), "Paola Ortiz")
  expect tab.texts(css(".agents button"))[0] == "Haruka Goes home before it’s done"
  expect tab.is_disabled("Hand to Haruka")

  name = each("Jonas", "Duarte")
  tab.click("Hand to {name}")
  expect tab.texts(css(".stage")) == ["{name} is translating"]
}

test "nor to someone who'd be late, though its writer will be late too" {
  tab = open_draft(47, 3 * day + 7 * hour + 22, :haruka)
  expect tab.has_text(css(".customer"), "Budi Halim")
  expect tab.texts(css(".agents button"))
    == ["Haruka Already has it", "Samira Would miss the deadline"]
  expect tab.is_disabled("Hand to Samira")
}
