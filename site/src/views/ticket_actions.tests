import test_tabs { BrowserTab, css, open_tab }
import ../moments { open_at, own_place_of, reload_at, reload_with }
import ../rules/hours { day, hour }
import ../rules/requests { draw_week }
import ../rules/week { Move, takeover }
import ../screens { open_desk, open_sheet, queued_names, row_of }

with test_tabs

const budi = "Payout hasn't arrived, from Budi Gunawan"

test "a ticket's score is shown as a sum that adds up" {
  tab = open_tab("/")

  // Her chance is 32%, less 2 for the 2 hours that her day has left. She has used 178 of 480
  // minutes, waited 58 of a day's 1,440, and needs 22 + 32 minutes more work.
  tab.click("One room was booked twice, from Mei Hayashi")
  expect tab.is_visible("Why it’s number 7 of 11")
  expect tab.texts(css(".points"))
    == ["30 × 10 = 300", "37 × 3 = 111", "4 × 0 = 0", "46 × 4 = 184", "595"]

  // His next answer is translated, so he needs 48 + 32.
  tab.click("Close")
  tab.click("+1 hour")
  tab.click(budi)
  expect tab.texts(css(".points"))
    == ["93 × 10 = 930", "4 × 3 = 12", "0 × 0 = 0", "20 × 4 = 80", "1022"]
}

test "a pin moves a ticket up, but never past one that's about to break" {
  tab = open_tab("/")
  before = tab.texts(css(".who"))
  tab.click("Pin June Ellis")
  expect tab.texts(css(".who")) == [before[0], before[10]] + before[1..10].list()
  expect tab.texts(css(".ticket .badge")) == ["About to break", "Pinned by you"]

  tab.click("Pin June Ellis")
  expect tab.texts(css(".who")) == before
}

test "handing a ticket over, and then over again, leaves its clock as it was" {
  tab = open_tab("/")
  tab.click("+1 hour")
  tab.click(budi)
  expect tab.texts(css(".agents small"))[3] == "By translation, sets a draft aside"
  tab.click("Hand to Duarte")
  expect tab.texts(css(".stage")) == ["Duarte is translating"]
  expect tab.is_visible("Duarte has it now. Its clock still reads 44m.")

  expect tab.is_disabled("Hand to Duarte")
  tab.click("Hand to Haruka")
  expect tab.texts(css(".stage")) == ["Haruka is translating"]
  expect tab.texts(css(".promise-fact")) == ["44m of 16h stopped, due Wed 08:46 in Lisbon"]
  expect tab.texts(css(".handover"))
    == ["Duarte handed over an unfinished answer. The clock wasn’t reset."]
}

test "a handover's button says who's free, and a free agent takes the draft with its clock" {
  tab = open_at(15 * hour + 30)
  open_desk(tab, :mateo)
  expect tab.has_text(css(".customer"), "Budi Gunawan")
  expect tab.texts(css(".agents button"))[..3] == [
    "Jonas By translation, sets a draft aside",
    "Duarte By translation, and free",
    "Inês By translation, and free",
  ]

  tab.click("Hand to Inês")
  expect tab.texts(css(".stage")) == ["Inês is translating"]
  expect tab.texts(css(".promise-fact .reading")) == ["44m of 16h"]
}

test "an agent who can't take a ticket says why" {
  tab = open_tab("/")
  tab.click("Locked out of my account, from Moritz Yilmaz")
  expect tab.is_disabled("Hand to Jonas") and tab.is_disabled("Hand to Haruka")
  expect tab.texts(css(".agents button"))[1..3]
    == ["Samira Someone fluent is on shift", "Jonas Has a promise to save first"]
}

test "a draft can be handed over until the minute when it would miss its deadline" {
  minute = each(46, 47)
  tab = open_at(2 * day + 8 * hour + minute, seed: 52)
  open_desk(tab, :jonas)
  expect tab.has_text(css(".customer"), "Intan Lubis")

  says = if minute == 46 { "By translation, sets a draft aside" } else { "Would miss the deadline" }
  expect tab.texts(css(".agents button"))
    == ["Haruka {says}", "Samira {says}", "Jonas Already has it"]
  for name in ["Haruka", "Samira"] { expect tab.is_disabled("Hand to {name}") == (minute == 47) }
}

test "a draft that's about to break can't go to someone who'd go home first" {
  tab = open_at(3 * day + 13 * hour + 26)
  open_desk(tab, :samira)
  expect tab.has_text(css(".customer"), "Paola Ortiz")
  expect tab.texts(css(".agents button"))[0] == "Haruka Goes home before it’s done"
  expect tab.is_disabled("Hand to Haruka")

  name = each("Jonas", "Duarte")
  tab.click("Hand to {name}")
  expect tab.texts(css(".stage")) == ["{name} is translating"]
}

test "a draft that's about to break can't go to someone who'd be late, even if its writer is" {
  tab = open_at(3 * day + 7 * hour + 22)
  open_desk(tab, :haruka)
  expect tab.has_text(css(".customer"), "Budi Halim")
  expect tab.texts(css(".agents button"))
    == ["Haruka Already has it", "Samira Would miss the deadline"]
  expect tab.is_disabled("Hand to Samira")
}

const put_off = "Put off until they wake"

fn open_on_oldest_first() -> BrowserTab {
  tab = open_tab("/")
  tab.click("Oldest first")
  tab
}

fn press_on_sheet(tab: BrowserTab, name: Str, button: Str) {
  open_sheet(tab, name)
  tab.click(button)
  tab.click("Close")
}

test "a ticket that's put off goes to the back until it's brought back, and the forecast follows" {
  tab = open_on_oldest_first()
  before = queued_names(tab)
  expect before.size == 11
    and before[..5] == ["Greta Winter", "Nora Reed", "June Ellis", "Isla Kelly", "Emre Winter"]
  expect tab.texts(css(".figure")) == ["22", "0.87"]

  open_sheet(tab, "Nora Reed")
  tab.click(put_off)
  expect tab.texts(css(".put-off p")) == ["Put off until Mon 15:00 in Lisbon."]
  expect tab.is_visible("Why it’s number 11 of 11") and tab.is_focused("Bring it back")
  tab.click("Close")
  expect row_of(tab, "Nora Reed") == (11, ["Put off"]) and row_of(tab, "June Ellis") == (2, [])
  expect tab.texts(css(".figure")) == ["23", "0.87"]

  press_on_sheet(tab, "Nora Reed", "Bring it back")
  for _ in 0..2 {
    expect queued_names(tab) == before and row_of(tab, "Nora Reed") == (2, [])
    expect tab.texts(css(".figure")) == ["22", "0.87"]
    tab.reload()
  }

  tab.click("Shifts")
  expect tab.texts(css(".moves-lost")) == ["Using it loses 2 moves of yours."]
}

fn put_three_off() -> BrowserTab {
  tab = open_on_oldest_first()
  for name in ["Isla Kelly", "June Ellis", "Nora Reed"] { press_on_sheet(tab, name, put_off) }
  tab
}

test "tickets that are put off go by the weights, outlast a reload, and count as moves" {
  tab = put_three_off()
  for _ in 0..2 {
    expect queued_names(tab)[8..] == ["Nora Reed", "June Ellis", "Isla Kelly"]
    expect tab.texts(css(".figure")) == ["22", "0.85"]
    tab.reload()
  }

  tab.click("Shifts")
  expect tab.texts(css(".moves-lost")) == ["Using it loses 3 moves of yours."]
}

test "an agent who has nothing else to answer takes a ticket that's put off" {
  tab = put_three_off()
  reload_at(tab, 13 * hour + 1)
  expect row_of(tab, "Nora Reed").1 == ["Put off"]

  reload_at(tab, 13 * hour + 2)
  open_desk(tab, :haruka)
  expect tab.has_text(css(".customer"), "Nora Reed")
  expect tab.texts(css(".stage")) == ["Haruka is writing"]
  expect tab.texts(css(".desk:nth-child(1) .doing")) == ["Writing to San Francisco, 12m left"]
}

test "a ticket comes back on the minute that its customer wakes, and a rewind puts it off again" {
  set_time_limit(2m)
  morning = 2 * day + 9 * hour
  tab = open_on_oldest_first()
  tab.type("Time of the week", "{morning}")
  expect queued_names(tab).size == 31 and row_of(tab, "Davi Rocha") == (3, [])
  expect tab.texts(css(".subject"))[2] == "Payout hasn't arrived"

  press_on_sheet(tab, "Davi Rocha", put_off)
  expect_davi(tab, 31, 31, ["Put off"])
  reload_at(tab, morning + 29)
  expect_davi(tab, 26, 26, ["Put off"])
  reload_at(tab, morning + 30)
  expect_davi(tab, 1, 26, [])

  tab.type("Time of the week", "{morning + 15}")
  expect row_of(tab, "Davi Rocha") == (queued_names(tab).size, ["Put off"])
}

fn expect_davi(tab: BrowserTab, place: Int, size: Int, marks: List<Text>) {
  expect queued_names(tab).size == size and row_of(tab, "Davi Rocha") == (place, marks)
  expect tab.texts(css(".clock-cell"))[place - 1] == "50m of 8h stopped, due Wed 18:10"
}

test "pinning brings a ticket back, and putting it off takes off the pin" {
  tab = open_on_oldest_first()
  press_on_sheet(tab, "Isla Kelly", put_off)
  tab.click("Pin Isla Kelly")
  expect row_of(tab, "Isla Kelly") == (2, ["Pinned by you"])

  press_on_sheet(tab, "Isla Kelly", put_off)
  expect row_of(tab, "Isla Kelly") == (11, ["Put off"])
  expect tab.attribute("Pin Isla Kelly", "aria-pressed") == "false"

  press_on_sheet(tab, "Isla Kelly", "Bring it back")
  expect row_of(tab, "Isla Kelly") == (4, [])
}

test "a ticket that's put off can be handed over, and is then put off no longer" {
  tab = open_on_oldest_first()
  open_sheet(tab, "June Ellis")
  tab.click(put_off)
  expect tab.count(css(".put-off")) == 1
  tab.click("Hand to Samira")
  expect tab.texts(css(".stage")) == ["Samira is writing"] and tab.count(css(".put-off")) == 0
  expect tab.texts(css(".desk:nth-child(2) .doing")) == ["Writing to San Francisco, 12m left"]
}

test "a ticket can't be put off while its customer is awake, or once it's being answered" {
  tab = open_on_oldest_first()
  untouched = tab.texts(css(".clock, .workspace"))
  (name, opener) =
    each(("Emre Winter", ".ticket:nth-child(5) .subject"), ("Yui Mori", ".desk:first-child .doing"))
  tab.click(css(opener))
  expect tab.has_text(css(".customer"), name) and not tab.is_visible(put_off)

  id = draw_week(47, :busy).find_where(it => it.customer.name == name) else panic("they write")
  var place = own_place_of(tab)
  place.week.moves.push(Move { at: takeover, order: :put_off(id) })
  reload_with(tab, place)
  expect tab.texts(css(".clock, .workspace")) == untouched

  // It's the place with the move that was opened.
  tab.click("Shifts")
  expect tab.texts(css(".moves-lost")) == ["Using it loses 1 move of yours."]
}

test "a ticket that's about to break stays first when it's put off, and its sheet says why" {
  tab = open_at(2 * day + 23 * hour)
  before = queued_names(tab)
  open_sheet(tab, "Agus Santoso")
  tab.click(put_off)
  expect tab.texts(css(".put-off p"))
    == ["Put off until Wed 23:30 in Lisbon. Putting off doesn’t move it while it’s about to break."]

  tab.click("Close")
  expect queued_names(tab) == before
    and row_of(tab, "Agus Santoso") == (1, ["About to break", "Put off"])
}

test "a broken ticket's sheet says why it's ahead, and then that it's pinned, though it doesn't move" {
  tab = open_at(day + 4 * hour)
  expect row_of(tab, "Angus Nash") == (4, ["Promise already broken"])

  open_sheet(tab, "Angus Nash")
  expect tab.is_visible("Why it’s number 4 of 25")
  expect tab.texts(css(".promise-fact .reading")) == ["4h 2m of 4h"]
  expect tab.texts(css(".hand-over p")) == ["There’s nobody on shift to hand it to."]
  expect tab.texts(css(".reasons > p"))
    == ["Its promise is already broken, so it’s ahead of the tickets that have time."]

  tab.click("Pin")
  expect tab.is_visible("Why it’s number 4 of 25")
  expect tab.texts(css(".reasons header button")) == ["Unpin"]
  expect tab.texts(css(".reasons > p"))
    == ["You pinned it, so it’s ahead of everything but promises that are about to break."]

  tab.click("Close")
  expect row_of(tab, "Angus Nash") == (4, ["Pinned by you"])
}

test "the sheet of a ticket that's put off says that a free agent will still take it" {
  tab = open_tab("/")
  open_sheet(tab, "Nora Reed")
  tab.click(put_off)
  expect tab.texts(css(".reasons > p")) == [
    "You put it off, so it’s behind every ticket that you haven’t. An agent with nothing else to "
      + "answer will still take it.",
  ]
}
