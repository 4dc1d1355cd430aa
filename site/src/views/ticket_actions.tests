import test_tabs { css, open_tab }

with test_tabs

const putri = "Payout hasn't arrived, from Putri Siregar"

// Her chance is 77%, less 7 for the 3 hours that her day has left. She has used 119 of 480 minutes,
// waited 209 of a day's 1,440, and needs 28 + 56 minutes more work.
test "a ticket's score is shown as a sum that adds up" {
  tab = open_tab("/")
  tab.click(putri)
  expect tab.is_visible("Why it’s number 7 of 12")
  expect tab.texts(css(".points"))
    == ["70 × 10 = 700", "24 × 3 = 72", "14 × 0 = 0", "16 × 4 = 64", "836"]
}

test "a pin moves a ticket up, but never past one that's about to break" {
  tab = open_tab("/")
  before = tab.texts(css(".who"))
  tab.click("Pin June Ellis")
  expect tab.texts(css(".who")) == [before[0], before[11]] + before[1..11].list()
  expect tab.texts(css(".ticket .badge")) == ["About to break", "Pinned by you"]

  tab.click("Pin June Ellis")
  expect tab.texts(css(".who")) == before
}

test "handing a ticket over, and then over again, leaves its clock as it was" {
  tab = open_tab("/")
  tab.click(putri)
  expect tab.texts(css(".agents small"))[3] == "By translation, sets a draft aside"
  tab.click("Hand to Duarte")
  expect tab.texts(css(".stage")) == ["Duarte is translating"]
  expect tab.is_visible("Duarte has it now. Its clock still reads 1h 59m.")

  expect tab.is_disabled("Hand to Duarte")
  tab.click("Hand to Haruka")
  expect tab.texts(css(".stage")) == ["Haruka is translating"]
  expect tab.texts(css(".promise-fact")) == ["1h 59m of 8h stopped, due Tue 07:31 in Lisbon"]
  expect tab.texts(css(".handover"))
    == ["Duarte handed over an unfinished answer. The clock wasn’t reset."]
}

test "an agent who can't take a ticket says why" {
  tab = open_tab("/")
  tab.click("Locked out of my account, from Moritz Yilmaz")
  expect tab.is_disabled("Hand to Jonas") and tab.is_disabled("Hand to Haruka")
  expect tab.texts(css(".agents button"))[1..3]
    == ["Samira Someone fluent is on shift", "Jonas Has a promise to save first"]
}
