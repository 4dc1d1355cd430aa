import test_tabs { BrowserTab, css, open_tab }

with test_tabs

test "a reload comes back to the same moment, with the lead's moves made" {
  tab = open_tab("/")
  tab.click("Pin June Ellis")
  tab.click("Importing old bookings, from Priya Joshi")
  tab.click("Hand to Haruka")
  tab.click("Close")
  tab.click("+1 hour")
  tab.type("Longest wait", "7")
  before = tab.texts(css(".clock, .workspace"))

  tab.reload()
  expect tab.texts(css(".clock, .workspace")) == before
}

test "a bookmark that can't be used gives the first week" {
  tab = open_tab("/")
  tab.store(
    :local,
    "bookmark",
    each("\{", `{"week":{"seed":5,"demand":"busy","moves":[]},"now":99999999}`),
  )
  expect open_tab("/").texts(css(".clock")) == ["Mon 11:00 in Lisbon, week 47"]
}

test "a saved place with a handover that's now refused opens as if it hadn't been made" {
  // On Thursday at 07:22, Samira would miss the deadline of the draft that Haruka has.
  tab = open_tab("/")
  tab.store(:local, "bookmark", `{"week":{"seed":47,"demand":"busy","moves":[]},"now":4770}`)
  untouched = open_tab("/").texts(css(".clock, .workspace"))

  moves = `[{"at":4762,"order":{"hand_over":[156,"samira"]}}]`
  tab.store(
    :local,
    "bookmark",
    `{"week":{"seed":47,"demand":"busy","moves":` + moves + `},"now":4770}`,
  )
  reopened = open_tab("/")
  expect reopened.texts(css(".clock strong")) == ["Thu 07:30"]
  expect reopened.texts(css(".clock, .workspace")) == untouched

  // It's the place with the move that was opened, and not the one before it.
  reopened.click("+1 hour")
  expect (reopened.stored(:local, "bookmark") else "").contains(moves)
}

test "a new tab starts from the one that was used last" {
  first = open_tab("/")
  second = open_tab("/")
  second.click("+1 hour")
  first.click("Oldest first")
  first.close()
  expect open_tab("/").texts(css(".clock strong, .presets [aria-pressed=true]"))
    == ["Mon 11:00", "Oldest first"]
}

test "two tabs each keep their own week" {
  first = open_tab("/")
  second = open_tab("/")
  first.click("Oldest first")
  second.click("+1 hour")
  expect first.texts(css(".clock strong, .figure")) == ["Mon 11:00", "22", "0.87"]
  expect second.texts(css(".clock strong, .figure")) == ["Mon 12:00", "15", "0.59"]
}

test "a reload keeps the lead's moves, though another tab was used since" {
  first = open_tab("/")
  second = open_tab("/")
  first.click("Pin June Ellis")
  second.click("+1 hour")
  first.reload()
  expect first.texts(css(".clock strong, .badge.primary")) == ["Mon 11:00", "Pinned by you"]
}

type Use = move_on | go_back | choose | pin

test "whatever is done in two tabs, a reload changes neither" {
  set_time_limit(2m)
  (first, second) = (open_tab("/"), open_tab("/"))
  first.press("n")
  use(first, each(Use.all))
  for other in Use.all {
    use(second, other)
    expect_to_survive_reload(first)
  }

  expect_to_survive_reload(second)
}

fn use(tab: BrowserTab, how: Use) {
  match how {
    :move_on => tab.press("n")
    :go_back => tab.press("b")
    :choose => tab.click("Oldest first")
    :pin => tab.click(css(".ticket:last-child .pin"))
  }
}

fn expect_to_survive_reload(tab: BrowserTab) {
  before = tab.texts(css(".clock, .workspace"))
  tab.reload()
  expect tab.texts(css(".clock, .workspace")) == before
}
