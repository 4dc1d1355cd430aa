import test_tabs { css, open_tab }

with test_tabs

test "a reload comes back to the same moment, with the lead's moves made" {
  tab = open_tab("/")
  tab.click("Pin June Ellis")
  tab.click("Payout hasn't arrived, from Putri Siregar")
  tab.click("Hand to Haruka")
  tab.click("Close")
  tab.click("+1 hour")
  tab.type("Longest wait", "7")
  before = tab.texts(css(".clock, .workspace"))

  tab.reload()
  expect tab.texts(css(".clock, .workspace")) == before
}

test "a bookmark that can't be used gives the first week" {
  tab = open_tab("/")
  tab.store(
    :local,
    "bookmark",
    each("\{", `{"week":{"seed":5,"demand":"busy","moves":[]},"now":99999999}`),
  )
  tab.reload()
  expect tab.texts(css(".clock")) == ["Mon 11:00 in Lisbon, week 47"]
}

test "two tabs each keep their own week" {
  first = open_tab("/")
  second = open_tab("/")
  first.click("Oldest first")
  second.click("+1 hour")
  expect first.texts(css(".clock strong, .figure")) == ["Mon 11:00", "22", "0.86"]
  expect second.texts(css(".clock strong, .figure")) == ["Mon 12:00", "17", "0.57"]
}

test "a reload keeps the lead's moves, though another tab was used since" {
  first = open_tab("/")
  second = open_tab("/")
  first.click("Pin June Ellis")
  second.click("+1 hour")
  first.reload()
  expect first.texts(css(".clock strong, .badge.primary")) == ["Mon 11:00", "Pinned by you"]
}

type Use = move_on | go_back | choose(Preset) | pin_the_last | reload
type Uses = List<(Bool, Use)> where it.size <= 5

test "whatever is done in two tabs, a reload changes neither" (uses: Uses) {
  set_time_limit(2m)
  tabs = [open_tab("/"), open_tab("/")]
  for (is_second, use) in uses + [(false, Use.reload), (true, Use.reload)] {
    tab = tabs[Int(is_second)]
    match use {
      :move_on => tab.press("n")
      :go_back => tab.press("b")
      :choose(preset) => tab.click(preset.label)
      :pin_the_last => tab.click(css(".ticket:last-child .pin"))
      :reload => {
        before = tab.texts(css(".clock, .workspace"))
        tab.reload()
        expect tab.texts(css(".clock, .workspace")) == before
      }
    }
  }
}
