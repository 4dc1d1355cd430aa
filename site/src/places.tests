import test_tabs { BrowserTab, css, open_tab, wait }
import ./moments { expect_to_survive_reload, open_at, open_saved }
import ./rules/hours { day, hour }
import ./screens { queued_names }

with test_tabs

test "a reload comes back to the same moment, with the lead's moves made" {
  tab = open_tab("/")
  tab.click("Pin June Ellis")
  tab.click("Importing old bookings, from Priya Joshi")
  tab.click("Hand to Haruka")
  tab.click("Close")
  tab.click("+1 hour")
  tab.type("Longest wait", "7")
  expect_to_survive_reload(tab)
}

test "a saved place that can't be used gives the first week" {
  tab = open_saved(each("\{", `{"week":{"seed":5,"demand":"busy","moves":[]},"now":99999999}`))
  expect tab.texts(css(".clock")) == ["Mon 11:00 in Lisbon, sample week 47"]
}

test "a saved place with a handover that's now refused opens as if it hadn't been made" {
  untouched = open_at(3 * day + 7 * hour + 30).texts(css(".clock, .workspace"))

  // An older page wrote this. On Thursday at 07:22, Samira would miss the deadline of the draft
  // that Haruka has.
  reopened = open_saved(
    `{"week":{"seed":47,"demand":"busy","moves":[{"at":4762,"order":{"hand_over":[156,"samira"]}}]},"now":4770}`
  )
  expect reopened.texts(css(".clock strong")) == ["Thu 07:30"]
  expect reopened.texts(css(".clock, .workspace")) == untouched

  // It's the place with the move that was opened, and not the one before it.
  reopened.click("+1 hour")
  expect (reopened.stored(:local, "bookmark") else "").contains(
    `[{"at":4762,"order":{"hand_over":[156,"samira"]}}]`
  )
}

test "a place that was saved before there were rotas opens on the standard one, with its moves" {
  // The old page wrote this place, and showed these results and this queue.
  tab = open_saved(
    `{"week":{"seed":47,"demand":"busy","moves":[{"at":660,"order":{"pin":[20,true]}},{"at":660,"order":{"hand_over":[27,"haruka"]}},{"at":675,"order":{"pin":[2,true]}}]},"now":675}`
  )
  expect tab.texts(css(".clock strong, .figure, .so-far"))
    == ["Mon 11:15", "15", "1 so far", "0.60", "0.22 so far"]
  expect queued_names(tab) == [
    "Greta Winter", "Nora Reed", "Yui Mori", "Dina Zaki", "Moritz Yilmaz", "Emre Winter",
    "Laila Saleh", "Salma Farouk", "Mei Hayashi", "Angus Murray", "Isla Kelly",
  ]
  expect tab.texts(css(".badge.primary")) == ["Pinned by you"]
}

test "a saved place opens only if its warning is from 30 minutes to 4 hours" {
  saved = `{"week":{"seed":47,"demand":"busy","moves":[{"at":660,"order":{"set_priorities":{"today":0,"promise":10,"waiting":0,"finish":0,"warning":MINUTES}}}]},"now":900}`
  (minutes, time, warning) = each(
    ("29", "Mon 11:00", "2h"),
    ("30", "Mon 15:00", "30m"),
    ("240", "Mon 15:00", "4h"),
    ("241", "Mon 11:00", "2h"),
  )
  tab = open_saved(saved.replace("MINUTES", minutes))
  expect tab.texts(css(".clock strong, .warning-setting b")) == [time, warning]
}

// A place on Monday at 15:00, with Haruka in at 04:00. It's text, since no Place could hold the
// impossible rotas that tests put in it.
const early_start = `{"week":{"seed":47,"demand":"busy","rota":{"starts":[4,6,8,11,14,15,6,14]},"moves":[]},"now":900}`

fn with_starts(starts: Str) -> Text { early_start.replace("4,6,8,11,14,15,6,14", starts) }

test "a place that was saved with a rota opens on that rota" {
  expect open_saved(early_start).texts(css(".clock strong, .figure")) == ["Mon 15:00", "7", "0.55"]
}

test "a saved place whose rota is impossible gives the first week" {
  // Mateo would work past midnight, the weekend has a gap, Haruka starts too soon, Lucía is
  // missing.
  starts =
    each("6,6,8,11,14,17,6,14", "6,6,8,11,14,15,4,14", "-1,6,8,11,14,15,6,14", "6,6,8,11,14,15,6")
  expect open_saved(with_starts(starts)).texts(css(".clock strong, .figure"))
    == ["Mon 11:00", "15", "0.59"]
}

test "a tab whose own rota is impossible reloads to the first week, not to the last used place" {
  tab = open_saved(early_start)
  tab.store(:tab, "place", with_starts("4,6,8,11,14,17,6,14"))
  tab.reload()
  expect tab.texts(css(".clock strong, .figure")) == ["Mon 11:00", "15", "0.59"]
}

test "two tabs each keep their own week" {
  first = open_tab("/")
  second = open_tab("/")
  first.click("Oldest first")
  second.click("+1 hour")
  expect first.texts(css(".clock strong, .figure")) == ["Mon 11:00", "22", "0.87"]
  expect second.texts(css(".clock strong, .figure")) == ["Mon 12:00", "15", "0.59"]
}

test "a reload keeps the lead's moves, though another tab was used since" {
  first = open_tab("/")
  second = open_tab("/")
  first.click("Pin June Ellis")
  second.click("+1 hour")
  first.reload()
  expect first.texts(css(".clock strong, .badge.primary")) == ["Mon 11:00", "Pinned by you"]
}

type Use = move_on | go_back | choose | pin

test "whatever is done in two tabs, a reload changes neither" {
  set_time_limit(2m)
  (first, second) = (open_tab("/"), open_tab("/"))
  first.press("n")
  use(first, each(Use.all))
  for other in Use.all {
    use(second, other)
    expect_to_survive_reload(first)
  }

  expect_to_survive_reload(second)
}

fn use(tab: BrowserTab, how: Use) {
  match how {
    :move_on => tab.press("n")
    :go_back => tab.press("b")
    :choose => tab.click("Oldest first")
    :pin => tab.click(css(".ticket:last-child .pin"))
  }
}

test "a new tab starts from the one that was used last" {
  first = open_tab("/")
  second = open_tab("/")
  second.click("+1 hour")
  first.click("Oldest first")
  first.close()
  expect open_tab("/").texts(css(".clock strong, .presets [aria-pressed=true]"))
    == ["Mon 11:00", "Oldest first"]
}

test "a new tab follows the saved progress only if it's of the tab that was used last" {
  (played, time) = each(
    (`{"tab":"a","now":900}`, "Mon 15:00"),
    (`{"tab":"b","now":900}`, "Mon 11:00"),
    (`{"tab":"a","no`, "Mon 11:00"),
  )
  tab = open_tab("/")
  tab.store(
    :local,
    "bookmark",
    `{"week":{"seed":48,"demand":"busy","moves":[]},"now":660,"tab":"a"}`,
  )
  tab.store(:local, "progress", played)
  expect open_tab("/").texts(css(".clock")) == ["{time} in Lisbon, sample week 48"]
}

test "a tab that was left playing doesn't take the place of the one that was used last" {
  set_time_limit(2m)
  first = open_tab("/")
  first.click("Play")
  first.hide()
  second = open_tab("/")
  for button in ["New week", "Start", "Pin Lachlan Murray"] { second.click(button) }
  wait(3s)
  second.close()

  third = open_tab("/")
  expect third.texts(css(".clock")) == ["Mon 11:00 in Lisbon, sample week 48"]
  expect third.attribute("Pin Lachlan Murray", "aria-pressed") == "true"

  first.show()
  first.reload()
  expect first.texts(css(".clock")) == ["Mon 14:00 in Lisbon, sample week 47"]
}

test "a playing tab that hasn't heard of the latest use doesn't write over it" {
  tab = open_tab("/")
  tab.press("p")
  latest = `{"week":{"seed":48,"demand":"busy","moves":[]},"now":660,"tab":"another"}`
  tab.store(:local, "bookmark", latest, is_heard: false)
  wait(200ms)
  expect open_tab("/").texts(css(".clock")) == ["Mon 11:00 in Lisbon, sample week 48"]
}

test "a rewind after playing is where a new tab starts" {
  tab = open_tab("/")
  tab.press("p")
  wait(200ms)
  for key in ["p", "b"] { tab.press(key) }
  expect open_tab("/").texts(css(".clock strong")) == ["Mon 11:00"]
}
