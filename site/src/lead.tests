import test_tabs { BrowserTab, css, open_tab, wait }

with test_tabs

// Each is a control, and what's typed in it if it isn't just pressed.
const doings: List<(Text, Text?)> = [
  ("+1 hour", none),
  ("Play", none),
  ("Quickest first", none),
  ("Pin June Ellis", none),
  ("Tourist tax is missing, from Isla Kelly", none),
  ("Compare", none),
  ("How it works", none),
  ("Speed", "slow"),
  ("Longest wait", "7"),
  ("Time of the week", "900"),
]

fn place_of(tab: BrowserTab) -> List<Text> { tab.texts(css(".clock, .scoreboard, .setting b")) }

// Time passes first, in any tab that's playing.
fn expect_last_used(tab: BrowserTab) {
  wait(200ms)
  fresh = open_tab("/")
  expect place_of(fresh) == place_of(tab)
  fresh.close()
}

test "whatever the lead did last, and whoever is playing, a new tab starts where that tab is now" {
  set_time_limit(2m)
  (first, second) = (open_tab("/"), open_tab("/"))
  for key in ["3", "p"] { first.press(key) }
  expect_last_used(first)

  (control, typed) = each(doings)
  if typed is some(text) { second.type(control, text) } else { second.click(control) }
  expect_last_used(second)

  first.press("p")
  expect_last_used(first)
}

test "a tab is used by a press in a dialog, and by a change of screen or plan with the keys" {
  set_time_limit(2m)
  (first, second) = (open_tab("/"), open_tab("/"))
  (opens, control, key) = each(
    ("How it works", "Got it", "enter"),
    ("Pin June Ellis", "Console", "right"),
    ("Shifts", "Jonas’s shift", "right"),
    ("Tourist tax is missing, from Isla Kelly", "Close", "escape"),
  )
  second.click(opens)
  first.press("p")
  second.press_in(control, key)
  expect_last_used(second)
}

test "opening a tab, reloading it or leaving it by the keys isn't using it" {
  set_time_limit(2m)
  (first, second) = (open_tab("/"), open_tab("/"))
  second.press("p")
  first.reload()
  first.press("ctrl+w")
  open_tab("/").close()
  expect_last_used(second)
}
