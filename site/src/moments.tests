// How tests bring the page to a moment. The time bar only stops every quarter of an hour, so these
// go by a saved place.
import json
import test_tabs { BrowserTab, css, open_blank_tab }
import ./places { Place }
import ./rules/rota { Rota, standard_rota }
import ./rules/week { Seed, Week, WeekTime }

// Opens a busy sample week in which the lead has made no moves.
pub fn open_at(now: WeekTime, seed: Seed = 47, rota: Rota = standard_rota) -> BrowserTab {
  open_saved(json.encode(Place { week: Week { seed, demand: :busy, rota }, now }))
}

// Opens a new tab, with this text saved as the last used place. It's for places that an older page
// wrote, and those that no page could have.
pub fn open_saved(text: Str) -> BrowserTab {
  tab = open_blank_tab()
  tab.store(:local, "bookmark", text)
  tab.visit("/")
  tab
}

pub fn own_place_of(tab: BrowserTab) -> Place {
  text = tab.stored(:tab, "place") else panic("the tab has saved its place")
  json.try_decode<Place>(text) else panic("a tab's own place can be read")
}

pub fn reload_with(tab: BrowserTab, place: Place) {
  tab.store(:tab, "place", json.encode(place))
  tab.reload()
}

// Takes a tab to another moment of its week, and keeps the lead's moves.
pub fn reload_at(tab: BrowserTab, now: WeekTime) {
  reload_with(tab, Place { ..own_place_of(tab), now })
}

pub fn expect_to_survive_reload(tab: BrowserTab) {
  before = tab.texts(css(".clock, .workspace"))
  tab.reload()
  expect tab.texts(css(".clock, .workspace")) == before
}
