// What the browser remembers. Each tab keeps its own place for a reload, and a new tab starts where
// the one that was used last has got to.
import json { Json }
import page
import storage
import ./rules/week { Week, WeekTime, takeover }

// Only the lead's place is saved, since the hub can be worked out again from that. The last used
// place also says which tab it's from.
pub data Place { week: Week, now: WeekTime, tab: Text? = none }
Place is Json

// How far a tab has played since the lead last used it.
data Progress { tab: Text, now: WeekTime }
Progress is Json

// This week was picked to open with, since it starts with a full queue.
pub const first_place = Place { week: Week { seed: 47, demand: :busy }, now: takeover }

// Browsers already hold places under these keys, so the keys can't follow the names. A place that's
// missing or can't be read gives the first place.
live own_place = storage.slot("place", first_place, area: :tab)
live last_used = storage.slot("bookmark", first_place)

// Time passing is saved apart from the last used place. Storage has no lock, so even a tab that
// looked first could write over one that had only just been used.
live progress = storage.slot<Progress?>("progress", none)
var this_tab = page.uuid()

live is_reloaded = @own_place.found is not none or @own_place.is_unreadable

// Where this tab opens.
pub live start = if @is_reloaded { @own_place.value } else { where_last_used_got_to() }

fn where_last_used_got_to() -> Place {
  place = @last_used.value
  if @progress.value is some(played) and played.tab == place.tab {
    Place { ..place, now: played.now }
  } else {
    place
  }
}

pub fn save_for_reload(week: Week, now: WeekTime) { @own_place.set(Place { week, now }) }

// Makes this the tab that a new one starts from.
pub fn save_as_last_used(week: Week, now: WeekTime) {
  @last_used.set(Place { week, now, tab: @this_tab })
  @progress.set(Progress { tab: @this_tab, now })
}

// Lets a new tab follow this one as it plays, unless another has been used since.
pub fn save_progress(now: WeekTime) {
  if @last_used.value.tab == @this_tab { @progress.set(Progress { tab: @this_tab, now }) }
}
