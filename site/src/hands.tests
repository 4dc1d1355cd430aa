// What a lead's hands do to the page's sliders, for tests.
import test_tabs { BrowserTab, css, open_blank_tab }

pub fn open_phone() -> BrowserTab {
  tab = open_blank_tab()
  tab.add_touch_screen()
  tab.resize(390, 800)
  tab.visit("/")
  tab
}

// The element around the slider that has this label, which is as wide as it is.
fn slider(label: Str) -> Text { css(":has(> input[aria-label=\"{label}\"])") }

// A point halfway down a slider. `share` is how far along it that is, from 0 to 1.
fn point_on(tab: BrowserTab, label: Str, share: F64) -> (F64, F64) {
  (around, track) = (tab.bounding_box(slider(label)), tab.bounding_box(label))
  (track.x - around.x + share * track.width, track.y - around.y + track.height / 2.0)
}

// Puts a finger on a slider, slides it through these offsets from there, and lifts it. Returns
// whether the page scrolled.
pub fn swipe(tab: BrowserTab, label: Str, share: F64, path: [(F64, F64)]) -> Bool {
  (x, y) = point_on(tab, label, share)
  tab.finger_down(slider(label), x, y)
  top = tab.bounding_box(css(".page")).y
  for (right, down) in path { tab.finger_move(slider(label), x + right, y + down) }
  tab.finger_up()
  tab.bounding_box(css(".page")).y != top
}

// Moves the mouse to `share` of a slider's width, and presses nothing.
pub fn hover(tab: BrowserTab, label: Str, share: F64) {
  (x, y) = point_on(tab, label, share)
  tab.point_at(slider(label), x, y)
}

pub type Pointer = mouse | finger

// Holds a slider at `share` of its width, and drags it this many pixels to the right and down.
pub fn drag(
  tab: BrowserTab,
  pointer: Pointer,
  label: Str,
  share: F64,
  right: F64,
  down: F64 = 0.0,
) {
  if pointer == :finger {
    expect not swipe(tab, label, share, [(right, down)])
    return
  }

  (x, y) = point_on(tab, label, share)
  tab.point_at(slider(label), x, y)
  tab.pointer_down()
  tab.point_at(slider(label), x + right, y + down)
  tab.pointer_up()
}
