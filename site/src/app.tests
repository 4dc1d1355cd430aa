import random
import test_tabs { BrowserTab, css, open_blank_tab, open_tab, wait }
import ./hands { Pointer, drag, open_phone, swipe }
import ./screens { queued_names }

with test_tabs

test "README.md's example runs as it's shown" {
  tab = open_tab("/")
  expect tab.texts(css(".clock")) == ["Mon 11:00 in Lisbon, sample week 47"]
  expect tab.texts(css(".scoreboard h2, .figure, .presets [aria-pressed=true]"))
    == ["Where your week is heading", "15", "0.59", "Awake first"]

  before = queued_names(tab)
  tab.click("Promises first")
  expect queued_names(tab) != before and tab.texts(css(".figure")) == ["12", "0.68"]

  tab.click("Skip to the end")
  expect tab.texts(css(".figure")) == ["12", "0.68"]
}

test "the clock runs at the chosen speed, and stops when paused" {
  tab = open_tab("/")
  expect tab.texts(css(".clock strong")) == ["Mon 11:00"]
  tab.click("Play")
  wait(2s)
  tab.click("Pause")
  wait(2s)
  expect tab.texts(css(".clock strong")) == ["Mon 13:00"]

  tab.type("Speed", "slow")
  tab.click("Play")
  wait(1s)
  tab.click("Pause")
  tab.click("+1 hour")
  expect tab.texts(css(".clock strong")) == ["Mon 14:10"]
}

test "the night passes four times as fast" {
  tab = open_tab("/")
  tab.type("Time of the week", "1440")
  tab.click("Play")
  wait(1s)
  expect tab.texts(css(".clock strong")) == ["Tue 04:00"]
}

test "time can be dragged either way, but not to before the lead came in" {
  tab = open_tab("/")
  tab.type("Time of the week", "3000")
  expect tab.texts(css(".clock strong")) == ["Wed 02:00"]
  tab.type("Time of the week", "0")
  expect tab.texts(css(".clock strong")) == ["Mon 11:00"]
}

test "a swipe up from Friday on the time bar scrolls the page, and leaves the time" {
  set_time_limit(2m)
  tab = open_phone()
  friday_noon = 4.5 / F64(tab.count(css(".days li")))
  expect swipe(tab, "Time of the week", friday_noon, [(0.0, -150.0)])
  expect tab.texts(css(".clock strong")) == ["Mon 11:00"]
}

test "the time bar and the priorities can be pressed, dragged sideways, and then moved by keys" {
  set_time_limit(2m)
  pointer = each(Pointer.all)
  tab = open_phone()
  tab.click("Fine-tune")
  for (label, middle, end, next) in [
    ("Longest wait", "5", "0", "1"),
    ("About to break its promise", "135", "30", "45"),
    ("Time of the week", "5040", "660", "675"),
  ] {
    drag(tab, pointer, label, 0.5, 0.0)
    expect tab.value(label) == middle
    drag(tab, pointer, label, 0.5, -tab.bounding_box(label).width / 2.0)
    expect tab.value(label) == end
    tab.press("right")
    expect tab.value(label) == next
  }
}

test "the time bar marks each midnight, where the hub stays open overnight" {
  set_time_limit(2m)
  tab = open_tab("/")
  tab.click("Shifts")
  tab.type("Haruka’s shift", "0")
  tab.type("Mateo’s shift", "16")
  tab.click("Use this plan")
  tab.resize(each(360, 1280), 800)

  bar = tab.bounding_box(css(".days"))
  days = tab.count(css(".days li"))
  marks = tab.bounding_boxes(css(".midnight"))
  expect days >= 7 and marks.size == days - 1
  for date, mark in marks {
    expect (mark.x - bar.x - bar.width * F64(date + 1) / F64(days)).abs() < 1.0
    expect mark.width >= 1.0 and mark.height == bar.height
  }
}

test "the week stops at its end, and can be played again" {
  tab = open_tab("/")
  tab.click("Play")
  tab.click("Skip to the end")
  expect tab.is_disabled("+1 hour")
  tab.click("Replay")
  expect tab.texts(css(".clock strong")) == ["Mon 11:00"] and tab.is_visible("Pause")
}

test "keys move time and choose a preset, but not while someone is typing" {
  tab = open_tab("/")
  for key in ["n", "n", "b", "3"] { tab.press(key) }
  expect tab.texts(css(".clock strong, .presets [aria-pressed=true]"))
    == ["Mon 12:00", "Oldest first"]

  tab.click("All tickets")
  tab.press_in(css("input[type=search]"), "n")
  expect tab.texts(css(".clock strong")) == ["Mon 12:00"]
}

test "each preset's key brings its results, and the top speed plays four hours a second" {
  tab = open_tab("/")
  for (key, preset, broken, days) in [
    ("2", "Promises first", "12", "0.68"),
    ("4", "Quickest first", "20", "0.64"),
    ("1", "Awake first", "15", "0.59"),
  ] {
    tab.press(key)
    expect tab.texts(css(".figure, .presets [aria-pressed=true]")) == [broken, days, preset]
  }

  tab.type("Speed", "4 h/s")
  tab.click("Play")
  wait(1s)
  expect tab.texts(css(".clock strong")) == ["Mon 15:00"]
}

test "the guide opens and closes" {
  tab = open_tab("/")
  tab.click("How it works")
  expect tab.has_text(css("dialog"), "The hub is open 06:00–23:00")
  expect tab.has_text(css("dialog"), "put it off until they wake")
  tab.click("Got it")
  expect tab.count(css("dialog")) == 0
}

test "no run of clicks breaks the page" {
  set_time_limit(2m)
  open_tab("/").run_random_steps(80)
}

test "every screen fits a phone, where the sliders fold away" {
  set_time_limit(2m)
  tab = open_tab("/")
  tab.resize(360, 740)
  expect not tab.is_visible(css(".sliders"))
  tab.click("Fine-tune")
  expect tab.is_visible(css(".sliders"))

  for screen in Screen.all {
    tab.click(screen.label)
    expect not tab.overflows_horizontally(css("html"))
  }
}

// This finds the sliders by itself, so it covers any that's added later. The finger may wobble
// sideways as it lands, and go on at a slant.
test "a swipe up or down from any slider changes nothing" {
  set_time_limit(2m)
  tab = open_phone()
  tab.resize(390, 2400)
  for key in ["n", "n", "3", "b"] { tab.press(key) }
  for button in ["Shifts", "Fine-tune"] { tab.click(button) }
  state = (tab.texts(css(".clock, .workspace")), tab.stored(:tab, "place"))

  page = css(".page")
  down = each(-60, 60)
  var rng = random.new(100 + down)
  for track in tab.bounding_boxes(css("input[type=range]")) {
    (x, y) = (track.x + track.width * rng.float(), track.y + track.height / 2.0)
    tab.finger_down(page, x, y)
    tab.finger_move(page, x + F64(rng.below(19) - 9), y)
    tab.finger_move(page, (x + F64(rng.below(81) - 40)).clamp(0.0, 389.0), y + F64(down))
    tab.finger_up()
    expect (tab.texts(css(".clock, .workspace")), tab.stored(:tab, "place")) == state
  }
}

test "on a phone, the first ticket is within 700 pixels of the top, below both results" {
  set_time_limit(2m)
  tab = open_blank_tab()
  if each(false, true) { tab.add_touch_screen() }
  tab.resize(each(360, 390), 740)
  tab.visit("/")
  expect_queue_near_top(tab)

  // After a rewind, the priorities have the most to say.
  for key in ["n", "n", "3", "b"] { tab.press(key) }
  expect tab.count(css(".priorities footer, .priorities .alert")) == 2
  expect_queue_near_top(tab)
}

fn expect_queue_near_top(tab: BrowserTab) {
  top = tab.bounding_box(css(".page")).y
  subject = tab.bounding_box(css(".ticket:first-child .subject"))
  figures = tab.bounding_boxes(css(".figure"))
  expect subject.y + subject.height - top <= 700.0
  expect figures.size == 2 and figures.all(figure => figure.y + figure.height < subject.y)
}

test "wherever the warning is explained, it counts the later answers" {
  tab = open_tab("/")
  expect tab.has_text(css(".warning-setting small"), "all later answers")

  for (row, verdict) in [
    (1, "It’s about to break its promise"),
    (2, "Its promise has time to spare"),
  ] {
    tab.click(css(".ticket:nth-child({row}) .subject"))
    expect tab.has_text(css(".reasons p"), "{verdict}, counting this answer and all later answers")
    tab.click("Close")
  }

  tab.click("How it works")
  expect tab.has_text(css(".guide"), "all later answers, is within the warning")
}
