import random
import test_tabs { BrowserTab, css, open_tab, role }
import ../hands { Pointer, drag, hover, open_phone, swipe }
import ../rules/team { Agent }
import ../screens { search_tickets }

with test_tabs

// Opens the tab, and plans these starts.
fn plan(starts: [(Str, Int)]) -> BrowserTab {
  tab = open_tab("/")
  tab.click("Shifts")
  for (name, start) in starts { tab.type("{name}’s shift", "{start}") }
  tab
}

test "all eight shifts are drawn, with weekdays and the weekend apart" {
  tab = plan([("Haruka", 4)])
  expect tab.texts(css(".crew[aria-label=Weekdays] .shift b"))
    == ["Haruka 04–12", "Samira 06–14", "Jonas 08–16", "Duarte 11–19", "Inês 14–22", "Mateo 15–23"]
  expect tab.texts(css(".crew[aria-label=Weekend] .shift b")) == ["Tomás 06–15", "Lucía 14–23"]
  expect tab.texts(css(".cover")) == ["Open 04:00–23:00", "Open 06:00–23:00"]
}

test "each city's usual hours are drawn on Lisbon's clock" {
  tab = plan([])
  expect tab.count(css(".city-hours")) == 9
  expect tab.texts(css(".planner .legend li")) == ["Asleep", "Awake", "At work"]

  berlin = css(".city-hours[data-city=berlin] .working")
  expect tab.attribute(berlin, "x") == "480" and tab.attribute(berlin, "width") == "480"

  // Sydney's working day has Lisbon's midnight in it.
  expect tab.count(css(".city-hours[data-city=sydney] .working")) == 2
  expect tab.attribute(css(".city-hours[data-city=sydney] svg"), "aria-label")
    == "Awake 20:30–11:00 and at work 22:00–06:00, Lisbon time"
}

test "the tab says when nobody is in, until the gap is closed" {
  tab = plan([("Tomás", 4)])
  expect tab.texts(css(".cover"))
    == ["Open 06:00–23:00", "Nobody is in from 13:00 to 14:00 at the weekend."]
  expect tab.is_disabled("Use this plan") and tab.count(css(".by-hour li")) == 0
  expect tab.texts(css(".rotas tbody tr")) == ["Your plan – – –", "Standard rota 15 0.59 19"]
  expect tab.attribute(css(".gap"), "style") == "--from: 13; --length: 1;"

  tab.type("Lucía’s shift", "13")
  expect tab.texts(css(".cover")) == ["Open 06:00–23:00", "Open 04:00–22:00"]
  expect tab.count(css(".gap")) == 0 and not tab.is_disabled("Use this plan")
  expect tab.texts(css(".rotas tbody tr"))[0] == "Your plan 15 0.58 21"
}

test "a plan outlasts a look at another tab, and one button puts the standard rota back" {
  tab = plan([("Haruka", 0), ("Lucía", 3)])
  tab.click("Console")
  tab.click("Shifts")
  expect tab.value("Haruka’s shift") == "0" and tab.value("Lucía’s shift") == "3"

  tab.click("Standard rota")
  expect tab.value("Haruka’s shift") == "6" and tab.value("Lucía’s shift") == "14"
}

fn broken_hours(tab: BrowserTab) -> List<Text> { tab.texts(css(".by-hour li > span")) }

test "the standard rota has its results, and the hours in which its promises break" {
  tab = plan([])
  expect tab.texts(css(".rotas tbody tr")) == ["Your plan 15 0.59 19", "Standard rota 15 0.59 19"]
  expect broken_hours(tab) == [
    "1 from 00:00", "2 from 02:00", "4 from 03:00", "5 from 05:00", "2 from 06:00", "1 from 07:00",
  ]
  expect tab.texts(css(".by-hour li:nth-child(6) b")) == ["5"]
}

test "a plan changes nothing else until it's used, and then outlasts a reload" {
  tab = plan([])
  saved = tab.stored(:local, "bookmark")
  tab.type("Haruka’s shift", "4")
  expect tab.texts(css(".rotas tbody tr")) == ["Your plan 7 0.55 29", "Standard rota 15 0.59 19"]
  expect broken_hours(tab) == ["3 from 02:00", "2 from 03:00", "1 from 06:00", "1 from 07:00"]
  expect tab.texts(css(".figure")) == ["15", "0.59"] and tab.stored(:local, "bookmark") == saved

  tab.click("Use this plan")
  expect tab.texts(css(".figure")) == ["7", "0.55"]
  tab.reload()
  expect tab.texts(css(".figure")) == ["7", "0.55"]

  // The plan starts from the rota in use, and putting the standard one in it changes only the plan.
  tab.click("Shifts")
  expect tab.texts(css(".rotas tbody tr")) == ["Your plan 7 0.55 29", "Standard rota 15 0.59 19"]
  expect tab.is_visible("This plan is the rota in use.")
  tab.click("Standard rota")
  expect tab.texts(css(".figure")) == ["7", "0.55"]
    and not tab.is_visible("This plan is the rota in use.")
}

test "with Haruka in at 04:00, Yui Sato's promise is kept" {
  tab = plan([("Haruka", 4)])
  tab.click("Use this plan")
  tab.click("Skip to the end")
  search_tickets(tab, "Yui Sato")
  expect tab.has_text(css(".all-tickets tbody tr", showing: "Guest wants a refund"), "Kept")
  tab.click("Guest wants a refund, from Yui Sato")
  expect tab.texts(css(".while-closed"))
    == ["Of the 3h 32m on its clock, 2h 42m was while the hub was closed."]
}

test "a plan may keep the hub open all night, or bring everyone in at once" {
  set_time_limit(2m)
  expect plan([("Haruka", 0), ("Mateo", 16)]).texts(css(".rotas tbody tr"))[0]
    == "Your plan 7 0.68 54"
  expect plan(Agent.all.map(agent => (agent.label, 9))).texts(css(".rotas tbody tr"))[0]
    == "Your plan 49 0.97 0"
}

test "results are for the present priorities and no other moves, and so is the week once it's used" {
  tab = plan([("Haruka", 4)])
  tab.click("Console")
  tab.click("Pin June Ellis")
  tab.type("Time of the week", "3000")
  tab.click("Oldest first")
  tab.click("Shifts")
  expect tab.texts(css(".rotas tbody tr")) == ["Your plan 19 0.90 29", "Standard rota 22 0.87 19"]

  tab.click("Play")
  tab.click("Use this plan")
  expect tab.texts(css(".clock strong, .figure, .presets [aria-pressed=true]"))
    == ["Mon 11:00", "19", "0.90", "Oldest first"]
  expect tab.is_visible("Play")
}

test "the lead is told beforehand of just the moves that would be lost" {
  set_time_limit(2m)
  tab = plan([("Haruka", 4)])
  tab.click("Quickest first")
  expect tab.count(css(".moves-lost")) == 0

  tab.click("+1 hour")
  tab.click("Console")
  tab.click(css(".ticket:last-child .pin"))
  tab.click("Shifts")
  expect tab.texts(css(".moves-lost")) == ["Using it loses 1 move of yours."]

  // Moves that are further on, after a rewind, would be lost too.
  tab.click("Oldest first")
  tab.press("b")
  expect tab.texts(css(".moves-lost")) == ["Using it loses 2 moves of yours."]

  tab.click("Use this plan")
  expect tab.count(css(".moves-lost, .priorities .alert")) == 0
}

test "the priorities that a week starts with are no move, whether carried over or chosen" {
  set_time_limit(2m)
  (presses, lost) = each(
    ("+1 hour, Redo the week with these, +1 hour, Oldest first", "1 move"),
    ("+1 hour, New week, Start, +1 hour, Oldest first", "1 move"),
    ("Shifts, Use this plan, +1 hour, Oldest first", "1 move"),
    ("Oldest first, +1 hour, Awake first", "1 move"),
    ("Pin June Ellis, +1 hour, Oldest first", "2 moves"),
  )
  tab = open_tab("/")
  for button in presses.split_text(", ") { tab.click(button) }
  tab.click(role(:tab, "Shifts"))
  expect tab.texts(css(".moves-lost")) == ["Using it loses {lost} of yours."]
}

test "the keys move a shift by an hour, and no further than midnight" {
  tab = plan([])
  tab.press_in("Haruka’s shift", "left")
  for name in ["Mateo", "Lucía"] {
    for _ in 0..3 { tab.press_in("{name}’s shift", "right") }
  }

  shifts = tab.texts(css(".shift b"))
  expect [shifts[0], shifts[5], shifts[7]] == ["Haruka 05–13", "Mateo 16–24", "Lucía 15–24"]
}

test "on a phone, a shift follows the finger that drags it" {
  set_time_limit(2m)
  tab = plan([])
  tab.resize(360, 740)
  an_hour = tab.bounding_box("Haruka’s shift").width / 24.0
  path = [-1.0, -1.5, -2.0].map(hours => (hours * an_hour, 0.0))
  expect not swipe(tab, "Haruka’s shift", 10.0 / 24.0, path)
  expect tab.texts(css(".shift b"))[0] == "Haruka 04–12"
}

test "a swipe up from a shift's row or its bar scrolls the page, and leaves the plan" {
  set_time_limit(2m)
  tab = open_phone()
  tab.click("Shifts")
  expect swipe(tab, "Haruka’s shift", each(19.0, 7.0) / 24.0, [(0.0, -150.0)])
  expect tab.texts(css(".shift b"))[0] == "Haruka 06–14"
  expect tab.texts(css(".rotas tbody tr"))[0] == "Your plan 15 0.59 19"
}

// Holds an agent's row at one hour of the day, and drags it to another.
fn drag_shift(
  tab: BrowserTab,
  pointer: Pointer,
  agent: Agent,
  from: F64,
  to: F64,
  down: F64 = 0.0,
) {
  label = "{agent.label}’s shift"
  right = (to - from) * tab.bounding_box(label).width / 24.0
  drag(tab, pointer, label, from / 24.0, right, down: down)
}

test "a shift that's held near either end moves as far as it's dragged" {
  set_time_limit(2m)
  tab = plan([])
  two_pixels = 2.0 * 24.0 / tab.bounding_box("Jonas’s shift").width
  for (from, to, hours) in [
    (9.0, 10.0, "09–17"),
    (15.0, 14.0, "07–15"),
    (9.0, 9.0 + two_pixels, "08–16"),
    (9.0, 24.0, "16–24"),
  ] {
    drag_shift(tab, :mouse, :jonas, from, to)
    expect tab.texts(css(".shift b"))[2] == "Jonas {hours}"
    tab.click("Standard rota")
  }
}

test "a shift that a finger holds near its start moves as far as it's dragged" {
  set_time_limit(2m)
  tab = open_phone()
  tab.click("Shifts")
  drag_shift(tab, :finger, :jonas, 9.0, 11.0)
  expect tab.texts(css(".shift b"))[2] == "Jonas 10–18"
}

test "wherever a bar is held, it moves by the nearest whole hour to the distance dragged" {
  set_time_limit(2m)
  pointer = each(Pointer.all)
  tab = if pointer == :finger { open_phone() } else { open_tab("/") }
  tab.click("Shifts")
  var rng = random.new(Int(pointer))
  for agent in Agent.all {
    start = rng.below(24 - agent.length + 1)
    tab.type("{agent.label}’s shift", "{start}")

    // It's dragged to anywhere in the row. Thirds of an hour are never halfway between two hours.
    held_at = F64(start) + 0.2 + (F64(agent.length) - 0.4) * rng.float()
    hours = (F64(rng.below(73)) - 3.0 * held_at).round() / 3.0
    drag_shift(tab, pointer, agent, held_at, held_at + hours)
    expected = (F64(start) + hours).round().to_int_clamped(0, 24 - agent.length)
    expect tab.value("{agent.label}’s shift") == "{expected}"
  }
}

test "a shift follows a mouse that leaves its row, and stays once it's let go there" {
  set_time_limit(2m)
  tab = plan([])
  drag_shift(tab, :mouse, :jonas, 9.0, 11.0, down: 150.0)
  expect tab.texts(css(".shift b"))[2] == "Jonas 10–18"

  for at in [11.0, 9.0] {
    hover(tab, "Jonas’s shift", at / 24.0)
    expect tab.texts(css(".shift b"))[2] == "Jonas 10–18"
  }
}
