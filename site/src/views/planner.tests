import test_tabs { BrowserTab, css, open_tab }

with test_tabs

// Opens the tab, and plans these starts.
fn plan(starts: [(Str, Int)]) -> BrowserTab {
  tab = open_tab("/")
  tab.click("Shifts")
  for (name, start) in starts { tab.type("{name}’s shift", "{start}") }
  tab
}

test "all eight shifts are drawn, with weekdays and the weekend apart" {
  tab = plan([("Haruka", 4)])
  expect tab.texts(css(".crew[aria-label=Weekdays] .shift b"))
    == ["Haruka 04–12", "Samira 06–14", "Jonas 08–16", "Duarte 11–19", "Inês 14–22", "Mateo 15–23"]
  expect tab.texts(css(".crew[aria-label=Weekend] .shift b")) == ["Tomás 06–15", "Lucía 14–23"]
  expect tab.texts(css(".cover")) == ["Open 04:00–23:00", "Open 06:00–23:00"]
}

test "each city's usual hours are drawn on Lisbon's clock" {
  tab = plan([])
  expect tab.count(css(".city-hours")) == 9

  berlin = css(".city-hours[data-city=berlin] .working")
  expect tab.attribute(berlin, "x") == "480" and tab.attribute(berlin, "width") == "480"

  // Sydney's working day has Lisbon's midnight in it.
  expect tab.count(css(".city-hours[data-city=sydney] .working")) == 2
  expect tab.attribute(css(".city-hours[data-city=sydney] svg"), "aria-label")
    == "Awake 20:30–11:00 and at work 22:00–06:00, Lisbon time"
}

test "the tab says when nobody is in, until the gap is closed" {
  tab = plan([("Tomás", 4)])
  expect tab.texts(css(".cover"))
    == ["Open 06:00–23:00", "Nobody is in from 13:00 to 14:00 at the weekend."]
  expect tab.attribute(css(".gap"), "style") == "--from: 13; --length: 1;"

  tab.type("Lucía’s shift", "13")
  expect tab.texts(css(".cover")) == ["Open 06:00–23:00", "Open 04:00–22:00"]
  expect tab.count(css(".gap")) == 0
}

test "a plan outlasts a look at another tab, and one button puts the standard rota back" {
  tab = plan([("Haruka", 0), ("Lucía", 3)])
  tab.click("Console")
  tab.click("Shifts")
  expect tab.value("Haruka’s shift") == "0" and tab.value("Lucía’s shift") == "3"

  tab.click("Standard rota")
  expect tab.value("Haruka’s shift") == "6" and tab.value("Lucía’s shift") == "14"
}

test "the keys move a shift by an hour, and no further than midnight" {
  tab = plan([])
  tab.press_in("Haruka’s shift", "left")
  for name in ["Mateo", "Lucía"] {
    for _ in 0..3 { tab.press_in("{name}’s shift", "right") }
  }

  shifts = tab.texts(css(".shift b"))
  expect [shifts[0], shifts[5], shifts[7]] == ["Haruka 05–13", "Mateo 16–24", "Lucía 15–24"]
}

test "on a phone, a shift follows the finger that drags it" {
  set_time_limit(2m)
  tab = plan([])
  tab.resize(360, 740)
  slider = "Haruka’s shift"
  an_hour = tab.bounding_box(slider).width / 24.0
  tab.finger_down(slider, 10.0 * an_hour, 15.0)
  for step in [9.0, 8.5, 8.0] { tab.finger_move(slider, step * an_hour, 15.0) }
  tab.finger_up()
  expect tab.texts(css(".shift b"))[0] == "Haruka 04–12"
}
