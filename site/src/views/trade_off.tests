import test_tabs { css, open_tab }
import ../rules/week { Week }

with test_tabs

// Works out a row from the times of the messages alone, without any promise's clock.
fn recount(preset: Preset) -> Text {
  tickets = Week { seed: 47, demand: :busy }.run_on(preset.priorities).ending().tickets
  var broken = 0, minutes = 0, over_a_day = 0
  for ticket in tickets {
    var asked_at = 0, counted = 0
    for event in ticket.events {
      if event.what is :asked(_) { asked_at = event.at }
      if event.what is not :answered(..) { continue }
      for moment in asked_at..event.at {
        counted += Int(ticket.request.customer.working.includes(moment))
      }
    }

    taken = ticket.events[ticket.events.size - 1].at - ticket.events[0].at
    broken += Int(counted > ticket.request.plan.allowed)
    minutes += taken
    over_a_day += Int(taken > 1440)
  }

  "{broken} {(F64(minutes) / 1440.0 / 235.0).to_fixed(2)} {over_a_day}"
}

test "the table has each preset's week, and the lead's follows their priorities" {
  tab = open_tab("/")
  tab.click("Compare")
  rows = tab.texts(css(".runs tbody tr"))
  expect rows[0] == "Your week 15 0.59 41"
  expect rows[1..] == Preset.all.map(preset => "{preset.label} {recount(preset)}")

  tab.click("Promises first")
  expect tab.texts(css(".runs tbody tr"))[..2] == ["Your week 12 0.68 52", "Awake first 15 0.59 41"]
}

test "the chart puts the lead's point at its figures" {
  tab = open_tab("/")
  tab.click("Compare")
  expect tab.texts(css(".rule-x")) == ["0.50", "0.60", "0.70", "0.80", "0.90"]
  expect tab.texts(css(".rule-y")) == ["10", "15", "20", "25"]
  expect tab.attribute(css(".point.yours"), "style") == "left: 22.5%; bottom: 33.3333%;"
}
