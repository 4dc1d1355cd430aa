import test_tabs { css, open_tab }
import ../rules/week { Week }
import ../screens { search_tickets }

with test_tabs

test "the list has the tickets opened so far, and a search finds one by its customer" {
  tab = open_tab("/")
  tab.click("All tickets")
  expect tab.is_visible("31 tickets so far")

  search_tickets(tab, "Isla Kelly")
  expect tab.texts(css(".all-tickets tbody tr"))
    == ["Tourist tax is missing Isla Kelly Sydney Mon 02:31 Waiting Still open 3h 29m of 16h –"]

  tab.click("Tourist tax is missing, from Isla Kelly")
  expect tab.texts(css(".stage")) == ["Waiting for an agent"]
}

test "at the end, the broken promises in the list are as many as the scoreboard says" {
  tab = open_tab("/")
  tab.click("Skip to the end")
  search_tickets(tab, "Broken")
  expect tab.count(css(".all-tickets tbody tr")) == 15

  search_tickets(tab, "Ximena Campos")
  expect tab.texts(css(".all-tickets tbody td:last-child")) == ["0.30"]
}

test "a promise that's about to break isn't listed as kept" {
  tab = open_tab("/")
  expect tab.texts(css("[data-band=about_to_break] .who")) == ["Greta Winter, 12:00 in Berlin"]
  search_tickets(tab, "Greta Winter")
  expect tab.texts(css(".all-tickets tbody td:nth-child(5)")) == ["Still open"]
}

test "the list never takes back a verdict, and gives one once the last answer is sent" {
  week = Week { seed: each(1, 2), demand: :swamped }
  verdicts = rows_of(week.ending()).map(row => row.promise)
  var hub = week.hub_at(0)
  while not hub.is_finished() {
    hub.run_until(hub.now + 200)
    for row in rows_of(hub) {
      if row.promise is "Kept" | "Broken" {
        expect row.promise == verdicts[row.id]
      } else {
        expect hub.tickets[row.id].answers_left() > 0
      }
    }
  }
}
