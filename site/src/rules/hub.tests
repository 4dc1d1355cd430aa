import ./hours { day, hour }
import ./priorities { Preset }
import ./requests { draw_week }
import ./samples { request }

const oldest = Preset.oldest.priorities

test "a hub with no tickets has nothing to do" {
  var hub = Hub([], oldest)
  hub.run_until(day)
  expect hub.now == day and hub.is_finished() and hub.queue().is_empty()
}

test "a ticket that comes overnight waits for the morning shift" {
  var hub = Hub([request(:tokyo, :invoice, 2 * hour)], oldest)
  hub.run_until(6 * hour - 1)
  expect hub.queue().map(it => it.id) == [0]

  hub.run_until(6 * hour)
  expect hub.desk_of(:haruka) == 0 and hub.desk_of(:samira) is none

  hub.finish()
  expect hub.now == 7 * hour + 10 and hub.tickets[0].promise.used(hub.now) == 4 * hour + 10
}

test "a draft is handed over when its writer's shift ends, and the clock runs on" {
  var hub = Hub([request(:cairo, :emails, 13 * hour + 50)], oldest)
  hub.run_until(14 * hour)
  expect hub.desk_of(:jonas) == 0 and hub.tickets[0].promise.used(hub.now) == 10

  // Six minutes were left, and four more go on reading in. Both are doubled by translation.
  hub.run_until(15 * hour)
  expect hub.tickets[0].answers_sent == 1 and hub.tickets[0].promise.used(hub.now) == 30
}

test "an answer that's finished as the shift ends is sent" {
  var hub = Hub([request(:cairo, :invoice, 13 * hour + 50)], oldest)
  hub.run_until(14 * hour)
  expect hub.tickets[0].stage == :with_customer(15 * hour)
}

// This watches from outside, a minute at a time, with a stopwatch for each ticket.
test "every minute of a week keeps the rules" {
  set_time_limit(2m)
  preset = each(Preset.awake, Preset.quickest)
  requests = draw_week(1, :busy)
  var hub = Hub(requests, preset.priorities)
  var stopwatches = List.filled(requests.size, 0)
  while not hub.is_finished() {
    for id, ticket in hub.tickets {
      is_owed = ticket.stage is :queued | :writing(_)
      if is_owed and ticket.request.customer.working.includes(hub.now) { stopwatches[id] += 1 }
    }

    hub.run_until(hub.now + 1)
    if hub.now % 7 == 0 { expect_sound_desks(hub) }
  }

  expect hub.tickets.map(ticket => ticket.promise.used(hub.now)) == stopwatches

  var in_one_go = Hub(requests, preset.priorities)
  in_one_go.finish()
  expect in_one_go == hub
}

// Nobody writes two answers at once, works outside their shift, or idles while they could help.
fn expect_sound_desks(hub: Hub) {
  for agent in Agent.all {
    drafts = hub.tickets.count(ticket => ticket.is_with(agent))
    expect drafts <= Int(agent.is_on_shift(hub.now))
    if drafts == 0 { expect hub.next_for(agent) is none }
  }
}
