// Worked cases of messages, pins and putting off. The hub is also tested in handovers.tests,
// sharing.tests and agreement.tests.
import ./hours { day, hour }
import ./priorities { Preset }
import ./results { results }
import ./samples { queued_ids, request, rota_with }

const oldest = Preset.oldest.priorities

test "a hub with no tickets has nothing to do" {
  var hub = Hub([], oldest)
  hub.run_until(day)
  expect hub.now == day and hub.is_finished() and hub.queue().is_empty()
}

test "a ticket that comes overnight waits for the morning shift" {
  var hub = Hub([request(:tokyo, :invoice, 2 * hour)], oldest)
  hub.run_until(6 * hour - 1)
  expect queued_ids(hub) == [0]

  hub.run_until(6 * hour)
  expect hub.desk_of(:haruka) == 0 and hub.desk_of(:samira) is none

  hub.finish()
  expect hub.now == 7 * hour + 10 and hub.tickets[0].promise.used(hub.now) == 4 * hour + 10
}

test "each message is delivered on its very minute, however far the hub jumps" {
  var hub = Hub([request(:berlin, :locked_out, 9 * hour + 7), request(:tokyo, :invoice, 0)], oldest)
  expect hub.tickets[1].stage is :queued

  hub.run_until(day)
  expect hub.tickets[0].events.map(event => event.at - 9 * hour) == [7, 17, 77, 91, 151]
  expect hub.tickets.map(ticket => ticket.promise.used(day)) == [10 + 14, 6 * hour + 10]
}

test "the one fluent agent is kept for a promise that only they can save" {
  // Jakarta's is due at 6:20, and Tokyo's at 6:25. Either agent can translate the first by then.
  var requests = [
    request(:jakarta, :invoice, 2 * hour + 20, plan: :priority),
    request(:tokyo, :invoice, 2 * hour + 25, plan: :priority),
  ].list()
  if each(false, true) {
    requests.push(request(:mumbai, :invoice, 5 * hour, plan: :basic))
  }

  var hub = Hub(requests, oldest)
  hub.run_until(7 * hour)
  expect results(hub).broken == 0
}

test "an answer doesn't go to someone who's about to leave, while one who's staying is free" {
  // It's asked a minute before Haruka and Samira go home, and takes Jonas ten.
  var hub = Hub([request(:mumbai, :invoice, 13 * hour + 59)], oldest)
  hub.run_until(14 * hour + 9)
  expect hub.tickets[0].answers_sent == 1
}

test "a pinned ticket goes first, until its answer is sent" {
  var hub = Hub([request(:tokyo, :emails, 4 * hour), request(:tokyo, :emails, 5 * hour)], oldest)
  hub.run_until(5 * hour)
  hub.obey(:pin(1, true))
  hub.run_until(6 * hour)
  expect hub.desk_of(:haruka) == 1

  hub.run_until(7 * hour)
  expect not hub.tickets[1].is_pinned
}

test "a pin outlasts a handover, whether the lead or the end of a shift makes it" {
  var hub = Hub([request(:mumbai, :emails, 13 * hour + 50)], oldest)
  hub.run_until(13 * hour + 51)
  hub.obey(:pin(0, true))
  hub.obey(:hand_over(0, :samira))
  expect hub.desk_of(:samira) == 0 and hub.tickets[0].is_pinned

  hub.run_until(14 * hour)
  expect hub.desk_of(:jonas) == 0 and hub.tickets[0].is_pinned

  hub.run_until(15 * hour)
  expect hub.tickets[0].answers_sent == 1 and not hub.tickets[0].is_pinned
}

test "a ticket is put off until the very minute that its customer wakes, and not again" {
  // Berlin is up from 6:00 to 21:00. Jonas comes in at 8:00, and everyone else at 9:00.
  rota = rota_with([(:haruka, 9), (:samira, 9)])
  requests = [request(:berlin, :tax, hour), request(:berlin, :tax, 2 * hour)]
  var hub = Hub(requests, oldest, rota: rota)
  hub.run_until(3 * hour)
  hub.obey(:put_off(0))
  hub.run_until(6 * hour - 1)
  expect queued_ids(hub) == [1, 0] and hub.tickets[0].put_off_until(hub.now) == 6 * hour

  hub.run_until(6 * hour)
  expect queued_ids(hub) == [0, 1] and not hub.tickets[0].is_put_off(hub.now)
  expect not hub.tickets[0].is_put_off(22 * hour)
}

test "a free agent takes a ticket that's put off, and it isn't put off when it's set down" {
  // San Francisco sleeps from 6:00 to 15:00. It's asked at 7:00, and Haruka starts at 8:00.
  rota = rota_with([(:haruka, 8), (:samira, 9), (:jonas, 9)])
  requests = [request(:san_francisco, :emails, 7 * hour), request(:mumbai, :tax, 8 * hour + 5)]
  var hub = Hub(requests, oldest, rota: rota)
  hub.run_until(7 * hour)
  hub.obey(:put_off(0))
  expect hub.tickets[0].is_put_off(hub.now)

  hub.run_until(8 * hour + 5)
  expect hub.desk_of(:haruka) == 0
  hub.obey(:hand_over(1, :haruka))
  expect queued_ids(hub) == [0] and not hub.tickets[0].is_put_off(hub.now)
}

test "a ticket that can't be put off is left just as it was, pin and all" {
  // At 6:05, Tokyo is awake, and San Francisco has gone to bed.
  var hub = Hub(
    [
      request(:san_francisco, :emails, hour),
      request(:tokyo, :emails, 2 * hour),
      request(:tokyo, :emails, 3 * hour),
      request(:san_francisco, :emails, 16 * hour),
    ],
    oldest,
  )

  hub.run_until(6 * hour + 5)
  expect hub.desk_of(:samira) == 0 and queued_ids(hub) == [2]

  id = each(-1..=4)
  hub.obey(:pin(id, true))
  before = copy hub
  hub.obey(each(Order.put_off(id), :bring_back(id)))
  expect hub == before
}

test "a ticket that's put off still goes first for as long as it's about to break" {
  // Berlin sleeps until 6:00. Its promise is due at 12:00, and Jonas comes in at 8:00.
  rota = rota_with([(:haruka, 9), (:samira, 9)])
  requests = [request(:berlin, :tax, hour), request(:berlin, :tax, 2 * hour, plan: :priority)]
  var hub = Hub(requests, oldest, rota: rota)
  hub.run_until(3 * hour)
  hub.obey(:put_off(1))
  expect queued_ids(hub) == [0, 1]

  hub.obey(:set_priorities(Priorities { ..oldest, warning: 240 }))
  expect queued_ids(hub) == [1, 0] and hub.tickets[1].is_put_off(hub.now)

  hub.obey(:set_priorities(oldest))
  expect queued_ids(hub) == [0, 1]
}
