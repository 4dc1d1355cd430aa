import ./hours { hour }
import ./priorities { Preset }
import ./samples { request, rota_with, round_the_clock }
import ./team { Agent }
import ./week { Seed, Week }

test "an open ticket's broken promise counts, but its time doesn't until it's resolved" {
  var hub = Hub(
    [
      request(:tokyo, :invoice, hour, plan: :priority),
      request(:berlin, :invoice, 9 * hour),
      request(:sydney, :invoice, 5 * day),
    ],
    Preset.awake.priorities,
  )

  hub.run_until(5 * hour + 1)
  expect results(hub) == Results { opened: 1, broken: 1, resolved: 0, minutes: 0, over_a_day: 0 }
  expect results(hub).average_days() is none

  // Tokyo hears back at 6:10 and Berlin at 9:10, and each says thanks an hour later.
  hub.run_until(day)
  expect results(hub)
    == Results { opened: 2, broken: 1, resolved: 2, minutes: 370 + 70, over_a_day: 0 }
  expect results(hub).average_days() == 220.0 / 1440.0
  expect results_in(hub, :berlin).minutes == 70 and results_in(hub, :berlin).broken == 0
}

test "the average leaves out open tickets, and exactly a day isn't over a day" {
  // The answer is sent at 9:10, and the customer then sleeps for nine hours before replying.
  var slow = request(:berlin, :invoice, 9 * hour)
  late_by = each(0, 1)
  slow.reply_times = [15 * hour - 10 + late_by]
  var hub = Hub([slow, request(:berlin, :invoice, day + 9 * hour)], Preset.awake.priorities)
  hub.run_until(day + 9 * hour + 5)
  expect results(hub).opened == 2 and results(hub).over_a_day == late_by
  expect results(hub).average_days() == F64(1440 + late_by) / 1440.0
}

test "a promise that's kept to its last minute isn't counted, and one minute more is" {
  // Haruka comes in at 6:00 and answers by 6:10, which is four hours after 2:10.
  late_by = each(0, 1)
  var hub = Hub(
    [request(:tokyo, :invoice, 2 * hour + 10 - late_by, plan: :priority)],
    Preset.awake.priorities,
  )
  hub.finish()
  expect results(hub).broken == late_by
}

test "answering the customer who's about to go to bed saves them a night" {
  // Haruka is busy until 11:45 with the first, and then has to choose between the other two.
  var early_bird = request(:tokyo, :invoice, 11 * hour + 40)
  var night_owl = request(:tokyo, :invoice, 11 * hour + 36)
  night_owl.customer.waking.to = 24 * hour
  early_bird.customer.pace = 30
  requests = [request(:tokyo, :invoice, 11 * hour + 35), night_owl, early_bird]

  var awake = Hub(requests, Preset.awake.priorities)
  var oldest = Hub(requests, Preset.oldest.priorities)
  awake.finish()
  oldest.finish()
  expect savings(awake, oldest)
    == [Saving { id: 2, minutes: 9 * hour + 10 }, Saving { id: 1, minutes: -10 }]
}

fn busy_week(seed: Seed, preset: Preset) -> Results {
  results(Week { seed, demand: :busy }.run_on(preset.priorities).ending())
}

test "in most weeks, Awake first is quicker than Oldest first and breaks no more promises" {
  seed = each(1, 3, 4, 5)
  (awake, oldest) = (busy_week(seed, :awake), busy_week(seed, :oldest))
  expect awake.minutes < oldest.minutes and awake.broken <= oldest.broken
}

// No rule says that Awake first keeps more promises. It breaks more in 13 of busy weeks 1 to 1,000,
// and week 2 is the first of those.
test "in a rare week, Awake first is quicker than Oldest first but breaks one more promise" {
  (awake, oldest) = (busy_week(2, :awake), busy_week(2, :oldest))
  expect awake.minutes < oldest.minutes
  expect (awake.broken, oldest.broken) == (23, 22)
}

test "each preset has its own broken promises and days to resolve in sample week 47" {
  totals = Preset.all.map(preset => busy_week(47, preset))
  expect totals.map(total => total.broken) == [15, 12, 22, 20]
  expect totals.filter_map(total => total.average_days()?.to_fixed(2))
    == ["0.59", "0.68", "0.87", "0.64"]
}

test "moving the shifts changes sample week 47's broken promises and days to resolve" {
  (rota, broken, days) = each(
    (rota_with([(:haruka, 4)]), 7, "0.55"),
    (rota_with([(:tomas, 4), (:lucia, 13)]), 15, "0.58"),
    (round_the_clock(), 7, "0.68"),
    (rota_with(Agent.all.map(agent => (agent, 9))), 49, "0.97"),
  )

  total = results(Week { seed: 47, demand: :busy, rota }.ending())
  expect (total.broken, total.resolved) == (broken, 235)
  expect total.average_days()?.to_fixed(2) == days
}

fn hours_with_broken(hub: Hub) -> List<(Int, Int)> {
  counts = broken_by_hour(hub)
  List.filled_by(24, at => (at, counts[at])).filter(it => it.1 > 0)
}

test "broken promises are counted in the hour of the deadline that was missed" {
  week = Week { seed: 47, demand: :busy }
  expect hours_with_broken(week.ending()) == [(0, 1), (2, 2), (3, 4), (5, 5), (6, 2), (7, 1)]
  expect hours_with_broken(Week { ..week, rota: rota_with([(:haruka, 4)]) }.ending())
    == [(2, 3), (3, 2), (6, 1), (7, 1)]
}

test "a promise that's used up as its customer leaves work isn't broken, and a minute more is" {
  // Tokyo works from 00:00 to 08:00, Lisbon time, and nobody is in until 09:00.
  late = rota_with(Agent.all.map(agent => (agent, 9)))
  (opens_at, broken) = each((4 * hour - 1, [(7, 1)].list()), (4 * hour, List<(Int, Int)>()))
  var hub =
    Hub([request(:tokyo, :invoice, opens_at, plan: :priority)], Preset.awake.priorities, rota: late)
  hub.finish()
  expect hours_with_broken(hub) == broken
  expect counted_while_closed(hub.tickets[0], late, hub.now) == 8 * hour - opens_at
}
