import ./cities { City }
import ./rota { standard_rota }
import ./samples { opened, request }

fn order(tickets: [Ticket], priorities: Priorities, now: Int) -> List<Int> {
  standings =
    List.filled_by(tickets.size, id => standing(id, tickets[id], priorities, standard_rota, now))
  rank(standings).map(it => it.id)
}

test "each preset puts its own favorite first" {
  tickets = [
    opened(request(:san_francisco, :payout, 5 * hour)),
    opened(request(:tokyo, :payout, 10 * hour)),
    opened(request(:berlin, :payout, 8 * hour + 30)),
    opened(request(:sao_paulo, :invoice, 10 * hour + 30)),
  ]

  expect order(tickets, Preset.oldest.priorities, 11 * hour) == [0, 2, 1, 3]
  expect order(tickets, Preset.awake.priorities, 11 * hour) == [1, 3, 2, 0]
  expect order(tickets, Preset.promises.priorities, 11 * hour) == [2, 0, 1, 3]
  expect order(tickets, Preset.quickest.priorities, 11 * hour) == [3, 0, 2, 1]
}

test "a ticket about to break outranks a quick, pinned one, whatever the priorities" (
  priorities: Priorities,
) {
  var quick = opened(request(:tokyo, :invoice, 6 * hour))
  quick.set_pinned(true)
  urgent = opened(request(:berlin, :moving_in, 8 * hour, plan: :priority))
  expect order([quick, urgent], priorities, 11 * hour + 30) == [1, 0]
}

test "the bands keep their order, and the sooner deadline goes first" {
  var pinned = opened(request(:san_francisco, :payout, 10 * hour))
  pinned.set_pinned(true)
  tickets = [
    opened(request(:berlin, :invoice, 11 * hour)),
    opened(request(:tokyo, :payout, hour, plan: :priority)),
    pinned,
    opened(request(:berlin, :invoice, 8 * hour + 30, plan: :priority)),
    opened(request(:berlin, :moving_in, 8 * hour, plan: :priority)),
  ]

  expect order(tickets, Preset.quickest.priorities, 11 * hour) == [4, 3, 2, 1, 0]
}

test "tickets that are put off go last and by the weights, whether or not they're broken" {
  // At 14:00, Sydney and Tokyo are asleep, and the first Sydney promise has been broken.
  now = 14 * hour
  var tickets = [
    opened(request(:sydney, :payout, 0, plan: :priority)),
    opened(request(:tokyo, :invoice, 12 * hour)),
    opened(request(:sydney, :invoice, 10 * hour)),
    opened(request(:berlin, :moving_in, 13 * hour)),
  ]

  expect tickets[0].promise.is_broken(now)
  for edit ticket in tickets { ticket.put_off(now) }
  expect order(tickets, Priorities {}, now) == [3, 0, 2, 1]

  // Haruka has gone home, so Tokyo's invoice has to be translated.
  expect order(tickets, Preset.quickest.priorities, now) == [3, 2, 1, 0]
}

test "of two that are about to break, the sooner goes first, whatever the priorities" (
  priorities: Priorities,
) {
  var later = opened(request(:berlin, :invoice, 8 * hour + 1, plan: :priority))
  later.set_pinned(true)
  sooner = opened(request(:berlin, :moving_in, 8 * hour, plan: :priority))
  expect order([later, sooner], priorities, 11 * hour + 30) == [1, 0]
}

test "Awake first answers the soonest bedtime, and leaves those who can't reply today" {
  // At 10:45, it's 02:45 in San Francisco, 21:45 in Sydney, 11:45 in Berlin and 19:45 in Tokyo.
  cities = [City.san_francisco, :sydney, :berlin, :tokyo]
  tickets = cities.map(city => opened(request(city, :tax, 10 * hour + 45)))
  expect order(tickets, Preset.awake.priorities, 10 * hour + 45) == [3, 2, 0, 1]
}

test "with no weights at all, the longest wait goes first" {
  tickets = [opened(request(:berlin, :tax, 10 * hour)), opened(request(:berlin, :tax, 9 * hour))]
  expect order(tickets, Priorities {}, 11 * hour) == [1, 0]
}
