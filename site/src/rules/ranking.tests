import ./cities { City }
import ./rota { standard_rota }
import ./samples { opened, request, rota_with, round_the_clock }
import ./week { Week }

fn order(tickets: [Ticket], priorities: Priorities, now: Int) -> List<Int> {
  standings =
    List.filled_by(tickets.size, id => standing(id, tickets[id], priorities, standard_rota, now))
  rank(standings).map(it => it.id)
}

test "each preset puts its own favorite first" {
  tickets = [
    opened(request(:san_francisco, :payout, 5 * hour)),
    opened(request(:tokyo, :payout, 10 * hour)),
    opened(request(:berlin, :payout, 8 * hour + 30)),
    opened(request(:sao_paulo, :invoice, 10 * hour + 30)),
  ]

  expect order(tickets, Preset.oldest.priorities, 11 * hour) == [0, 2, 1, 3]
  expect order(tickets, Preset.awake.priorities, 11 * hour) == [1, 3, 2, 0]
  expect order(tickets, Preset.promises.priorities, 11 * hour) == [2, 0, 1, 3]
  expect order(tickets, Preset.quickest.priorities, 11 * hour) == [3, 0, 2, 1]
}

test "a ticket about to break outranks a quick, pinned one, whatever the priorities" (
  priorities: Priorities,
) {
  var quick = opened(request(:tokyo, :invoice, 6 * hour))
  quick.set_pinned(true)
  urgent = opened(request(:berlin, :moving_in, 8 * hour, plan: :priority))
  expect order([quick, urgent], priorities, 11 * hour + 30) == [1, 0]
}

test "the bands keep their order, and the sooner deadline goes first" {
  var pinned = opened(request(:san_francisco, :payout, 10 * hour))
  pinned.set_pinned(true)
  tickets = [
    opened(request(:berlin, :invoice, 11 * hour)),
    opened(request(:tokyo, :payout, hour, plan: :priority)),
    pinned,
    opened(request(:berlin, :invoice, 8 * hour + 30, plan: :priority)),
    opened(request(:berlin, :moving_in, 8 * hour, plan: :priority)),
  ]

  expect order(tickets, Preset.quickest.priorities, 11 * hour) == [4, 3, 2, 1, 0]
}

test "tickets that are put off go last and by the weights, whether or not they're broken" {
  // At 14:00, Sydney and Tokyo are asleep, and the first Sydney promise has been broken.
  now = 14 * hour
  var tickets = [
    opened(request(:sydney, :payout, 0, plan: :priority)),
    opened(request(:tokyo, :invoice, 12 * hour)),
    opened(request(:sydney, :invoice, 10 * hour)),
    opened(request(:berlin, :moving_in, 13 * hour)),
  ]

  expect tickets[0].promise.is_broken(now)
  for edit ticket in tickets { ticket.put_off(now) }
  expect order(tickets, Priorities {}, now) == [3, 0, 2, 1]

  // Haruka has gone home, so Tokyo's invoice has to be translated.
  expect order(tickets, Preset.quickest.priorities, now) == [3, 2, 1, 0]
}

test "of two that are about to break, the sooner goes first, whatever the priorities" (
  priorities: Priorities,
) {
  var later = opened(request(:berlin, :invoice, 8 * hour + 1, plan: :priority))
  later.set_pinned(true)
  sooner = opened(request(:berlin, :moving_in, 8 * hour, plan: :priority))
  expect order([later, sooner], priorities, 11 * hour + 30) == [1, 0]
}

test "Awake first answers the soonest bedtime, and leaves those who can't reply today" {
  // At 10:45, it's 02:45 in San Francisco, 21:45 in Sydney, 11:45 in Berlin and 19:45 in Tokyo.
  cities = [City.san_francisco, :sydney, :berlin, :tokyo]
  tickets = cities.map(city => opened(request(city, :tax, 10 * hour + 45)))
  expect order(tickets, Preset.awake.priorities, 10 * hour + 45) == [3, 2, 0, 1]
}

test "with no weights at all, the longest wait goes first" {
  tickets = [opened(request(:berlin, :tax, 10 * hour)), opened(request(:berlin, :tax, 9 * hour))]
  expect order(tickets, Priorities {}, 11 * hour) == [1, 0]
}

test "the warning allows for the writing, and lasts up to the deadline" {
  ticket = opened(request(:berlin, :invoice, 8 * hour, plan: :priority))
  expect band_of(ticket, 60, standard_rota, 10 * hour + 49) == :in_time
  expect band_of(ticket, 60, standard_rota, 10 * hour + 50) == :about_to_break
  expect band_of(ticket, 60, standard_rota, 12 * hour) == :about_to_break
  expect band_of(ticket, 60, standard_rota, 12 * hour + 1) == :broken
}

test "the warning comes earlier for an answer that has to be translated" {
  // It's due at 9:59, and takes 16 minutes to write, or 32 by translation. The 22 and 14 minutes of
  // its later answers aren't doubled.
  ticket = opened(request(:jakarta, :emails, 5 * hour + 59, plan: :priority))
  expect ticket.promise.deadline() == 9 * hour + 59
  expect band_of(ticket, 60, standard_rota, 7 * hour + 50) == :in_time
  expect band_of(ticket, 60, standard_rota, 7 * hour + 51) == :about_to_break
}

test "a clock has room while it has as many minutes left as the warning counts for writing" {
  // It isn't due until tomorrow. Its answers take 32 minutes by translation, and then 22 and 14.
  ticket = opened(request(:jakarta, :emails, 6 * hour + 30, plan: :priority))
  expect band_of(ticket, 240, standard_rota, 9 * hour + 23) == :in_time
  expect reason_for(:in_time, ticket, standard_rota, 9 * hour + 22) == :time_to_spare
  expect reason_for(:in_time, ticket, standard_rota, 9 * hour + 23) == :short_of_time(67, 68)
}

test "the warning allows for the answers still to come" {
  week = Week { seed: 47, demand: :busy }
  minute = each(0, 1)
  hub = week.hub_at(day + 20 * hour + minute)
  nora = hub.tickets.first_where(it => it.request.customer.name == "Nora Nguyen")
    else panic("she writes in this week")
  expect nora.stage is :queued and nora.promise.deadline() == day + 22 * hour + 57
  expect time_to_write(nora, standard_rota, hub.now) == 24 and nora.later_work() == 12 + 20

  // At 20:00, 177 - 24 - 32 leaves 121 minutes to spare.
  expect is_about_to_break(nora, 120, standard_rota, hub.now) == (minute == 1)
}

test "for a last answer, the warning allows for just that one" {
  // The first answer is sent before the customer starts work at 8:00. The second takes 14 minutes.
  var asked = request(:mumbai, :locked_out, 2 * day + 6 * hour, plan: :priority)
  asked.customer.working.offset = hour
  var ticket = opened(asked)
  ticket.pick_up(:haruka, standard_rota, 2 * day + 6 * hour)
  ticket.deliver(2 * day + 6 * hour + 10)
  ticket.deliver(2 * day + 7 * hour + 10)
  expect ticket.answers_left() == 1 and ticket.promise.deadline() == 2 * day + 12 * hour
  expect band_of(ticket, 120, standard_rota, 2 * day + 9 * hour + 45) == :in_time
  expect band_of(ticket, 120, standard_rota, 2 * day + 9 * hour + 46) == :about_to_break
}

test "a promise that runs out overnight is about to break before the hub closes" {
  ticket = opened(request(:sydney, :invoice, 21 * hour, plan: :priority))
  expect ticket.promise.deadline() == day + 2 * hour
  expect band_of(ticket, 60, standard_rota, 21 * hour + 49) == :in_time
  expect band_of(ticket, 60, standard_rota, 21 * hour + 50) == :about_to_break
}

test "the time to translate counts against the chance of another exchange today" {
  // Jakarta's bedtime is at 15:00, and a reply takes 30 to 90 minutes. Translating takes 32.
  ticket = opened(request(:jakarta, :emails, 13 * hour))
  expect outlook_of(ticket, standard_rota, 13 * hour + 28) == :likely(50, 15 * hour)
  expect outlook_of(ticket, standard_rota, 13 * hour + 57) == :likely(2, 15 * hour)
  expect outlook_of(ticket, standard_rota, 13 * hour + 58) == :too_late
}

test "a reply isn't called certain when the only fluent agent is about to go home" {
  // Inês leaves at 22:00, and Mateo then takes 32 minutes to translate it. That leaves 28 before
  // the hub closes, and this customer takes from 10 to 30.
  var asked = request(:sao_paulo, :emails, 21 * hour + 58)
  asked.customer.pace = 20
  expect outlook_of(opened(asked), standard_rota, 21 * hour + 58) == :likely(86, 23 * hour)
}

test "a reply isn't called certain when the draft may go back to the queue" {
  // Inês would have to leave it to Mateo, who may be busy.
  var quick = request(:san_francisco, :emails, 21 * hour)
  quick.customer.pace = 20
  expect outlook_of(opened(quick), standard_rota, 21 * hour + 44) == :likely(100, 23 * hour)
  expect outlook_of(opened(quick), standard_rota, 21 * hour + 45) == :likely(99, 23 * hour)
}

test "the warning allows for the translation of an answer that its fluent writer can't finish" {
  // It's due at 14:59. Samira leaves at 14:00, so from 13:58 it takes 22 minutes and not 10.
  ticket = opened(request(:cairo, :invoice, 10 * hour + 59, plan: :priority))
  expect band_of(ticket, 38, standard_rota, 13 * hour + 58) == :in_time
  expect band_of(ticket, 39, standard_rota, 13 * hour + 58) == :about_to_break
}

test "overnight, a ticket only needs translation if nobody on the morning shift is fluent" {
  expect not needs_translation(opened(request(:sydney, :tax, hour)), standard_rota, 2 * hour)
  expect not needs_translation(opened(request(:tokyo, :tax, hour)), standard_rota, 2 * hour)
  expect needs_translation(opened(request(:jakarta, :tax, hour)), standard_rota, 2 * hour)
}

test "translation goes by who'll be in when the rota opens the hub" {
  rota = rota_with([(:samira, 4)])
  expect needs_translation(opened(request(:tokyo, :tax, hour)), rota, 2 * hour)
  expect not needs_translation(opened(request(:cairo, :tax, hour)), rota, 2 * hour)
}

test "another exchange today can come after midnight, unless the hub closes then" {
  rota = round_the_clock()
  (tuesday, friday) = (2 * day - 30, 5 * day - 30)
  expect outlook_of(opened(request(:sydney, :invoice, tuesday)), rota, tuesday)
    == :likely(100, tuesday + 11 * hour + 30)
  expect outlook_of(opened(request(:sydney, :invoice, friday)), rota, friday) == :too_late
}

test "the warning counts the open time of the rota in use, across the week's end" {
  // The first answer is sent before the customer's Monday starts, at 21:00 on Lisbon's Sunday.
  sunday = 6 * day
  var asked = request(:sydney, :locked_out, sunday + 19 * hour + 30, plan: :priority)
  asked.customer.working.offset = 12 * hour
  asked.customer.waking.offset = 12 * hour
  var ticket = opened(asked)
  ticket.pick_up(:lucia, standard_rota, asked.opens_at)
  ticket.deliver(asked.opens_at + 10)
  ticket.deliver(asked.opens_at + 70)
  expect ticket.answers_left() == 1 and ticket.minutes_left == 14
  expect ticket.promise.deadline() == 7 * day + hour

  (rota, turn) = each((round_the_clock(), 21 * hour + 46), (standard_rota, 20 * hour + 46))
  expect not is_about_to_break(ticket, 120, rota, sunday + turn - 1)
  expect is_about_to_break(ticket, 120, rota, sunday + turn)
}
