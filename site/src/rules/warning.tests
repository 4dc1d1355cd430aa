import ./hours { day, hour }
import ./ranking { band_of }
import ./rota { standard_rota }
import ./samples { opened, request, round_the_clock }
import ./week { Week }

test "the warning allows for the writing, and lasts up to the deadline" {
  ticket = opened(request(:berlin, :invoice, 8 * hour, plan: :priority))
  expect band_of(ticket, 60, standard_rota, 10 * hour + 49) == :in_time
  expect band_of(ticket, 60, standard_rota, 10 * hour + 50) == :about_to_break
  expect band_of(ticket, 60, standard_rota, 12 * hour) == :about_to_break
  expect band_of(ticket, 60, standard_rota, 12 * hour + 1) == :broken
}

test "the warning comes earlier for an answer that has to be translated" {
  // It's due at 9:59, and takes 16 minutes to write, or 32 by translation. The 22 and 14 minutes of
  // its later answers aren't doubled.
  ticket = opened(request(:jakarta, :emails, 5 * hour + 59, plan: :priority))
  expect ticket.promise.deadline() == 9 * hour + 59
  expect band_of(ticket, 60, standard_rota, 7 * hour + 50) == :in_time
  expect band_of(ticket, 60, standard_rota, 7 * hour + 51) == :about_to_break
}

test "the warning allows for the answers still to come" {
  week = Week { seed: 47, demand: :busy }
  minute = each(0, 1)
  hub = week.hub_at(day + 20 * hour + minute)
  nora = hub.tickets.first_where(it => it.request.customer.name == "Nora Nguyen")
    else panic("she writes in this week")
  expect nora.stage is :queued and nora.promise.deadline() == day + 22 * hour + 57
  expect time_to_write(nora, standard_rota, hub.now) == 24 and nora.later_work() == 12 + 20

  // At 20:00, 177 - 24 - 32 leaves 121 minutes to spare.
  expect is_about_to_break(nora, 120, standard_rota, hub.now) == (minute == 1)
}

test "for a last answer, the warning allows for just that one" {
  // The first answer is sent before the customer starts work at 8:00. The second takes 14 minutes.
  var asked = request(:mumbai, :locked_out, 2 * day + 6 * hour, plan: :priority)
  asked.customer.working.offset = hour
  var ticket = opened(asked)
  ticket.pick_up(:haruka, standard_rota, 2 * day + 6 * hour)
  ticket.deliver(2 * day + 6 * hour + 10)
  ticket.deliver(2 * day + 7 * hour + 10)
  expect ticket.answers_left() == 1 and ticket.promise.deadline() == 2 * day + 12 * hour
  expect band_of(ticket, 120, standard_rota, 2 * day + 9 * hour + 45) == :in_time
  expect band_of(ticket, 120, standard_rota, 2 * day + 9 * hour + 46) == :about_to_break
}

test "a promise that runs out overnight is about to break before the hub closes" {
  ticket = opened(request(:sydney, :invoice, 21 * hour, plan: :priority))
  expect ticket.promise.deadline() == day + 2 * hour
  expect band_of(ticket, 60, standard_rota, 21 * hour + 49) == :in_time
  expect band_of(ticket, 60, standard_rota, 21 * hour + 50) == :about_to_break
}

test "the warning allows for the translation of an answer that its fluent writer can't finish" {
  // It's due at 14:59. Samira leaves at 14:00, so from 13:58 it takes 22 minutes and not 10.
  ticket = opened(request(:cairo, :invoice, 10 * hour + 59, plan: :priority))
  expect band_of(ticket, 38, standard_rota, 13 * hour + 58) == :in_time
  expect band_of(ticket, 39, standard_rota, 13 * hour + 58) == :about_to_break
}

test "the warning counts the open time of the rota in use, across the week's end" {
  // The first answer is sent before the customer's Monday starts, at 21:00 on Lisbon's Sunday.
  sunday = 6 * day
  var asked = request(:sydney, :locked_out, sunday + 19 * hour + 30, plan: :priority)
  asked.customer.working.offset = 12 * hour
  asked.customer.waking.offset = 12 * hour
  var ticket = opened(asked)
  ticket.pick_up(:lucia, standard_rota, asked.opens_at)
  ticket.deliver(asked.opens_at + 10)
  ticket.deliver(asked.opens_at + 70)
  expect ticket.answers_left() == 1 and ticket.minutes_left == 14
  expect ticket.promise.deadline() == 7 * day + hour

  (rota, turn) = each((round_the_clock(), 21 * hour + 46), (standard_rota, 20 * hour + 46))
  expect not is_about_to_break(ticket, 120, rota, sunday + turn - 1)
  expect is_about_to_break(ticket, 120, rota, sunday + turn)
}
