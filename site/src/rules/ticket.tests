import ./hours { day, hour }
import ./rota { standard_rota }
import ./samples { opened, request }

fn answer(edit ticket: Ticket, agent: Agent, now: Int) {
  if not standard_rota.may_answer(agent, ticket.language(), now) {
    panic("{agent.label} may not answer")
  }

  ticket.pick_up(agent, standard_rota, now)
  ticket.deliver(ticket.next_change() else panic("nothing is due"))
}

test "a conversation goes back and forth until the customer says thanks" {
  var ticket = opened(request(:berlin, :locked_out, 9 * hour))
  answer(edit ticket, :jonas, 9 * hour + 20)
  expect ticket.stage == :with_customer(10 * hour + 30)

  ticket.deliver(10 * hour + 30)
  answer(edit ticket, :jonas, 11 * hour)
  ticket.deliver(12 * hour + 14)
  expect ticket.stage == :resolved(12 * hour + 14)
  expect ticket.promise.used(day) == 30 + 44
}

test "an answer that's a minute too late for Tokyo's evening gets its reply next morning" {
  var early = opened(request(:tokyo, :locked_out, 7 * hour)), late = copy early
  answer(edit early, :haruka, 11 * hour + 49)
  answer(edit late, :haruka, 11 * hour + 50)
  expect early.stage == :with_customer(13 * hour - 1)
  expect late.stage == :with_customer(22 * hour)
}

test "translation takes twice as long, and a draft that's handed over keeps its progress" {
  var ticket = opened(request(:jakarta, :emails, 6 * hour))
  ticket.pick_up(:haruka, standard_rota, 7 * hour)
  expect ticket.next_change() == 7 * hour + 32

  ticket.put_down(7 * hour + 20)
  expect ticket.minutes_left == 6 + catch_up
  expect ticket.promise.used(7 * hour + 20) == 80
}

test "half a minute of a translated draft isn't counted as done" {
  var ticket = opened(request(:jakarta, :emails, 6 * hour))
  ticket.pick_up(:haruka, standard_rota, 7 * hour)
  ticket.put_down(7 * hour + 21)

  // Of the 16 minutes' work, ten and a half are done. Reading in takes 4, and all of it is doubled.
  ticket.pick_up(:samira, standard_rota, 8 * hour)
  expect ticket.next_change() == 8 * hour + 2 * (6 + 4)
}

test "a draft that's barely begun is no more work than starting over" {
  var ticket = opened(request(:berlin, :emails, 9 * hour))
  ticket.pick_up(:jonas, standard_rota, 9 * hour)
  ticket.put_down(9 * hour + 1)
  expect ticket.minutes_left == 16
}
