// The hub is run beside the plain model in model.tests, and the two must agree.
import ./hours { hour }
import ./hub { Hub, Order }
import ./model { Model, State }
import ./priorities { Preset, Priorities }
import ./requests { draw_week }
import ./results { broken_by_hour, counted_while_closed, results }
import ./rota { standard_rota }
import ./samples { queued_ids, rota_from, rota_with, round_the_clock, rush }
import ./team { Agent }
import ./ticket { Ticket }

type Act = wait | set_priorities(Priorities) | pin(Bool) | hand_over(Agent) | put_off | bring_back
type Acts = List<(u8, u8, Act)> where it.size <= 30

// The rush lasts four hours, which is short enough to make a queue.
test "the hub agrees with a plain model, whatever the lead does" (
  seed: u16,
  start: u8,
  priorities: Priorities,
  acts: Acts,
  picks: [u8; 8],
) {
  set_time_limit(2m)
  rota = each(standard_rota, rota_from(picks))
  (begins_at, requests) = rush(seed, start, 4 * hour)
  var hub = Hub(requests, priorities, rota: rota)
  var model = Model(requests, priorities, rota.shifts.starts)
  run_both(edit hub, edit model, begins_at + hour)
  for (gap, choice, act) in acts {
    run_both(edit hub, edit model, hub.now + gap % 90)
    owed = List.filled_by(requests.size, id => id).filter(id => model.cases[id].is_owed())
    id = if owed.is_empty() { 0 } else { owed[Int(choice) % owed.size] }
    order: Order = match act {
      :wait => continue
      :set_priorities(chosen) => :set_priorities(chosen)
      :pin(is_pinned) => :pin(id, is_pinned)
      :hand_over(agent) => :hand_over(id, agent)
      :put_off => :put_off(id)
      :bring_back => :bring_back(id)
    }

    hub.obey(order)
    model.obey(order)
    expect_agreement(hub, model)
  }

  hub.finish()
  run_both(edit hub, edit model, hub.now)
}

test "the hub agrees with a plain model through a whole swamped week" {
  set_time_limit(2m)
  rota = each(standard_rota, rota_with([(:haruka, 0), (:mateo, 16), (:lucia, 15)]))
  requests = draw_week(5, :swamped)
  priorities = each(Preset.awake.priorities, Priorities {
    today: 2,
    promise: 3,
    waiting: 9,
    finish: 1,
    warning: 30,
  })

  var hub = Hub(requests, priorities, rota: rota)
  var model = Model(requests, priorities, rota.shifts.starts)
  while not hub.is_finished() { run_both(edit hub, edit model, hub.now + 5 * hour) }
}

// Generated orders seldom meet a ticket that's put off, so here the lead tries to put off most of
// those that are owed an answer, and then pins, brings back and hands over a few.
test "the hub agrees with a plain model through a week of putting tickets off" {
  set_time_limit(2m)
  rota = each(standard_rota, round_the_clock())
  priorities = each(Preset.oldest.priorities, Preset.promises.priorities)
  requests = draw_week(47, :busy)
  var hub = Hub(requests, priorities, rota: rota)
  var model = Model(requests, priorities, rota.shifts.starts)
  var turn = 0, times_put_off = 0
  while not hub.is_finished() {
    run_both(edit hub, edit model, hub.now + 90)
    for id in List.filled_by(requests.size, id => id).filter(id => model.cases[id].is_owed()) {
      turn += 1
      order: Order = match turn % 11 {
        0 => :pin(id, true)
        1 => :pin(id, false)
        2 => :bring_back(id)
        3 => :hand_over(id, Agent.all[turn % Agent.all.size])
        else => :put_off(id)
      }

      hub.obey(order)
      model.obey(order)
    }

    expect_agreement(hub, model)
    times_put_off += model.cases.count(case => case.is_put_off)
  }

  expect times_put_off > 100
}

fn run_both(edit hub: Hub, edit model: Model, end: Int) {
  hub.run_until(end)
  while model.now < end { model.tick() }
  expect_agreement(hub, model)
}

fn expect_agreement(hub: Hub, model: Model) {
  expect queued_ids(hub) == model.queue()
  expect results(hub).broken == model.cases.count(case => case.is_broken())
  expect broken_by_hour(hub).sum() == results(hub).broken
  for id, ticket in hub.tickets {
    case = model.cases[id]
    expect (state_of(ticket), ticket.answers_sent, ticket.is_pinned)
      == (case.state, case.answers, case.is_pinned)
    expect ticket.is_put_off(hub.now) == case.is_put_off
    expect ticket.promise.used(hub.now) == case.clock

    // These are the stretches that a ticket's sheet draws as being on the clock.
    drawn = ticket.promise.counted(hub.now)
    expect drawn.sum(span => span.to - span.from) == case.clock
    expect counted_while_closed(ticket, hub.rota, hub.now) == case.closed_clock
    expect ticket.promise.missed_deadline(hub.now) == case.broke_at
  }
}

fn state_of(ticket: Ticket) -> State {
  match ticket.stage {
    :unsent => :unsent
    :queued => :queued
    :writing(draft) => :with_agent(draft.agent)
    :with_customer(_) => :with_customer
    :resolved(at) => :resolved(at)
  }
}
