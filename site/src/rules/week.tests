import ./samples { rota_with, round_the_clock }
import ./team { Agent }

fn switch_to(preset: Preset, at: WeekTime) -> Move {
  Move { at, order: :set_priorities(preset.priorities) }
}

test "a new move replaces the later ones, and a change of priorities at the same moment" {
  var week = Week { seed: 1, demand: :quiet }
  week.record(switch_to(:oldest, day))
  week.record(switch_to(:quickest, 2 * day))
  week.record(switch_to(:awake, 3 * day))
  week.record(switch_to(:promises, 2 * day))
  expect week.moves == [switch_to(:oldest, day), switch_to(:promises, 2 * day)]
  expect week.hub_at(2 * day - 1).priorities == Preset.oldest.priorities
  expect week.hub_at(2 * day).priorities == Preset.promises.priorities
}

test "however many moves are made, they're kept in order" {
  var week = Week { seed: 1, demand: :quiet }
  moves = List.filled_by(100, id => Move { at: day + id / 3, order: :pin(id, true) })
  for move in moves { week.record(move) }
  expect week.moves == moves
}

test "the moves to lose are those that the lead made, however the week's priorities were set" (
  carried_over: Priorities?,
  steps: List<(Bool, Order)>,
) {
  var week = Week { seed: 1, demand: :quiet }
  if carried_over is some(priorities) { week = week.run_on(priorities) }

  var now = takeover, made = 0
  for (is_later, order) in steps {
    // Two changes of priorities in one minute may count as one, so a later change gets its own.
    if is_later or (now > takeover and order is :set_priorities(_)) { now += 1 }
    week.record(Move { at: now, order })
    if now > takeover or order is not :set_priorities(_) { made += 1 }
  }

  expect week.moves_made() == made
}

test "replaying the lead's moves gives the hub that they saw" (
  steps: List<(u8, u8, Agent, Priorities)>,
) {
  set_time_limit(2m)
  var week = Week { seed: 2, demand: :quiet }
  var hub = week.hub_at(takeover)
  for (gap, choice, agent, priorities) in steps[..min(steps.size, 12)] {
    week.advance(edit hub, hub.now + gap % 4 * 20)
    id = hub.queue().last()?.id else 0
    order: Order = match choice % 5 {
      0 => :set_priorities(priorities)
      1 => :pin(id, true)
      2 => :put_off(id)
      3 => :bring_back(id)
      else => :hand_over(id, agent)
    }

    week.record(Move { at: hub.now, order })
    hub.obey(order)
  }

  expect week.hub_at(hub.now) == hub
}

test "rewinding and playing on repeats the past, until a new move replaces it" {
  var week = Week { seed: 2, demand: :busy }
  week.record(switch_to(:oldest, day))
  week.record(Move { at: day, order: :pin(60, true) })
  week.record(switch_to(:quickest, 2 * day))
  var hub = week.hub_at(takeover)
  for end in [day - 1, day, 2 * day - 1, 3 * day] { week.advance(edit hub, end) }
  expect hub == week.hub_at(3 * day)

  hub.finish()
  expect hub == week.ending()

  week.record(switch_to(:promises, takeover))
  expect week.ending() == week.run_on(Preset.promises.priorities).ending()
}

fn id_of(name: Str) -> Int {
  draw_week(47, :busy).find_where(it => it.customer.name == name) else panic("{name} doesn't write")
}

// Sample week 47 under Oldest first, with these orders given at the takeover.
fn oldest_first_with(orders: [Order]) -> Week {
  var week = Week { seed: 47, demand: :busy }.run_on(Preset.oldest.priorities)
  for order in orders { week.record(Move { at: takeover, order }) }
  week
}

// Who wrote a customer's first answer, when they began, and when it was sent.
fn first_answer_to(name: Str, week: Week) -> (Agent, Int, Int)? {
  for event in week.ending().tickets[id_of(name)].events {
    if event.what is :answered(_, draft) { return (draft.agent, draft.started, event.at) }
  }

  none
}

test "a ticket that's put off is answered once those ahead of it are all for other agents" {
  week = oldest_first_with(
    ["Isla Kelly", "June Ellis", "Nora Reed"].map(name => Order.put_off(id_of(name)))
  )
  expect first_answer_to("Nora Reed", week) == (:haruka, 13 * hour + 2, 13 * hour + 14)

  hub = week.hub_at(13 * hour + 1)
  expect hub.queue()[..3].map(it => hub.tickets[it.id].language()) == [:arabic, :arabic, :german]
  expect hub.queue()[3].id == id_of("Nora Reed")
}

test "a ticket that's put off and then handed over is answered at once" {
  june = id_of("June Ellis")
  week = oldest_first_with([:put_off(june), :hand_over(june, :samira)])
  expect not week.hub_at(takeover).tickets[june].is_put_off(takeover)
  expect first_answer_to("June Ellis", week) == (:samira, takeover, takeover + 12)
}

test "a swamped week ends in good time, even with no priorities at all" {
  week = Week { seed: each(1, 2, 3), demand: :swamped }
  expect week.run_on(Priorities { warning: 30 }).ending().now < 12 * day
}

test "a swamped week ends in good time on the worst rotas, where everyone comes in at once" {
  start = each(0, 9, 16)
  rota = rota_with(Agent.all.map(agent => (agent, min(start, agent.latest_start()))))
  week = Week { seed: 1, demand: :swamped, rota }
  expect week.run_on(Priorities { warning: 30 }).ending().now < 15 * day
}

test "moving on from a moment doesn't make that moment's moves again" {
  var week = Week { seed: 47, demand: :busy }
  for agent in [Agent.duarte, Agent.haruka] {
    week.record(Move { at: takeover, order: :hand_over(27, agent) })
  }

  var hub = week.hub_at(takeover)
  week.advance(edit hub, takeover + 1)
  expect hub.tickets[27].events.count(event => event.what is :handed_over(_)) == 1
}

// A checksum of when every message and handover happened, and who wrote each answer.
fn fingerprint(hub: Hub) -> Int {
  var sum = 0
  for ticket in hub.tickets {
    for event in ticket.events {
      writer = if event.what is :answered(_, draft) { Int(draft.agent) + 1 } else { 0 }
      sum = (sum * 31 + event.at * 9 + writer) % 1_000_000_007
    }
  }

  sum
}

fn fingerprints(seed: Seed, demand: Demand) -> List<Int> {
  Preset.all.map(preset => fingerprint(Week { seed, demand }.run_on(preset.priorities).ending()))
}

// These were recorded from the program as it was before the shifts could be planned.
test "on the standard rota, weeks play out as they always have" {
  expect fingerprints(47, :busy) == [219832451, 392219375, 670815131, 522614830]
  expect fingerprints(1, :quiet) == [122245110, 527992440, 480586421, 650775220]
  expect fingerprints(9999, :swamped) == [939169897, 590215940, 605669589, 763699528]
}

// The lead pins, unpins and hands over tickets all week.
fn meddled_with(seed: Seed, rota: Rota, preset: Preset) -> Week {
  var week = Week { seed, demand: :busy, rota }.run_on(preset.priorities)
  var hub = week.hub_at(takeover)
  for turn in 0..60 {
    week.advance(edit hub, hub.now + 97)
    id = hub.queue().last()?.id else continue
    order: Order = if turn % 2 == 0 {
      :pin(id, turn % 6 != 0)
    } else {
      :hand_over(id, Agent.all[turn / 2 % 6])
    }

    week.record(Move { at: hub.now, order })
    hub.obey(order)
  }

  week
}

// These were recorded from the program as it was before a ticket could be put off.
test "with pins and handovers but nothing put off, weeks play out as they always have" {
  expect fingerprint(meddled_with(47, standard_rota, :promises).ending()) == 83817626
  expect fingerprint(meddled_with(47, round_the_clock(), :oldest).ending()) == 83668914
}
