// Who gets which ticket, checked from outside the hub against every other way to share them.
import ./cities { City, Language }
import ./hours { day, hour }
import ./hub { Hub }
import ./priorities { Preset, Priorities }
import ./ranking { rank, standing }
import ./requests { Plan, draw_week }
import ./rota { standard_rota }
import ./samples { queued_ids, request, rota_from }
import ./team { Agent }
import ./topics { Topic }

type Arrivals = List<(City, Topic, Plan, Bool)> where it.size <= 10

// The tickets come in two bursts, ten minutes before an hour and on it, so that several agents are
// free at once, and some are about to leave.
test "free agents share out the queue as well as they could" (
  arrivals: Arrivals,
  priorities: Priorities,
  picks: [u8; 8],
) {
  set_time_limit(2m)
  rota = each(standard_rota, rota_from(picks))
  for date in [1, 5] {
    for start in (date * day)..((date + 1) * day) by hour {
      if not rota.is_open(start) { continue }
      requests = arrivals.map(
        ((city, topic, plan, is_early)) => request(
          city,
          topic,
          start - 10 * Int(is_early),
          plan: plan,
        )
      )
      var hub = Hub(requests, priorities, rota: rota)
      for moment in (start - 10)..(start + 40) by 2 {
        hub.run_until(moment)
        expect_best_share(hub)
      }
    }
  }
}

// This watches from outside, a minute at a time, with a stopwatch for each ticket.
test "every minute of a week keeps the rules" {
  set_time_limit(2m)
  preset = each(Preset.awake, Preset.quickest)
  requests = draw_week(1, :busy)
  var hub = Hub(requests, preset.priorities)
  var stopwatches = List.filled(requests.size, 0)
  while not hub.is_finished() {
    for id, ticket in hub.tickets {
      is_owed = ticket.stage is :queued | :writing(_)
      if is_owed and ticket.request.customer.working.includes(hub.now) { stopwatches[id] += 1 }
    }

    hub.run_until(hub.now + 1)
    expect_best_share(hub)
    if hub.now % 7 == 0 { expect_sound_desks(hub) }
  }

  expect hub.tickets.map(ticket => ticket.promise.used(hub.now)) == stopwatches

  var in_one_go = Hub(requests, preset.priorities)
  in_one_go.finish()
  expect in_one_go == hub
}

test "desks stay sound however the lead hands tickets round" (steps: List<(u8, u8, Agent)>) {
  var hub = Hub(draw_week(3, :swamped)[..40], Preset.oldest.priorities)
  hub.run_until(7 * hour)
  for (gap, choice, agent) in steps {
    hub.run_until(hub.now + gap % 40)
    owed = List.filled_by(40, id => id).filter(id => hub.tickets[id].promise.is_waiting)
    if not owed.is_empty() { hub.obey(:hand_over(owed[Int(choice) % owed.size], agent)) }
    expect_sound_desks(hub)
  }

  hub.finish()
  expect hub.tickets.all(ticket => ticket.answers_left() == 0)
}

// Nobody writes two answers at once, works outside their shift, or idles while they could help.
fn expect_sound_desks(hub: Hub) {
  for agent in Agent.all {
    drafts = hub.tickets.count(ticket => ticket.is_with(agent))
    expect drafts <= Int(hub.rota.is_on_shift(agent, hub.now))
    if drafts == 0 { expect hub.next_for(agent) is none }
  }
}

// This looks at the answers that were begun this minute, and tries every other way to hand them
// out.
fn expect_best_share(hub: Hub) {
  begun = List
    .filled_by(hub.tickets.size, id => id)
    .filter(id => hub.tickets[id].stage is :writing(draft) and draft.started == hub.now)
  if begun.is_empty() { return }
  idle = Agent.all.filter(agent => hub.desk_of(agent) is none)
  free = idle + Agent.all.filter(agent => begun.any(id => hub.tickets[id].is_with(agent)))

  // A ticket is only left waiting if it can't be answered along with those that are ahead of it.
  ids = (begun + queued_ids(hub)).sorted()
  var ahead = List<Language>()
  for it in rank(ids.map(id => standing(id, hub.tickets[id], hub.priorities, hub.rota, hub.now))) {
    with_this = ahead + [hub.tickets[it.id].language()]
    expect begun.has(it.id) == can_cover(with_this, free, hub)
    if begun.has(it.id) { ahead = with_this }
  }

  // Nobody who'll have to hand an answer over gets it while someone who could finish it is idle.
  for id in begun {
    ticket = hub.tickets[id]
    :writing(draft) = ticket.stage else panic("it was begun")
    able = idle.filter(agent => hub.rota.may_answer(agent, ticket.language(), hub.now))
    if able.any(agent => hub.rota.is_on_shift(agent, draft.done_at - 1)) {
      expect hub.rota.is_on_shift(draft.agent, draft.done_at - 1)
    }
  }
}

fn can_cover(languages: [Language], agents: [Agent], hub: Hub) -> Bool {
  first = languages.first() else return true
  agents.any(
    agent => hub.rota.may_answer(agent, first, hub.now)
      and can_cover(languages[1..], agents.filter(other => other != agent), hub)
  )
}
