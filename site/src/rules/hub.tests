import ./cities { City, Language }
import ./hours { day, hour }
import ./model { Model, State }
import ./priorities { Preset }
import ./ranking { time_to_write }
import ./requests { Plan, draw_week }
import ./results { broken_by_hour, counted_while_closed, results }
import ./samples {
  opened, queued_ids, request, rota_from, rota_with, round_the_clock, rush, working_all_day,
}
import ./topics { Topic }
import ./week { Week }

const oldest = Preset.oldest.priorities

test "a hub with no tickets has nothing to do" {
  var hub = Hub([], oldest)
  hub.run_until(day)
  expect hub.now == day and hub.is_finished() and hub.queue().is_empty()
}

test "a ticket that comes overnight waits for the morning shift" {
  var hub = Hub([request(:tokyo, :invoice, 2 * hour)], oldest)
  hub.run_until(6 * hour - 1)
  expect queued_ids(hub) == [0]

  hub.run_until(6 * hour)
  expect hub.desk_of(:haruka) == 0 and hub.desk_of(:samira) is none

  hub.finish()
  expect hub.now == 7 * hour + 10 and hub.tickets[0].promise.used(hub.now) == 4 * hour + 10
}

test "each message is delivered on its very minute, however far the hub jumps" {
  var hub = Hub([request(:berlin, :locked_out, 9 * hour + 7), request(:tokyo, :invoice, 0)], oldest)
  expect hub.tickets[1].stage is :queued

  hub.run_until(day)
  expect hub.tickets[0].events.map(event => event.at - 9 * hour) == [7, 17, 77, 91, 151]
  expect hub.tickets.map(ticket => ticket.promise.used(day)) == [10 + 14, 6 * hour + 10]
}

test "the one fluent agent is kept for a promise that only they can save" {
  // Jakarta's is due at 6:20, and Tokyo's at 6:25. Either agent can translate the first by then.
  var requests = [
    request(:jakarta, :invoice, 2 * hour + 20, plan: :priority),
    request(:tokyo, :invoice, 2 * hour + 25, plan: :priority),
  ].list()
  if each(false, true) {
    requests.push(request(:mumbai, :invoice, 5 * hour, plan: :basic))
  }

  var hub = Hub(requests, oldest)
  hub.run_until(7 * hour)
  expect results(hub).broken == 0
}

test "an answer doesn't go to someone who's about to leave, while one who's staying is free" {
  // It's asked a minute before Haruka and Samira go home, and takes Jonas ten.
  var hub = Hub([request(:mumbai, :invoice, 13 * hour + 59)], oldest)
  hub.run_until(14 * hour + 9)
  expect hub.tickets[0].answers_sent == 1
}

test "a draft is handed over when its writer's shift ends, and the clock runs on" {
  var hub = Hub([request(:cairo, :emails, 13 * hour + 50)], oldest)
  hub.run_until(14 * hour)
  expect hub.desk_of(:jonas) == 0 and hub.tickets[0].promise.used(hub.now) == 10

  // Six minutes were left, and four more go on reading in. Both are doubled by translation.
  hub.run_until(15 * hour)
  expect hub.tickets[0].answers_sent == 1 and hub.tickets[0].promise.used(hub.now) == 30
}

test "a draft is handed over at midnight if the hub stays open, and the clock runs on" {
  var hub = Week { seed: 47, demand: :busy, rota: round_the_clock() }.hub_at(day - 1)
  id = hub.desk_of(:mateo) else panic("he's writing to Angus Nash")
  expect hub.tickets[id].request.customer.name == "Angus Nash"
  expect hub.tickets[id].stage is :writing(draft)
    and (draft.started, draft.done_at) == (day - 8, day + 2)

  used = hub.tickets[id].promise.used(day - 1)
  hub.run_until(day)
  expect hub.desk_of(:haruka) == id

  hub.run_until(day + 6)
  expect last_answer_of(hub.tickets[id]) == (:haruka, day + 6)
  expect hub.tickets[id].promise.used(day + 6) == used + 7
}

test "an answer that's finished as the shift ends is sent" {
  var hub = Hub([request(:cairo, :invoice, 13 * hour + 50)], oldest)
  hub.run_until(14 * hour)
  expect hub.tickets[0].stage == :with_customer(15 * hour)
}

test "the lead hands a ticket to a busy agent, whose own draft goes to the one who's freed" {
  var hub = Hub([request(:mumbai, :emails, 4 * hour), request(:mumbai, :payout, 5 * hour)], oldest)
  hub.run_until(6 * hour + 10)
  expect hub.desk_of(:haruka) == 0 and hub.desk_of(:samira) == 1

  hub.obey(:hand_over(0, :samira))
  expect hub.desk_of(:haruka) == 1 and hub.desk_of(:samira) == 0
  expect hub.tickets.map(ticket => ticket.promise.used(hub.now)) == [130, 70]
}

test "a handover is refused for each reason, and then changes nothing" {
  var hub = Hub(
    [
      request(:tokyo, :emails, 2 * hour + 30, plan: :priority),
      request(:cairo, :emails, 5 * hour),
      request(:mumbai, :emails, 5 * hour),
      request(:mumbai, :emails, 9 * hour),
    ],
    oldest,
  )

  hub.run_until(6 * hour + 5)
  expect hub.refusal_to_hand_over(3, :samira) == :no_answer_owed
  expect hub.refusal_to_hand_over(1, :samira) == :already_theirs
  expect hub.refusal_to_hand_over(2, :mateo) == :off_shift
  expect hub.refusal_to_hand_over(0, :samira) == :fluent_agent_is_in
  expect hub.refusal_to_hand_over(2, :haruka) == :needed_elsewhere
  expect hub.refusal_to_hand_over(2, :samira) is none

  before = copy hub
  for order in [Order.hand_over(2, :haruka), :hand_over(9, :haruka), :pin(-1, true)] {
    hub.obey(order)
  }

  expect hub == before
}

// On Tuesday at 20:06, Mateo starts on an 18-minute last answer that's due at 20:26. Inês is
// writing one that can wait.
fn mateo_at(minute: Int) -> Hub {
  var maya =
    working_all_day(request(:san_francisco, :moving_in, day + 3 * hour + 38, plan: :priority))
  maya.customer.waking = maya.customer.working
  maya.reply_times[3] = 9 * hour + 48

  var hub = Hub([maya, request(:sao_paulo, :emails, day + 20 * hour)], Preset.awake.priorities)
  hub.run_until(day + 20 * hour + minute)
  expect hub.desk_of(:mateo) == 0 and hub.desk_of(:ines) == 1
  expect hub.tickets[0].promise.deadline() == day + 20 * hour + 26
  hub
}

fn last_answer_of(ticket: Ticket) -> (Agent, Int)? {
  event = try ticket.events.last_where(it => it.what is :answered(..))
  :answered(_, draft) = event.what else return none
  (draft.agent, event.at)
}

test "handing over a draft doesn't break a promise that its writer would have kept" {
  (minute, writer, sent_at) = each((8, Agent.ines, 26), (9, Agent.mateo, 24), (15, Agent.mateo, 24))
  var hub = mateo_at(minute)
  if writer == :mateo {
    expect hub.refusal_to_hand_over(0, :ines) == :would_miss_deadline
  }

  hub.obey(:hand_over(0, :ines))
  hub.finish()
  expect not hub.tickets[0].promise.is_broken(hub.now)
  expect last_answer_of(hub.tickets[0]) == (writer, day + 20 * hour + sent_at)
}

test "a draft that's taken over can be translated by its deadline's very minute" {
  agent = each(Agent.haruka, Agent.samira)
  var hub = Week { seed: 52, demand: :busy }.hub_at(2 * day + 8 * hour + 46)
  id = hub.desk_of(:jonas) else panic("he's translating for Intan Lubis")
  due = 2 * day + 9 * hour + 14
  expect hub.tickets[id].promise.deadline() == due

  hub.obey(:hand_over(id, agent))
  hub.run_until(due)
  expect last_answer_of(hub.tickets[id]) == (agent, due)
  expect not hub.tickets[id].promise.is_broken(due)
}

test "only a draft that's about to break has to be finished within its new writer's shift" {
  // Haruka starts at 13:49 on ten minutes' work that's due at 17:49. Samira leaves at 14:00.
  asked = working_all_day(request(:mumbai, :invoice, 13 * hour + 49, plan: :priority))
  var hub = Hub([asked], Priorities { warning: 240 })
  hub.run_until(13 * hour + 50)
  expect hub.desk_of(:haruka) == 0 and hub.refusal_to_hand_over(0, :samira) is none
  expect_safe_handover(hub, 0, :samira)

  hub.run_until(13 * hour + 51)
  expect hub.refusal_to_hand_over(0, :samira) == :goes_home_first

  hub.obey(:set_priorities(oldest))
  expect hub.refusal_to_hand_over(0, :samira) is none
}

test "lateness is the last reason to refuse, and is no reason once the promise is broken" {
  // Each is due at 6:05, and takes ten minutes. Haruka and Samira come in at 6:00.
  asked = working_all_day(request(:sydney, :invoice, 2 * hour + 5, plan: :priority))

  var one = Hub([asked], oldest)
  one.run_until(6 * hour + 5)
  expect one.refusal_to_hand_over(0, :samira) == :would_miss_deadline
  expect one.refusal_to_hand_over(0, :jonas) == :off_shift
  one.run_until(6 * hour + 6)
  expect one.refusal_to_hand_over(0, :samira) is none

  var two = Hub([asked, asked], oldest)
  two.run_until(6 * hour + 5)
  expect two.refusal_to_hand_over(0, :samira) == :needed_elsewhere
}

test "a waiting ticket that's about to break may still go to someone who's about to leave" {
  // It's asked at 13:55, when Samira has just begun on one that can wait.
  asked = working_all_day(request(:cairo, :invoice, 13 * hour + 55, plan: :priority))
  var hub = Hub([request(:cairo, :emails, 13 * hour + 54), asked], Priorities { warning: 240 })
  hub.run_until(13 * hour + 55)
  expect hub.is_urgent(1) and hub.tickets[1].stage is :queued

  hub.obey(:hand_over(1, :samira))
  expect hub.desk_of(:samira) == 1
}

test "a pinned ticket goes first, until its answer is sent" {
  var hub = Hub([request(:tokyo, :emails, 4 * hour), request(:tokyo, :emails, 5 * hour)], oldest)
  hub.run_until(5 * hour)
  hub.obey(:pin(1, true))
  hub.run_until(6 * hour)
  expect hub.desk_of(:haruka) == 1

  hub.run_until(7 * hour)
  expect not hub.tickets[1].is_pinned
}

test "a pin outlasts a handover, whether the lead or the end of a shift makes it" {
  var hub = Hub([request(:mumbai, :emails, 13 * hour + 50)], oldest)
  hub.run_until(13 * hour + 51)
  hub.obey(:pin(0, true))
  hub.obey(:hand_over(0, :samira))
  expect hub.desk_of(:samira) == 0 and hub.tickets[0].is_pinned

  hub.run_until(14 * hour)
  expect hub.desk_of(:jonas) == 0 and hub.tickets[0].is_pinned

  hub.run_until(15 * hour)
  expect hub.tickets[0].answers_sent == 1 and not hub.tickets[0].is_pinned
}

test "a ticket is put off until the very minute that its customer wakes, and not again" {
  // Berlin is up from 6:00 to 21:00. Jonas comes in at 8:00, and everyone else at 9:00.
  rota = rota_with([(:haruka, 9), (:samira, 9)])
  requests = [request(:berlin, :tax, hour), request(:berlin, :tax, 2 * hour)]
  var hub = Hub(requests, oldest, rota: rota)
  hub.run_until(3 * hour)
  hub.obey(:put_off(0))
  hub.run_until(6 * hour - 1)
  expect queued_ids(hub) == [1, 0] and hub.tickets[0].put_off_until(hub.now) == 6 * hour

  hub.run_until(6 * hour)
  expect queued_ids(hub) == [0, 1] and not hub.tickets[0].is_put_off(hub.now)
  expect not hub.tickets[0].is_put_off(22 * hour)
}

test "a free agent takes a ticket that's put off, and it isn't put off when it's set down" {
  // San Francisco sleeps from 6:00 to 15:00. It's asked at 7:00, and Haruka starts at 8:00.
  rota = rota_with([(:haruka, 8), (:samira, 9), (:jonas, 9)])
  requests = [request(:san_francisco, :emails, 7 * hour), request(:mumbai, :tax, 8 * hour + 5)]
  var hub = Hub(requests, oldest, rota: rota)
  hub.run_until(7 * hour)
  hub.obey(:put_off(0))
  expect hub.tickets[0].is_put_off(hub.now)

  hub.run_until(8 * hour + 5)
  expect hub.desk_of(:haruka) == 0
  hub.obey(:hand_over(1, :haruka))
  expect queued_ids(hub) == [0] and not hub.tickets[0].is_put_off(hub.now)
}

test "a ticket that can't be put off is left just as it was, pin and all" {
  // At 6:05, Tokyo is awake, and San Francisco has gone to bed.
  var hub = Hub(
    [
      request(:san_francisco, :emails, hour),
      request(:tokyo, :emails, 2 * hour),
      request(:tokyo, :emails, 3 * hour),
      request(:san_francisco, :emails, 16 * hour),
    ],
    oldest,
  )

  hub.run_until(6 * hour + 5)
  expect hub.desk_of(:samira) == 0 and queued_ids(hub) == [2]

  id = each(-1..=4)
  hub.obey(:pin(id, true))
  before = copy hub
  hub.obey(each(Order.put_off(id), :bring_back(id)))
  expect hub == before
}

test "a ticket that's put off still goes first for as long as it's about to break" {
  // Berlin sleeps until 6:00. Its promise is due at 12:00, and Jonas comes in at 8:00.
  rota = rota_with([(:haruka, 9), (:samira, 9)])
  requests = [request(:berlin, :tax, hour), request(:berlin, :tax, 2 * hour, plan: :priority)]
  var hub = Hub(requests, oldest, rota: rota)
  hub.run_until(3 * hour)
  hub.obey(:put_off(1))
  expect queued_ids(hub) == [0, 1]

  hub.obey(:set_priorities(Priorities { ..oldest, warning: 240 }))
  expect queued_ids(hub) == [1, 0] and hub.tickets[1].is_put_off(hub.now)

  hub.obey(:set_priorities(oldest))
  expect queued_ids(hub) == [0, 1]
}

test "desks stay sound however the lead hands tickets round" (steps: List<(u8, u8, Agent)>) {
  var hub = Hub(draw_week(3, :swamped)[..40], oldest)
  hub.run_until(7 * hour)
  for (gap, choice, agent) in steps {
    hub.run_until(hub.now + gap % 40)
    owed = List.filled_by(40, id => id).filter(id => hub.tickets[id].promise.is_waiting)
    if not owed.is_empty() { hub.obey(:hand_over(owed[Int(choice) % owed.size], agent)) }
    expect_sound_desks(hub)
  }

  hub.finish()
  expect hub.tickets.all(ticket => ticket.answers_left() == 0)
}

// This watches from outside, a minute at a time, with a stopwatch for each ticket.
test "every minute of a week keeps the rules" {
  set_time_limit(2m)
  preset = each(Preset.awake, Preset.quickest)
  requests = draw_week(1, :busy)
  var hub = Hub(requests, preset.priorities)
  var stopwatches = List.filled(requests.size, 0)
  while not hub.is_finished() {
    for id, ticket in hub.tickets {
      is_owed = ticket.stage is :queued | :writing(_)
      if is_owed and ticket.request.customer.working.includes(hub.now) { stopwatches[id] += 1 }
    }

    hub.run_until(hub.now + 1)
    expect_best_share(hub)
    if hub.now % 7 == 0 { expect_sound_desks(hub) }
  }

  expect hub.tickets.map(ticket => ticket.promise.used(hub.now)) == stopwatches

  var in_one_go = Hub(requests, preset.priorities)
  in_one_go.finish()
  expect in_one_go == hub
}

// Nobody writes two answers at once, works outside their shift, or idles while they could help.
fn expect_sound_desks(hub: Hub) {
  for agent in Agent.all {
    drafts = hub.tickets.count(ticket => ticket.is_with(agent))
    expect drafts <= Int(hub.rota.is_on_shift(agent, hub.now))
    if drafts == 0 { expect hub.next_for(agent) is none }
  }
}

// The ticket comes in the last hour of each shift, on a weekday and at the weekend.
test "an answer that has the hub to itself takes just as long as the lead is told" (
  city: City,
  topic: Topic,
  early_by: u8,
  picks: [u8; 8],
) {
  rota = each(standard_rota, rota_from(picks))
  for agent in Agent.all {
    now = rota.shifts.hours_of(agent).next_end(day) - 1 - early_by % 60
    ticket = opened(request(city, topic, now))
    var hub = Hub([ticket.request], oldest, rota: rota)
    hub.run_until(now)
    while hub.tickets[0].answers_sent == 0 { hub.run_until(hub.now + 1) }
    expect hub.rota.open_minutes(now, hub.now) == time_to_write(ticket, hub.rota, now)
  }
}

type Arrivals = List<(City, Topic, Plan, Bool)> where it.size <= 10

// The tickets come in two bursts, ten minutes before an hour and on it, so that several agents are
// free at once, and some are about to leave.
test "free agents share out the queue as well as they could" (
  arrivals: Arrivals,
  priorities: Priorities,
  picks: [u8; 8],
) {
  set_time_limit(2m)
  rota = each(standard_rota, rota_from(picks))
  for date in [1, 5] {
    for start in (date * day)..((date + 1) * day) by hour {
      if not rota.is_open(start) { continue }
      requests = arrivals.map(
        ((city, topic, plan, is_early)) => request(
          city,
          topic,
          start - 10 * Int(is_early),
          plan: plan,
        )
      )
      var hub = Hub(requests, priorities, rota: rota)
      for moment in (start - 10)..(start + 40) by 2 {
        hub.run_until(moment)
        expect_best_share(hub)
      }
    }
  }
}

// This looks at the answers that were begun this minute, and tries every other way to hand them
// out.
fn expect_best_share(hub: Hub) {
  begun = List
    .filled_by(hub.tickets.size, id => id)
    .filter(id => hub.tickets[id].stage is :writing(draft) and draft.started == hub.now)
  if begun.is_empty() { return }
  idle = Agent.all.filter(agent => hub.desk_of(agent) is none)
  free = idle + Agent.all.filter(agent => begun.any(id => hub.tickets[id].is_with(agent)))

  // A ticket is only left waiting if it can't be answered along with those that are ahead of it.
  ids = (begun + queued_ids(hub)).sorted()
  var ahead = List<Language>()
  for it in rank(ids.map(id => standing(id, hub.tickets[id], hub.priorities, hub.rota, hub.now))) {
    with_this = ahead + [hub.tickets[it.id].language()]
    expect begun.has(it.id) == can_cover(with_this, free, hub)
    if begun.has(it.id) { ahead = with_this }
  }

  // Nobody who'll have to hand an answer over gets it while someone who could finish it is idle.
  for id in begun {
    ticket = hub.tickets[id]
    :writing(draft) = ticket.stage else panic("it was begun")
    able = idle.filter(agent => hub.rota.may_answer(agent, ticket.language(), hub.now))
    if able.any(agent => hub.rota.is_on_shift(agent, draft.done_at - 1)) {
      expect hub.rota.is_on_shift(draft.agent, draft.done_at - 1)
    }
  }
}

fn can_cover(languages: [Language], agents: [Agent], hub: Hub) -> Bool {
  first = languages.first() else return true
  agents.any(
    agent => hub.rota.may_answer(agent, first, hub.now)
      and can_cover(languages[1..], agents.filter(other => other != agent), hub)
  )
}

type Act = wait | set_priorities(Priorities) | pin(Bool) | hand_over(Agent) | put_off | bring_back
type Acts = List<(u8, u8, Act)> where it.size <= 30

// The rush lasts four hours, which is short enough to make a queue.
test "the hub agrees with a plain model, whatever the lead does" (
  seed: u16,
  start: u8,
  priorities: Priorities,
  acts: Acts,
  picks: [u8; 8],
) {
  set_time_limit(2m)
  rota = each(standard_rota, rota_from(picks))
  (begins_at, requests) = rush(seed, start, 4 * hour)
  var hub = Hub(requests, priorities, rota: rota)
  var model = Model(requests, priorities, rota.shifts.starts)
  run_both(edit hub, edit model, begins_at + hour)
  for (gap, choice, act) in acts {
    run_both(edit hub, edit model, hub.now + gap % 90)
    owed = List.filled_by(requests.size, id => id).filter(id => model.cases[id].is_owed())
    id = if owed.is_empty() { 0 } else { owed[Int(choice) % owed.size] }
    order: Order = match act {
      :wait => continue
      :set_priorities(chosen) => :set_priorities(chosen)
      :pin(is_pinned) => :pin(id, is_pinned)
      :hand_over(agent) => :hand_over(id, agent)
      :put_off => :put_off(id)
      :bring_back => :bring_back(id)
    }

    hub.obey(order)
    model.obey(order)
    expect_agreement(hub, model)
  }

  hub.finish()
  run_both(edit hub, edit model, hub.now)
}

test "the hub agrees with a plain model through a whole swamped week" {
  set_time_limit(2m)
  rota = each(standard_rota, rota_with([(:haruka, 0), (:mateo, 16), (:lucia, 15)]))
  requests = draw_week(5, :swamped)
  priorities = each(Preset.awake.priorities, Priorities {
    today: 2,
    promise: 3,
    waiting: 9,
    finish: 1,
    warning: 30,
  })

  var hub = Hub(requests, priorities, rota: rota)
  var model = Model(requests, priorities, rota.shifts.starts)
  while not hub.is_finished() { run_both(edit hub, edit model, hub.now + 5 * hour) }
}

// Generated orders seldom meet a ticket that's put off, so here the lead tries to put off most of
// those that are owed an answer, and then pins, brings back and hands over a few.
test "the hub agrees with a plain model through a week of putting tickets off" {
  set_time_limit(2m)
  rota = each(standard_rota, round_the_clock())
  priorities = each(oldest, Preset.promises.priorities)
  requests = draw_week(47, :busy)
  var hub = Hub(requests, priorities, rota: rota)
  var model = Model(requests, priorities, rota.shifts.starts)
  var turn = 0, times_put_off = 0
  while not hub.is_finished() {
    run_both(edit hub, edit model, hub.now + 90)
    for id in List.filled_by(requests.size, id => id).filter(id => model.cases[id].is_owed()) {
      turn += 1
      order: Order = match turn % 11 {
        0 => :pin(id, true)
        1 => :pin(id, false)
        2 => :bring_back(id)
        3 => :hand_over(id, Agent.all[turn % Agent.all.size])
        else => :put_off(id)
      }

      hub.obey(order)
      model.obey(order)
    }

    expect_agreement(hub, model)
    times_put_off += model.cases.count(case => case.is_put_off)
  }

  expect times_put_off > 100
}

// The rush is of short promises, all within an hour, so that many are answered at the last moment.
test "a draft that's about to break is sent by its deadline, whoever it's handed to and when" (
  seed: u16,
  start: u8,
  priorities: Priorities,
  picks: [u8; 8],
) {
  set_time_limit(2m)
  rota = each(standard_rota, rota_from(picks))
  (begins_at, requests) = rush(seed, start, hour)
  var hub = Hub(requests.map(it => Request { ..it, plan: :priority }), priorities, rota: rota)
  hub.run_until(begins_at)
  while not hub.is_finished() {
    hub.run_until(hub.now + 7)
    for id, ticket in hub.tickets {
      if ticket.stage is not :writing(_) or not hub.is_urgent(id) { continue }
      for agent in Agent.all { expect_safe_handover(hub, id, agent) }
    }
  }
}

fn expect_safe_handover(hub: Hub, id: Int, agent: Agent) {
  var after = hub
  after.obey(:hand_over(id, agent))
  if hub.refusal_to_hand_over(id, agent) is not none {
    expect after == hub
    return
  }

  expect after.tickets.map(ticket => ticket.promise) == hub.tickets.map(ticket => ticket.promise)
  after.run_until(hub.tickets[id].promise.deadline() else panic("it's about to break"))
  expect after.tickets[id].events.any(
    event => event.what is :answered(number, draft)
      and number == hub.tickets[id].answers_sent
      and draft.agent == agent
  )
}

fn run_both(edit hub: Hub, edit model: Model, end: Int) {
  hub.run_until(end)
  while model.now < end { model.tick() }
  expect_agreement(hub, model)
}

fn expect_agreement(hub: Hub, model: Model) {
  expect queued_ids(hub) == model.queue()
  expect results(hub).broken == model.cases.count(case => case.is_broken())
  expect broken_by_hour(hub).sum() == results(hub).broken
  for id, ticket in hub.tickets {
    case = model.cases[id]
    expect (state_of(ticket), ticket.answers_sent, ticket.is_pinned)
      == (case.state, case.answers, case.is_pinned)
    expect ticket.is_put_off(hub.now) == case.is_put_off
    expect ticket.promise.used(hub.now) == case.clock

    // These are the stretches that a ticket's sheet draws as being on the clock.
    drawn = ticket.promise.counted(hub.now)
    expect drawn.sum(span => span.to - span.from) == case.clock
    expect counted_while_closed(ticket, hub.rota, hub.now) == case.closed_clock
    expect ticket.promise.missed_deadline(hub.now) == case.broke_at
  }
}

fn state_of(ticket: Ticket) -> State {
  match ticket.stage {
    :unsent => :unsent
    :queued => :queued
    :writing(draft) => :with_agent(draft.agent)
    :with_customer(_) => :with_customer
    :resolved(at) => :resolved(at)
  }
}
