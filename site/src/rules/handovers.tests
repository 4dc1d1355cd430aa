// Drafts that change hands, at the end of a shift or because the lead asks.
import ./hours { day, hour }
import ./hub { Hub, Order }
import ./priorities { Preset, Priorities }
import ./requests { Request }
import ./rota { standard_rota }
import ./samples { request, rota_from, round_the_clock, rush, working_all_day }
import ./team { Agent }
import ./ticket { Ticket }
import ./week { Week }

const oldest = Preset.oldest.priorities

fn last_answer_of(ticket: Ticket) -> (Agent, Int)? {
  event = try ticket.events.last_where(it => it.what is :answered(..))
  :answered(_, draft) = event.what else return none
  (draft.agent, event.at)
}

test "a draft is handed over when its writer's shift ends, and the clock runs on" {
  var hub = Hub([request(:cairo, :emails, 13 * hour + 50)], oldest)
  hub.run_until(14 * hour)
  expect hub.desk_of(:jonas) == 0 and hub.tickets[0].promise.used(hub.now) == 10

  // Six minutes were left, and four more go on reading in. Both are doubled by translation.
  hub.run_until(15 * hour)
  expect hub.tickets[0].answers_sent == 1 and hub.tickets[0].promise.used(hub.now) == 30
}

test "a draft is handed over at midnight if the hub stays open, and the clock runs on" {
  var hub = Week { seed: 47, demand: :busy, rota: round_the_clock() }.hub_at(day - 1)
  id = hub.desk_of(:mateo) else panic("he's writing to Angus Nash")
  expect hub.tickets[id].request.customer.name == "Angus Nash"
  expect hub.tickets[id].stage is :writing(draft)
    and (draft.started, draft.done_at) == (day - 8, day + 2)

  used = hub.tickets[id].promise.used(day - 1)
  hub.run_until(day)
  expect hub.desk_of(:haruka) == id

  hub.run_until(day + 6)
  expect last_answer_of(hub.tickets[id]) == (:haruka, day + 6)
  expect hub.tickets[id].promise.used(day + 6) == used + 7
}

test "an answer that's finished as the shift ends is sent" {
  var hub = Hub([request(:cairo, :invoice, 13 * hour + 50)], oldest)
  hub.run_until(14 * hour)
  expect hub.tickets[0].stage == :with_customer(15 * hour)
}

test "the lead hands a ticket to a busy agent, whose own draft goes to the one who's freed" {
  var hub = Hub([request(:mumbai, :emails, 4 * hour), request(:mumbai, :payout, 5 * hour)], oldest)
  hub.run_until(6 * hour + 10)
  expect hub.desk_of(:haruka) == 0 and hub.desk_of(:samira) == 1

  hub.obey(:hand_over(0, :samira))
  expect hub.desk_of(:haruka) == 1 and hub.desk_of(:samira) == 0
  expect hub.tickets.map(ticket => ticket.promise.used(hub.now)) == [130, 70]
}

test "a handover is refused for each reason, and then changes nothing" {
  var hub = Hub(
    [
      request(:tokyo, :emails, 2 * hour + 30, plan: :priority),
      request(:cairo, :emails, 5 * hour),
      request(:mumbai, :emails, 5 * hour),
      request(:mumbai, :emails, 9 * hour),
    ],
    oldest,
  )

  hub.run_until(6 * hour + 5)
  expect hub.refusal_to_hand_over(3, :samira) == :no_answer_owed
  expect hub.refusal_to_hand_over(1, :samira) == :already_theirs
  expect hub.refusal_to_hand_over(2, :mateo) == :off_shift
  expect hub.refusal_to_hand_over(0, :samira) == :fluent_agent_is_in
  expect hub.refusal_to_hand_over(2, :haruka) == :needed_elsewhere
  expect hub.refusal_to_hand_over(2, :samira) is none

  before = copy hub
  for order in [Order.hand_over(2, :haruka), :hand_over(9, :haruka), :pin(-1, true)] {
    hub.obey(order)
  }

  expect hub == before
}

// On Tuesday at 20:06, Mateo starts on an 18-minute last answer that's due at 20:26. Inês is
// writing one that can wait.
fn mateo_at(minute: Int) -> Hub {
  var maya =
    working_all_day(request(:san_francisco, :moving_in, day + 3 * hour + 38, plan: :priority))
  maya.customer.waking = maya.customer.working
  maya.reply_times[3] = 9 * hour + 48

  var hub = Hub([maya, request(:sao_paulo, :emails, day + 20 * hour)], Preset.awake.priorities)
  hub.run_until(day + 20 * hour + minute)
  expect hub.desk_of(:mateo) == 0 and hub.desk_of(:ines) == 1
  expect hub.tickets[0].promise.deadline() == day + 20 * hour + 26
  hub
}

test "handing over a draft doesn't break a promise that its writer would have kept" {
  (minute, writer, sent_at) = each((8, Agent.ines, 26), (9, Agent.mateo, 24), (15, Agent.mateo, 24))
  var hub = mateo_at(minute)
  if writer == :mateo {
    expect hub.refusal_to_hand_over(0, :ines) == :would_miss_deadline
  }

  hub.obey(:hand_over(0, :ines))
  hub.finish()
  expect not hub.tickets[0].promise.is_broken(hub.now)
  expect last_answer_of(hub.tickets[0]) == (writer, day + 20 * hour + sent_at)
}

test "a draft that's taken over can be translated by its deadline's very minute" {
  agent = each(Agent.haruka, Agent.samira)
  var hub = Week { seed: 52, demand: :busy }.hub_at(2 * day + 8 * hour + 46)
  id = hub.desk_of(:jonas) else panic("he's translating for Intan Lubis")
  due = 2 * day + 9 * hour + 14
  expect hub.tickets[id].promise.deadline() == due

  hub.obey(:hand_over(id, agent))
  hub.run_until(due)
  expect last_answer_of(hub.tickets[id]) == (agent, due)
  expect not hub.tickets[id].promise.is_broken(due)
}

test "only a draft that's about to break has to be finished within its new writer's shift" {
  // Haruka starts at 13:49 on ten minutes' work that's due at 17:49. Samira leaves at 14:00.
  asked = working_all_day(request(:mumbai, :invoice, 13 * hour + 49, plan: :priority))
  var hub = Hub([asked], Priorities { warning: 240 })
  hub.run_until(13 * hour + 50)
  expect hub.desk_of(:haruka) == 0 and hub.refusal_to_hand_over(0, :samira) is none
  expect_safe_handover(hub, 0, :samira)

  hub.run_until(13 * hour + 51)
  expect hub.refusal_to_hand_over(0, :samira) == :goes_home_first

  hub.obey(:set_priorities(oldest))
  expect hub.refusal_to_hand_over(0, :samira) is none
}

test "lateness is the last reason to refuse, and is no reason once the promise is broken" {
  // Each is due at 6:05, and takes ten minutes. Haruka and Samira come in at 6:00.
  asked = working_all_day(request(:sydney, :invoice, 2 * hour + 5, plan: :priority))

  var one = Hub([asked], oldest)
  one.run_until(6 * hour + 5)
  expect one.refusal_to_hand_over(0, :samira) == :would_miss_deadline
  expect one.refusal_to_hand_over(0, :jonas) == :off_shift
  one.run_until(6 * hour + 6)
  expect one.refusal_to_hand_over(0, :samira) is none

  var two = Hub([asked, asked], oldest)
  two.run_until(6 * hour + 5)
  expect two.refusal_to_hand_over(0, :samira) == :needed_elsewhere
}

test "a waiting ticket that's about to break may still go to someone who's about to leave" {
  // It's asked at 13:55, when Samira has just begun on one that can wait.
  asked = working_all_day(request(:cairo, :invoice, 13 * hour + 55, plan: :priority))
  var hub = Hub([request(:cairo, :emails, 13 * hour + 54), asked], Priorities { warning: 240 })
  hub.run_until(13 * hour + 55)
  expect hub.is_urgent(1) and hub.tickets[1].stage is :queued

  hub.obey(:hand_over(1, :samira))
  expect hub.desk_of(:samira) == 1
}

// The rush is of short promises, all within an hour, so that many are answered at the last moment.
test "a draft that's about to break is sent by its deadline, whoever it's handed to and when" (
  seed: u16,
  start: u8,
  priorities: Priorities,
  picks: [u8; 8],
) {
  set_time_limit(2m)
  rota = each(standard_rota, rota_from(picks))
  (begins_at, requests) = rush(seed, start, hour)
  var hub = Hub(requests.map(it => Request { ..it, plan: :priority }), priorities, rota: rota)
  hub.run_until(begins_at)
  while not hub.is_finished() {
    hub.run_until(hub.now + 7)
    for id, ticket in hub.tickets {
      if ticket.stage is not :writing(_) or not hub.is_urgent(id) { continue }
      for agent in Agent.all { expect_safe_handover(hub, id, agent) }
    }
  }
}

fn expect_safe_handover(hub: Hub, id: Int, agent: Agent) {
  var after = hub
  after.obey(:hand_over(id, agent))
  if hub.refusal_to_hand_over(id, agent) is not none {
    expect after == hub
    return
  }

  expect after.tickets.map(ticket => ticket.promise) == hub.tickets.map(ticket => ticket.promise)
  after.run_until(hub.tickets[id].promise.deadline() else panic("it's about to break"))
  expect after.tickets[id].events.any(
    event => event.what is :answered(number, draft)
      and number == hub.tickets[id].answers_sent
      and draft.agent == agent
  )
}
