// The support hub at one moment, and how it moves on. A ticket's id is its place in `tickets`.
import ./priorities { Priorities }
import ./ranking { Standing, outranks, rank, standing, standings_follow_tickets }
import ./requests { Request }
import ./rota { Rota, standard_rota }
import ./team { Agent }
import ./ticket { Ticket }
import ./warning { is_about_to_break, less_to_write_is_no_more_urgent }

// What the team lead can tell the hub to do.
pub type Order =
  | set_priorities(Priorities)
  | pin(id: Int, is_pinned: Bool)
  | hand_over(id: Int, to: Agent)
  | put_off(id: Int)
  | bring_back(id: Int)

// Why a ticket can't be handed to an agent.
pub type Refusal =
  | no_answer_owed
  | already_theirs
  | off_shift
  | fluent_agent_is_in
  | needed_elsewhere
  | would_miss_deadline
  | goes_home_first

pub type Hub {
  pub readonly now: Int,
  pub readonly priorities: Priorities,
  pub readonly rota: Rota,
  pub readonly tickets: List<Ticket>,
}
  claim every ticket in @tickets { ticket.promise.since <= @now }
  // Every message that was due by now has been delivered.
  claim every ticket in @tickets { ticket.is_quiet_before(@now + 1) }
  // Nobody has spent a minute on a draft outside their shift, or writes two at once.
  claim every ticket in @tickets { ticket.is_in_shift_through(@rota, @now) }
  claim every id, ticket in @tickets {
    every other in 0..id {
      if ticket.stage is :writing(draft) { not @tickets[other].is_with(draft.agent) }
    }
  }
  // No ticket is put off while its customer is awake, or beyond the minute that they wake.
  claim every ticket in @tickets { ticket.is_only_put_off_asleep(@now) }
  // Nobody sits idle while there's a ticket that they may answer. A new hub starts out so.
  claim every method except [start] {
    if (old self).is_all_at_work() { @is_all_at_work() }
  }
  // No ticket is lost or swapped, and no minute that's gone is ever added to a clock or taken off
  // it.
  claim every method { @has_past_of(old self) }
  // The rota is the same all week.
  claim every method { identical(@rota, old @rota) }
  // Only the lead changes the priorities or a pin, or puts a ticket off. But sending an answer
  // clears its pin, and starting on one brings its ticket back.
  claim every method except [obey] { @has_choices_of(old self) }

pub fn Hub.new(requests: [Request], priorities: Priorities, rota: Rota = standard_rota) -> Hub {
  claim result.now == 0 and result.priorities == priorities and result.is_all_at_work()
  claim identical(result.rota, rota)
  claim result.tickets.map(ticket => ticket.request) == requests
  claim every ticket in result.tickets { not ticket.is_pinned and not ticket.is_put_off(0) }

  var tickets = requests.map(request => Ticket(request))
  for edit ticket in tickets { settle(edit ticket, rota, 0) }

  var hub = Hub { now: 0, priorities, rota, tickets }
  hub.dispatch()
  hub
}

pub fn Hub.is_finished(self) -> Bool { @tickets.all(ticket => ticket.stage is :resolved(_)) }

pub fn Hub.is_urgent(self, id: Int) -> Bool {
  is_about_to_break(@tickets[id], @priorities.warning, @rota, @now)
}

// The ticket that an agent is writing an answer to.
pub fn Hub.desk_of(self, agent: Agent) -> Int? {
  @tickets.find_where(ticket => ticket.is_with(agent))
}

// The waiting tickets, in the order that they'll be answered.
pub fn Hub.queue(self) -> List<Standing> {
  claim every id, ticket in @tickets { (ticket.stage is :queued) == result.any(it => it.id == id) }
  claim every it in result { 0 <= it.id < @tickets.size }
  claim every later in 0..result.size {
    every earlier in 0..later {
      if @is_urgent(result[later].id) { @is_urgent(result[earlier].id) }
    }
  }

  claim result.size == @tickets.count(ticket => ticket.stage is :queued)
  claim every it in result { it.describes(@tickets[it.id], @priorities, @rota, @now) }
  claim every later in 0..result.size {
    every earlier in 0..=later { not @outranks(result[later].id, result[earlier].id) }
  }

  // A promise that's about to break never waits behind one that would outlast it.
  claim every later in 0..result.size {
    every earlier in 0..later {
      if @is_urgent(result[later].id) {
        @tickets[result[earlier].id].promise.deadline() is some(first)
          and @tickets[result[later].id].promise.deadline() is some(second)
          and first <= second
      }
    }
  }

  var waiting = List<Standing>()
  for id, ticket in @tickets {
    invariant every it in waiting {
      0 <= it.id < id
        and @tickets[it.id].stage is :queued
        and it.describes(@tickets[it.id], @priorities, @rota, @now)
    }

    invariant every seen in 0..id {
      if @tickets[seen].stage is :queued { waiting.any(it => it.id == seen) }
    }

    if ticket.stage is :queued { waiting.push(standing(id, ticket, @priorities, @rota, @now)) }
  }

  ranked = rank(waiting)
  prove every it in ranked {
    0 <= it.id < @tickets.size and it.describes(@tickets[it.id], @priorities, @rota, @now)
  }

  prove every one in ranked {
    every other in ranked { @outranks(one.id, other.id) == one.is_ahead_of(other) }
  } by {
    standings_follow_tickets(
      one,
      @tickets[one.id],
      other,
      @tickets[other.id],
      @priorities,
      @rota,
      @now,
    )
    unfold @outranks(one.id, other.id)
  }

  ranked
}

// Whether a ticket is waiting, and is one that this agent may answer.
pub fn Hub.is_open_to(self, id: Int, agent: Agent) -> Bool {
  @tickets[id].stage is :queued and @rota.may_answer(agent, @tickets[id].language(), @now)
}

// The ticket that an agent would start on if they were free.
pub fn Hub.next_for(self, agent: Agent) -> Int? {
  claim (result is none) == every id in 0..@tickets.size { not @is_open_to(id, agent) }
  claim if result is some(chosen) { 0 <= chosen < @tickets.size and @is_open_to(chosen, agent) }
  claim if result is some(chosen) and @has_urgent_work_for(agent) { @is_urgent(chosen) }
  claim if result is some(chosen) { @is_first_for(chosen, agent) }

  @queue().first_where(it => @is_open_to(it.id, agent))?.id
}

pub fn Hub.refusal_to_hand_over(self, id: Int, agent: Agent) -> Refusal? {
  claim if result is none { @rota.may_answer(agent, @tickets[id].language(), @now) }

  // Not even the lead can put a ticket that can wait ahead of one that's about to break.
  claim if result is none and @has_urgent_work_for(agent) {
    @is_open_to(id, agent) and @is_urgent(id)
  }

  claim if result is none and @desk_of(agent) is some(other) { not @is_urgent(other) }

  // Nothing else stands in the lead's way, and these reasons come before any about finishing late.
  claim (result is none | some(:would_miss_deadline | :goes_home_first))
    == (@tickets[id].promise.is_waiting
      and not @tickets[id].is_with(agent)
      and @rota.may_answer(agent, @tickets[id].language(), @now)
      and (every other, held in @tickets { not (held.is_with(agent) and @is_urgent(other)) })
      and (not @has_urgent_work_for(agent) or (@is_open_to(id, agent) and @is_urgent(id))))

  // Only a draft that's about to break has to be finished in time, and its last minute will do.
  claim if result is none | some(:would_miss_deadline | :goes_home_first) {
    if @tickets[id].stage is :writing(held) and @is_urgent(id) {
      done = @tickets[id].done_if_taken_over(held, agent, @now)
      stays = every moment in @now..done { @rota.is_on_shift(agent, moment) }
      @tickets[id].promise.deadline() is some(last)
        and (result == :would_miss_deadline) == (done > last)
        and (result is none) == (done <= last and stays)
    } else {
      result is none
    }
  }

  ticket = @tickets[id]
  if not ticket.promise.is_waiting { return :no_answer_owed }
  if ticket.is_with(agent) { return :already_theirs }
  if not @rota.is_on_shift(agent, @now) { return :off_shift }
  if not @rota.may_answer(agent, ticket.language(), @now) { return :fluent_agent_is_in }
  if @desk_of(agent) is some(other) and @is_urgent(other) { return :needed_elsewhere }

  // A ticket that somebody is already writing needs no rescue, however close its deadline.
  needs_rescue = ticket.stage is :queued and @is_urgent(id)
  is_needed = @next_for(agent) is some(other) and @is_urgent(other)
  if is_needed and not needs_rescue { return :needed_elsewhere }

  if ticket.stage is :writing(draft) and @is_urgent(id) and ticket.promise.deadline() is some(due) {
    done_at = ticket.done_if_taken_over(draft, agent, @now)
    if done_at > due { return :would_miss_deadline }
    if done_at > @rota.leaves_at(agent, @now) { return :goes_home_first }
  }

  none
}

// An order that's refused, or that names no ticket, changes nothing.
pub fn Hub.obey(edit self, order: Order) {
  // Nothing that the lead does, a handover included, resets or moves any ticket's clock.
  claim @now == old @now and @has_clocks_of(old self)

  // No order disturbs a draft that's about to break, unless it's then sure to be sent in time.
  claim @protects_urgent_drafts_of(old self)

  // It does what it says, and no more.
  claim match order {
    :set_priorities(priorities) => @priorities == priorities and identical(@tickets, old @tickets)
    :pin(pinned, is_pinned) => @priorities == old @priorities and every id, ticket in @tickets {
      before = (old @tickets)[id]
      if id == pinned {
        ticket.is_pinned == is_pinned
          and ticket.stage == before.stage
          and ticket.put_off_until(@now)
            == if is_pinned { none } else { before.put_off_until(@now) }
      } else {
        identical(ticket, before)
      }
    }
    :hand_over(id, agent) => if 0 <= id < @tickets.size
        and (old self).refusal_to_hand_over(id, agent) is none {
      @tickets[id].is_with(agent)
        and @has_choices_of(old self)
        and @spares_others(old self, id, agent)
    } else {
      identical(self, old self)
    }
    :put_off(id) => if 0 <= id < @tickets.size
        and (old @tickets)[id].stage is :queued
        and not (old @tickets)[id].request.customer.waking.includes(@now) {
      @tickets[id].is_put_off(@now) and @changes_only_place_of(old self, id)
    } else {
      identical(self, old self)
    }
    :bring_back(id) => if 0 <= id < @tickets.size {
      not @tickets[id].is_put_off(@now)
        and @tickets[id].is_pinned == (old @tickets)[id].is_pinned
        and @changes_only_place_of(old self, id)
    } else {
      identical(self, old self)
    }
  }

  match order {
    :set_priorities(priorities) => @priorities = priorities
    :pin(id, is_pinned) => if 0 <= id < @tickets.size { @tickets[id].set_pinned(is_pinned) }
    :hand_over(id, agent) => if 0 <= id < @tickets.size { @hand_over(id, agent) }
    :put_off(id) => if 0 <= id < @tickets.size { @tickets[id].put_off(@now) }
    :bring_back(id) => if 0 <= id < @tickets.size { @tickets[id].bring_back() }
  }
}

// The agent starts at once, and whatever they were writing goes back to the queue.
fn Hub.hand_over(edit self, id: Int, agent: Agent) {
  claim @now == old @now and @has_clocks_of(old self) and @spares_others(old self, id, agent)
  claim if (old self).refusal_to_hand_over(id, agent) is none {
    @tickets[id].is_with(agent)
  } else {
    identical(self, old self)
  }

  claim @protects_urgent_drafts_of(old self)

  // The new writer finishes just when the refusal reckoned that they would.
  claim if (old self).refusal_to_hand_over(id, agent) is none
      and (old @tickets)[id].stage is :writing(held) {
    @tickets[id].stage is :writing(draft)
      and draft.done_at == (old @tickets)[id].done_if_taken_over(held, agent, @now)
  }

  if @refusal_to_hand_over(id, agent) is not none { return }
  if @desk_of(agent) is some(other) {
    @tickets[other].put_down(@now)
    proof less_to_write_is_no_more_urgent(
      (old @tickets)[other],
      @tickets[other],
      @priorities.warning,
      @rota,
      @now,
    )
  }

  if @tickets[id].stage is :writing(_) { @tickets[id].put_down(@now) }
  @start(id, agent, is_by_order: proof_only(true))
  prove if (old @tickets)[id].stage is :writing(_) and (old self).is_urgent(id) {
    @tickets[id].is_on_course(@rota)
  }

  @dispatch()
}

// Moves on to `end`, stopping at each moment when something happens.
pub fn Hub.run_until(edit self, end: Int) {
  claim @now == max(old @now, end) and @has_drafts_of(old self) and @has_sent_drafts_of(old self)

  while @now < end { @step_to(min(@next_change(), end)) }
}

// Moves on until the last ticket is resolved.
pub fn Hub.finish(edit self) {
  while not @is_finished() { @run_until(@next_change()) }
}

fn Hub.next_change(self) -> Int {
  claim @is_quiet_before(result)

  var soonest = @rota.next_shift_change(@now)
  for ticket in @tickets {
    if ticket.next_change() is some(moment) { soonest = min(soonest, moment) }
  }

  soonest
}

// Jumps to a moment before which nothing happens, and does all that's due then.
fn Hub.step_to(edit self, moment: Int) {
  proved require @is_quiet_before(moment)

  // No message, change of shift or new assignment makes any clock jump.
  claim @now == moment and @has_drafts_of(old self) and @has_sent_drafts_of(old self)
  claim every id, ticket in @tickets {
    ticket.promise.used(moment) == (old @tickets)[id].promise.used(moment)
  }

  @now = moment
  for edit ticket in @tickets { settle(edit ticket, @rota, moment) }
  @dispatch()
}

// Does what's due for one ticket. An answer that's finished as the shift ends is still sent.
fn settle(edit ticket: Ticket, rota: Rota, now: Int) {
  proved require ticket.promise.since <= now and ticket.is_quiet_before(now)
  proved require ticket.is_in_shift_through(rota, now - 1)
  claim ticket.promise.since <= now and ticket.is_quiet_before(now + 1)
  claim ticket.is_in_shift_through(rota, now)
  claim ticket.has_past_of(old ticket, now) and ticket.has_pin_of(old ticket)
  claim ticket.has_put_off_of(old ticket)
  claim if ticket.stage is :writing(_) { ticket.stage == old ticket.stage }
  claim ticket.promise.used(now) == (old ticket).promise.used(now)
  claim if old ticket.stage is :writing(done) and done.done_at == now {
    ticket.answers_sent > old ticket.answers_sent
  }

  // Nobody who's still on shift is taken off an answer that they haven't finished.
  claim if old ticket.stage is :writing(held)
      and now < held.done_at
      and rota.is_on_shift(held.agent, now) {
    identical(ticket, old ticket)
  }

  if ticket.next_change() == now { ticket.deliver(now) }
  if ticket.stage is :writing(draft) and not rota.is_on_shift(draft.agent, now) {
    ticket.put_down(now)
  }
}

// Gives out tickets from the top of the queue, until no free agent may answer any that's left.
fn Hub.dispatch(edit self) {
  claim @now == old @now and @has_clocks_of(old self)
  claim @is_all_at_work()
  claim every id, before in old @tickets {
    before.stage is :queued or identical(@tickets[id], before)
  }

  while @next_to_start() is some(agent) {
    invariant @has_clocks_of(old self) and every id, before in old @tickets {
      before.stage is :queued or identical(@tickets[id], before)
    }

    id = @next_for(agent) else panic("the next to start has a ticket to start on")
    @start(id, agent, is_by_order: proof_only(false))
  }
}

// Who takes the first ticket that any free agent may answer. It's whoever can best be spared from
// their own language, and then someone who can finish it before they go home.
fn Hub.next_to_start(self) -> Agent? {
  claim if result is some(agent) { @is_idling(agent) } else { @is_all_at_work() }

  free = Agent.all.filter(
    agent => @rota.is_on_shift(agent, @now) and @desk_of(agent) is none and @has_work_for(agent)
  )

  // Ranking the queue is most of a week's work, and there's seldom a choice to make.
  if free.size <= 1 { return free.first() }
  queue = @queue()
  first = try queue.first_where(it => free.any(agent => @is_open_to(it.id, agent)))
  ticket = @tickets[first.id]
  able = free.filter(agent => @is_open_to(first.id, agent))
  prove every agent in able { @is_idling(agent) }
  able.max_by(agent => (@place_needing(agent, free, queue), ticket.fits_shift(agent, @rota, @now)))
}

fn Hub.has_work_for(self, agent: Agent) -> Bool {
  @tickets.any(
    ticket => ticket.stage is :queued and @rota.may_answer(agent, ticket.language(), @now)
  )
}

// How far down the queue a free agent is first needed for their own language, once their free
// colleagues who speak it have taken a ticket each. It's past the end if they aren't needed.
fn Hub.place_needing(self, agent: Agent, free: [Agent], queue: [Standing]) -> Int {
  var speakers = free.count(other => other.language == agent.language)
  for place, it in queue {
    if @tickets[it.id].language() != agent.language { continue }
    if speakers == 1 { return place }
    speakers -= 1
  }

  queue.size
}

// Every answer is begun here, whether the queue or the lead chose it. So nobody ever starts on a
// ticket that can wait while one that they may answer is about to break. And unless the lead
// says otherwise, they take the first in the queue that they may answer.
fn Hub.start(edit self, id: Int, agent: Agent, is_by_order: ProofOnly<Bool>) {
  proved require 0 <= id < @tickets.size and @is_open_to(id, agent)
  proved require every ticket in @tickets { not ticket.is_with(agent) }
  proved require @is_urgent(id) or not @has_urgent_work_for(agent)
  proved require is_by_order or @is_first_for(id, agent)
  claim @tickets[id].stage is :writing(draft) and draft.agent == agent and draft.started == @now

  @tickets[id].pick_up(agent, @rota, @now)
}

// Whether this moment is still to come, with no message or change of shift before it.
spec fn Hub.is_quiet_before(self, moment: Int) -> Bool {
  moment > @now
    and @rota.has_same_team(@now, moment)
    and every ticket in @tickets { ticket.is_quiet_before(moment) }
}

spec fn Hub.is_all_at_work(self) -> Bool {
  every agent: Agent { not @is_idling(agent) }
}

spec fn Hub.is_idling(self, agent: Agent) -> Bool {
  (every ticket in @tickets { not ticket.is_with(agent) })
    and any id in 0..@tickets.size { @is_open_to(id, agent) }
}

spec fn Hub.outranks(self, id: Int, other: Int) -> Bool {
  opaque

  outranks(@tickets[id], @tickets[other], @priorities, @rota, @now)
}

spec fn Hub.is_first_for(self, id: Int, agent: Agent) -> Bool {
  every other in 0..@tickets.size { not (@is_open_to(other, agent) and @outranks(other, id)) }
}

spec fn Hub.has_urgent_work_for(self, agent: Agent) -> Bool {
  any id in 0..@tickets.size { @is_open_to(id, agent) and @is_urgent(id) }
}

spec fn Hub.has_clocks_of(self, other: Hub) -> Bool {
  @tickets.size == other.tickets.size
    and every id, ticket in @tickets { identical(ticket.promise, other.tickets[id].promise) }
}

spec fn Hub.has_past_of(self, earlier: Hub) -> Bool {
  @now >= earlier.now
    and @tickets.size == earlier.tickets.size
    and every id, ticket in @tickets { ticket.has_past_of(earlier.tickets[id], earlier.now) }
}

spec fn Hub.has_choices_of(self, earlier: Hub) -> Bool {
  @priorities == earlier.priorities
    and @tickets.size == earlier.tickets.size
    and every id, ticket in @tickets { ticket.has_pin_of(earlier.tickets[id]) }
    and every id, ticket in @tickets { ticket.has_put_off_of(earlier.tickets[id]) }
}

// Whether an order left that ticket at its stage, and the priorities and all other tickets alone.
spec fn Hub.changes_only_place_of(self, earlier: Hub, moved: Int) -> Bool {
  @priorities == earlier.priorities and every id, before in earlier.tickets {
    if id == moved { @tickets[id].stage == before.stage } else { identical(@tickets[id], before) }
  }
}

// Whether everyone who was writing is still on that draft, unless it's done or they've gone home.
spec fn Hub.has_drafts_of(self, earlier: Hub) -> Bool {
  @tickets.size == earlier.tickets.size and every id, before in earlier.tickets {
    if before.stage is :writing(draft)
        and @now < draft.done_at
        and before.is_in_shift_through(@rota, @now) {
      identical(@tickets[id], before)
    }
  }
}

// Whether every draft that's due by now has been sent, unless its writer went home first.
spec fn Hub.has_sent_drafts_of(self, earlier: Hub) -> Bool {
  @tickets.size == earlier.tickets.size and every id, before in earlier.tickets {
    if before.stage is :writing(draft)
        and draft.done_at <= @now
        and before.is_in_shift_through(@rota, draft.done_at - 1) {
      @tickets[id].answers_sent > before.answers_sent
    }
  }
}

spec fn Hub.protects_urgent_drafts_of(self, earlier: Hub) -> Bool {
  every id, before in earlier.tickets {
    if before.stage is :writing(_) and earlier.is_urgent(id) {
      @tickets[id].stage == before.stage or @tickets[id].is_on_course(@rota)
    }
  }
}

// Whether a handover left alone every draft but the ticket's own and its new agent's.
spec fn Hub.spares_others(self, earlier: Hub, handed: Int, agent: Agent) -> Bool {
  every id, before in earlier.tickets {
    id == handed
      or before.stage is :queued
      or before.is_with(agent)
      or identical(@tickets[id], before)
  }
}
