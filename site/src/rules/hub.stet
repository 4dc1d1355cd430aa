// The support hub at one moment, and how it moves on. A ticket's id is its place in `tickets`.
import ./priorities { Priorities }
import ./ranking { Standing, is_about_to_break, rank, standing }
import ./requests { Request }
import ./team { Agent, next_shift_change }
import ./ticket { Ticket }

pub type Hub {
  pub readonly now: Int,
  pub readonly priorities: Priorities,
  pub readonly tickets: List<Ticket>,
}
  claim every ticket in @tickets { ticket.promise.since <= @now }

pub fn Hub.new(requests: [Request], priorities: Priorities) -> Hub {
  var hub = Hub { now: 0, priorities, tickets: requests.map(request => Ticket(request)) }
  hub.settle()
  hub
}

pub fn Hub.is_finished(self) -> Bool { @tickets.all(ticket => ticket.stage is :resolved(_)) }

pub fn Hub.is_urgent(self, id: Int) -> Bool {
  is_about_to_break(@tickets[id], @priorities.warning, @now)
}

// The ticket that an agent is writing an answer to.
pub fn Hub.desk_of(self, agent: Agent) -> Int? {
  @tickets.find_where(ticket => ticket.is_with(agent))
}

// The waiting tickets, in the order that they'll be answered.
pub fn Hub.queue(self) -> List<Standing> {
  claim every id, ticket in @tickets { (ticket.stage is :queued) == result.any(it => it.id == id) }
  claim every it in result { 0 <= it.id < @tickets.size }
  claim every later in 0..result.size {
    every earlier in 0..later {
      if @is_urgent(result[later].id) { @is_urgent(result[earlier].id) }
    }
  }

  var waiting = List<Standing>()
  for id, ticket in @tickets {
    invariant every it in waiting {
      0 <= it.id < id
        and @tickets[it.id].stage is :queued
        and (it.band == :about_to_break) == @is_urgent(it.id)
    }

    invariant every seen in 0..id {
      if @tickets[seen].stage is :queued { waiting.any(it => it.id == seen) }
    }

    if ticket.stage is :queued { waiting.push(standing(id, ticket, @priorities, @now)) }
  }

  rank(waiting)
}

// Whether a ticket is waiting, and is one that this agent may answer.
pub fn Hub.is_open_to(self, id: Int, agent: Agent) -> Bool {
  @tickets[id].stage is :queued and agent.may_answer(@tickets[id].language(), @now)
}

// The ticket that an agent would start on if they were free.
pub fn Hub.next_for(self, agent: Agent) -> Int? {
  claim (result is none) == every id in 0..@tickets.size { not @is_open_to(id, agent) }
  claim if result is some(chosen) { 0 <= chosen < @tickets.size and @is_open_to(chosen, agent) }

  // Nobody starts on a ticket that can wait while one that they may answer is about to break.
  claim if result is some(chosen) and not @is_urgent(chosen) {
    every id in 0..@tickets.size { not (@is_open_to(id, agent) and @is_urgent(id)) }
  }

  @queue().first_where(it => @is_open_to(it.id, agent))?.id
}

// Moves on to `end`, stopping at each moment when something happens.
pub fn Hub.run_until(edit self, end: Int) {
  while @now < end {
    @now = min(@next_change(), end)
    @settle()
  }
}

// Moves on until the last ticket is resolved.
pub fn Hub.finish(edit self) {
  while not @is_finished() { @run_until(@next_change()) }
}

fn Hub.next_change(self) -> Int {
  claim result > @now

  var soonest = next_shift_change(@now)
  for ticket in @tickets {
    if ticket.next_change() is some(moment) { soonest = min(soonest, moment) }
  }

  max(soonest, @now + 1)
}

// Does all that's due at this moment. An answer that's finished as the shift ends is still sent.
fn Hub.settle(edit self) {
  // No message, change of shift or new assignment makes any clock jump.
  claim @now == old @now and @tickets.size == old @tickets.size
  claim every id, ticket in @tickets {
    ticket.promise.used(@now) == (old @tickets)[id].promise.used(@now)
  }

  now = @now
  for edit ticket in @tickets {
    if ticket.next_change() is some(moment) and moment <= now { ticket.deliver(now) }
    if ticket.stage is :writing(draft) and not draft.agent.is_on_shift(now) { ticket.put_down(now) }
  }

  @dispatch()
}

// Gives each free agent their next ticket.
fn Hub.dispatch(edit self) {
  claim @now == old @now and @has_clocks_of(old self)

  for agent in Agent.all {
    if agent.is_on_shift(@now) and @desk_of(agent) is none and @next_for(agent) is some(id) {
      @tickets[id].pick_up(agent, @now)
    }
  }
}

spec fn Hub.has_clocks_of(self, other: Hub) -> Bool {
  @tickets.size == other.tickets.size
    and every id, ticket in @tickets { identical(ticket.promise, other.tickets[id].promise) }
}
