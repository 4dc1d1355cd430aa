// A slow, plain hub that's written from README.md, and moves on one minute at a time. It reads the
// real tables and requests, but must call none of the real rules, or a slip would be in both.
import ./hours { Hours }
import ./hub { Order }
import ./priorities { Priorities }
import ./requests { Request }
import ./team { Agent }

pub type State = unsent | queued | with_agent(Agent) | with_customer | resolved(at: Int)

pub data Case {
  request: Request,
  state: State = :unsent,
  clock: Int = 0,
  // The part of the clock that was counted while the hub was closed, and when it passed the
  // promise.
  closed_clock: Int = 0,
  broke_at: Int? = none,
  answers: Int = 0,
  is_pinned: Bool = false,
  is_put_off: Bool = false,
  asked_at: Int = 0,
  // The answer's minutes of fluent work, and those that its writer has spent on it.
  work: Int = 0,
  spent: Int = 0,
  // The waking minutes before the customer writes back.
  reply_in: Int = 0,
}

// `starts` has the hour at which each agent comes in.
pub data Model { now: Int = 0, priorities: Priorities, starts: List<Int>, cases: List<Case> }

pub fn Model.new(requests: [Request], priorities: Priorities, starts: [Int]) -> Model {
  var model = Model { priorities, starts, cases: requests.map(request => Case { request }) }
  model.do_what_is_due()
  model
}

pub fn Model.tick(edit self) {
  now = @now
  is_closed = not is_open(@starts, now)
  for edit case in @cases {
    if case.is_owed() and is_within(case.request.customer.working, now) {
      case.clock += 1
      if is_closed { case.closed_clock += 1 }
      if case.is_broken() and case.broke_at is none { case.broke_at = now }
    }

    if case.state is :with_agent(_) { case.spent += 1 }
    if case.state is :with_customer and is_within(case.request.customer.waking, now) {
      case.reply_in -= 1
    }
  }

  @now += 1
  @do_what_is_due()
}

pub fn Model.obey(edit self, order: Order) {
  match order {
    :set_priorities(priorities) => @priorities = priorities
    :pin(id, is_pinned) => {
      @cases[id].is_pinned = is_pinned
      if is_pinned { @cases[id].is_put_off = false }
    }
    :put_off(id) => if @cases[id].state is :queued
        and not is_within(@cases[id].request.customer.waking, @now) {
      @cases[id].is_put_off = true
      @cases[id].is_pinned = false
    }
    :bring_back(id) => @cases[id].is_put_off = false
    :hand_over(id, agent) => if @may_hand_over(id, agent) {
      for edit case in @cases {
        if case.state == :with_agent(agent) { case.set_aside() }
      }

      @cases[id].set_aside()
      @cases[id].start_with(agent)
      @give_out_work()
    }
  }
}

pub fn Model.queue(self) -> List<Int> {
  ids = List.filled_by(@cases.size, id => id).filter(id => @cases[id].state is :queued)
  ids.map(id => (@place_of(@cases[id]), id)).sorted().map(it => it.1)
}

pub fn Case.is_owed(self) -> Bool { @state is :queued | :with_agent(_) }

pub fn Case.is_broken(self) -> Bool { @clock > @request.plan.allowed }

fn Model.do_what_is_due(edit self) {
  now = @now
  starts = @starts
  for edit case in @cases {
    if case.is_put_off and is_within(case.request.customer.waking, now) { case.is_put_off = false }
    match copy case.state {
      :unsent => if now == case.request.opens_at { case.hear_from_customer(now) }
      :with_customer => if case.reply_in == 0 and is_within(case.request.customer.waking, now) {
        case.hear_from_customer(now)
      }
      :with_agent(agent) => if case.spent == case.work * case.slowdown(agent) {
        case.send_answer()
      } else if not is_in(starts, agent, now) {
        case.set_aside()
      }
      :queued | :resolved(_) => {}
    }
  }

  @give_out_work()
}

fn Model.give_out_work(edit self) {
  var free = Agent.all.filter(agent => not @cases.any(case => case.state == :with_agent(agent)))
  if not free.any(agent => @cases.any(case => case.is_open_to(@starts, agent, @now))) { return }
  for id in @queue() {
    able = free.filter(agent => @cases[id].is_open_to(@starts, agent, @now))
    taker = able.max_by(
      agent => (@spare_for(agent, free), @cases[id].is_done_by(@starts, agent, @now))
    ) else continue
    free = free.filter(agent => agent != taker)
    @cases[id].start_with(taker)
  }
}

// How many tickets from the top of the queue can go by before this agent's language needs them.
fn Model.spare_for(self, agent: Agent, free: [Agent]) -> Int {
  others = free.count(
    other => other != agent and other.language == agent.language and is_in(@starts, other, @now)
  )
  languages = @queue().map(id => @cases[id].request.customer.city.language)
  List
    .filled_by(languages.size, place => languages[..=place].count(it => it == agent.language))
    .count(asked => asked <= others)
}

fn Model.may_hand_over(self, id: Int, agent: Agent) -> Bool {
  case = @cases[id]
  urgent = @cases.filter(other => @is_urgent(other))
  if not case.is_owed() or case.state == :with_agent(agent) { return false }
  if not case.suits(@starts, agent, @now)
      or urgent.any(other => other.state == :with_agent(agent)) {
    return false
  }

  if case.state is :with_agent(_)
      and @is_urgent(case)
      and not case.is_safe_with(@starts, agent, @now) {
    return false
  }

  (case.state is :queued and @is_urgent(case))
    or not urgent.any(other => other.is_open_to(@starts, agent, @now))
}

fn Model.place_of(self, case: Case) -> (Int, Int, Int, Int) {
  score = @score(case)
  if @is_urgent(case) { return (0, case.deadline(@now), -score, case.asked_at) }
  if case.is_put_off { return (4, 0, -score, case.asked_at) }
  band = if case.is_pinned { 1 } else if case.is_broken() { 2 } else { 3 }
  (band, 0, -score, case.asked_at)
}

fn Model.is_urgent(self, case: Case) -> Bool {
  if not case.is_owed() or case.is_broken() { return false }
  var to_spare = -case.time_to_write(@starts, @now)
  for number, exchange in case.request.topic.script() {
    if number > case.answers { to_spare -= exchange.minutes }
  }

  for moment in @now..case.deadline(@now) { to_spare += Int(is_open(@starts, moment)) }
  to_spare <= @priorities.warning
}

fn Model.score(self, case: Case) -> Int {
  later_work = case.request.topic.script()[case.answers + 1..].sum(exchange => exchange.minutes)
  @priorities.today * case.promise_of_a_reply(@starts, @now)
    + @priorities.promise * min(100 * case.clock / case.request.plan.allowed, 100)
    + @priorities.waiting * min(100 * (@now - case.asked_at) / 1440, 100)
    + @priorities.finish * max(100 - case.time_to_write(@starts, @now) - later_work, 0)
}

// The chance of a reply today, less up to half of it for a customer who has a long day ahead.
fn Case.promise_of_a_reply(self, starts: [Int], now: Int) -> Int {
  (waking, pace) = (@request.customer.waking, @request.customer.pace)
  start = next_opening(starts, now)
  var end = now, in_time = 0
  while is_within(waking, end) and (end < start or is_open(starts, end)) { end += 1 }

  sent_at = start + @time_to_write(starts, now)
  for minutes in pace / 2..=pace * 3 / 2 { in_time += Int(sent_at + minutes < end) }
  is_sure =
    Agent.all.all(agent => not @suits(starts, agent, start) or @is_done_by(starts, agent, start))
  chance = if in_time > pace and is_sure {
    100
  } else {
    min((100 * in_time).ceil_div(pace + 1), 99)
  }

  chance - chance * min(end - now, 960) / 1920
}

fn Case.deadline(self, now: Int) -> Int {
  var due = now, clock = @clock
  loop {
    clock += Int(is_within(@request.customer.working, due))
    if clock > @request.plan.allowed { return due }
    due += 1
  }
}

fn Case.hear_from_customer(edit self, now: Int) {
  exchange = @request.topic.script().get(@answers) else {
    @state = :resolved(now)
    return
  }

  @work = exchange.minutes
  @asked_at = now
  @state = :queued
}

fn Case.start_with(edit self, agent: Agent) {
  @state = :with_agent(agent)
  @is_put_off = false
}

fn Case.send_answer(edit self) {
  @reply_in = @request.reply_times[@answers]
  @answers += 1
  @spent = 0
  @is_pinned = false
  @state = :with_customer
}

fn Case.set_aside(edit self) {
  :with_agent(agent) = copy @state else return
  @work = min(@work, @work - @spent / @slowdown(agent) + 4)
  @spent = 0
  @state = :queued
}

fn Case.slowdown(self, agent: Agent) -> Int {
  if @is_fluent(agent) { 1 } else { 2 }
}

fn Case.time_to_write(self, starts: [Int], now: Int) -> Int {
  start = next_opening(starts, now)
  able = Agent.all.filter(agent => @suits(starts, agent, start))
  pace = @slowdown(able[0])
  for spent in 1..@work * pace {
    if able.any(agent => is_in(starts, agent, start + spent)) { continue }
    rest = min(@work, @work - spent / pace + 4)
    return spent
      + if @has_fluent_agent(starts, next_opening(starts, start + spent)) { rest } else { 2 * rest }
  }

  @work * pace
}

fn Case.is_done_by(self, starts: [Int], agent: Agent, now: Int) -> Bool {
  is_in(starts, agent, now + @work * @slowdown(agent) - 1)
}

// Whether an agent who took over the draft would finish it by the deadline, and within their shift.
fn Case.is_safe_with(self, starts: [Int], agent: Agent, now: Int) -> Bool {
  var handed = self
  handed.set_aside()
  now + handed.work * @slowdown(agent) <= @deadline(now) and handed.is_done_by(starts, agent, now)
}

fn Case.is_open_to(self, starts: [Int], agent: Agent, now: Int) -> Bool {
  @state is :queued and @suits(starts, agent, now)
}

fn Case.suits(self, starts: [Int], agent: Agent, now: Int) -> Bool {
  is_in(starts, agent, now) and (@is_fluent(agent) or not @has_fluent_agent(starts, now))
}

fn Case.has_fluent_agent(self, starts: [Int], now: Int) -> Bool {
  Agent.all.any(agent => is_in(starts, agent, now) and @is_fluent(agent))
}

fn Case.is_fluent(self, agent: Agent) -> Bool {
  language = @request.customer.city.language
  language == :english or language == agent.language
}

fn is_in(starts: [Int], agent: Agent, now: Int) -> Bool {
  start = starts[Int(agent)]
  start <= now / 60 % 24 < start + agent.length
    and (now / 1440 % 7 >= 5) == (agent.days == :weekend)
}

fn is_open(starts: [Int], now: Int) -> Bool { Agent.all.any(agent => is_in(starts, agent, now)) }

fn next_opening(starts: [Int], now: Int) -> Int {
  var moment = now
  while not is_open(starts, moment) { moment += 1 }
  moment
}

fn is_within(hours: Hours, now: Int) -> Bool {
  // A week is added so that Sunday evening in the Americas isn't negative. Monday is 0.
  local = now + hours.offset + 7 * 1440
  weekday = local / 1440 % 7
  is_right_day = match hours.days {
    :every_day => true
    :monday_to_friday => weekday is 0..=4
    :sunday_to_thursday => weekday is 6 | 0..=3
    :weekend => weekday is 5 | 6
  }

  is_right_day and hours.from <= local % 1440 < hours.to
}
