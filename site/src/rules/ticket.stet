// One conversation, as it goes back and forth between a customer and the hub.
import ./cities { Language }
import ./hours { Span }
import ./promise { Promise }
import ./requests { Request }
import ./rota { Rota }
import ./team { Agent, slowdown }

// Whoever picks up a colleague's draft spends this many minutes reading into it.
const catch_up = 4

pub data Draft { agent: Agent, is_translated: Bool, started: Int, done_at: Int }

pub type Stage =
  | unsent
  | queued
  | writing(Draft)
  | with_customer(replies_at: Int)
  | resolved(at: Int)

// What has happened to a ticket. `number` says which of its topic's exchanges that was.
pub type Happening =
  | asked(number: Int)
  | handed_over(Draft)
  | answered(number: Int, Draft)
  | thanked

pub data Event { at: Int, what: Happening }

pub type Ticket {
  pub readonly request: Request,
  pub readonly stage: Stage,
  pub readonly promise: Promise,
  pub readonly answers_sent: Int,
  // What a fluent agent would need to finish the answer that's owed.
  pub readonly minutes_left: Size,
  pub readonly is_pinned: Bool,
  // The minutes for which the lead put the ticket off. It's put off while they last.
  put_off_during: Span?,
  pub readonly events: List<Event>,
}
  // The clock is the customer's own, and runs just while the hub owes an answer.
  claim @promise.hours == @request.customer.working and @promise.allowed == @request.plan.allowed
  claim @promise.is_waiting == (@stage is :queued | :writing(_))
  claim if @promise.is_waiting { @minutes_left >= 1 }
  claim if @stage is :unsent {
    identical(@promise, Promise(@promise.hours, @promise.allowed))
  }
  // It has run just from each question in the conversation to its answer.
  claim every event in @events {
    event.what is :handed_over(_) | :thanked or event.at <= @promise.since
  }
  claim every moment: Int { @unanswered_at(moment) == Int(@promise.waited_at(moment)) }
  // No ticket is resolved until its customer has had every answer.
  claim @answers_sent == @events.count(event => event.what is :answered(..))
  claim if @stage is :resolved(_) { @answers_sent == @request.topic.script().size }
  // A draft is translated just when its writer isn't fluent, and then takes twice as long.
  claim if @stage is :writing(draft) {
    draft.is_translated == not draft.agent.speaks(@language())
      and draft.done_at == draft.started + @time_for(draft.agent)
  }
  claim every method except [set_pinned, put_off] { @has_pin_of(old self) }
  // A ticket is only put off while it waits for an agent, and never while it's pinned.
  claim if @put_off_during is not none { @stage is :queued and not @is_pinned }
  // It's put off for the rest of one sleep, up to the very minute that its customer wakes.
  claim if @put_off_during is some(span) {
    span.from < span.to
      and @sleeps_through(span.from, span.to - 1)
      and @request.customer.waking.includes(span.to)
  }
  claim every method except [set_pinned, put_off, bring_back] { @has_put_off_of(old self) }

pub fn Ticket.new(request: Request) -> Ticket {
  claim result.request == request and result.stage is :unsent
  claim result.events.is_empty() and not result.is_pinned and result.put_off_during is none

  Ticket {
    request,
    stage: :unsent,
    promise: Promise(request.customer.working, request.plan.allowed),
    answers_sent: 0,
    minutes_left: 0,
    is_pinned: false,
    put_off_during: none,
    events: [],
  }
}

spec fn Ticket.unanswered_at(self, moment: Int) -> Int {
  @events.count(event => event.what is :asked(_) and event.at <= moment)
    - @events.count(event => event.what is :answered(..) and event.at <= moment)
}

pub fn Ticket.language(self) -> Language { @request.customer.city.language }

pub fn Ticket.answers_left(self) -> Int { @request.topic.script().size - @answers_sent }

// What a fluent agent would need for all the answers after the one that's owed.
pub fn Ticket.later_work(self) -> Int {
  spec script = @request.topic.script()

  // With the answers that are sent and the one that's owed, it makes up the whole conversation.
  claim result >= 0
  claim script[..=@answers_sent].sum(it => it.minutes) + result == script.sum(it => it.minutes)

  @request.topic.script()[@answers_sent + 1..].sum(exchange => exchange.minutes)
}

pub fn Ticket.is_with(self, agent: Agent) -> Bool {
  @stage is :writing(draft) and draft.agent == agent
}

// How long this agent would take over the answer that's owed. It's written out again here, so that
// a slip in `writing_time` or its factor can't change the claims too.
pub spec fn Ticket.time_for(self, agent: Agent) -> Int {
  if agent.speaks(@request.customer.city.language) { @minutes_left } else { 2 * @minutes_left }
}

pub fn Ticket.writing_time(self, is_translated: Bool) -> Int {
  @minutes_left * slowdown(is_translated)
}

// What a fluent agent would need to finish a draft that's set down after `spent` minutes. They
// could always start afresh, so a draft never adds to their work.
pub fn Ticket.left_after(self, spent: Int, is_translated: Bool) -> Int {
  min(@minutes_left, @minutes_left - spent / slowdown(is_translated) + catch_up)
}

// When an agent who takes over the draft now would finish it, if they stayed until it was done.
pub fn Ticket.done_if_taken_over(self, draft: Draft, agent: Agent, now: Int) -> Int {
  left = @left_after(now - draft.started, draft.is_translated)
  now + left * slowdown(not agent.speaks(@language()))
}

// Whether an agent who's in, and starts on the answer now, would finish it before they go home.
pub fn Ticket.fits_shift(self, agent: Agent, rota: Rota, now: Int) -> Bool {
  claim if rota.is_on_shift(agent, now) {
    result == every moment in now..now + @time_for(agent) { rota.is_on_shift(agent, moment) }
  }

  now + @writing_time(not agent.speaks(@language())) <= rota.leaves_at(agent, now)
}

// When the ticket will next move by itself.
pub fn Ticket.next_change(self) -> Int? {
  match @stage {
    :unsent => @request.opens_at
    :writing(draft) => draft.done_at
    :with_customer(replies_at) => replies_at
    :queued | :resolved(_) => none
  }
}

// Whether the next message, if one is on its way, is due no earlier than this moment.
pub spec fn Ticket.is_quiet_before(self, moment: Int) -> Bool {
  match @stage {
    :unsent => moment <= @request.opens_at
    :writing(draft) => moment <= draft.done_at
    :with_customer(replies_at) => moment <= replies_at
    :queued | :resolved(_) => true
  }
}

// Whether the draft's writer, if there is one, has been on shift from its start through this
// minute.
pub spec fn Ticket.is_in_shift_through(self, rota: Rota, last: Int) -> Bool {
  :writing(draft) = @stage else return true
  draft.started <= last
    and every moment in draft.started..=last { rota.is_on_shift(draft.agent, moment) }
}

// Whether someone is writing the answer, and will finish it by its deadline and before going home.
pub spec fn Ticket.is_on_course(self, rota: Rota) -> Bool {
  @stage is :writing(draft)
    and @promise.deadline() is some(due)
    and draft.done_at <= due
    and @is_in_shift_through(rota, draft.done_at - 1)
}

// Delivers the message that's due, whether it's the customer's or the agent's.
pub fn Ticket.deliver(edit self, now: Int) {
  require now >= @promise.since

  // No message is ever delivered early or late.
  proved require @is_quiet_before(now) and not @is_quiet_before(now + 1)
  claim @promise.since <= now and @promise.used(now) == (old @promise).used(now)
  claim @is_quiet_before(now + 1)

  // The conversation gains that message, dated now. Thanks only come once every answer is sent.
  claim match old @stage {
    :writing(draft) =>
      @events == old @events + [Event { at: now, what: :answered(old @answers_sent, draft) }]
    else => if old @answers_left() == 0 {
      @events == old @events + [Event { at: now, what: :thanked }] and @stage == :resolved(now)
    } else {
      @events == old @events + [Event { at: now, what: :asked(@answers_sent) }]
        and @stage is :queued
        and @minutes_left == @request.topic.script()[@answers_sent].minutes
    }
  }

  // The reply to an answer is due once the customer has been awake for as long as they take.
  claim if old @stage is :writing(_) {
    @answers_sent == old @answers_sent + 1
      and @stage is :with_customer(replies_at)
      and @request.customer.waking.includes(replies_at)
      and @request.customer.waking.minutes_between(now, replies_at)
        == @request.reply_times[old @answers_sent]
  }

  match @stage {
    :unsent | :with_customer(_) => @receive(now)
    :writing(draft) => @send(draft, now)
    :queued | :resolved(_) => panic("no message is due")
  }
}

fn Ticket.receive(edit self, now: Int) {
  require not @promise.is_waiting and now >= @promise.since

  if @answers_left() == 0 {
    @stage = :resolved(now)
    @events.push(Event { at: now, what: :thanked })
  } else {
    @minutes_left = @request.topic.script()[@answers_sent].minutes
    @stage = :queued
    @promise.start_waiting(now)
    @events.push(Event { at: now, what: :asked(@answers_sent) })
  }
}

fn Ticket.send(edit self, take draft: Draft, now: Int) {
  require @stage is :writing(_) and now >= @promise.since
  claim @stage is :with_customer(due)
    and @request.customer.waking.includes(due)
    and @request.customer.waking.minutes_between(now, due)
      == @request.reply_times[old @answers_sent]

  // Only waking minutes bring a reply closer, which is how a late answer comes to cost a night.
  replies_at = @request.customer.waking.after(now, @request.reply_times[@answers_sent])
  @stage = :with_customer(replies_at)
  @promise.stop_waiting(now)
  @events.push(Event { at: now, what: :answered(@answers_sent, draft) })
  @answers_sent += 1
  @is_pinned = false
}

// An agent starts on the answer.
pub fn Ticket.pick_up(edit self, agent: Agent, rota: Rota, now: Int) {
  require @stage is :queued
  proved require rota.may_answer(agent, @language(), now)
  claim identical(self, Ticket { ..old self, stage: @stage, put_off_during: none })
    and @is_with(agent)
  claim @stage is :writing(draft) and draft.started == now

  is_translated = not agent.speaks(@language())
  done_at = now + @writing_time(is_translated)
  @stage = :writing(Draft { agent, is_translated, started: now, done_at })
  @put_off_during = none
}

// An agent leaves an answer unfinished, and it goes back to the queue for someone else.
pub fn Ticket.put_down(edit self, now: Int) {
  proved require @stage is :writing(current) and current.started <= now < current.done_at
  claim identical(self, Ticket {
    ..old self,
    stage: :queued,
    minutes_left: @minutes_left,
    events: @events,
  })

  // Each whole minute of work is kept, which takes two by translation, and reading in adds four.
  claim if old @stage is :writing(dropped) {
    spent = now - dropped.started
    done = if dropped.is_translated { spent / 2 } else { spent }
    @minutes_left == old @minutes_left - max(done - 4, 0)
  }

  :writing(draft) = copy @stage else panic("nobody is writing this answer")
  @minutes_left = @left_after(now - draft.started, draft.is_translated)
  @stage = :queued
  @events.push(Event { at: now, what: :handed_over(draft) })
}

pub fn Ticket.set_pinned(edit self, is_pinned: Bool) {
  @is_pinned = is_pinned
  if is_pinned { @put_off_during = none }
}

// When the customer wakes, if the ticket is put off at this moment.
pub fn Ticket.put_off_until(self, now: Int) -> Int? {
  // It's put off for just as long as its customer has slept on since the lead did that.
  claim if @put_off_during is some(span) and @sleeps_through(span.from, now) {
    result == span.to
  } else {
    result is none
  }

  moment = try @put_off_during?.to
  if now < moment { moment } else { none }
}

pub fn Ticket.is_put_off(self, now: Int) -> Bool { @put_off_until(now) is not none }

pub fn Ticket.can_be_put_off(self, now: Int) -> Bool {
  @stage is :queued and not @request.customer.waking.includes(now)
}

// A ticket that can't be put off stays as it is, and keeps any pin.
pub fn Ticket.put_off(edit self, now: Int) {
  if not @can_be_put_off(now) { return }
  @put_off_during = Span { from: now, to: @request.customer.waking.after(now, 0) }
  @is_pinned = false
}

pub fn Ticket.bring_back(edit self) { @put_off_during = none }

// A pin lasts until the next answer is sent, and no longer.
pub spec fn Ticket.has_pin_of(self, earlier: Ticket) -> Bool {
  @answers_sent >= earlier.answers_sent
    and @is_pinned == (earlier.is_pinned and @answers_sent == earlier.answers_sent)
}

// A ticket stays put off until an agent starts on it, and nothing else has put it off.
pub spec fn Ticket.has_put_off_of(self, earlier: Ticket) -> Bool {
  @times_begun() >= earlier.times_begun()
    and @put_off_during
      == if @times_begun() == earlier.times_begun() { earlier.put_off_during } else { none }
}

// How many times an agent has started on it.
spec fn Ticket.times_begun(self) -> Int {
  @answers_sent + @events.count(event => event.what is :handed_over(_)) + Int(@stage is :writing(_))
}

// Whether its customer is asleep in every minute from `first` through `last`.
spec fn Ticket.sleeps_through(self, first: Int, last: Int) -> Bool {
  every minute in first..=last { not @request.customer.waking.includes(minute) }
}

// Whether, if it's put off, its customer has slept ever since the lead did that, this minute
// included.
pub spec fn Ticket.is_only_put_off_asleep(self, now: Int) -> Bool {
  span = @put_off_during else return not @is_put_off(now)
  span.from <= now and (@sleeps_through(span.from, now) or not @is_put_off(now))
}

// Whether this is the same request, which waited in just the same minutes before `end`.
pub spec fn Ticket.has_past_of(self, earlier: Ticket, end: Int) -> Bool {
  identical(@request, earlier.request) and every moment in 0..end {
    @promise.waited_at(moment) == earlier.promise.waited_at(moment)
  }
}
