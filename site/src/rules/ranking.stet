// The order in which waiting tickets are answered.
import ./hours { day, hour, unbroken_stretch }
import ./outlook { Outlook, end_of_day, outlook }
import ./priorities { Factor, Preset, Priorities }
import ./rota { Rota }
import ./team { Agent, slowdown }
import ./ticket { Ticket }

// The queue goes through the bands in this order, and the lead's weights only matter within one.
pub table Band   | label: Str {
  about_to_break | "About to break"
  pinned         | "Pinned by you"
  broken         | "Promise already broken"
  in_time        | "In time"
  put_off        | "Put off"
}

// A waiting ticket's place. `score` is the sum of its factors, each times the lead's weight.
pub data Standing { id: Int, band: Band, deadline: Int?, score: Int, waiting_since: Int }

// While the hub is closed, this goes by who'll be in when it opens.
pub fn needs_translation(ticket: Ticket, rota: Rota, now: Int) -> Bool {
  not rota.has_fluent_agent(ticket.language(), rota.opens_at(now))
}

// The hub's open minutes that the answer takes, if it's begun now or when the hub opens.
pub fn time_to_write(ticket: Ticket, rota: Rota, now: Int) -> Int {
  spec opening = rota.opens_at(now)

  claim result >= 0

  // It's just what the answer would take whoever may start on it and can finish it.
  claim every agent: Agent {
    if rota.may_answer(agent, ticket.language(), opening)
        and ticket.fits_shift(agent, rota, opening) {
      result == ticket.time_for(agent)
    }
  }

  start = rota.opens_at(now)
  is_translated = needs_translation(ticket, rota, now)
  leaves_at = rota.last_to_leave(ticket.language(), start)
  spent = leaves_at - start
  if ticket.writing_time(is_translated) <= spent { return ticket.writing_time(is_translated) }

  // Everyone who may start on it goes home first, so somebody else reads in and does the rest.
  spent
    + ticket.left_after(spent, is_translated) * slowdown(needs_translation(ticket, rota, leaves_at))
}

pub fn outlook_of(ticket: Ticket, rota: Rota, now: Int) -> Outlook {
  spec opening = rota.opens_at(now)
  spec expected = outlook(ticket.request.customer, time_to_write(ticket, rota, now), rota, now)
  spec is_unsure = any agent: Agent {
    rota.may_answer(agent, ticket.language(), opening)
      and not ticket.fits_shift(agent, rota, opening)
  }

  // It allows for the time that the answer really takes, by translation if need be.
  claim if expected is :likely(100, end) and is_unsure {
    result == :likely(99, end)
  } else {
    result == expected
  }

  found = outlook(ticket.request.customer, time_to_write(ticket, rota, now), rota, now)

  // A draft that's set down may wait in the queue, so its reply is never certain.
  if found is :likely(100, ends_at) and may_be_handed_over(ticket, rota, now) {
    return :likely(99, ends_at)
  }

  found
}

fn may_be_handed_over(ticket: Ticket, rota: Rota, now: Int) -> Bool {
  start = rota.opens_at(now)
  Agent.all.any(
    agent => rota.may_answer(agent, ticket.language(), start)
      and not ticket.fits_shift(agent, rota, start)
  )
}

// Only the time that the hub is open is any use, so a promise that runs out overnight is about to
// break in the evening. A promise covers the whole conversation, so later answers need time too.
pub fn is_about_to_break(ticket: Ticket, warning: Int, rota: Rota, now: Int) -> Bool {
  claim result
    == (ticket.promise.deadline() is some(last)
      and now <= last
      and range_list(now, last).count(moment => rota.is_open(moment))
          - time_to_write(ticket, rota, now)
          - ticket.later_work()
        <= warning)

  due = ticket.promise.deadline() else return false
  now <= due
    and rota.open_minutes(now, due)
      <= time_to_write(ticket, rota, now) + ticket.later_work() + warning
}

// How strongly a factor speaks for a ticket, from 0 to 100.
pub fn strength(factor: Factor, ticket: Ticket, rota: Rota, now: Int) -> Int {
  claim if ticket.promise.since <= now { 0 <= result <= 100 }

  // Any chance of another exchange today counts for something, and nothing else counts as one.
  claim if factor == :today {
    if outlook_of(ticket, rota, now) is :likely(chance, _) {
      chance <= 2 * result <= 2 * chance
    } else {
      result == 0
    }
  }

  match factor {
    :today => strength_of_outlook(outlook_of(ticket, rota, now), now)
    :promise => min(100 * ticket.promise.used(now) / ticket.promise.allowed, 100)
    :waiting => min(100 * (now - ticket.promise.since) / day, 100)
    :finish => max(100 - time_to_write(ticket, rota, now) - ticket.later_work(), 0)
  }
}

// Of two customers who are equally likely to reply, the one whose day ends first can't wait. So one
// who has a whole day ahead of them counts for half.
fn strength_of_outlook(outlook: Outlook, now: Int) -> Int {
  :likely(chance, ends_at) = outlook else return 0
  long_day = 16 * hour
  chance - chance * min(ends_at - now, long_day) / (2 * long_day)
}

pub fn standing(id: Int, ticket: Ticket, priorities: Priorities, rota: Rota, now: Int) -> Standing {
  claim result.id == id and result.deadline == ticket.promise.deadline()
  claim (result.band == :about_to_break) == is_about_to_break(ticket, priorities.warning, rota, now)
  claim result.describes(ticket, priorities, rota, now)

  Standing {
    id,
    band: band_of(ticket, priorities.warning, rota, now),
    deadline: ticket.promise.deadline(),
    score: Factor.all.sum(
      factor => priorities.weight(factor) * strength(factor, ticket, rota, now)
    ),
    waiting_since: ticket.promise.since,
  }
}

fn band_of(ticket: Ticket, warning: Int, rota: Rota, now: Int) -> Band {
  if is_about_to_break(ticket, warning, rota, now) { return :about_to_break }
  if ticket.is_put_off(now) { return :put_off }
  if ticket.is_pinned { return :pinned }
  if ticket.promise.is_broken(now) { :broken } else { :in_time }
}

// What the lead is told of why a waiting ticket stands where it does.
pub type Reason =
  | about_to_break
  | pinned
  | broken
  | time_to_spare
  | short_of_time(left: Int, writing: Int)
  | put_off

pub fn reason_for(band: Band, ticket: Ticket, rota: Rota, now: Int) -> Reason {
  require now >= ticket.promise.since

  spec on_clock =
    ticket.promise.allowed - range_list(0, now).count(moment => ticket.promise.counts(moment))
  spec to_write = time_to_write(ticket, rota, now) + ticket.later_work()

  // The lead leaves such a ticket alone, so its clock must have room for all of its answers.
  claim (result is :time_to_spare) == (band == :in_time and on_clock >= to_write)
  claim (result is :short_of_time(..)) == (band == :in_time and on_clock < to_write)
  claim if result is :short_of_time(left, writing) { left == on_clock and writing == to_write }

  match band {
    :about_to_break => :about_to_break
    :pinned => :pinned
    :broken => :broken
    :in_time => {
      left = ticket.promise.allowed - ticket.promise.used(now)
      writing = time_to_write(ticket, rota, now) + ticket.later_work()
      if left < writing { :short_of_time(left, writing) } else { :time_to_spare }
    }
    :put_off => :put_off
  }
}

pub fn rank(standings: [Standing]) -> List<Standing> {
  claim is_permutation(result, standings)

  claim every later in 0..result.size {
    every earlier in 0..later { not result[later].is_ahead_of(result[earlier]) }
  }

  standings.sorted_by(it => (Int(it.band), it.urgency(), -it.score, it.waiting_since))
}

fn Standing.urgency(self) -> Int {
  if @band == :about_to_break and @deadline is some(due) { due } else { 0 }
}

// The order of the queue, as README.md gives it. This says it of two tickets, and uses neither the
// bands nor the key that `rank` sorts by.
pub spec fn outranks(
  one: Ticket,
  other: Ticket,
  priorities: Priorities,
  rota: Rota,
  now: Int,
) -> Bool {
  is_urgent = is_about_to_break(one, priorities.warning, rota, now)
  if is_urgent != is_about_to_break(other, priorities.warning, rota, now) { return is_urgent }

  if is_urgent {
    (due, other_due) = (one.promise.deadline() else 0, other.promise.deadline() else 0)
    if due != other_due { return due < other_due }
  } else if one.is_put_off(now) != other.is_put_off(now) {
    return other.is_put_off(now)
  } else if not one.is_put_off(now) {
    if one.is_pinned != other.is_pinned { return one.is_pinned }
    is_broken = one.promise.is_broken(now)
    if not one.is_pinned and is_broken != other.promise.is_broken(now) { return is_broken }
  }

  (score, other_score) =
    (score_of(one, priorities, rota, now), score_of(other, priorities, rota, now))
  score > other_score or (score == other_score and one.promise.since < other.promise.since)
}

spec fn score_of(ticket: Ticket, priorities: Priorities, rota: Rota, now: Int) -> Int {
  priorities.today * strength(:today, ticket, rota, now)
    + other_points(ticket, priorities, rota, now)
}

spec fn other_points(ticket: Ticket, priorities: Priorities, rota: Rota, now: Int) -> Int {
  priorities.promise * strength(:promise, ticket, rota, now)
    + priorities.waiting * strength(:waiting, ticket, rota, now)
    + priorities.finish * strength(:finish, ticket, rota, now)
}

pub spec fn Standing.describes(
  self,
  ticket: Ticket,
  priorities: Priorities,
  rota: Rota,
  now: Int,
) -> Bool {
  (@band == :about_to_break) == is_about_to_break(ticket, priorities.warning, rota, now)
    and (@band == :about_to_break or (@band == :put_off) == ticket.is_put_off(now))
    and (@band is :about_to_break | :put_off or (@band == :pinned) == ticket.is_pinned)
    and (@band is not :broken | :in_time or (@band == :broken) == ticket.promise.is_broken(now))
    and @deadline == ticket.promise.deadline()
    and @score == score_of(ticket, priorities, rota, now)
    and @waiting_since == ticket.promise.since
}

pub spec fn Standing.is_ahead_of(self, other: Standing) -> Bool {
  if @band != other.band { return Int(@band) < Int(other.band) }
  (due, other_due) = (@deadline else 0, other.deadline else 0)
  if @band == :about_to_break and due != other_due { return due < other_due }
  @score > other.score or (@score == other.score and @waiting_since < other.waiting_since)
}

// The harm would be a promise that breaks without warning. One that's still whole, and would be
// broken by waiting out the warning, always counts as about to break.
pub proof fn no_promise_breaks_unannounced(
  ticket: Ticket,
  warning: Int,
  rota: Rota,
  now: Int,
  later: Int,
) {
  require ticket.promise.since <= now <= later <= now + warning
  claim if is_about_to_break(ticket, warning, rota, now) returns false {
    ticket.promise.is_broken(now) or not ticket.promise.is_broken(later)
  }
}

// Nor may the warning come too late to be of use. A ticket that isn't about to break can wait out
// all of it, and there's still time for every answer, even if the one that's owed is translated.
pub proof fn the_rest_can_wait(ticket: Ticket, warning: Int, rota: Rota, now: Int, sent_at: Int) {
  require not is_about_to_break(ticket, warning, rota, now)
  require ticket.promise.since <= now <= sent_at
  require sent_at <= now + warning + time_to_write(ticket, rota, now) + ticket.later_work()
  claim ticket.promise.is_broken(sent_at) == ticket.promise.is_broken(now)
}

// Later answers only ever bring the warning forward. A ticket that's at risk from the answer that's
// owed is about to break, and outranks any that isn't, however soon that one would finish.
pub proof fn the_answer_owed_is_warning_enough(
  ticket: Ticket,
  other: Ticket,
  priorities: Priorities,
  rota: Rota,
  now: Int,
) {
  require ticket.promise.deadline() is some(due)
    and now <= due
    and rota.open_minutes(now, due) - time_to_write(ticket, rota, now) <= priorities.warning
  claim is_about_to_break(ticket, priorities.warning, rota, now)
  claim is_about_to_break(other, priorities.warning, rota, now)
    or outranks(ticket, other, priorities, rota, now)
}

// Putting off must never bury a promise that's about to break. Short of that, a ticket that's put
// off is behind every one that isn't, even if its promise is broken.
pub proof fn put_off_goes_last_unless_urgent(
  ticket: Ticket,
  other: Ticket,
  priorities: Priorities,
  rota: Rota,
  now: Int,
) {
  require ticket.is_put_off(now) and not other.is_put_off(now)
  claim if not is_about_to_break(ticket, priorities.warning, rota, now) {
    outranks(other, ticket, priorities, rota, now)
  } else if not is_about_to_break(other, priorities.warning, rota, now) {
    outranks(ticket, other, priorities, rota, now)
  }
}

// Setting a draft down never makes a ticket urgent, since it leaves no more to write.
pub proof fn less_to_write_is_no_more_urgent(
  before: Ticket,
  after: Ticket,
  warning: Int,
  rota: Rota,
  now: Int,
) {
  require identical(after.request, before.request) and identical(after.promise, before.promise)
  require after.answers_sent == before.answers_sent and after.minutes_left <= before.minutes_left
  claim if is_about_to_break(before, warning, rota, now) returns false {
    not is_about_to_break(after, warning, rota, now)
  }

  prove time_to_write(after, rota, now) <= time_to_write(before, rota, now)
}

// The outlook is true to what happens. If an agent starts now, and the customer replies within
// their usual range, then a certain reply does come today, and one that was written off doesn't.
pub proof fn the_outlook_comes_true(
  ticket: Ticket,
  agent: Agent,
  rota: Rota,
  now: Int,
  sent_at: Int,
  replies_at: Int,
) {
  spec customer = ticket.request.customer

  // A draft that's set down at the end of a shift may wait in the queue for any length of time.
  require rota.may_answer(agent, ticket.language(), now)
    and if ticket.fits_shift(agent, rota, now) {
      sent_at == now + ticket.time_for(agent)
    } else {
      sent_at >= now + time_to_write(ticket, rota, now)
    }

  require sent_at <= replies_at and customer.waking.includes(replies_at)

  spec taken = customer.waking.minutes_between(sent_at, replies_at)

  require customer.pace / 2 <= taken <= customer.pace / 2 + customer.pace

  claim if outlook_of(ticket, rota, now) is :likely(100, ends_at) { replies_at < ends_at }
  claim if outlook_of(ticket, rota, now) is :too_late {
    replies_at >= end_of_day(customer, rota, now)
  }

  if outlook_of(ticket, rota, now) is :likely(100, _) {
    unbroken_stretch(customer.waking, now, sent_at, replies_at)
  }
}

// The brief's main idea. While the lead gives it any weight, an answer that may get another
// exchange today goes ahead of one that can't, unless their other weights add up in favor of that
// one.
pub proof fn another_exchange_goes_first(
  one: Ticket,
  other: Ticket,
  priorities: Priorities,
  rota: Rota,
  now: Int,
) {
  require priorities.today > 0 and go_by_score(one, other, priorities, rota, now)
  require outlook_of(one, rota, now) is :likely(..)
    and outlook_of(other, rota, now) is not :likely(..)
  require other_points(one, priorities, rota, now) >= other_points(other, priorities, rota, now)
  claim outranks(one, other, priorities, rota, now)
}

// Of two customers who are as likely to reply, the one whose day ends first never counts for less.
pub proof fn an_earlier_bedtime_counts_for_more(chance: Int, now: Int, sooner: Int, later: Int) {
  require chance > 0 and now <= sooner <= later
  claim strength_of_outlook(:likely(chance, sooner), now)
    >= strength_of_outlook(:likely(chance, later), now)
}

// With Awake first, a customer who's sure to reply, and has up to nine hours of their day left,
// goes ahead of anyone who can't reply today, however old or quick that one's ticket is.
pub proof fn awake_first_lives_up_to_its_name(one: Ticket, other: Ticket, rota: Rota, now: Int) {
  require go_by_score(one, other, Preset.awake.priorities, rota, now)
  require outlook_of(one, rota, now) is :likely(100, ends_at) and ends_at <= now + 9 * hour
  require outlook_of(other, rota, now) is not :likely(..)
  claim outranks(one, other, Preset.awake.priorities, rota, now)
}

// Whether two tickets are in the same band, and it's one in which the weights decide.
spec fn go_by_score(
  one: Ticket,
  other: Ticket,
  priorities: Priorities,
  rota: Rota,
  now: Int,
) -> Bool {
  one.promise.since <= now
    and other.promise.since <= now
    and not is_about_to_break(one, priorities.warning, rota, now)
    and not is_about_to_break(other, priorities.warning, rota, now)
    and one.is_pinned == other.is_pinned
    and one.is_put_off(now) == other.is_put_off(now)
    and (one.is_pinned
      or one.is_put_off(now)
      or one.promise.is_broken(now) == other.promise.is_broken(now))
}
