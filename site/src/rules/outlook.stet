// Whether answering a customer now is likely to get another exchange today.
import ./hours { unbroken_stretch }
import ./requests { Customer }
import ./rota { Rota }
import ./team { Agent }
import ./ticket { Ticket }
import ./writing { time_to_write }

pub type Outlook =
  | asleep(wakes_at: Int)
  // `chance` is the percent chance of a reply before `ends_at`, when either the customer goes to
  // bed or the hub closes.
  | likely(chance: Int, ends_at: Int)
  | too_late

pub fn outlook(customer: Customer, writing_time: Int, rota: Rota, now: Int) -> Outlook {
  claim (result is :asleep(_)) == not customer.waking.includes(now)
  claim if result is :likely(_, end) { end == end_of_day(customer, rota, now) }

  // The chance is the share of the customer's possible replies that come in time, to within a
  // percent.
  claim if customer.waking.includes(now) {
    in_time = replies_in_time(customer, writing_time, rota, now)
    possible = customer.pace + 1
    if result is :likely(chance, _) {
      in_time > 0 and (chance - 1) * possible < 100 * in_time < (chance + 1) * possible
    } else {
      in_time == 0
    }
  }

  // The lead is never told that a reply is certain when it may not come.
  claim if result is :likely(chance, _) {
    1 <= chance <= 100
      and (chance == 100)
        == (replies_in_time(customer, writing_time, rota, now) == customer.pace + 1)
  }

  if not customer.waking.includes(now) { return :asleep(customer.waking.after(now, 0)) }

  // While the hub is closed, the answer is begun when it opens.
  sent_at = rota.opens_at(now) + writing_time
  ends_at = min(customer.waking.next_end(now), rota.closes_at(now))
  time_to_reply = ends_at - sent_at
  reply_times = customer.pace + 1
  soon_enough = min(time_to_reply - customer.pace / 2, reply_times)
  proof count_below(sent_at + customer.pace / 2, reply_times, ends_at)
  prove replies_in_time(customer, writing_time, rota, now) == max(soon_enough, 0)
  if soon_enough <= 0 { return :too_late }
  if soon_enough == reply_times { return :likely(100, ends_at) }

  // A chance is rounded up so that it never reads as none, but not as far as a certainty.
  :likely(min((100 * soon_enough).ceil_div(reply_times), 99), ends_at)
}

pub fn outlook_of(ticket: Ticket, rota: Rota, now: Int) -> Outlook {
  spec opening = rota.opens_at(now)
  spec expected = outlook(ticket.request.customer, time_to_write(ticket, rota, now), rota, now)
  spec is_unsure = any agent: Agent {
    rota.may_answer(agent, ticket.language(), opening)
      and not ticket.fits_shift(agent, rota, opening)
  }

  // It allows for the time that the answer really takes, by translation if need be.
  claim if expected is :likely(100, end) and is_unsure {
    result == :likely(99, end)
  } else {
    result == expected
  }

  found = outlook(ticket.request.customer, time_to_write(ticket, rota, now), rota, now)

  // A draft that's set down may wait in the queue, so its reply is never certain.
  if found is :likely(100, ends_at) and may_be_handed_over(ticket, rota, now) {
    return :likely(99, ends_at)
  }

  found
}

fn may_be_handed_over(ticket: Ticket, rota: Rota, now: Int) -> Bool {
  start = rota.opens_at(now)
  Agent.all.any(
    agent => rota.may_answer(agent, ticket.language(), start)
      and not ticket.fits_shift(agent, rota, start)
  )
}

// The customer's bedtime or the hub's closing, whichever comes first.
spec fn end_of_day(customer: Customer, rota: Rota, now: Int) -> Int {
  min(customer.waking.next_end(now), rota.closes_at(now))
}

// Of the times that the customer might take to reply, how many beat the end of the day.
pub spec fn replies_in_time(customer: Customer, writing_time: Int, rota: Rota, now: Int) -> Int {
  earliest = rota.opens_at(now) + writing_time + customer.pace / 2
  range_list(earliest, earliest + customer.pace + 1)
    .count(reply => reply < end_of_day(customer, rota, now))
}

proof fn count_below(first: Int, size: Int, end: Int) {
  require size >= 0
  claim range_list(first, first + size).count(moment => moment < end)
    == max(min(end - first, size), 0)
  decreases size

  if size > 0 { count_below(first, size - 1, end) }
}

// The outlook is true to what happens. If an agent starts now, and the customer replies within
// their usual range, then a certain reply does come today, and one that was written off doesn't.
pub proof fn the_outlook_comes_true(
  ticket: Ticket,
  agent: Agent,
  rota: Rota,
  now: Int,
  sent_at: Int,
  replies_at: Int,
) {
  spec customer = ticket.request.customer

  // A draft that's set down at the end of a shift may wait in the queue for any length of time.
  require rota.may_answer(agent, ticket.language(), now)
    and if ticket.fits_shift(agent, rota, now) {
      sent_at == now + ticket.time_for(agent)
    } else {
      sent_at >= now + time_to_write(ticket, rota, now)
    }

  require sent_at <= replies_at and customer.waking.includes(replies_at)

  spec taken = customer.waking.minutes_between(sent_at, replies_at)

  require customer.pace / 2 <= taken <= customer.pace / 2 + customer.pace

  claim if outlook_of(ticket, rota, now) is :likely(100, ends_at) { replies_at < ends_at }
  claim if outlook_of(ticket, rota, now) is :too_late {
    replies_at >= end_of_day(customer, rota, now)
  }

  if outlook_of(ticket, rota, now) is :likely(100, _) {
    unbroken_stretch(customer.waking, now, sent_at, replies_at)
  }
}
