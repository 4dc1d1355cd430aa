// Whether answering a customer now is likely to get another exchange today.
import ./requests { Customer }
import ./rota { Rota }

pub type Outlook =
  | asleep(wakes_at: Int)
  // `chance` is the percent chance of a reply before `ends_at`, when either the customer goes to
  // bed or the hub closes.
  | likely(chance: Int, ends_at: Int)
  | too_late

pub fn outlook(customer: Customer, writing_time: Int, rota: Rota, now: Int) -> Outlook {
  claim (result is :asleep(_)) == not customer.waking.includes(now)
  claim if result is :likely(_, end) { end == end_of_day(customer, rota, now) }

  // The chance is the share of the customer's possible replies that come in time, to within a
  // percent.
  claim if customer.waking.includes(now) {
    in_time = replies_in_time(customer, writing_time, rota, now)
    possible = customer.pace + 1
    if result is :likely(chance, _) {
      in_time > 0 and (chance - 1) * possible < 100 * in_time < (chance + 1) * possible
    } else {
      in_time == 0
    }
  }

  // The lead is never told that a reply is certain when it may not come.
  claim if result is :likely(chance, _) {
    1 <= chance <= 100
      and (chance == 100)
        == (replies_in_time(customer, writing_time, rota, now) == customer.pace + 1)
  }

  if not customer.waking.includes(now) { return :asleep(customer.waking.after(now, 0)) }

  // While the hub is closed, the answer is begun when it opens.
  sent_at = rota.opens_at(now) + writing_time
  ends_at = min(customer.waking.next_end(now), rota.closes_at(now))
  time_to_reply = ends_at - sent_at
  reply_times = customer.pace + 1
  soon_enough = min(time_to_reply - customer.pace / 2, reply_times)
  proof count_below(sent_at + customer.pace / 2, reply_times, ends_at)
  prove replies_in_time(customer, writing_time, rota, now) == max(soon_enough, 0)
  if soon_enough <= 0 { return :too_late }
  if soon_enough == reply_times { return :likely(100, ends_at) }

  // A chance is rounded up so that it never reads as none, but not as far as a certainty.
  :likely(min((100 * soon_enough).ceil_div(reply_times), 99), ends_at)
}

// The customer's bedtime or the hub's closing, whichever comes first.
pub spec fn end_of_day(customer: Customer, rota: Rota, now: Int) -> Int {
  min(customer.waking.next_end(now), rota.closes_at(now))
}

// Of the times that the customer might take to reply, how many beat the end of the day.
pub spec fn replies_in_time(customer: Customer, writing_time: Int, rota: Rota, now: Int) -> Int {
  earliest = rota.opens_at(now) + writing_time + customer.pace / 2
  range_list(earliest, earliest + customer.pace + 1)
    .count(reply => reply < end_of_day(customer, rota, now))
}

proof fn count_below(first: Int, size: Int, end: Int) {
  require size >= 0
  claim range_list(first, first + size).count(moment => moment < end)
    == max(min(end - first, size), 0)
  decreases size

  if size > 0 { count_below(first, size - 1, end) }
}
