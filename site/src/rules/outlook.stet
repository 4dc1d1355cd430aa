// Whether answering a customer now is likely to get another exchange today.
import ./requests { Customer }
import ./team { hub_hours }

pub type Outlook =
  | asleep(wakes_at: Int)
  // `chance` is the percent chance of a reply before `ends_at`, when either the customer goes to
  // bed or the hub closes.
  | likely(chance: Int, ends_at: Int)
  | too_late

pub fn outlook(customer: Customer, writing_time: Int, now: Int) -> Outlook {
  claim (result is :asleep(_)) == not customer.waking.includes(now)

  if not customer.waking.includes(now) { return :asleep(customer.waking.after(now, 0)) }

  // While the hub is closed, the answer is begun when it opens.
  sent_at = hub_hours.after(now, 0) + writing_time
  ends_at = min(customer.waking.next_end(now), hub_hours.next_end(now))
  time_to_reply = ends_at - sent_at
  reply_times = customer.pace + 1
  soon_enough = min(time_to_reply - customer.pace / 2, reply_times)
  if soon_enough <= 0 { return :too_late }
  :likely((100 * soon_enough).ceil_div(reply_times), ends_at)
}
