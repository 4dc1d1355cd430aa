// When a ticket is about to break its promise.
import ./rota { Rota }
import ./ticket { Ticket }
import ./writing { time_to_write, work_left }

// Only the time that the hub is open is any use, so a promise that runs out overnight is about to
// break in the evening. A promise covers the whole conversation, so later answers need time too.
pub fn is_about_to_break(ticket: Ticket, warning: Int, rota: Rota, now: Int) -> Bool {
  claim result
    == (ticket.promise.deadline() is some(last)
      and now <= last
      and range_list(now, last).count(moment => rota.is_open(moment))
          - time_to_write(ticket, rota, now)
          - ticket.later_work()
        <= warning)

  due = ticket.promise.deadline() else return false
  now <= due and rota.open_minutes(now, due) <= work_left(ticket, rota, now) + warning
}

// The harm would be a promise that breaks without warning. One that's still whole, and would be
// broken by waiting out the warning, always counts as about to break.
pub proof fn no_promise_breaks_unannounced(
  ticket: Ticket,
  warning: Int,
  rota: Rota,
  now: Int,
  later: Int,
) {
  require ticket.promise.since <= now <= later <= now + warning
  claim if is_about_to_break(ticket, warning, rota, now) returns false {
    ticket.promise.is_broken(now) or not ticket.promise.is_broken(later)
  }
}

// Nor may the warning come too late to be of use. A ticket that isn't about to break can wait out
// all of it, and there's still time for every answer, even if the one that's owed is translated.
pub proof fn the_rest_can_wait(ticket: Ticket, warning: Int, rota: Rota, now: Int, sent_at: Int) {
  require not is_about_to_break(ticket, warning, rota, now)
  require ticket.promise.since <= now <= sent_at
  require sent_at <= now + warning + time_to_write(ticket, rota, now) + ticket.later_work()
  claim ticket.promise.is_broken(sent_at) == ticket.promise.is_broken(now)
}

// Setting a draft down never makes a ticket urgent, since it leaves no more to write.
pub proof fn less_to_write_is_no_more_urgent(
  before: Ticket,
  after: Ticket,
  warning: Int,
  rota: Rota,
  now: Int,
) {
  require identical(after.request, before.request) and identical(after.promise, before.promise)
  require after.answers_sent == before.answers_sent and after.minutes_left <= before.minutes_left
  claim if is_about_to_break(before, warning, rota, now) returns false {
    not is_about_to_break(after, warning, rota, now)
  }

  prove time_to_write(after, rota, now) <= time_to_write(before, rota, now)
}
