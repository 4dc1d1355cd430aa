// What the order of the queue means for the lead and the customers. None of this runs.
part of ranking

// Two tickets' standings are in the same order as the tickets themselves.
pub proof fn standings_follow_tickets(
  one: Standing,
  its_ticket: Ticket,
  other: Standing,
  other_ticket: Ticket,
  priorities: Priorities,
  rota: Rota,
  now: Int,
) {
  require its_ticket.promise.since <= now and other_ticket.promise.since <= now
  require one.describes(its_ticket, priorities, rota, now)
  require other.describes(other_ticket, priorities, rota, now)
  claim outranks(its_ticket, other_ticket, priorities, rota, now) == one.is_ahead_of(other)
}

// Later answers only ever bring the warning forward. A ticket that's at risk from the answer that's
// owed is about to break, and outranks any that isn't, however soon that one would finish.
pub proof fn the_answer_owed_is_warning_enough(
  ticket: Ticket,
  other: Ticket,
  priorities: Priorities,
  rota: Rota,
  now: Int,
) {
  require ticket.promise.deadline() is some(due)
    and now <= due
    and rota.open_minutes(now, due) - time_to_write(ticket, rota, now) <= priorities.warning
  claim if is_about_to_break(ticket, priorities.warning, rota, now) returns is_urgent {
    is_urgent
      and (is_about_to_break(other, priorities.warning, rota, now)
        or outranks(ticket, other, priorities, rota, now))
  }
}

// Putting off must never bury a promise that's about to break. Short of that, a ticket that's put
// off is behind every one that isn't, even if its promise is broken.
pub proof fn put_off_goes_last_unless_urgent(
  ticket: Ticket,
  other: Ticket,
  priorities: Priorities,
  rota: Rota,
  now: Int,
) {
  require ticket.is_put_off(now) and not other.is_put_off(now)
  claim if not is_about_to_break(ticket, priorities.warning, rota, now) {
    outranks(other, ticket, priorities, rota, now)
  } else if not is_about_to_break(other, priorities.warning, rota, now) {
    outranks(ticket, other, priorities, rota, now)
  }
}

// The brief's main idea. While the lead gives it any weight, an answer that may get another
// exchange today goes ahead of one that can't, unless their other weights add up in favor of that
// one.
pub proof fn another_exchange_goes_first(
  one: Ticket,
  other: Ticket,
  priorities: Priorities,
  rota: Rota,
  now: Int,
) {
  require priorities.today > 0 and go_by_score(one, other, priorities, rota, now)
  require outlook_of(one, rota, now) is :likely(..)
    and outlook_of(other, rota, now) is not :likely(..)
  require other_points(one, priorities, rota, now) >= other_points(other, priorities, rota, now)
  claim outranks(one, other, priorities, rota, now)
}

// Of two customers who are as likely to reply, the one whose day ends first never counts for less.
pub proof fn an_earlier_bedtime_counts_for_more(chance: Int, now: Int, sooner: Int, later: Int) {
  require chance > 0 and now <= sooner <= later
  claim strength_of_outlook(:likely(chance, sooner), now)
    >= strength_of_outlook(:likely(chance, later), now)
}

// With Awake first, a customer who's sure to reply, and has up to nine hours of their day left,
// goes ahead of anyone who can't reply today, however old or quick that one's ticket is.
pub proof fn awake_first_lives_up_to_its_name(one: Ticket, other: Ticket, rota: Rota, now: Int) {
  require go_by_score(one, other, Preset.awake.priorities, rota, now)
  require outlook_of(one, rota, now) is :likely(100, ends_at) and ends_at <= now + 9 * hour
  require outlook_of(other, rota, now) is not :likely(..)
  claim outranks(one, other, Preset.awake.priorities, rota, now)
}

// Whether two tickets are in the same band, and it's one in which the weights decide.
spec fn go_by_score(
  one: Ticket,
  other: Ticket,
  priorities: Priorities,
  rota: Rota,
  now: Int,
) -> Bool {
  one.promise.since <= now
    and other.promise.since <= now
    and not is_about_to_break(one, priorities.warning, rota, now)
    and not is_about_to_break(other, priorities.warning, rota, now)
    and one.is_pinned == other.is_pinned
    and one.is_put_off(now) == other.is_put_off(now)
    and (one.is_pinned
      or one.is_put_off(now)
      or one.promise.is_broken(now) == other.promise.is_broken(now))
}
