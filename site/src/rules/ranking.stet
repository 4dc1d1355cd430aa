// The order in which waiting tickets are answered.
import ./hours { day, hour }
import ./outlook { Outlook, outlook_of }
import ./priorities { Factor, Preset, Priorities }
import ./rota { Rota }
import ./ticket { Ticket }
import ./warning { is_about_to_break }
import ./writing { time_to_write, work_left }

part ranking_proofs

// The queue goes through the bands in this order, and the lead's weights only matter within one.
pub table Band   | label: Str {
  about_to_break | "About to break"
  pinned         | "Pinned by you"
  broken         | "Promise already broken"
  in_time        | "In time"
  put_off        | "Put off"
}

// A waiting ticket's place. `score` is the sum of its factors, each times the lead's weight.
pub data Standing { id: Int, band: Band, deadline: Int?, score: Int, waiting_since: Int }

// How strongly a factor speaks for a ticket, from 0 to 100.
pub fn strength(factor: Factor, ticket: Ticket, rota: Rota, now: Int) -> Int {
  claim if ticket.promise.since <= now { 0 <= result <= 100 }

  // Any chance of another exchange today counts for something, and nothing else counts as one.
  claim if factor == :today {
    if outlook_of(ticket, rota, now) is :likely(chance, _) {
      chance <= 2 * result <= 2 * chance
    } else {
      result == 0
    }
  }

  match factor {
    :today => strength_of_outlook(outlook_of(ticket, rota, now), now)
    :promise => min(100 * ticket.promise.used(now) / ticket.promise.allowed, 100)
    :waiting => min(100 * (now - ticket.promise.since) / day, 100)
    :finish => max(100 - work_left(ticket, rota, now), 0)
  }
}

// Of two customers who are equally likely to reply, the one whose day ends first can't wait. So one
// who has a whole day ahead of them counts for half.
fn strength_of_outlook(outlook: Outlook, now: Int) -> Int {
  :likely(chance, ends_at) = outlook else return 0
  long_day = 16 * hour
  chance - chance * min(ends_at - now, long_day) / (2 * long_day)
}

pub fn standing(id: Int, ticket: Ticket, priorities: Priorities, rota: Rota, now: Int) -> Standing {
  claim result.id == id and result.describes(ticket, priorities, rota, now)

  Standing {
    id,
    band: band_of(ticket, priorities.warning, rota, now),
    deadline: ticket.promise.deadline(),
    score: Factor.all.sum(
      factor => priorities.weight(factor) * strength(factor, ticket, rota, now)
    ),
    waiting_since: ticket.promise.since,
  }
}

pub fn band_of(ticket: Ticket, warning: Int, rota: Rota, now: Int) -> Band {
  if is_about_to_break(ticket, warning, rota, now) { return :about_to_break }
  if ticket.is_put_off(now) { return :put_off }
  if ticket.is_pinned { return :pinned }
  if ticket.promise.is_broken(now) { :broken } else { :in_time }
}

pub fn rank(standings: [Standing]) -> List<Standing> {
  claim is_permutation(result, standings)

  claim every later in 0..result.size {
    every earlier in 0..later { not result[later].is_ahead_of(result[earlier]) }
  }

  standings.sorted_by(it => (Int(it.band), it.urgency(), -it.score, it.waiting_since))
}

fn Standing.urgency(self) -> Int {
  if @band == :about_to_break and @deadline is some(due) { due } else { 0 }
}

// The order of the queue, as README.md gives it. This says it of two tickets, and uses neither the
// bands nor the key that `rank` sorts by.
pub spec fn outranks(
  one: Ticket,
  other: Ticket,
  priorities: Priorities,
  rota: Rota,
  now: Int,
) -> Bool {
  is_urgent = is_about_to_break(one, priorities.warning, rota, now)
  if is_urgent != is_about_to_break(other, priorities.warning, rota, now) { return is_urgent }

  if is_urgent {
    (due, other_due) = (one.promise.deadline() else 0, other.promise.deadline() else 0)
    if due != other_due { return due < other_due }
  } else if one.is_put_off(now) != other.is_put_off(now) {
    return other.is_put_off(now)
  } else if not one.is_put_off(now) {
    if one.is_pinned != other.is_pinned { return one.is_pinned }
    is_broken = one.promise.is_broken(now)
    if not one.is_pinned and is_broken != other.promise.is_broken(now) { return is_broken }
  }

  (score, other_score) =
    (score_of(one, priorities, rota, now), score_of(other, priorities, rota, now))
  score > other_score or (score == other_score and one.promise.since < other.promise.since)
}

spec fn score_of(ticket: Ticket, priorities: Priorities, rota: Rota, now: Int) -> Int {
  priorities.today * strength(:today, ticket, rota, now)
    + other_points(ticket, priorities, rota, now)
}

spec fn other_points(ticket: Ticket, priorities: Priorities, rota: Rota, now: Int) -> Int {
  priorities.promise * strength(:promise, ticket, rota, now)
    + priorities.waiting * strength(:waiting, ticket, rota, now)
    + priorities.finish * strength(:finish, ticket, rota, now)
}

pub spec fn Standing.describes(
  self,
  ticket: Ticket,
  priorities: Priorities,
  rota: Rota,
  now: Int,
) -> Bool {
  (@band == :about_to_break) == is_about_to_break(ticket, priorities.warning, rota, now)
    and (@band == :about_to_break or (@band == :put_off) == ticket.is_put_off(now))
    and (@band is :about_to_break | :put_off or (@band == :pinned) == ticket.is_pinned)
    and (@band is not :broken | :in_time or (@band == :broken) == ticket.promise.is_broken(now))
    and @deadline == ticket.promise.deadline()
    and @score == score_of(ticket, priorities, rota, now)
    and @waiting_since == ticket.promise.since
}

pub spec fn Standing.is_ahead_of(self, other: Standing) -> Bool {
  if @band != other.band { return Int(@band) < Int(other.band) }
  (due, other_due) = (@deadline else 0, other.deadline else 0)
  if @band == :about_to_break and due != other_due { return due < other_due }
  @score > other.score or (@score == other.score and @waiting_since < other.waiting_since)
}
