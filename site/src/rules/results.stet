// How well a week went: the promises that were broken, beside the real time that tickets took.
import ./cities { City }
import ./hours { day, hour }
import ./hub { Hub }
import ./rota { Rota }
import ./ticket { Ticket }

// `minutes` and `over_a_day` are only about the tickets that have been resolved.
pub data Results { opened: Int, broken: Int, resolved: Int, minutes: Int, over_a_day: Int }

pub fn results(hub: Hub) -> Results {
  claim result.sums_up(hub.tickets, hub.now)

  tally(hub, City.all)
}

pub fn results_in(hub: Hub, city: City) -> Results {
  claim result.sums_up(hub.tickets.filter(ticket => ticket.request.customer.city == city), hub.now)

  tally(hub, [city])
}

// Each broken promise counts once, whether its ticket is waiting, answered or resolved.
spec fn Results.sums_up(self, tickets: [Ticket], now: Int) -> Bool {
  @opened == tickets.count(ticket => ticket.stage is not :unsent)
    and @broken == tickets.count(ticket => has_waited_too_long(ticket, now))
    and @resolved == tickets.count(ticket => ticket.stage is :resolved(_))
    and @minutes == tickets.sum(ticket => minutes_taken(ticket))
    and @over_a_day == tickets.count(ticket => minutes_taken(ticket) > 24 * 60)
}

spec fn has_waited_too_long(ticket: Ticket, now: Int) -> Bool {
  range_list(0, now).count(moment => ticket.promise.counts(moment)) > ticket.request.plan.allowed
}

spec fn minutes_taken(ticket: Ticket) -> Int {
  if ticket.stage is :resolved(at) { at - ticket.request.opens_at } else { 0 }
}

fn tally(hub: Hub, cities: [City]) -> Results {
  claim result.sums_up(
    hub.tickets.filter(ticket => cities.has(ticket.request.customer.city)),
    hub.now,
  )

  var total = Results { opened: 0, broken: 0, resolved: 0, minutes: 0, over_a_day: 0 }
  for id, ticket in hub.tickets {
    invariant total.sums_up(
      hub.tickets[..id].filter(seen => cities.has(seen.request.customer.city)),
      hub.now,
    )

    prove if ticket.stage is :unsent { not has_waited_too_long(ticket, hub.now) }

    if ticket.stage is :unsent or not cities.has(ticket.request.customer.city) { continue }
    total.opened += 1
    if ticket.promise.is_broken(hub.now) { total.broken += 1 }

    minutes = time_to_resolve(ticket) else continue
    total.resolved += 1
    total.minutes += minutes
    if minutes > day { total.over_a_day += 1 }
  }

  total
}

// The minutes from the customer's first message to their last, nights and weekends included.
pub fn time_to_resolve(ticket: Ticket) -> Int? {
  :resolved(at) = ticket.stage else return none
  at - ticket.request.opens_at
}

pub fn Results.average_days(self) -> F64? {
  if @resolved == 0 { none } else { F64(@minutes) / F64(@resolved * day) }
}

// How many promises broke in each hour of Lisbon's day, by the deadline that was missed.
pub fn broken_by_hour(hub: Hub) -> List<Int> {
  // Each broken promise is in one hour, and no other promise is in any.
  claim result.size == 24
  claim result.sum() == hub.tickets.count(ticket => has_waited_too_long(ticket, hub.now))

  var counts = List.filled(24, 0)
  for ticket in hub.tickets {
    due = ticket.promise.missed_deadline(hub.now) else continue
    counts[due.floor_mod(day) / hour] += 1
  }

  counts
}

// How much of a ticket's clock was counted while the hub was closed.
pub fn counted_while_closed(ticket: Ticket, rota: Rota, now: Int) -> Int {
  ticket.promise.counted(now)
    .sum(span => span.to - span.from - rota.open_minutes(span.from, span.to))
}

// A ticket that took `minutes` less in one run of a week than in another. That's negative if it
// took longer.
pub data Saving { id: Int, minutes: Int }

// The tickets that two runs resolved at different times, from the most saved to the most lost.
pub fn savings(run: Hub, other: Hub) -> List<Saving> {
  var found = List<Saving>()
  for id, ticket in run.tickets {
    taken = time_to_resolve(ticket) else continue
    taken_there = time_to_resolve(other.tickets[id]) else continue
    if taken != taken_there { found.push(Saving { id, minutes: taken_there - taken }) }
  }

  found.sorted_by(saving => -saving.minutes)
}
