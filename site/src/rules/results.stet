// How well a week went: the promises that were broken, beside the real time that tickets took.
import ./cities { City }
import ./hours { day }
import ./hub { Hub }
import ./ticket { Ticket }

// `minutes` and `over_a_day` are only about the tickets that have been resolved.
pub data Results { opened: Int, broken: Int, resolved: Int, minutes: Int, over_a_day: Int }

pub fn results(hub: Hub) -> Results { tally(hub, City.all) }

pub fn results_in(hub: Hub, city: City) -> Results { tally(hub, [city]) }

fn tally(hub: Hub, cities: [City]) -> Results {
  var total = Results { opened: 0, broken: 0, resolved: 0, minutes: 0, over_a_day: 0 }
  for ticket in hub.tickets {
    if ticket.stage is :unsent or not cities.has(ticket.request.customer.city) { continue }
    total.opened += 1
    if ticket.promise.is_broken(hub.now) { total.broken += 1 }

    minutes = time_to_resolve(ticket) else continue
    total.resolved += 1
    total.minutes += minutes
    if minutes > day { total.over_a_day += 1 }
  }

  total
}

// The minutes from the customer's first message to their last, nights and weekends included.
pub fn time_to_resolve(ticket: Ticket) -> Int? {
  :resolved(at) = ticket.stage else return none
  at - ticket.request.opens_at
}

pub fn Results.average_days(self) -> F64? {
  if @resolved == 0 { none } else { F64(@minutes) / F64(@resolved * day) }
}

// A ticket that took `minutes` less in one run of a week than in another. That's negative if it
// took longer.
pub data Saving { id: Int, minutes: Int }

// The tickets that two runs resolved at different times, from the most saved to the most lost.
pub fn savings(run: Hub, other: Hub) -> List<Saving> {
  var found = List<Saving>()
  for id, ticket in run.tickets {
    taken = time_to_resolve(ticket) else continue
    taken_there = time_to_resolve(other.tickets[id]) else continue
    if taken != taken_there { found.push(Saving { id, minutes: taken_there - taken }) }
  }

  found.sorted_by(saving => -saving.minutes)
}
