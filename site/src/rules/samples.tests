// Requests for tests, whose times are easy to work out by hand.
import ./cities { City }
import ./hours { Hours, hour }
import ./requests { Customer, Plan, Request }
import ./rota { Rota }
import ./shifts { DayKind, Shifts, standard_shifts }
import ./team { Agent }
import ./ticket { Ticket }
import ./topics { Topic }

// The customer works from 9 to 17, is up from 7 to 22, and always replies in an hour.
pub fn request(city: City, topic: Topic, opens_at: Int, plan: Plan = :standard) -> Request {
  customer = Customer {
    name: "Sam",
    city,
    working: Hours { offset: city.offset, from: 9 * hour, to: 17 * hour, days: city.workdays },
    waking: Hours { offset: city.offset, from: 7 * hour, to: 22 * hour },
    pace: hour,
  }

  Request { customer, topic, plan, opens_at, reply_times: topic.script().map(_ => hour) }
}

pub fn opened(request: Request) -> Ticket {
  var ticket = Ticket(request)
  ticket.deliver(request.opens_at)
  ticket
}

// The standard shifts, but for these agents' starts.
pub fn shifts_with(starts: [(Agent, Int)]) -> Shifts {
  var shifts = standard_shifts
  for (agent, start) in starts { shifts = shifts.with_start(agent, start) }
  shifts
}

// Any plan at all, from a generated number for each agent.
pub fn shifts_from(picks: [u8; 8]) -> Shifts {
  Shifts { starts: Agent.all.map(agent => Int(picks[Int(agent)]) % (agent.latest_start() + 1)) }
}

pub fn rota_with(starts: [(Agent, Int)]) -> Rota {
  Rota.of(shifts_with(starts)) else panic("these shifts leave a gap")
}

// Open from Monday 00:00 until Friday's midnight.
pub fn round_the_clock() -> Rota { rota_with([(:haruka, 0), (:mateo, 16)]) }

// Any rota at all. A plan that has a gap is drawn together until it hasn't.
pub fn rota_from(picks: [u8; 8]) -> Rota {
  var shifts = shifts_from(picks)
  for kind in DayKind.all {
    gap = shifts.gap(kind) else continue
    for agent in Agent.all {
      if agent.days == kind.days and shifts.start_of(agent) * hour == gap.to {
        shifts = shifts.with_start(agent, gap.from / hour)
      }
    }
  }

  Rota.of(shifts) else panic("the gaps were closed")
}
