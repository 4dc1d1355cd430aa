// What the rules' tests share: requests and rotas to try, and a hub's queue in short.
import ./cities { City }
import ./hours { Hours, day, hour }
import ./hub { Hub }
import ./requests { Customer, Plan, Request, draw_week }
import ./rota { Rota }
import ./shifts { DayKind, Shifts, standard_shifts }
import ./team { Agent }
import ./ticket { Ticket }
import ./topics { Topic }

// The customer works from 9 to 17, is up from 7 to 22, and always replies in an hour.
pub fn request(city: City, topic: Topic, opens_at: Int, plan: Plan = :standard) -> Request {
  customer = Customer {
    name: "Sam",
    city,
    working: Hours { offset: city.offset, from: 9 * hour, to: 17 * hour, days: city.workdays },
    waking: Hours { offset: city.offset, from: 7 * hour, to: 22 * hour },
    pace: hour,
  }

  Request { customer, topic, plan, opens_at, reply_times: topic.script().map(_ => hour) }
}

// The same request, from a customer whose clock runs at every hour.
pub fn working_all_day(request: Request) -> Request {
  var changed = request
  changed.customer.working = Hours { from: 0, to: day }
  changed
}

// Two dozen drawn tickets that all come within `length` minutes, and when that begins. `pick`
// chooses that hour, from any day of the week.
pub fn rush(seed: u16, pick: u8, length: Int) -> (Int, List<Request>) {
  begins_at = Int(pick) * 97 % (7 * 24) * hour
  drawn = draw_week(seed, :quiet)[..24]
  (begins_at, drawn.map(it => Request { ..it, opens_at: begins_at + it.opens_at % length }))
}

pub fn queued_ids(hub: Hub) -> List<Int> { hub.queue().map(it => it.id) }

pub fn opened(request: Request) -> Ticket {
  var ticket = Ticket(request)
  ticket.deliver(request.opens_at)
  ticket
}

// The standard shifts, but for these agents' starts.
pub fn shifts_with(starts: [(Agent, Int)]) -> Shifts {
  var shifts = standard_shifts
  for (agent, start) in starts { shifts = shifts.with_start(agent, start) }
  shifts
}

// Any plan at all, from a generated number for each agent.
pub fn shifts_from(picks: [u8; 8]) -> Shifts {
  Shifts { starts: Agent.all.map(agent => Int(picks[Int(agent)]) % (agent.latest_start() + 1)) }
}

pub fn rota_with(starts: [(Agent, Int)]) -> Rota {
  Rota.of(shifts_with(starts)) else panic("these shifts leave a gap")
}

// Open from Monday 00:00 until Friday's midnight.
pub fn round_the_clock() -> Rota { rota_with([(:haruka, 0), (:mateo, 16)]) }

// Any rota at all. A plan that has a gap is drawn together until it hasn't.
pub fn rota_from(picks: [u8; 8]) -> Rota {
  var shifts = shifts_from(picks)
  for kind in DayKind.all {
    gap = shifts.gap(kind) else continue
    for agent in Agent.all {
      if agent.days == kind.days and shifts.start_of(agent) * hour == gap.to {
        shifts = shifts.with_start(agent, gap.from / hour)
      }
    }
  }

  Rota.of(shifts) else panic("the gaps were closed")
}
