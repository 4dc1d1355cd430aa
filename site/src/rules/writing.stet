// How long a waiting ticket's answers will take to write.
import ./rota { Rota }
import ./team { Agent, slowdown }
import ./ticket { Ticket }

// While the hub is closed, this goes by who'll be in when it opens.
pub fn needs_translation(ticket: Ticket, rota: Rota, now: Int) -> Bool {
  not rota.has_fluent_agent(ticket.language(), rota.opens_at(now))
}

// The hub's open minutes that the answer takes, if it's begun now or when the hub opens.
pub fn time_to_write(ticket: Ticket, rota: Rota, now: Int) -> Int {
  spec opening = rota.opens_at(now)

  claim result >= 0

  // It's just what the answer would take whoever may start on it and can finish it.
  claim every agent: Agent {
    if rota.may_answer(agent, ticket.language(), opening)
        and ticket.fits_shift(agent, rota, opening) {
      result == ticket.time_for(agent)
    }
  }

  start = rota.opens_at(now)
  is_translated = needs_translation(ticket, rota, now)
  leaves_at = rota.last_to_leave(ticket.language(), start)
  spent = leaves_at - start
  if ticket.writing_time(is_translated) <= spent { return ticket.writing_time(is_translated) }

  // Everyone who may start on it goes home first, so somebody else reads in and does the rest.
  spent
    + ticket.left_after(spent, is_translated) * slowdown(needs_translation(ticket, rota, leaves_at))
}

// The answer that's owed and all later ones. The warning, Closest to done and a ticket's sheet must
// agree on this.
pub fn work_left(ticket: Ticket, rota: Rota, now: Int) -> Int {
  time_to_write(ticket, rota, now) + ticket.later_work()
}
