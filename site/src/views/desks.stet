// The agents who work today, and what each is doing.
import avatar { Avatar }
import icons { Icon }
import ../lead
import ../rules/hours { day }
import ../rules/team { Agent }
import ../rules/ticket { Ticket }
import ../session
import ../words

pub view Desks() {
  live midnight = session.now / day * day
  live working_today = Agent.all.filter(
    agent => session.rota.shifts.hours_of(agent).after(@midnight, 0) < @midnight + day
  )

  <section class="panel desks" aria-label="Team">
    <header><h2>"Today’s team"</h2></header>
    <ul>
      for agent in @working_today key agent { <Desk agent={agent} now={session.now}/> }
    </ul>
  </section>
}

view Desk(agent: Agent, now: Int) {
  <li class="desk" class.away={not session.rota.is_on_shift(agent, now)}>
    <Avatar name={agent.label} aria-hidden="true"/>
    <div>
      <p class="agent">
        <b>{agent.label}</b>
        <small>
          "{agent.language.label}, {words.whole_hours(session.rota.shifts.hours_of(agent))}"
        </small>
      </p>
      if session.hub.desk_of(agent) is some(id) {
        <Work id={id} ticket={session.hub.tickets[id]} now={now}/>
      } else {
        <p class="doing">{idle_words(agent, now)}</p>
      }
    </div>
  </li>
}

view Work(id: Int, ticket: Ticket, now: Int) {
  :writing(draft) = ticket.stage else return
  customer = ticket.request.customer

  <button
    class="plain doing covers-row"
    class.translating={draft.is_translated}
    on.click={lead.show_ticket(id)}
  >
    if draft.is_translated {
      <Icon name={icons.languages}/>"Translating for "
    } else {
      "Writing to "
    }
    "{customer.city.label}, {words.duration(draft.done_at - now)} left"
  </button>
  <div class="progress">
    <div style.width="{100 * (now - draft.started) / (draft.done_at - draft.started)}%"></div>
  </div>
}

fn idle_words(agent: Agent, now: Int) -> Text {
  if session.rota.is_on_shift(agent, now) { return "Free" }
  starts_at = session.rota.shifts.hours_of(agent).after(now, 0)
  if starts_at / day == now / day { "In at {words.time_of_day(starts_at)}" } else { "Gone home" }
}
