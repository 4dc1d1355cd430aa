// Why a ticket stands where it does in the queue, and what the lead can do about that.
import icons { Icon }
import widgets/toasts
import ../lead
import ../notes
import ../rules/priorities { Factor }
import ../rules/ranking { Band, strength }
import ../rules/reasons { reason_for }
import ../rules/team { Agent }
import ../rules/ticket { Ticket }
import ../session
import ../words

pub view Reasons(id: Int, ticket: Ticket) {
  queue = session.hub.queue()
  place = queue.find_where(standing => standing.id == id) else return
  standing = queue[place]
  reason = reason_for(ticket, session.priorities.warning, session.rota, session.now)

  <section class="reasons">
    <header>
      <h3>"Why it’s number {place + 1} of {queue.size}"</h3>
      <PinButton id={id} ticket={ticket} class="small">
        if ticket.is_pinned { "Unpin" } else { "Pin" }
      </PinButton>
    </header>
    <p>{notes.on_reason(reason)}</p>
    if ticket.can_be_put_off(session.now) { <PutOff id={id} ticket={ticket} band={standing.band}/> }
    <dl>
      for factor in Factor.all key factor { <Points factor={factor} ticket={ticket}/> }
      <dt class="total">"Score"</dt>
      <dd class="total points">{standing.score}</dd>
    </dl>
  </section>
}

// It's one button either way, so that it keeps the focus.
view PutOff(id: Int, ticket: Ticket, band: Band) {
  live is_put_off = ticket.is_put_off(session.now)

  <div class="put-off">
    <button
      class="small"
      on.click={lead.give(if @is_put_off { :bring_back(id) } else { :put_off(id) })}
    >
      if @is_put_off {
        <Icon name={icons.undo_2}/>"Bring it back"
      } else {
        <Icon name={icons.moon}/>"Put off until they wake"
      }
    </button>
    <p role="status">
      if ticket.put_off_until(session.now) is some(end) {
        "Put off until {words.day_and_time(end)} in Lisbon."
      }
      if band == :about_to_break { " Putting off doesn’t move it while it’s about to break." }
    </p>
  </div>
}

view Points(factor: Factor, ticket: Ticket) {
  weight = session.hub.priorities.weight(factor)
  percent = strength(factor, ticket, session.rota, session.now)

  <dt>{factor.label}</dt>
  <dd class="bar factor-{factor.name}" aria-hidden="true"><div style.width="{percent}%"></div></dd>
  <dd class="points"><small>"{percent} × {weight} = "</small>{percent * weight}</dd>
}

pub view PinButton(id: Int, ticket: Ticket, children: view(), ...button) {
  <button aria-pressed={ticket.is_pinned} on.click={lead.give(:pin(id, not ticket.is_pinned))} ...>
    <Icon name={icons.pin}/>children()
  </button>
}

pub view HandOver(id: Int, ticket: Ticket) {
  live on_shift = Agent.all.filter(agent => session.rota.is_on_shift(agent, session.now))

  fn hand_to(agent: Agent) {
    lead.give(:hand_over(id, agent))
    used = words.duration(session.hub.tickets[id].promise.used(session.now))
    toasts.show("{agent.label} has it now. Its clock still reads {used}.")
  }

  <section class="hand-over" tabindex="-1">
    <h3>"Hand it over now"</h3>
    if @on_shift.is_empty() { <p>"There’s nobody on shift to hand it to."</p> }
    <div class="agents">
      for agent in @on_shift key agent {
        refusal = session.hub.refusal_to_hand_over(id, agent)
        <button
          aria-label="Hand to {agent.label}"
          disabled={refusal is not none}
          on.click={hand_to(agent)}
        >
          <b>{agent.label}</b>
          <small>
            if refusal is some(why) { {notes.on_refusal(why)} } else { {offer(agent, ticket)} }
          </small>
        </button>
      }
    </div>
  </section>
}

fn offer(agent: Agent, ticket: Ticket) -> Text {
  how = if agent.speaks(ticket.language()) { "Fluent" } else { "By translation" }
  if session.hub.desk_of(agent) is none { "{how}, and free" } else { "{how}, sets a draft aside" }
}
