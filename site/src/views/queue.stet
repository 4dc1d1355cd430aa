// The tickets that are waiting for an agent, in the order that they'll be answered.
import icons { Icon }
import ../lead
import ../notes
import ../rules/hours { Span, day }
import ../rules/outlook { outlook_of }
import ../rules/ranking { Band, Standing }
import ../rules/ticket { Ticket }
import ../rules/writing { needs_translation }
import ../session
import ../words
import ./strips { DayLegend, DayStrip, Marker, PromiseMeter }
import ./ticket_actions { PinButton }

pub view Queue() {
  live queue = session.hub.queue()

  <section class="panel queue" aria-label="Queue">
    <header>
      <h2>"{@queue.size} waiting"</h2>
      <DayLegend><li class="deadline">"Promise breaks"</li></DayLegend>
    </header>
    if @queue.is_empty() {
      <p class="empty">"Nobody is waiting for an agent."</p>
    } else {
      <div class="headings" aria-hidden="true">
        <span class="first">"Next to be answered"</span>
        <span>"Their next 24 hours"</span>
        <span>"Another exchange today"</span>
        <span>"Promise (Lisbon time)"</span>
      </div>
    }
    <ol tabindex="-1">
      for place, standing in @queue key standing.id {
        <Row
          place={place + 1}
          standing={standing}
          ticket={session.hub.tickets[standing.id]}
          now={session.now}
        />
      }
    </ol>
  </section>
}

view Row(place: Int, standing: Standing, ticket: Ticket, now: Int) {
  live customer = ticket.request.customer
  live outlook = outlook_of(ticket, session.rota, now)
  live note = notes.on_outlook(@outlook, session.rota, now)

  <li class="ticket" data-band={standing.band}>
    <span class="place">{place}</span>
    <div class="about">
      <div class="title">
        <button
          class="plain subject covers-row"
          aria-label="{ticket.request.topic.subject}, from {@customer.name}"
          on.click={lead.show_ticket(standing.id)}
        >
          {ticket.request.topic.subject}
        </button>
        if standing.band != :in_time {
          <span class="badge {tone(standing.band)}">{standing.band.label}</span>
        }
        if standing.band == :about_to_break and ticket.is_put_off(now) {
          <span class="badge">{Band.put_off.label}</span>
        }
      </div>
      <small>
        <span class="who">
          "{@customer.name}, {words.time_in(@customer.city, now)} in {@customer.city.label}"
        </span>
        if needs_translation(ticket, session.rota, now) {
          <span class="translated"><Icon name={icons.languages}/>"to translate"</span>
        }
      </small>
    </div>
    <DayStrip
      customer={@customer}
      span={Span { from: now, to: now + day }}
      aria-label="The next 24 hours in {@customer.city.label}"
    >
      if standing.deadline is some(due) and now <= due < now + day {
        <Marker kind="deadline" at={due} origin={now}/>
      }
    </DayStrip>
    <div class="outlook" class.likely={@outlook is :likely(..)}>
      <span>{@note.headline}</span>
      <small>{@note.detail}</small>
    </div>
    <div class="clock-cell">
      <PromiseMeter promise={ticket.promise} now={now}/>
      <small>{notes.on_clock(ticket.promise, now)}</small>
    </div>
    <PinButton
      id={standing.id}
      ticket={ticket}
      class="ghost icon pin"
      aria-label="Pin {@customer.name}"
      data-tip="Answer sooner"
    />
  </li>
}

table tone(band: Band) -> Literal {
  :about_to_break => "warning"
  :broken         => "danger"
  :put_off        => ""
  else            => "primary"
}
