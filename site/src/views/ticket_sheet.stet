// Everything about one ticket, in a sheet at the side of the window.
import icons { Icon }
import widgets/dialog
import ../lead
import ../notes
import ../rules/results { counted_while_closed }
import ../rules/ticket { Ticket }
import ../session
import ../words
import ./conversation { Conversation }
import ./strips { PromiseMeter }
import ./ticket_actions { HandOver, Reasons }
import ./timeline { DayNames, Timeline, TimelineLegend, days_around, life_of }

pub view TicketSheet(id: Int) {
  live ticket = session.hub.tickets[id]
  live customer = @ticket.request.customer

  <dialog.Sheet
    side={:right}
    class="ticket-sheet"
    aria-label="Ticket {id + 1}"
    on.close={lead.close_ticket()}
  >
    <header>
      <hgroup>
        <h2>{@ticket.request.topic.subject}</h2>
        <p class="customer">
          "{@customer.name} writes in {@customer.city.language.label} from {@customer.city.label}, "
          "where it’s {words.day_and_time(session.now + @customer.city.offset)}."
        </p>
      </hgroup>
      <button class="ghost icon" aria-label="Close" on.click={lead.close_ticket()}>
        <Icon name={icons.x}/>
      </button>
    </header>
    <Facts ticket={@ticket} now={session.now}/>
    <History ticket={@ticket} now={session.now}/>
    if @ticket.promise.is_waiting { <HandOver id={id} ticket={@ticket}/> }
    <Reasons id={id} ticket={@ticket}/>
    <section>
      <h3>"Conversation"</h3>
      <Conversation ticket={@ticket}/>
    </section>
  </dialog.Sheet>
}

view Facts(ticket: Ticket, now: Int) {
  customer = ticket.request.customer

  <dl class="facts">
    <div>
      <dt>"Status"</dt>
      <dd class="stage">{notes.on_stage(ticket)}</dd>
    </div>
    <div>
      <dt>"{ticket.request.plan.label} promise"</dt>
      <dd class="promise-fact">
        <PromiseMeter promise={ticket.promise} now={now}/>
        <small>
          {notes.on_clock(ticket.promise, now)}
          if ticket.promise.deadline() is some(due) and now <= due {
            if session.rota.is_open(due) {
              " in Lisbon"
            } else {
              " in Lisbon, while the hub is closed"
            }
          }
        </small>
      </dd>
    </div>
    <div>
      <dt>"Their day"</dt>
      <dd class="their-day">
        "Up {words.hours(customer.waking)}"<br/>"At work {words.hours(customer.working)}"
      </dd>
    </div>
    <div>
      <dt>"Their pace"</dt>
      <dd class="pace">"Replies in about {words.duration(customer.pace)}, if awake"</dd>
    </div>
  </dl>
}

view History(ticket: Ticket, now: Int) {
  live span = days_around(ticket, life_of(ticket, now).to)

  <section class="history">
    <h3>"Where the time went"</h3>
    <DayNames span={@span} offset={ticket.request.customer.city.offset}/>
    <Timeline ticket={ticket} now={now} span={@span}/>
    <TimelineLegend/>
    <p class="while-closed">
      "Of the {words.duration(ticket.promise.used(now))} on its clock, "
      "{words.duration(counted_while_closed(ticket, session.rota, now))} was while the hub was closed."
    </p>
  </section>
}
