// A ticket's life, drawn over its customer's days and nights.
import ../rules/hours { Span, day }
import ../rules/ticket { Ticket }
import ../words
import ./strips { Bars, DayStrip, Marker }

// A line runs for as long as the ticket is open. It thickens while the hub owes an answer, and is
// solid for the minutes that the clock counted.
pub view Timeline(ticket: Ticket, now: Int, span: Span) {
  live waits = ticket.promise.waits(now)
  live counted = ticket.promise.counted(now)

  <DayStrip
    customer={ticket.request.customer}
    span={span}
    class="timeline"
    aria-label="When this ticket waited on the hub"
  >
    <Bars kind="open" spans={[life_of(ticket, now)]} origin={span.from} thickness={2}/>
    <Bars kind="waited" spans={@waits} origin={span.from} thickness={8}/>
    <Bars kind="counted" spans={@counted} origin={span.from} thickness={8}/>
    if ticket.stage is :resolved(at) { <Marker kind="resolved" at={at} origin={span.from}/> }
  </DayStrip>
}

pub fn life_of(ticket: Ticket, now: Int) -> Span {
  Span { from: ticket.request.opens_at, to: if ticket.stage is :resolved(at) { at } else { now } }
}

// The customer's whole days, from the one on which they first wrote to the one that has `last` in
// it.
pub fn days_around(ticket: Ticket, last: Int) -> Span {
  offset = ticket.request.customer.city.offset
  first_date = (ticket.request.opens_at + offset).floor_div(day)
  last_date = (last + offset).floor_div(day)
  Span { from: first_date * day - offset, to: (last_date + 1) * day - offset }
}

// The names of the days in `span`, on a clock that's `offset` ahead of Lisbon's.
pub view DayNames(span: Span, offset: Int) {
  <ol class="day-names" aria-hidden="true">
    for midnight in span.from..span.to by day { <li>{words.weekday(midnight + offset)}</li> }
  </ol>
}

pub view TimelineLegend() {
  <ul class="legend">
    <li class="counted">"On the clock"</li>
    <li class="waited">"Waiting on us, off the clock"</li>
    <li class="open">"Their turn"</li>
    <li class="resolved">"Resolved"</li>
  </ul>
}
