// Every ticket that has been opened so far, to search, sort and filter.
import fields
import extra/data_table { DataTable }
import ../lead
import ../rules/hours { day }
import ../rules/hub { Hub }
import ../rules/results { time_to_resolve }
import ../rules/ticket { Stage, Ticket }
import ../session
import ../words
import ./strips { PromiseMeter }

data Row {
  id: Int,
  subject: Text,
  customer: Text,
  city: Text,
  opens_at: Int,
  status: Text,
  promise: Text,
  used: Int,
  days: F64?,
}

Row is fields.Fields

const columns: List<data_table.Column> = [
  data_table.column("subject", "Ticket", also_shows: ["customer"]),
  data_table.column("city", "City", filter: true),
  data_table.column("opens_at", "Opened", searchable: false),
  data_table.column("status", "Status", filter: true),
  data_table.column("promise", "Promise", filter: true),
  data_table.column("used", "Clock", searchable: false),
  data_table.column("days", "Days", searchable: false),
]

fn rows_of(hub: Hub) -> List<Row> {
  var rows = List<Row>()
  for id, ticket in hub.tickets {
    rows.push(Row {
      id,
      subject: ticket.request.topic.subject,
      customer: ticket.request.customer.name,
      city: ticket.request.customer.city.label,
      opens_at: ticket.request.opens_at,
      status: status_of(ticket.stage) else continue,
      promise: verdict_on(ticket, hub.now),
      used: ticket.promise.used(hub.now),
      days: time_to_resolve(ticket).map(minutes => F64(minutes) / F64(day)),
    })
  }

  rows
}

// A promise covers the whole conversation, so it isn't kept until the last answer is sent.
fn verdict_on(ticket: Ticket, now: Int) -> Str {
  if ticket.promise.is_broken(now) { return "Broken" }
  if ticket.answers_left() == 0 { "Kept" } else { "Still open" }
}

table status_of(stage: Stage) -> Str? {
  :unsent           => none
  :queued           => "Waiting"
  :writing(_)       => "Being answered"
  :with_customer(_) => "Their turn"
  :resolved(_)      => "Resolved"
}

pub view AllTickets() {
  live rows = rows_of(session.hub)
  live table = data_table.table(@rows, row => "{row.id}", columns, default_sort: "opens_at")

  <section class="panel" aria-label="All tickets">
    <header><h2>"{@rows.size.with_noun("ticket", "tickets")} so far"</h2></header>
    <DataTable table={@table} label="All tickets" class="all-tickets">
      view cell(row, field) {
        match field {
          "subject" => <Subject row={row}/>
          "opens_at" => "{words.day_and_time(row.opens_at)}"
          "promise" => <span class.danger={row.promise == "Broken"}>{row.promise}</span>
          "used" => <PromiseMeter promise={session.hub.tickets[row.id].promise} now={session.now}/>
          "days" => "{words.days(row.days)}"
          else => "{@table.cell_text(row, field)}"
        }
      }
    </DataTable>
  </section>
}

view Subject(row: Row) {
  <button
    class="plain row-link"
    aria-label="{row.subject}, from {row.customer}"
    on.click={lead.show_ticket(row.id)}
  >
    <b>{row.subject}</b>" "<small class="muted">{row.customer}</small>
  </button>
}
