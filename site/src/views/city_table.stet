// How each city fares in the lead's week and in a rival one.
import fields
import extra/data_table
import ../rules/cities { City }
import ../rules/hub { Hub }
import ../rules/results { results_in }
import ../words

data CityRow {
  city: Text,
  tickets: Int,
  broken: Int,
  rival_broken: Int,
  days: F64?,
  rival_days: F64?,
}

CityRow is fields.Fields

fn city_row(city: City, ours: Hub, theirs: Hub) -> CityRow {
  (own, rival) = (results_in(ours, city), results_in(theirs, city))
  CityRow {
    city: city.label,
    tickets: own.opened,
    broken: own.broken,
    rival_broken: rival.broken,
    days: own.average_days(),
    rival_days: rival.average_days(),
  }
}

const columns: List<data_table.Column> = [
  data_table.column("city", "City"),
  data_table.column("tickets", "Tickets"),
  data_table.column("broken", "Promises broken"),
  data_table.column("days", "Days to resolve"),
  data_table.column("bars", "Days, drawn", cell_class: "wide-only", has_data: false),
]

pub view CityTable(ours: Hub, theirs: Hub, rival: Str) {
  live rows = City.all.map(city => city_row(city, ours, theirs))
  live table = data_table.table(@rows, row => row.city, columns)
  live longest = @rows.map(row => max(row.days else 0.0, row.rival_days else 0.0)).max() else 1.0

  <section class="panel" aria-label="City by city">
    <header>
      <h2>"City by city"</h2>
      <p class="muted">"Your week, with {rival} after it in gray."</p>
    </header>
    <data_table.Table table={@table} label="Results in each city" class="cities">
      view cell(row, field) {
        match field {
          "broken" => <Pair own="{row.broken}" rival="{row.rival_broken}"/>
          "days" => <Pair own={words.days(row.days)} rival={words.days(row.rival_days)}/>
          "bars" => <div class="bars" aria-hidden="true">
            <div style.width="{100.0 * (row.days else 0.0) / @longest}%"></div>
            <div style.width="{100.0 * (row.rival_days else 0.0) / @longest}%"></div>
          </div>
          else => "{@table.cell_text(row, field)}"
        }
      }
    </data_table.Table>
  </section>
}

view Pair(own: Str, rival: Str) {
  <b>{own}</b><span class="muted">" / {rival}"</span>
}
