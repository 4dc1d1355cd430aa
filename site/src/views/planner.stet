// The Shifts tab, where the lead tries other starts for the agents, and sees what they'd do.
import fields
import icons { Icon }
import extra/data_table
import widgets/toasts
import ../lead
import ../rules/hub { Hub }
import ../rules/results { broken_by_hour, results }
import ../rules/rota { Rota, standard_rota }
import ../rules/shifts { DayKind, standard_shifts }
import ../session
import ../words
import ./day_chart { BrokenByHour, CityHours, Crew, HourNames }

pub view Planner() {
  live planned = Rota.of(lead.plan)
  live ending = @planned.map(rota => session.ending_on(rota))

  <section class="panel planner" aria-label="Shifts">
    <header>
      <h2>"Plan the shifts"</h2>
      <p class="muted">"Drag a shift, or use the arrow keys. Times are Lisbon’s."</p>
    </header>
    <Outcomes ending={@ending}/>
    <BrokenByHour counts={@ending.map(hub => broken_by_hour(hub))}/>
    <HourNames/>
    for kind in DayKind.all { <Crew kind={kind}/> }
    <CityHours/>
    <HourNames/>
    <Decision planned={@planned}/>
  </section>
}

// A plan that has a gap has no figures.
data Outcome { name: Text, broken: Text = "–", days: Text = "–", night_hours: Text = "–" }
Outcome is fields.Fields

fn outcome(name: Str, ending: Hub?) -> Outcome {
  hub = ending else return Outcome { name }
  total = results(hub)
  Outcome {
    name,
    broken: "{total.broken}",
    days: words.days(total.average_days()),
    night_hours: "{hub.rota.shifts.night_hours()}",
  }
}

const columns: List<data_table.Column> = [
  data_table.column("name", "Rota", sortable: false),
  data_table.column("broken", "Promises broken", sortable: false, numeric: true),
  data_table.column("days", "Days to resolve", sortable: false, numeric: true),
  data_table.column("night_hours", "Night hours", sortable: false, numeric: true),
]

view Outcomes(ending: Hub?) {
  live standard = outcome("Standard rota", session.ending_on(standard_rota))
  live table = data_table.table([outcome("Your plan", ending), @standard], row => row.name, columns)

  <div class="outcomes">
    <data_table.Table table={@table} label="Results of each rota" cards={false} class="rotas"/>
    <p class="muted">
      "Both are for this week’s customers, with your present priorities and no other moves. Night "
      "hours are the team’s hours in a week between 22:00 and 07:00."
    </p>
  </div>
}

view Decision(planned: Rota?) {
  live moves_lost = session.week.moves_made()

  fn use_plan() {
    lead.use_rota(planned else return)
    toasts.show("The week has started again on {words.name_of(session.rota)}.")
  }

  <footer>
    <p id="effect-of-plan">
      if planned is none {
        <span class="danger">
          "A plan with a gap can’t be used. A day’s shifts must overlap or meet."
        </span>
      } else {
        if planned == session.rota { <b>"This plan is the rota in use."</b>" " }
        "A plan runs the week again from Monday, and you take over at 11:00. "
        if @moves_lost > 0 {
          <b class="moves-lost warning">
            "Using it loses {@moves_lost.with_noun("move", "moves")} of yours."
          </b>
        }
      }
    </p>
    <button on.click={lead.set_plan(standard_shifts)}>
      <Icon name={icons.rotate_ccw}/>"Standard rota"
    </button>
    <button
      class="primary"
      aria-describedby="effect-of-plan"
      disabled={planned is none}
      on.click={use_plan()}
    >
      "Use this plan"
    </button>
  </footer>
}
