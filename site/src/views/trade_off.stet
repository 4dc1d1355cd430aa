// The lead's week beside the same week under each preset, as a chart and as a table.
import fields
import extra/data_table
import ../axis { Axis }
import ../rules/hub { Hub }
import ../rules/priorities { Preset }
import ../rules/results { results }
import ../session
import ../words

data Run { mark: Text, name: Text, broken: Int, days: F64, over_a_day: Int }
Run is fields.Fields

const yours = "You"

fn run(mark: Str, name: Str, ending: Hub) -> Run {
  total = results(ending)
  days = total.average_days() else panic("a week ended with nothing resolved")
  Run { mark, name, broken: total.broken, days, over_a_day: total.over_a_day }
}

fn Run.hundredths(self) -> Int { (@days * 100.0).round().to_int_clamped(0, 10_000) }

pub view TradeOff() {
  live presets = Preset.all.map(
    preset => run(preset.label.first_bytes(1), preset.label, session.ending_with(preset))
  )
  live runs = [run(yours, "Your week", session.ending)] + @presets

  <section class="panel" aria-label="The trade-off">
    <header>
      <h2>"The same week, five ways"</h2>
      <p class="muted">
        "Same customers, played to the end. All five use {words.name_of(session.rota)}, with the hub open "
        "{words.open_hours(session.rota)}. Only the order of answers differs."
      </p>
    </header>
    <div class="trade-off">
      <Chart runs={@runs}/>
      <RunTable runs={@runs}/>
    </div>
  </section>
}

view Chart(runs: List<Run>) {
  live across = Axis.around(runs.map(run => run.hundredths()))
  live up = Axis.around(runs.map(run => run.broken))

  <figure role="img" aria-label="The table’s broken promises, plotted against its days to resolve">
    <span class="axis-name">"Promises broken"</span>
    <div class="plot">
      for tick in @up.ticks() {
        <div class="rule-y" style.bottom="{@up.percent(tick)}%"><span>{tick}</span></div>
      }
      for tick in @across.ticks() {
        <div class="rule-x" style.left="{@across.percent(tick)}%">
          <span>{words.days(F64(tick) / 100.0)}</span>
        </div>
      }
      <span class="better">"↙ better"</span>
      for run in runs key run.name {
        <div
          class="point"
          class.yours={run.mark == yours}
          style.left="{@across.percent(run.hundredths())}%"
          style.bottom="{@up.percent(run.broken)}%"
          data-tip={run.name}
        >
          <span>{run.mark}</span>
        </div>
      }
    </div>
    <span class="axis-name across">"Average days to resolve"</span>
  </figure>
}

view RunTable(runs: List<Run>) {
  live columns = [
    data_table.column("name", "Priorities"),
    data_table.column("broken", "Broken"),
    data_table.column("days", "Days"),
    data_table.column("over_a_day", "Over a day"),
  ]
  live table = data_table.table(runs, run => run.name, @columns)

  <data_table.Table table={@table} label="Results of each way" cards={false} class="runs">
    view cell(run, field) {
      match field {
        "name" => <span class="run-name" class.yours={run.mark == yours}>{run.name}</span>
        "days" => "{words.days(run.days)}"
        else => "{@table.cell_text(run, field)}"
      }
    }
  </data_table.Table>
}
