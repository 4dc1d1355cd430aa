// A dialog for starting another week, with other customers.
import widgets/dialog
import ../lead
import ../rules/requests { Demand }
import ../rules/week { Seed, max_seed }
import ../session

pub view NewWeek(on.close) {
  var seed: Seed? = session.week.seed % max_seed + 1
  var demand = session.week.demand

  fn start() {
    chosen = @seed else return
    lead.start_week(chosen, @demand)
    on.close()
  }

  <dialog.Dialog aria-label="New week" on.close={on.close()}>
    <form on.submit={start()}>
      <h2>"Start a new week"</h2>
      <p>
        "Your priorities and rota carry over, and the rest of sample week {session.week.seed} is forgotten."
      </p>
      <label>
        "Sample week number"
        <input inputmode="numeric" aria-label="Sample week number" value={edit @seed}/>
        <small class.danger={@seed is none}>
          "From 1 to {max_seed}. The same choices bring the same customers."
        </small>
      </label>
      <label>
        "Demand"
        <select aria-label="Demand" value={edit @demand}>
          for choice in Demand.all {
            <option value={choice.name}>"{choice.label}, with {choice.tickets} tickets"</option>
          }
        </select>
      </label>
      <footer>
        <button type="button" on.click={on.close()}>"Cancel"</button>
        <button class="primary" disabled={@seed is none}>"Start"</button>
      </footer>
    </form>
  </dialog.Dialog>
}
