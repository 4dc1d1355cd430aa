// The Shifts tab, where the lead tries other starts for the agents.
import icons { Icon }
import ../rules/shifts { DayKind, standard_shifts }
import ../session
import ./day_chart { CityHours, Crew, HourNames }

pub view Planner() {
  <section class="panel planner" aria-label="Shifts">
    <header>
      <h2>"Plan the shifts"</h2>
      <p class="muted">"Drag a shift, or use the arrow keys. Times are Lisbon’s."</p>
    </header>
    <HourNames/>
    for kind in DayKind.all { <Crew kind={kind}/> }
    <CityHours/>
    <HourNames/>
    <footer>
      <button on.click={session.set_plan(standard_shifts)}>
        <Icon name={icons.rotate_ccw}/>"Standard rota"
      </button>
    </footer>
  </section>
}
