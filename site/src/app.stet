// A support console for a hub in Lisbon, whose customers are awake at other times than it is.
import widgets/toasts
import widgets/tooltips
import ./session
import ./views/desks { Desks }
import ./views/priorities_panel { PrioritiesPanel }
import ./views/queue { Queue }
import ./views/scoreboard { Scoreboard }
import ./views/ticket_sheet { TicketSheet }
import ./views/time_bar { TimeBar }
import ./views/world_map { WorldMap }

view Page() {
  <div class="page">
    <header class="masthead">
      <img src="/icon.svg" alt=""/>
      <hgroup>
        <h1>"Answering While They’re Awake"</h1>
        <p>"You lead a support desk in Lisbon. One badly timed reply can add a whole day."</p>
      </hgroup>
    </header>
    <TimeBar/>
    <div class="workspace">
      <main>
        <div class="overview"><WorldMap/><Desks/></div>
        <Queue/>
      </main>
      <aside aria-label="Results and priorities"><Scoreboard/><PrioritiesPanel/></aside>
    </div>
    if session.open_ticket is some(id) { <TicketSheet id={id}/> }
    <toasts.ToastList/>
    <tooltips.Tooltips/>
  </div>
}
