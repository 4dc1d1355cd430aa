// A support console for a hub in Lisbon, whose customers are awake at other times than it is.
import icons { Icon }
import widgets/tabs
import widgets/toasts
import widgets/tooltips
import ./session
import ./views/all_tickets { AllTickets }
import ./views/desks { Desks }
import ./views/head_to_head { HeadToHead }
import ./views/new_week { NewWeek }
import ./views/priorities_panel { PrioritiesPanel }
import ./views/queue { Queue }
import ./views/scoreboard { Scoreboard }
import ./views/ticket_sheet { TicketSheet }
import ./views/time_bar { TimeBar }
import ./views/trade_off { TradeOff }
import ./views/world_map { WorldMap }

table Screen | label: Str {
  console    | "Console"
  compare    | "Compare"
  tickets    | "All tickets"
}

var screen = Screen.console
var is_choosing_week = false

view Page() {
  <div class="page">
    <header class="masthead">
      <img src="/icon.svg" alt=""/>
      <hgroup>
        <h1>"Answering While They’re Awake"</h1>
        <p>"You lead a support desk in Lisbon. One badly timed reply can add a whole day."</p>
      </hgroup>
      <tabs.Tabs
        id="screens"
        aria-label="Screens"
        items={Screen.all}
        selected={@screen}
        on.select={@screen = value}
      >
        view label(tab) { {tab.label} }
      </tabs.Tabs>
      <button class="ghost" on.click={@is_choosing_week = true}>
        <Icon name={icons.calendar_plus}/>"New week"
      </button>
    </header>
    <TimeBar/>
    <div class="workspace">
      <main><tabs.Panel id="screens" class="screen"><ScreenBody/></tabs.Panel></main>
      <aside aria-label="Results and priorities"><Scoreboard/><PrioritiesPanel/></aside>
    </div>
    if session.open_ticket is some(id) { <TicketSheet id={id}/> }
    if @is_choosing_week { <NewWeek on.close={@is_choosing_week = false}/> }
    <toasts.ToastList/>
    <tooltips.Tooltips/>
  </div>
}

view ScreenBody() {
  match @screen {
    :console => {
      <div class="overview"><WorldMap/><Desks/></div>
      <Queue/>
    }
    :compare => { <TradeOff/><HeadToHead/> }
    :tickets => <AllTickets/>
  }
}
