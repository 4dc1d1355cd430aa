// A support console for a hub in Lisbon, whose customers are awake at other times than it is.
import icons { Icon }
import widgets/shortcuts
import widgets/tabs
import widgets/toasts
import widgets/tooltips
import ./commands { commands, perform }
import ./lead { Screen }
import ./views/all_tickets { AllTickets }
import ./views/desks { Desks }
import ./views/guide { Guide }
import ./views/head_to_head { HeadToHead }
import ./views/new_week { NewWeek }
import ./views/planner { Planner }
import ./views/priorities_panel { PrioritiesPanel }
import ./views/queue { Queue }
import ./views/scoreboard { Scoreboard }
import ./views/ticket_sheet { TicketSheet }
import ./views/time_bar { TimeBar }
import ./views/trade_off { TradeOff }
import ./views/world_map { WorldMap }

view Page() {
  var listener = shortcuts.Listener()

  <div
    class="page"
    on.keydown={if @listener.press(event, commands) is some(chosen) { perform(chosen) }}
  >
    <Masthead/>
    <TimeBar/>
    <div class="workspace" data-screen={lead.screen}>
      <main><tabs.Panel id="screens" class="screen"><ScreenBody/></tabs.Panel></main>
      <aside aria-label="Results and priorities"><Scoreboard/><PrioritiesPanel/></aside>
    </div>
    if lead.open_ticket is some(id) { <TicketSheet id={id}/> }
    <toasts.ToastList/>
    <tooltips.Tooltips/>
  </div>
}

view Masthead() {
  var is_choosing_week = false
  var is_reading_guide = false

  <header class="masthead">
    <img src="/icon.svg" alt=""/>
    <hgroup>
      <h1>"Answering While They’re Awake"</h1>
      <p>
        "You lead a support desk in Lisbon. Set its priorities, and press Play. One badly timed reply can add a whole day."
      </p>
    </hgroup>
    <tabs.Tabs
      id="screens"
      aria-label="Screens"
      items={Screen.all}
      selected={lead.screen}
      on.select={lead.show_screen(value)}
    >
      view label(tab) { {tab.label} }
    </tabs.Tabs>
    <div class="tools">
      <button class="ghost" aria-label="New week" on.click={@is_choosing_week = true}>
        <Icon name={icons.calendar_plus}/><span class="wide-only">"New week"</span>
      </button>
      <button class="ghost" aria-label="How it works" on.click={@is_reading_guide = true}>
        <Icon name={icons.book_open}/><span class="wide-only">"How it works"</span>
      </button>
    </div>
  </header>
  if @is_choosing_week { <NewWeek on.close={@is_choosing_week = false}/> }
  if @is_reading_guide { <Guide on.close={@is_reading_guide = false}/> }
}

view ScreenBody() {
  match lead.screen {
    :console => {
      <div class="overview"><WorldMap/><Desks/></div>
      <Queue/>
    }
    :compare => { <TradeOff/><HeadToHead/> }
    :shifts => <Planner/>
    :tickets => <AllTickets/>
  }
}
