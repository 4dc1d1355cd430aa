// What the lead has open, and all that they can do. Controls change the week and its playback only
// through this file.
import ./places
import ./playback { Speed }
import ./rules/hub { Order }
import ./rules/priorities { Priorities }
import ./rules/requests { Demand }
import ./rules/rota { Rota }
import ./rules/shifts { Shifts }
import ./rules/week { Seed, Week }
import ./session

pub table Screen | label: Str {
  console        | "Console"
  compare        | "Compare"
  shifts         | "Shifts"
  tickets        | "All tickets"
}

pub var screen = Screen.console
pub var open_ticket: Int? = none

// The shifts that the lead is trying out, which change nothing else until they're used.
pub var plan = session.rota.shifts

// A new tab starts from the one that was used last, and a use is noticed in two ways. Every
// function below ends by calling this, since a shortcut, a drag, an arrow key or Escape comes with
// no click. And `hear_uses` covers the controls that need none of them, such as the guide's button.
// So a new function here has to call it, and a new control never does.
fn note_use() { places.save_as_last_used(session.week, session.now) }

// Any press or typing is a use, even if it only looks at something. A key by itself isn't, since it
// may be on its way to switch or close tabs.
task hear_uses {
  loop {
    await Window.wait_for(["click", "input"])
    note_use()
  }
}

pub fn show_screen(chosen: Screen) {
  @screen = chosen
  note_use()
}

// Time stands still while a ticket is being read.
pub fn show_ticket(id: Int) {
  playback.pause()
  @open_ticket = id
  note_use()
}

pub fn close_ticket() {
  @open_ticket = none
  note_use()
}

pub fn go_to(moment: Int) {
  playback.seek(moment)
  note_use()
}

pub fn play_or_pause() {
  playback.play_or_pause()
  note_use()
}

pub fn set_speed(chosen: Speed) {
  playback.set_speed(chosen)
  note_use()
}

pub fn give(order: Order) {
  session.record(order)
  note_use()
}

pub fn set_priorities(priorities: Priorities) { give(:set_priorities(priorities)) }

pub fn set_plan(shifts: Shifts) {
  @plan = shifts
  note_use()
}

// A new week keeps the rota.
pub fn start_week(seed: Seed, demand: Demand) { begin(Week { seed, demand, rota: session.rota }) }

pub fn start_over() { begin(session.week) }

pub fn use_rota(chosen: Rota) { begin(Week { ..session.week, rota: chosen }) }

fn begin(fresh: Week) {
  playback.pause()
  session.take_over(fresh)
  note_use()
}
