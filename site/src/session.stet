// The week that's on the screen, and the only ways to change it.
import ./places
import ./rules/hours { day }
import ./rules/hub { Hub, Order }
import ./rules/priorities { Preset, Priorities }
import ./rules/requests { Demand }
import ./rules/rota { Rota }
import ./rules/shifts { Shifts }
import ./rules/week { Move, Seed, Week, takeover }

// Each `tick` of real time moves the hub on by `minutes`.
pub table Speed | label: Str | tick: Duration | minutes: Int {
  slow          | "10 min/s" | 100ms          | 1
  steady        | "1 h/s"    | 50ms           | 3
  fast          | "4 h/s"    | 50ms           | 12
}

// Time goes this much faster while the hub is closed, as there's little to watch.
const night_speedup = 4

pub var week = places.start.week
pub var hub = @week.hub_at(places.start.now)

// The shifts that the lead is trying out, which change nothing else until they're used.
pub var plan = @week.rota.shifts
pub var speed = Speed.steady
pub var is_playing = false
pub var open_ticket: Int? = none

pub live rota = @week.rota
pub live priorities = @hub.priorities
pub live now = @hub.now
pub live ending = @week.ending()
pub live is_over = @now >= @ending.now

// Moves that were made further on, before a rewind.
pub live later_moves = @week.moves.count(move => move.at > @now)

// The same week under each preset. These don't follow the lead's moves, so they're seldom redone.
live untouched_week = Week { ..@week, moves: [] }

live preset_endings = Preset.all.map(preset => @untouched_week.run_on(preset.priorities).ending())

// The time bar ends on a whole day, so that it seldom changes its scale.
pub live last_midnight = max(@ending.now.ceil_div(day), 7) * day

pub fn ending_with(preset: Preset) -> Hub { @preset_endings[Int(preset)] }

// How this week's customers would fare on a rota, with the present priorities and no other moves.
pub fn ending_on(tried: Rota) -> Hub {
  Week { ..@untouched_week, rota: tried }.run_on(@priorities).ending()
}

task play {
  run while @is_playing

  claim note_use never called

  loop {
    await sleep(@speed.tick)
    set_time(@now + @speed.minutes * if @rota.is_open(@now) { 1 } else { night_speedup })
    places.save_progress(@now)
  }
}

task save {
  restart on @week, @now

  places.save_for_reload(@week, @now)
}

// Any press or typing is a use, even if it only looks at something. A key by itself isn't, since it
// may be on its way to switch or close tabs.
task hear_uses {
  loop {
    await Window.wait_for(["click", "input"])
    note_use()
  }
}

// The lead has done something in this tab, so a new one should start from here.
pub fn note_use() { places.save_as_last_used(@week, @now) }

pub fn go_to(moment: Int) {
  set_time(moment)
  note_use()
}

fn set_time(moment: Int) {
  target = moment.clamp(takeover, @ending.now)
  if target < @now { @hub = @week.hub_at(target) } else { @week.advance(edit @hub, target) }
  if @is_over { @is_playing = false }
}

pub fn play_or_pause() {
  if @is_over { set_time(takeover) }
  @is_playing = not @is_playing
  note_use()
}

pub fn set_speed(chosen: Speed) { @speed = chosen }

// Time stands still while a ticket is being read.
pub fn show_ticket(id: Int) {
  @is_playing = false
  @open_ticket = id
}

pub fn close_ticket() {
  @open_ticket = none
  note_use()
}

pub fn give(order: Order) {
  @week.record(Move { at: @now, order })
  @hub.obey(order)
  note_use()
}

pub fn set_priorities(priorities: Priorities) { give(:set_priorities(priorities)) }

// Starts a week from the takeover, keeping the rota and today's priorities, and none of the other
// moves.
pub fn start_week(seed: Seed, demand: Demand) { begin(Week { seed, demand, rota: @rota }) }

pub fn start_over() { start_week(@week.seed, @week.demand) }

pub fn set_plan(shifts: Shifts) {
  @plan = shifts
  note_use()
}

pub fn use_rota(chosen: Rota) { begin(Week { ..@week, rota: chosen }) }

fn begin(fresh: Week) {
  @week = fresh.run_on(@priorities)
  @hub = @week.hub_at(takeover)
  @is_playing = false
  note_use()
}
