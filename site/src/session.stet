// The week that's on the screen, the moment that it has got to, and what follows from those. Views
// read this file, and lead.stet and playback.stet change it.
import ./places
import ./rules/hours { day }
import ./rules/hub { Hub, Order }
import ./rules/priorities { Preset }
import ./rules/rota { Rota }
import ./rules/week { Move, Week, takeover }

pub var week = places.start.week
pub var hub = @week.hub_at(places.start.now)

pub live rota = @week.rota
pub live priorities = @hub.priorities
pub live now = @hub.now
pub live ending = @week.ending()
pub live is_over = @now >= @ending.now

// Moves that were made further on, before a rewind.
pub live later_moves = @week.moves.count(move => move.at > @now)

// The same week under each preset. These don't follow the lead's moves, so they're seldom redone.
live untouched_week = Week { ..@week, moves: [] }

live preset_endings = Preset.all.map(preset => @untouched_week.run_on(preset.priorities).ending())

// The time bar ends on a whole day, so that it seldom changes its scale.
pub live last_midnight = max(@ending.now.ceil_div(day), 7) * day

pub fn ending_with(preset: Preset) -> Hub { @preset_endings[Int(preset)] }

// How this week's customers would fare on a rota, with the present priorities and no other moves.
pub fn ending_on(tried: Rota) -> Hub {
  Week { ..@untouched_week, rota: tried }.run_on(@priorities).ending()
}

task save {
  restart on @week, @now

  places.save_for_reload(@week, @now)
}

pub fn set_time(moment: Int) {
  target = moment.clamp(takeover, @ending.now)
  if target < @now { @hub = @week.hub_at(target) } else { @week.advance(edit @hub, target) }
}

// Makes a move now.
pub fn record(order: Order) {
  @week.record(Move { at: @now, order })
  @hub.obey(order)
}

// Starts a week from the takeover, with the present priorities and none of its other moves.
pub fn take_over(fresh: Week) {
  @week = fresh.run_on(@priorities)
  @hub = @week.hub_at(takeover)
}
