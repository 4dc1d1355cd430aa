// A week as the team lead has run it. The hub at any moment follows from the seed, the rota and
// the lead's moves, which is what lets the page rewind, look ahead, and try the same week another
// way.
import ./hours { day, hour }
import ./hub { Hub, Order }
import ./priorities { Preset, Priorities }
import ./requests { Demand, draw_week }
import ./rota { Rota, standard_rota }

// The lead comes in on Monday morning, when there's already a queue.
pub const takeover = 11 * hour

pub const max_seed = 9999

pub type Seed = Int where 1 <= it <= max_seed

// Even a swamped week is over long before this.
pub type WeekTime = Int where takeover <= it <= 30 * day

pub data Move { at: WeekTime, order: Order }

pub data Week { seed: Seed, demand: Demand, rota: Rota = standard_rota, moves: List<Move> = [] }

// The same customers, with these priorities from the takeover to the end.
pub fn Week.run_on(self, priorities: Priorities) -> Week {
  Week { ..self, moves: [Move { at: takeover, order: :set_priorities(priorities) }] }
}

// How many moves the lead has made. Priorities that are set at the takeover are those that the week
// starts with, and don't count.
pub fn Week.moves_made(self) -> Int {
  @moves.count(move => move.at > takeover or move.order is not :set_priorities(_))
}

pub fn Week.hub_at(self, moment: Int) -> Hub {
  claim result.now == max(moment, 0) and identical(result.rota, @rota)

  var hub = Hub(draw_week(@seed, @demand), Preset.awake.priorities, rota: @rota)
  @advance(edit hub, moment)
  hub
}

// How the week ends if the lead makes no more moves.
pub fn Week.ending(self) -> Hub {
  // The forecast leaves no ticket out.
  claim every ticket in result.tickets { ticket.stage is :resolved(_) }
  claim identical(result.rota, @rota)

  var hub = @hub_at(@moves.last()?.at else takeover)
  hub.finish()
  hub
}

// Moves a hub of this week on to `end`, making the lead's moves on the way.
pub fn Week.advance(self, edit hub: Hub, end: Int) {
  claim hub.now == max(old hub.now, end) and identical(hub.rota, old hub.rota)

  start = hub.now
  for move in @moves {
    if start < move.at <= end {
      hub.run_until(move.at)
      hub.obey(move.order)
    }
  }

  hub.run_until(end)
}

// A move that's made after rewinding takes the place of all later ones.
pub fn Week.record(edit self, move: Move) {
  claim @moves.last() == move and @seed == old @seed and @demand == old @demand
  claim identical(@rota, old @rota)
  claim every other in @moves {
    other.at <= move.at and (other == move or (old @moves).has(other))
  }

  // No other move is lost, except priorities that are changed again at once.
  claim every other in old @moves {
    other.at > move.at
      or @moves.has(other)
      or (other.at == move.at
        and other.order is :set_priorities(_)
        and move.order is :set_priorities(_))
  }

  // The moves that stay are replayed once each, in the order that they were made.
  claim (old @moves).filter(other => other.at <= move.at).starts_with(@moves[..@moves.size - 1])

  @moves.retain(other => other.at <= move.at)

  // Dragging a slider counts as one move.
  if move.order is :set_priorities(_) and @moves.last() is some(last) and last.at == move.at {
    if last.order is :set_priorities(_) { @moves.pop() }
  }

  @moves.push(move)
}
