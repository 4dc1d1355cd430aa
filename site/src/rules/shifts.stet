// When each agent starts, as the lead has planned it. A plan may leave a gap, and only one that
// doesn't can be made into a Rota.
import ./hours { Days, Hours, Span, day, hour }
import ./team { Agent }

// Each kind of day has its own agents, and so its own open hours.
pub table DayKind | label: Str | phrase: Str      | days: Days {
  weekdays        | "Weekdays" | "on weekdays"    | :monday_to_friday
  weekend         | "Weekend"  | "at the weekend" | :weekend
}

// Dates are numbered from the first Monday, which is 0.
pub fn DayKind.of(date: Int) -> DayKind {
  if date.floor_mod(7) < 5 { :weekdays } else { :weekend }
}

// `starts` has a whole hour for each agent, in the order of the team.
pub data Shifts { starts: List<Int> }
  where starts.size == Agent.all.size
    and Agent.all.all(agent => 0 <= starts[Int(agent)] <= agent.latest_start())

pub const standard_shifts = Shifts { starts: Agent.all.map(agent => agent.usual_start) }

pub fn Shifts.start_of(self, agent: Agent) -> Int { @starts[Int(agent)] }

pub fn Shifts.with_start(self, agent: Agent, start: Int) -> Shifts {
  require 0 <= start <= agent.latest_start()
  claim every other: Agent {
    result.start_of(other) == if other == agent { start } else { @start_of(other) }
  }

  var starts = @starts
  starts[Int(agent)] = start
  Shifts { starts }
}

pub fn Shifts.hours_of(self, agent: Agent) -> Hours {
  start = @start_of(agent)
  Hours { from: start * hour, to: (start + agent.length) * hour, days: agent.days }
}

// Whether anyone is in during this minute of the day.
pub fn Shifts.covers(self, kind: DayKind, minute: Int) -> Bool {
  Agent.all.any(
    agent => agent.days == kind.days and @hours_of(agent).from <= minute < @hours_of(agent).to
  )
}

// From the start of a day's first shift to the end of its last.
pub fn Shifts.first_to_last(self, kind: DayKind) -> Hours {
  claim result.offset == 0 and result.days == kind.days
  claim any agent: Agent {
    agent.days == kind.days and @hours_of(agent).from == result.from
  }

  claim any agent: Agent { agent.days == kind.days and @hours_of(agent).to == result.to }
  claim every agent: Agent {
    if agent.days == kind.days {
      result.from <= @hours_of(agent).from and @hours_of(agent).to <= result.to
    }
  }

  var from = day, to = 0
  for agent in Agent.all {
    if agent.days != kind.days { continue }
    from = min(from, @hours_of(agent).from)
    to = max(to, @hours_of(agent).to)
  }

  Hours { from, to, days: kind.days }
}

// The time of day between two shifts when nobody is in. A day hasn't room for two such gaps.
pub fn Shifts.gap(self, kind: DayKind) -> Span? {
  spec day_hours = @first_to_last(kind)

  claim if result is some(span) { day_hours.from < span.from < span.to < day_hours.to }
  claim every minute in day_hours.from..day_hours.to {
    @covers(kind, minute) != (result is some(span) and span.from <= minute < span.to)
  }

  whole = @first_to_last(kind)
  var gap: Span? = none
  for hour_of_day in whole.from / hour..whole.to / hour {
    invariant if gap is some(span) {
      whole.from < span.from < span.to <= hour_of_day * hour
        and span.to < whole.to
        and not @covers(kind, span.from)
    }

    invariant every minute in whole.from..hour_of_day * hour {
      @covers(kind, minute) != (gap is some(span) and span.from <= minute < span.to)
    }

    if @covers(kind, hour_of_day * hour) { continue }

    // A shift between two gaps would make three in a row, which is more than a day has room for.
    prove if gap is some(span) {
      every minute in span.from..hour_of_day * hour { not @covers(kind, minute) }
    }

    gap = Span { from: gap?.from else hour_of_day * hour, to: (hour_of_day + 1) * hour }
  }

  gap
}

const night_starts = 22
const night_ends = 7

// The hours that the whole team works at night, in a week.
pub fn Shifts.night_hours(self) -> Int {
  Agent.all.sum(agent => {
    start = @start_of(agent)
    agent.days.count * (max(night_ends - start, 0) + max(start + agent.length - night_starts, 0))
  })
}

// However the shifts are planned, everyone works the hours that they always have, on the same days.
pub proof fn nobody_works_more_or_less(shifts: Shifts, agent: Agent, midnight: Int, next: Int) {
  require midnight.floor_mod(day) == 0 and next == midnight + day

  spec is_weekend = midnight.floor_div(day).floor_mod(7) >= 5
  spec worked = shifts.hours_of(agent).minutes_between(midnight, next)

  claim if agent is :tomas | :lucia {
    worked == 9 * 60 * Int(is_weekend)
  } else {
    worked == 8 * 60 * Int(not is_weekend)
  }
}
