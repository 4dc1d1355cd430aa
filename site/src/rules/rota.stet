// Shifts that the hub can run on: who's in when, and so when it's open.
import ./hours { Hours, Span, day, hour }
import ./shifts { DayKind, Shifts, standard_shifts }
import ./team { Agent }

// The open hours are asked for all the time, so they're worked out once.
pub type Rota { pub readonly shifts: Shifts, weekdays: Hours, weekend: Hours }

// Only the shifts are saved, and those with a gap can't be read back.
pub Rota is StandIn {
  fn stand_in(self) -> Shifts { copy @shifts }

  rejection = "must leave no gap between a day's shifts"

  fn from_stand_in(take shifts: Shifts) -> Rota? { Rota.of(shifts) }
}

pub const standard_rota = Rota.of(standard_shifts) else panic("the standard shifts have no gap")

// It's none if the shifts leave a gap.
pub fn Rota.of(shifts: Shifts) -> Rota? {
  if DayKind.all.any(kind => shifts.gap(kind) is not none) { return none }
  Rota {
    shifts,
    weekdays: shifts.first_to_last(:weekdays),
    weekend: shifts.first_to_last(:weekend),
  }
}

pub fn Rota.open_hours(self, kind: DayKind) -> Hours {
  match kind {
    :weekdays => @weekdays
    :weekend => @weekend
  }
}

pub fn Rota.is_open(self, now: Int) -> Bool { @weekdays.includes(now) or @weekend.includes(now) }

// How many of the minutes from `start` up to `end` the hub is open for.
pub fn Rota.open_minutes(self, start: Int, end: Int) -> Int {
  require start <= end

  @weekdays.minutes_between(start, end) + @weekend.minutes_between(start, end)
}

// The first minute from `now` on in which the hub is open.
pub fn Rota.opens_at(self, now: Int) -> Int {
  if @is_open(now) { now } else { min(@weekdays.after(now, 0), @weekend.after(now, 0)) }
}

// When the hub next closes. That isn't at a midnight when the next day's first shift begins.
pub fn Rota.closes_at(self, now: Int) -> Int {
  var end = @opens_at(now)
  while @is_open(end) {
    end = end.floor_div(day) * day
      + if @weekdays.includes(end) { @weekdays.to } else { @weekend.to }
  }

  end
}
