// Shifts that the hub can run on: when it's open, who's in, and who may answer in which language.
import ./cities { Language }
import ./hours { Hours, day }
import ./shifts { DayKind, Shifts, standard_shifts }
import ./team { Agent }

// The open hours are asked for all the time, so they're worked out once.
pub type Rota { pub readonly shifts: Shifts, weekdays: Hours, weekend: Hours }
  claim fills(@shifts, :weekdays, @weekdays) and fills(@shifts, :weekend, @weekend)

// Whether these are just the hours of that kind of day in which somebody is in.
spec fn fills(shifts: Shifts, kind: DayKind, hours: Hours) -> Bool {
  hours.offset == 0 and hours.days == kind.days and every minute in 0..day {
    (hours.from <= minute < hours.to) == shifts.covers(kind, minute)
  }
}

// Only the shifts are saved, and those with a gap can't be read back.
pub Rota is StandIn {
  fn stand_in(self) -> Shifts { copy @shifts }

  rejection = "must leave no gap between a day's shifts"

  fn from_stand_in(take shifts: Shifts) -> Rota? { Rota.of(shifts) }
}

pub const standard_rota = Rota.of(standard_shifts) else panic("the standard shifts have no gap")

// It's none if the shifts leave a gap.
pub fn Rota.of(shifts: Shifts) -> Rota? {
  claim (result is none) == any kind: DayKind { shifts.gap(kind) is not none }
  claim if result is some(rota) { rota.shifts == shifts }

  if DayKind.all.any(kind => shifts.gap(kind) is not none) { return none }
  Rota {
    shifts,
    weekdays: shifts.first_to_last(:weekdays),
    weekend: shifts.first_to_last(:weekend),
  }
}

pub fn Rota.open_hours(self, kind: DayKind) -> Hours {
  match kind {
    :weekdays => @weekdays
    :weekend => @weekend
  }
}

pub fn Rota.is_open(self, now: Int) -> Bool {
  // The hub is open in exactly the minutes when somebody is on shift.
  claim result == any agent: Agent { @is_on_shift(agent, now) }

  spec minute = now.floor_mod(day)
  prove (@weekdays.from <= minute < @weekdays.to) == @shifts.covers(:weekdays, minute)
  prove (@weekend.from <= minute < @weekend.to) == @shifts.covers(:weekend, minute)
  @weekdays.includes(now) or @weekend.includes(now)
}

// How many of the minutes from `start` up to `end` the hub is open for.
pub fn Rota.open_minutes(self, start: Int, end: Int) -> Int {
  require start <= end
  claim result == range_list(start, end).count(moment => @is_open(moment))

  @weekdays.minutes_between(start, end) + @weekend.minutes_between(start, end)
}

// The first minute from `now` on in which the hub is open.
pub fn Rota.opens_at(self, now: Int) -> Int {
  claim result >= now and @is_open(result)
  claim every moment in now..result { not @is_open(moment) }

  if @is_open(now) { now } else { min(@weekdays.after(now, 0), @weekend.after(now, 0)) }
}

// When the hub next closes. That isn't at a midnight when the next day's first shift begins. It
// always does close, since the weekend's two shifts can't fill a day.
pub fn Rota.closes_at(self, now: Int) -> Int {
  claim result > @opens_at(now) and not @is_open(result)
  claim every moment in @opens_at(now)..result { @is_open(moment) }

  var end = @opens_at(now)
  while @is_open(end) {
    end = end.floor_div(day) * day
      + if @weekdays.includes(end) { @weekdays.to } else { @weekend.to }
  }

  end
}

pub fn Rota.is_on_shift(self, agent: Agent, now: Int) -> Bool {
  @shifts.hours_of(agent).includes(now)
}

pub fn Rota.has_fluent_agent(self, language: Language, now: Int) -> Bool {
  Agent.all.any(agent => agent.speaks(language) and @is_on_shift(agent, now))
}

pub fn Rota.may_answer(self, agent: Agent, language: Language, now: Int) -> Bool {
  // Nobody works outside their shift, or translates while a fluent colleague is in.
  claim if result { @is_on_shift(agent, now) }
  claim if result and not agent.speaks(language) {
    every other: Agent { not (other.speaks(language) and @is_on_shift(other, now)) }
  }

  // Anyone who's in may answer, unless they'd be translating in place of a fluent colleague.
  claim if @is_on_shift(agent, now) and not result {
    not agent.speaks(language)
      and any other: Agent { other.speaks(language) and @is_on_shift(other, now) }
  }

  @is_on_shift(agent, now) and (agent.speaks(language) or not @has_fluent_agent(language, now))
}

// When an agent who's in goes home.
pub fn Rota.leaves_at(self, agent: Agent, now: Int) -> Int {
  claim if @is_on_shift(agent, now) {
    result > now
      and not @is_on_shift(agent, result)
      and every moment in now..result { @is_on_shift(agent, moment) }
  }

  now.floor_div(day) * day + @shifts.hours_of(agent).to
}

// When the last of those who may answer a language goes home.
pub fn Rota.last_to_leave(self, language: Language, now: Int) -> Int {
  claim result >= now
  claim every agent: Agent {
    if @may_answer(agent, language, now) { @leaves_at(agent, now) <= result }
  }

  var last = now
  for agent in Agent.all {
    if @leaves_at(agent, now) > last and @may_answer(agent, language, now) {
      last = @leaves_at(agent, now)
    }
  }

  last
}

// The next moment after `now` at which somebody's shift starts or ends.
pub fn Rota.next_shift_change(self, now: Int) -> Int {
  claim result > now and @has_same_team(now, result)

  changes = Agent.all.map(agent => @next_change(agent, now))
  changes.min() else panic("the team is empty")
}

fn Rota.next_change(self, agent: Agent, now: Int) -> Int {
  claim result > now
  claim every moment in now..result { @is_on_shift(agent, moment) == @is_on_shift(agent, now) }

  if @is_on_shift(agent, now) {
    @shifts.hours_of(agent).next_end(now)
  } else {
    @shifts.hours_of(agent).after(now, 0)
  }
}

// Whether the same people are on shift in every minute from `start` up to `end`.
pub spec fn Rota.has_same_team(self, start: Int, end: Int) -> Bool {
  every agent: Agent {
    every moment in start..end { @is_on_shift(agent, moment) == @is_on_shift(agent, start) }
  }
}

// While the hub is open, no language is left without somebody who may answer it.
pub proof fn every_language_is_covered(rota: Rota, language: Language, now: Int) {
  claim rota.is_open(now) == any agent: Agent { rota.may_answer(agent, language, now) }
}

// The hub never closes between two shifts of one day.
pub proof fn no_day_has_a_gap(
  rota: Rota,
  one: Agent,
  other: Agent,
  earlier: Int,
  now: Int,
  later: Int,
) {
  require earlier <= now <= later and earlier.floor_div(day) == later.floor_div(day)
  require rota.is_on_shift(one, earlier) and rota.is_on_shift(other, later)
  claim rota.is_open(now)

  prove rota.is_open(earlier) and rota.is_open(later)
}
