// The agents in Lisbon, and who may answer in which language.
import ./cities { Language }
import ./hours { Days, Hours, day, hour }

pub const hub_hours = Hours { from: 6 * hour, to: 23 * hour }

// An answer that goes through translation takes twice as long.
pub fn slowdown(is_translated: Bool) -> Int {
  if is_translated { 2 } else { 1 }
}

// Everyone speaks English as well as the language that's listed. A shift lasts `length` hours, and
// starts at the hour `usual_start` on the standard rota.
pub table Agent | label: Str | language: Language | usual_start: Int | length: Int | days: Days {
  haruka        | "Haruka"   | :japanese          | 6                | 8           | :monday_to_friday
  samira        | "Samira"   | :arabic            | 6                | 8           | :monday_to_friday
  jonas         | "Jonas"    | :german            | 8                | 8           | :monday_to_friday
  duarte        | "Duarte"   | :portuguese        | 11               | 8           | :monday_to_friday
  ines          | "Inês"     | :portuguese        | 14               | 8           | :monday_to_friday
  mateo         | "Mateo"    | :spanish           | 15               | 8           | :monday_to_friday
  tomas         | "Tomás"    | :portuguese        | 6                | 9           | :weekend
  lucia         | "Lucía"    | :spanish           | 14               | 9           | :weekend
}

// A shift has to end by midnight.
pub fn Agent.latest_start(self) -> Int { 24 - @length }

pub fn Agent.shift(self) -> Hours {
  Hours { from: @usual_start * hour, to: (@usual_start + @length) * hour, days: @days }
}

pub fn Agent.is_on_shift(self, now: Int) -> Bool { @shift().includes(now) }

pub fn Agent.speaks(self, language: Language) -> Bool {
  language == :english or language == @language
}

pub fn has_fluent_agent(language: Language, now: Int) -> Bool {
  Agent.all.any(agent => agent.speaks(language) and agent.is_on_shift(now))
}

pub fn Agent.may_answer(self, language: Language, now: Int) -> Bool {
  // Nobody works outside their shift, or translates while a fluent colleague is in.
  claim if result { @is_on_shift(now) }
  claim if result and not @speaks(language) {
    every other: Agent { not (other.speaks(language) and other.is_on_shift(now)) }
  }

  // Anyone who's in may answer, unless they'd be translating in place of a fluent colleague.
  claim if @is_on_shift(now) and not result {
    not @speaks(language) and any other: Agent { other.speaks(language) and other.is_on_shift(now) }
  }

  @is_on_shift(now) and (@speaks(language) or not has_fluent_agent(language, now))
}

// When an agent who's in goes home.
pub fn Agent.leaves_at(self, now: Int) -> Int {
  claim if @is_on_shift(now) {
    result > now
      and not @is_on_shift(result)
      and every moment in now..result { @is_on_shift(moment) }
  }

  now.floor_div(day) * day + @shift().to
}

// When the last of those who may answer a language goes home.
pub fn last_to_leave(language: Language, now: Int) -> Int {
  claim result >= now
  claim every agent: Agent {
    if agent.may_answer(language, now) { agent.leaves_at(now) <= result }
  }

  var last = now
  for agent in Agent.all {
    if agent.leaves_at(now) > last and agent.may_answer(language, now) {
      last = agent.leaves_at(now)
    }
  }

  last
}

// The next moment after `now` at which somebody's shift starts or ends.
pub fn next_shift_change(now: Int) -> Int {
  claim result > now and has_same_team(now, result)

  changes = Agent.all.map(agent => agent.next_change(now))
  changes.min() else panic("the team is empty")
}

fn Agent.next_change(self, now: Int) -> Int {
  claim result > now
  claim every moment in now..result { @is_on_shift(moment) == @is_on_shift(now) }

  if @is_on_shift(now) { @shift().next_end(now) } else { @shift().after(now, 0) }
}

// Whether the same people are on shift in every minute from `start` up to `end`.
pub spec fn has_same_team(start: Int, end: Int) -> Bool {
  every agent: Agent {
    every moment in start..end { agent.is_on_shift(moment) == agent.is_on_shift(start) }
  }
}

// While the hub is open, no language is left without somebody who may answer it.
pub proof fn every_language_is_covered(language: Language, now: Int) {
  claim hub_hours.includes(now) == any agent: Agent { agent.may_answer(language, now) }
}
