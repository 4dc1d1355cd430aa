// What the team lead can change about the order of the queue.

pub const max_weight = 10

pub type Weight = Int where 0 <= it <= max_weight

// The warning can't be set to nothing, since that would switch the first rule off.
pub const min_warning = 30
pub const max_warning = 240

pub type Warning = Int where min_warning <= it <= max_warning

pub table Factor | label: Str               | hint: Str {
  today          | "Another exchange today" | "Likely to write back before their day ends"
  promise        | "Promise running down"   | "Has used the most of its promise"
  waiting        | "Longest wait"           | "Has been in the queue the longest"
  finish         | "Closest to done"        | "Has the least work left in it"
}

// A ticket is about to break its promise once it has no more than `warning` minutes to spare,
// beyond the time to write all of its answers.
pub data Priorities {
  today: Weight = 0,
  promise: Weight = 0,
  waiting: Weight = 0,
  finish: Weight = 0,
  warning: Warning = 120,
}

pub fn Priorities.weight(self, factor: Factor) -> Weight {
  match factor {
    :today => @today
    :promise => @promise
    :waiting => @waiting
    :finish => @finish
  }
}

pub fn Priorities.with_weight(self, factor: Factor, weight: Weight) -> Priorities {
  claim result.warning == @warning
  claim every other: Factor {
    result.weight(other) == if other == factor { weight } else { @weight(other) }
  }

  match factor {
    :today => Priorities { ..self, today: weight }
    :promise => Priorities { ..self, promise: weight }
    :waiting => Priorities { ..self, waiting: weight }
    :finish => Priorities { ..self, finish: weight }
  }
}

// Promises first has a longer warning, which is its point. The other three keep the usual one, so
// that only their weights set them apart.
pub table Preset | label: Str       | priorities: Priorities {
  awake          | "Awake first"    | Priorities { today: 10, promise: 3, finish: 4 }
  promises       | "Promises first" | Priorities { promise: 10, warning: 180 }
  oldest         | "Oldest first"   | Priorities { waiting: 10 }
  quickest       | "Quickest first" | Priorities { finish: 10 }
}
