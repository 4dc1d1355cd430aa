// Hours that come round every week: when a customer works, when they're awake, and when an agent is
// on shift. A moment is a number of minutes since Monday began in Lisbon.

pub const hour = 60
pub const day = 24 * hour

// How long something takes. Nothing is instant, so a message is never due at the moment that it's
// set going.
pub type Minutes = Int where it >= 1

// The minutes from one moment up to another.
pub data Span { from: Int, to: Int }

// Days are numbered from Monday, which is 0.
pub table Days       | first: Int | count: Int {
  every_day          | 0          | 7
  monday_to_friday   | 0          | 5
  sunday_to_thursday | 6          | 5
  weekend            | 5          | 2
}

fn Days.has(self, date: Int) -> Bool { (date - @first).floor_mod(7) < @count }

// A running count of these days, of which only differences mean anything.
fn Days.total_before(self, date: Int) -> Int {
  since = date - @first
  since.floor_div(7) * @count + min(since.floor_mod(7), @count)
}

// The one of these days that has `total` of them before it.
fn Days.at(self, total: Int) -> Int {
  claim @has(result) and @total_before(result) == total

  @first + total.floor_div(@count) * 7 + total.floor_mod(@count)
}

// `from` and `to` are local times of day, on a clock that's `offset` minutes ahead of Lisbon's.
pub data Hours { offset: Int = 0, from: Int, to: Int, days: Days = :every_day }
  where 0 <= from < to <= day

// Whether the minute that starts at this moment is one of these hours.
pub fn Hours.includes(self, moment: Int) -> Bool {
  local = moment + @offset
  @days.has(local.floor_div(day)) and @from <= local.floor_mod(day) < @to
}

// How many of the minutes from `start` up to `end` are in these hours.
pub fn Hours.minutes_between(self, start: Int, end: Int) -> Int {
  require start <= end
  claim result == range_list(start, end).count(moment => @includes(moment))

  proof totals_count(self, start, end)
  @total_before(end) - @total_before(start)
}

// The first minute of these hours that's left once `minutes` of them have been spent since `start`.
pub fn Hours.after(self, start: Int, minutes: Int) -> Int {
  require minutes >= 0
  claim result >= start and @includes(result)
  claim @minutes_between(start, result) == minutes
  claim if minutes == 0 {
    every moment in start..result { not @includes(moment) }
  }

  total = @total_before(start) + minutes
  length = @to - @from
  date = @days.at(total.floor_div(length))
  found = date * day + @from + total.floor_mod(length) - @offset
  prove (found + @offset).floor_div(day) == date
  prove @total_before(found) == total

  // If no minutes were counted on the way, then none of those passed was in these hours.
  proof totals_count(self, start, found)
  prove range_list(start, found).count(moment => @includes(moment)) == minutes
  prove if minutes == 0 {
    range_list(start, found).all(moment => not @includes(moment))
  }

  prove every moment in start..found { range_list(start, found)[moment - start] == moment }
  found
}

// The end of the stretch that this moment is in, or else of the next one.
pub fn Hours.next_end(self, moment: Int) -> Int {
  claim result > @after(moment, 0)
  claim every minute in @after(moment, 0)..result { @includes(minute) }
  claim if @to - @from < day { not @includes(result) }

  inside = @after(moment, 0)
  inside + @to - (inside + @offset).floor_mod(day)
}

// The parts of a span of time that are in these hours.
pub fn Hours.within(self, span: Span) -> List<Span> {
  var parts = List<Span>()
  var from = @after(span.from, 0)
  while from < span.to {
    to = @next_end(from)
    parts.push(Span { from, to: min(to, span.to) })
    from = @after(to, 0)
  }

  parts
}

// A running total of the minutes in these hours, of which only differences mean anything.
fn Hours.total_before(self, moment: Int) -> Int {
  local = moment + @offset
  date = local.floor_div(day)
  today = if @days.has(date) { local.floor_mod(day).clamp(@from, @to) - @from } else { 0 }
  @days.total_before(date) * (@to - @from) + today
}

proof fn totals_count(hours: Hours, start: Int, end: Int) {
  require start <= end
  claim hours.total_before(end) - hours.total_before(start)
    == range_list(start, end).count(moment => hours.includes(moment))
  decreases end - start

  if start < end { totals_count(hours, start, end - 1) }
}

// Every minute counts from `start` to the end of the stretch that `now` is in.
pub proof fn unbroken_stretch(hours: Hours, now: Int, start: Int, end: Int) {
  require hours.includes(now) and now <= start <= end
  claim hours.minutes_between(start, end) >= min(end, hours.next_end(now)) - start

  last = min(end, hours.next_end(now))
  prove hours.after(now, 0) == now
  if start < last {
    // The stretch lies within one of the customer's days, where the total rises with every minute.
    date = (now + hours.offset).floor_div(day)
    prove hours.next_end(now) + hours.offset == date * day + hours.to
    prove (start + hours.offset).floor_div(day) == date == (last - 1 + hours.offset).floor_div(day)
    prove hours.total_before(last - 1) - hours.total_before(start) == last - 1 - start
    prove hours.includes(last - 1)
    totals_count(hours, last - 1, last)
    totals_count(hours, last, end)
  }
}

// A count from `start` passes what it was at `due` just when that minute is over.
pub proof fn runs_out_at(hours: Hours, start: Int, due: Int, end: Int) {
  require start <= due and start <= end and hours.includes(due)
  claim (hours.minutes_between(start, end) > hours.minutes_between(start, due)) == (end > due)
}
