// A ticket's promise: that the hub will keep its customer waiting for no more than so many of their
// working minutes, over the whole conversation. A promise knows nothing about agents, so nothing
// that happens inside the hub can move its clock.
import ./hours { Hours, Span, runs_out_at }

pub type Promise {
  pub readonly hours: Hours,
  pub readonly allowed: Int,
  pub readonly is_waiting: Bool,
  // When `is_waiting` last changed.
  pub readonly since: Int,
  ended_waits: List<Span>,
  // What the clock read at `since`.
  banked: Int,
  // The deadline that was missed in a wait that has ended.
  missed: Int?,
}
  claim @since >= 0 and every wait in @ended_waits { wait.to <= @since }
  claim @banked == range_list(0, @since).count(moment => @counts(moment))
  claim (@missed is not none) == (@banked > @allowed)
  claim if @missed is some(due) { due < @since and @runs_out_in(due) }

pub fn Promise.new(hours: Hours, allowed: Size) -> Promise {
  claim result.hours == hours and result.allowed == allowed
  claim every moment: Int { not result.waited_at(moment) }

  Promise { hours, allowed, is_waiting: false, since: 0, ended_waits: [], banked: 0, missed: none }
}

// Whether the hub owed an answer during this minute.
pub spec fn Promise.waited_at(self, moment: Int) -> Bool {
  (@is_waiting and moment >= @since) or @ended_waits.any(wait => wait.from <= moment < wait.to)
}

pub spec fn Promise.counts(self, moment: Int) -> Bool {
  @waited_at(moment) and @hours.includes(moment)
}

// What the clock reads: exactly the customer's working minutes that were spent waiting on the hub.
pub fn Promise.used(self, now: Int) -> Int {
  require now >= @since
  claim result == range_list(0, now).count(moment => @counts(moment))

  if @is_waiting { @banked + @hours.minutes_between(@since, now) } else { @banked }
}

// Using the very last minute still keeps the promise.
pub fn Promise.is_broken(self, now: Int) -> Bool {
  require now >= @since
  claim result == (range_list(0, now).count(moment => @counts(moment)) > @allowed)

  @used(now) > @allowed
}

// The last moment at which an answer keeps the promise. It's none if the hub owes no answer, or if
// the promise was broken in an earlier wait.
pub fn Promise.deadline(self) -> Int? {
  claim (result is none) == (not @is_waiting or @is_broken(@since))
  claim if result is some(last) {
    every now: Int {
      if now >= @since { @is_broken(now) == (now > last) }
    }
  }

  claim if result is some(last) {
    last >= @since and @hours.includes(last) and @used(last) == @allowed
  }

  if not @is_waiting or @banked > @allowed { return none }
  due = @hours.after(@since, @allowed - @banked)

  // The minute that starts at `due` is the first that the promise doesn't allow.
  prove every now: Int {
    if now >= @since {
      (@hours.minutes_between(@since, now) > @allowed - @banked) == (now > due)
    }
  } by {
    runs_out_at(@hours, @since, due, now)
  }

  due
}

// The customer has written.
pub fn Promise.start_waiting(edit self, now: Int) {
  require not @is_waiting and now >= @since
  claim every moment: Int {
    @waited_at(moment) == ((old self).waited_at(moment) or moment >= now)
  }

  claim @used(now) == (old self).used(now)

  prove @banked == @used(now)
  @is_waiting = true
  @since = now
}

// The hub has answered.
pub fn Promise.stop_waiting(edit self, now: Int) {
  require @is_waiting and now >= @since
  claim every moment: Int {
    @waited_at(moment) == ((old self).waited_at(moment) and moment < now)
  }

  claim @used(now) == (old self).used(now)

  (@banked, @missed) = (@used(now), @missed_deadline(now))
  @ended_waits.push(Span { from: @since, to: now })
  @is_waiting = false
  @since = now
}

// Every wait so far, with the one that's still going on cut off at `now`.
pub fn Promise.waits(self, now: Int) -> List<Span> {
  if @is_waiting { @ended_waits + [Span { from: @since, to: now }] } else { @ended_waits }
}

// The stretches of time that the clock has counted.
pub fn Promise.counted(self, now: Int) -> List<Span> {
  @waits(now).flat_map(wait => @hours.within(wait))
}

// The deadline that was missed, if the promise is broken.
pub fn Promise.missed_deadline(self, now: Int) -> Int? {
  require now >= @since
  claim (result is not none) == (range_list(0, now).count(moment => @counts(moment)) > @allowed)
  claim if result is some(due) { due < now and @runs_out_in(due) }

  if not @is_broken(now) { return none }
  if @missed is not none { return @missed }

  due = @deadline() else panic("it broke in the wait that's going on")
  prove due >= @since and due < now
  prove @used(due) == @allowed
  prove @hours.includes(due)
  due
}

// Whether this is the first minute on the clock that the promise doesn't allow.
pub spec fn Promise.runs_out_in(self, minute: Int) -> Bool {
  minute >= 0
    and @counts(minute)
    and range_list(0, minute).count(moment => @counts(moment)) == @allowed
}
