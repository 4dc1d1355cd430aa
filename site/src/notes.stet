// What the page says about a ticket.
import ./rules/hub { Refusal }
import ./rules/outlook { Outlook }
import ./rules/promise { Promise }
import ./rules/reasons { Reason }
import ./rules/rota { Rota }
import ./rules/ticket { Ticket }
import ./words

pub data Note { headline: Text, detail: Text }

pub fn on_outlook(outlook: Outlook, rota: Rota, now: Int) -> Note {
  match outlook {
    :asleep(wakes_at) => Note {
      headline: "Asleep",
      detail: "wakes in {words.duration(wakes_at - now)}",
    }
    :likely(chance, ends_at) => {
      ending = if rota.is_open(ends_at) { "bedtime" } else { "we close" }
      Note { headline: "{chance}% chance", detail: "{ending} in {words.duration(ends_at - now)}" }
    }
    :too_late => Note {
      headline: "Not today",
      detail: if rota.is_open(now) { "too late for a reply" } else { "the hub is closed" },
    }
  }
}

pub fn on_clock(promise: Promise, now: Int) -> Text {
  state = if promise.is_waiting and promise.hours.includes(now) { "running" } else { "stopped" }
  if promise.is_broken(now) { return "{state}, broken" }
  due = promise.deadline() else return state
  "{state}, due {words.day_and_time(due)}"
}

pub fn on_stage(ticket: Ticket) -> Text {
  match ticket.stage {
    :unsent => "Not opened yet"
    :queued => "Waiting for an agent"
    :writing(draft) =>
      "{draft.agent.label} is {if draft.is_translated { "translating" } else { "writing" }}"
    :with_customer(_) => "Waiting for their reply"
    :resolved(at) => "Resolved in {words.duration(at - ticket.request.opens_at)}"
  }
}

pub fn on_reason(reason: Reason) -> Text {
  match reason {
    :in_band(:about_to_break) => "It’s about to break its promise, counting this answer and all later answers, so it goes by its deadline, ahead of any score or pin."
    :in_band(:pinned) =>
      "You pinned it, so it’s ahead of everything but promises that are about to break."
    :in_band(:broken) =>
      "Its promise is already broken, so it’s ahead of the tickets that have time."
    :in_band(:in_time) => "Its promise has time to spare, counting this answer and all later answers, so it goes by its score."
    :in_band(:put_off) => "You put it off, so it’s behind every ticket that you haven’t. An agent with nothing else to answer will still take it."
    :short_of_time(left, writing) => "It goes by its score, but has {words.duration(left)} left on its clock, and this answer and all later answers take {words.duration(writing)} to write. Its promise may break unless some of that writing is done outside the customer’s working hours."
  }
}

pub table on_refusal(refusal: Refusal) -> Str {
  :no_answer_owed      => "No answer is owed"
  :already_theirs      => "Already has it"
  :off_shift           => "Not on shift"
  :fluent_agent_is_in  => "Someone fluent is on shift"
  :needed_elsewhere    => "Has a promise to save first"
  :would_miss_deadline => "Would miss the deadline"
  :goes_home_first     => "Goes home before it’s done"
}
