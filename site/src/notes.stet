// What the page says about a ticket.
import ./rules/outlook { Outlook }
import ./rules/promise { Promise }
import ./rules/team { hub_hours }
import ./rules/ticket { Ticket }
import ./words

pub data Note { headline: Text, detail: Text }

pub fn on_outlook(outlook: Outlook, now: Int) -> Note {
  match outlook {
    :asleep(wakes_at) => Note {
      headline: "Asleep",
      detail: "wakes in {words.duration(wakes_at - now)}",
    }
    :likely(chance, ends_at) => {
      ending = if hub_hours.includes(ends_at) { "bedtime" } else { "we close" }
      Note { headline: "{chance}% chance", detail: "{ending} in {words.duration(ends_at - now)}" }
    }
    :too_late => Note {
      headline: "Not today",
      detail: if hub_hours.includes(now) { "too late for a reply" } else { "the hub is closed" },
    }
  }
}

pub fn on_clock(promise: Promise, now: Int) -> Text {
  state = if promise.is_waiting and promise.hours.includes(now) { "running" } else { "stopped" }
  if promise.is_broken(now) { return "{state}, broken" }
  due = promise.deadline() else return state
  "{state}, due {words.day_and_time(due)}"
}

pub fn on_stage(ticket: Ticket) -> Text {
  match ticket.stage {
    :unsent => "Not opened yet"
    :queued => "Waiting for an agent"
    :writing(draft) =>
      "{draft.agent.label} is {if draft.is_translated { "translating" } else { "writing" }}"
    :with_customer(_) => "Waiting for their reply"
    :resolved(at) => "Resolved in {words.duration(at - ticket.request.opens_at)}"
  }
}
