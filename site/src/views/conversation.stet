// The messages on a ticket so far, with its handovers in between.
import ../rules/ticket { Draft, Event, Ticket }
import ../words

pub view Conversation(ticket: Ticket) {
  <ol class="conversation">
    for i, event in ticket.events key i { <Entry ticket={ticket} entry={event}/> }
  </ol>
}

view Entry(ticket: Ticket, entry: Event) {
  customer = ticket.request.customer
  script = ticket.request.topic.script()
  when = "{words.day_and_time(entry.at + customer.city.offset)} their time"

  match entry.what {
    :asked(number) => <Message
      side="theirs"
      byline="{customer.name}, {when}"
      text={script[number].question}
    />
    :answered(number, draft) => <Message
      side="ours"
      byline="{writer(draft)}, {when}"
      text={script[number].answer}
    />
    :thanked => <Message
      side="theirs"
      byline="{customer.name}, {when}"
      text="That’s everything. Thank you!"
    />
    :handed_over(draft) => <li class="handover">
      "{draft.agent.label} handed over an unfinished answer. The clock wasn’t reset."
    </li>
  }
}

view Message(side: Literal, byline: Str, text: Str) {
  <li class={side}><p>{text}</p><small>{byline}</small></li>
}

fn writer(draft: Draft) -> Text {
  if draft.is_translated { "{draft.agent.label}, by translation" } else { draft.agent.label }
}
