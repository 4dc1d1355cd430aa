// The lead's week against one preset: the tickets where timing mattered most, and each city's
// share.
import ../rules/hours { Span }
import ../rules/hub { Hub }
import ../rules/priorities { Preset }
import ../rules/results { Saving, savings }
import ../rules/ticket { Ticket }
import ../session
import ../words
import ./city_table { CityTable }
import ./timeline { DayNames, Timeline, TimelineLegend, days_around, life_of }

const examples_of_each = 2

var rival = Preset.oldest

pub view HeadToHead() {
  live rival_ending = session.ending_with(@rival)
  live differences = savings(session.ending, @rival_ending)
  live sooner = @differences.filter(saving => saving.minutes > 0)
  live later = @differences.filter(saving => saving.minutes < 0).reversed()
  live examples = first_few(@sooner) + first_few(@later)

  <section class="panel" aria-label="Ticket by ticket">
    <header>
      <h2>"Where timing mattered most"</h2>
      <label class="rival">
        "Against"
        <select value={edit @rival}>
          for preset in Preset.all { <option value={preset.name}>{preset.label}</option> }
        </select>
      </label>
    </header>
    if @examples.is_empty() {
      <p class="empty">
        "Every ticket ends just as it does with {@rival.label}. Try other priorities."
      </p>
    } else {
      <p class="summary">
        "Your week resolves {@sooner.size.with_noun("ticket", "tickets")} sooner, and {@later.size} later."
      </p>
      for saving in @examples key saving.id {
        <Example saving={saving} rival_ending={@rival_ending}/>
      }
      <TimelineLegend/>
    }
  </section>
  <CityTable ours={session.ending} theirs={@rival_ending} rival={@rival.label}/>
}

fn first_few(savings: [Saving]) -> List<Saving> {
  savings[..min(savings.size, examples_of_each)].list()
}

view Example(saving: Saving, rival_ending: Hub) {
  live ours = session.ending.tickets[saving.id]
  live theirs = rival_ending.tickets[saving.id]
  live ends_at = max(life_of(@ours, session.ending.now).to, life_of(@theirs, rival_ending.now).to)
  live span = days_around(@ours, @ends_at)
  live customer = @ours.request.customer

  <article class="example">
    <h3>
      "{@ours.request.topic.subject} "<small>"{@customer.name}, {@customer.city.label}"</small>
    </h3>
    <b class="difference" class.lost={saving.minutes < 0}>
      "{words.duration(saving.minutes.abs())} {if saving.minutes > 0 { "sooner" } else { "later" }}"
    </b>
    <div class="names"><DayNames span={@span} offset={@customer.city.offset}/></div>
    <Lane name="Your week" ticket={@ours} now={@ends_at} span={@span}/>
    <Lane name={@rival.label} ticket={@theirs} now={@ends_at} span={@span}/>
  </article>
}

view Lane(name: Str, ticket: Ticket, now: Int, span: Span) {
  life = life_of(ticket, now)

  <span class="lane-name">{name}</span>
  <Timeline ticket={ticket} now={now} span={span}/>
  <span class="took">
    {words.duration(life.to - life.from)}
    if ticket.promise.is_broken(now) { <span class="danger">", broken"</span> }
  </span>
}
