// Broken promises beside real days to resolution, for the whole week and so far.
import ../rules/results { results }
import ../session
import ../words

pub view Scoreboard() {
  live whole = results(session.ending)
  live so_far = results(session.hub)
  live oldest_first = results(session.ending_with(:oldest))

  <section class="panel scoreboard" aria-label="Results">
    <header>
      <h2>
        if session.is_over { "How your week went" } else { "Where your week is heading" }
      </h2>
    </header>
    <dl>
      <Figure
        label="promises broken"
        figure="{@whole.broken}"
        so_far="{@so_far.broken}"
        baseline="{@oldest_first.broken}"
      />
      <Figure
        label="avg. days to resolve"
        figure={words.days(@whole.average_days())}
        so_far={words.days(@so_far.average_days())}
        baseline={words.days(@oldest_first.average_days())}
      />
    </dl>
    <p>
      if session.is_over {
        "All {@whole.opened} tickets are resolved, and {@whole.over_a_day} took over a day."
      } else {
        "All {@whole.opened} tickets, if you change nothing more. {@so_far.resolved} are resolved so far."
      }
    </p>
  </section>
}

view Figure(label: Str, figure: Str, so_far: Str, baseline: Str) {
  <div>
    <dt>{label}</dt>
    <dd class="figure">{figure}</dd>
    if not session.is_over { <dd class="so-far">"{so_far} so far"</dd> }
    <dd class="baseline">"{baseline} with Oldest first"</dd>
  </div>
}
