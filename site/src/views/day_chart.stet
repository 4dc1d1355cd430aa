// Rows that each span Lisbon's 24 hours, so that they line up with one another.
import ../grip { Track }
import ../lead
import ../rules/cities { City }
import ../rules/hours { Span, day, hour }
import ../rules/requests { usual_waking, usual_working }
import ../rules/shifts { DayKind }
import ../rules/team { Agent }
import ../words
import ./slider { Slider }
import ./strips { Bars, DayLegend }

pub view HourNames() {
  <ol class="hour-names" aria-hidden="true">
    for at in 0..24 by 3 { <li>{words.time_of_day(at * hour)}</li> }
  </ol>
}

// `counts` has the promises that break in each hour, and is none while the plan has a gap.
pub view BrokenByHour(counts: List<Int>?) {
  <section aria-label="Promises broken in each hour">
    <header><h3>"When the plan’s promises would break"</h3></header>
    if counts is some(broken) {
      tallest = max(broken.max() else 0, 1)
      <ol class="by-hour">
        for at, count in broken key at {
          <li aria-hidden={count == 0}>
            if count > 0 {
              <span>
                <b>{count}</b><span class="sr-only">" from {words.time_of_day(at * hour)}"</span>
              </span>
              <div style.--share={F64(count) / F64(tallest)}></div>
            }
          </li>
        }
      </ol>
    } else {
      <p class="by-hour no-results">"There are no results while the plan has a gap."</p>
    }
  </section>
}

// The shifts of those who work on one kind of day.
pub view Crew(kind: DayKind) {
  live gap = lead.plan.gap(kind)
  live open = lead.plan.first_to_last(kind)

  <section class="crew" aria-label={kind.label}>
    <header>
      <h3>{kind.label}</h3>
      <p class="cover" class.danger={@gap is not none} role="status">
        if @gap is some(span) { {words.gap(kind, span)} } else { "Open {words.hours(@open)}" }
      </p>
    </header>
    <div class="lanes">
      <Stretch kind="open" span={Span { from: @open.from, to: @open.to }}/>
      if @gap is some(span) { <Stretch kind="gap" span={span}/> }
      for agent in Agent.all.filter(it => it.days == kind.days) key agent { <Shift agent={agent}/> }
    </div>
  </section>
}

view Stretch(kind: Literal, span: Span) {
  <div
    class="stretch {kind}"
    style.--from={span.from / hour}
    style.--length={(span.to - span.from) / hour}
  ></div>
}

// The browser's slider can't be seen, and the bar that's drawn is the thumb.
view Shift(agent: Agent) {
  live start = lead.plan.start_of(agent)
  live hours = lead.plan.hours_of(agent)

  <Slider
    id="shift-{agent.name}"
    class="shift"
    style.--from={@start}
    style.--length={agent.length}
    label="{agent.label}’s shift"
    track={Track { high: agent.latest_start(), thumb: :units(agent.length) }}
    at={@start}
    reads_as="{words.hours(@hours)}, {agent.language.label}"
    on.slide={lead.set_plan(lead.plan.with_start(agent, value))}
  >
    <p aria-hidden="true">
      <b>"{agent.label} {words.whole_hours(@hours)}"</b>" "<small>{agent.language.label}</small>
    </p>
  </Slider>
}

// In every city, Wednesday and the days on either side of it are working days.
const midweek = Span { from: 2 * day, to: 3 * day }

pub view CityHours() {
  <section aria-label="Customers’ usual hours">
    <header>
      <h3>"Customers’ usual working day"</h3>
      <DayLegend/>
    </header>
    for city in City.all key city { <CityRow city={city}/> }
  </section>
}

view CityRow(city: City) {
  (waking, working) = (usual_waking(city), usual_working(city))

  <div class="city-hours" data-city={city}>
    <svg
      viewBox="0 0 {day} 20"
      preserveAspectRatio="none"
      role="img"
      aria-label="Awake {words.in_lisbon(waking)} and at work {words.in_lisbon(working)}, Lisbon time"
    >
      <Bars kind="awake" spans={waking.within(midweek)} origin={midweek.from}/>
      <Bars kind="working" spans={working.within(midweek)} origin={midweek.from}/>
    </svg>
    <p>
      <b>{city.label}</b>" "
      <small>
        {city.language.label}if city.workdays == :sunday_to_thursday { ", works Sun–Thu" }
      </small>
    </p>
  </div>
}
