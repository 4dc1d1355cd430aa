// Small drawings of a customer's time. Their SVG units are minutes.
import ../rules/hours { Span }
import ../rules/promise { Promise }
import ../rules/requests { Customer }
import ../words

// A stretch of a customer's life: dark while they sleep, pale while they're up, and gold at work.
pub view DayStrip(customer: Customer, span: Span, children: view(), ...svg) {
  <svg
    class="strip"
    viewBox="0 0 {span.to - span.from} 20"
    preserveAspectRatio="none"
    role="img"
    ...
  >
    <Bars kind="awake" spans={customer.waking.within(span)} origin={span.from}/>
    <Bars kind="working" spans={customer.working.within(span)} origin={span.from}/>
    children()
  </svg>
}

// What a day's three colors mean. Any children are further items.
pub view DayLegend(children: view()) {
  <ul class="legend">
    <li class="asleep">"Asleep"</li>
    <li class="awake">"Awake"</li>
    <li class="working">"At work"</li>
    children()
  </ul>
}

pub view Bars(kind: Literal, spans: List<Span>, origin: Int, thickness: Int = 20) {
  for i, span in spans key i {
    <rect
      class={kind}
      x={span.from - origin}
      width={span.to - span.from}
      y={10 - thickness / 2}
      height={thickness}
    />
  }
}

pub view Marker(kind: Literal, at: Int, origin: Int) {
  <line class={kind} x1={at - origin} x2={at - origin} y1="0" y2="20"/>
}

pub view PromiseMeter(promise: Promise, now: Int) {
  live used = promise.used(now)

  <div class="promise" class.broken={promise.is_broken(now)}>
    <span class="reading">"{words.duration(@used)} of {words.duration(promise.allowed)}"</span>
    <div class="meter"><div style.width="{min(100 * @used / promise.allowed, 100)}%"></div></div>
  </div>
}
