// Every slider on the page. The browser's own is here for its keys and for screen readers, and
// never hears a pointer: it would take a scroll for a choice, and center its thumb on a drag.
import ../grip { Grip, Track }

pub view Slider(
  id: HtmlName,
  label: Str,
  track: Track,
  at: Int,
  reads_as: Str? = none,
  on.slide: Int,
  children: view(),
  ...div,
) {
  var grip: Grip? = none

  fn report(changed: Int?) {
    if changed is some(chosen) { on.slide(chosen) }
  }

  fn press(event: PointerEvent) {
    if event.button != 0 { return }
    var held = Grip(track, at, event)
    report(held.move(event))
    @grip = held
  }

  <div
    class="slider"
    role="presentation"
    on.pointerdown={press(event)}
    on.pointermove={if edit @grip is some(held) { report(held.move(event)) }}
    on.pointerup={if edit @grip is some(held) { report(held.lift(event)) }}
    on.pointercancel={@grip = none}
    on.click={if event.target_is_self and edit @grip is some(held) { report(held.click()) }}
    on.mousedown.prevent={Window.focus(id)}
    ...
  >
    <input
      type="range"
      id={id}
      aria-label={label}
      aria-valuetext={reads_as}
      min={track.low}
      max={track.high}
      step={track.step}
      value={at}
      on.input={on.slide(value)}
    />
    children()
  </div>
}
