// What a mouse or a finger does to a slider.

// A thumb's width, on the screen or in the slider's own units.
pub type Thumb = pixels(F64) | units(Int)

// The thumb is at the track's left end at `low`, and at its right end at `high`.
pub data Track { low: Int = 0, high: Int, step: Int = 1, thumb: Thumb }
  where low < high and step > 0

// The nearest value that the slider can have.
fn Track.snap(self, value: F64) -> Int {
  steps = ((value - F64(@low)) / F64(@step)).round()
  @low + @step * steps.to_int_clamped(0, (@high - @low) / @step)
}

fn Track.thumb_width(self, width: F64) -> F64 {
  match @thumb {
    :pixels(pixels) => pixels
    :units(units) => width * F64(units) / F64(@high - @low + units)
  }
}

// A browser decides whether to scroll within 15 pixels, so a finger changes nothing before that.
const scroll_slack = 16.0

// A finger that's lifted sooner has made a short swipe, or within this many pixels, a tap.
const tap_slack = 5.0

type Stage = unsure | dragging | tapped | over

// One press of a slider, from when it lands. Each step returns the slider's new value, if it has
// one.
pub type Grip {
  track: Track,
  landing: PointerEvent,
  stage: Stage,
  units_a_pixel: F64,
  // The value that goes with the place where the pointer landed.
  start: F64,
  value: Int,
}

// A thumb is held wherever it's pressed. Pressed anywhere else, it comes to the pointer.
pub fn Grip.new(track: Track, value: Int, landing: PointerEvent) -> Grip {
  thumb = track.thumb_width(landing.width)
  units_a_pixel = F64(track.high - track.low) / (landing.width - thumb)
  under_pointer = F64(track.low) + (landing.x - thumb / 2.0) * units_a_pixel
  is_on_thumb = (under_pointer - F64(value)).abs() <= thumb / 2.0 * units_a_pixel
  Grip {
    track,
    landing,
    stage: if landing.touch or landing.pen { :unsure } else { :dragging },
    units_a_pixel,
    start: if is_on_thumb { F64(value) } else { under_pointer },
    value: track.snap(F64(value)),
  }
}

pub fn Grip.move(edit self, event: PointerEvent) -> Int? { @follow(event, scroll_slack) }

pub fn Grip.lift(edit self, event: PointerEvent) -> Int? {
  changed = @follow(event, tap_slack)
  if event.id == @landing.id {
    @stage = if @stage == :unsure { :tapped } else { :over }
  }

  changed
}

// A tap waits for the browser's click, since a touch that only stops the page scrolling has none.
pub fn Grip.click(edit self) -> Int? {
  if @stage != :tapped { return none }
  @stage = :over
  @slide(0.0)
}

fn Grip.follow(edit self, event: PointerEvent, slack: F64) -> Int? {
  if event.id != @landing.id { return none }
  (right, down) = (event.client_x - @landing.client_x, event.client_y - @landing.client_y)
  if @stage == :unsure and max(right.abs(), down.abs()) >= slack {
    @stage = if right.abs() > down.abs() { :dragging } else { :over }
  }

  if @stage == :dragging { @slide(right) } else { none }
}

fn Grip.slide(edit self, pixels: F64) -> Int? {
  value = @track.snap(@start + pixels * @units_a_pixel)
  if value == @value { return none }
  @value = value
  value
}
