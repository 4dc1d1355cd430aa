// The Lisbon clock, and the controls that move it.
import icons { Icon }
import ../grip { Track }
import ../lead
import ../playback { Speed }
import ../rules/hours { day, hour }
import ../rules/shifts { DayKind }
import ../session
import ../words
import ./slider { Slider }

pub view TimeBar() {
  <section class="time-bar" aria-label="Time">
    <p class="clock">
      <strong>{words.day_and_time(session.now)}</strong>
      <small>"in Lisbon, sample week {session.week.seed}"</small>
    </p>
    <div class="buttons">
      <button class="primary play" on.click={lead.play_or_pause()}>
        if playback.is_playing {
          <Icon name={icons.pause}/>"Pause"
        } else if session.is_over {
          <Icon name={icons.rotate_ccw}/>"Replay"
        } else {
          <Icon name={icons.play}/>"Play"
        }
      </button>
      <button disabled={session.is_over} on.click={lead.go_to(session.now + hour)}>
        "+1 hour"
      </button>
      <select aria-label="Speed" value={playback.speed} on.change={lead.set_speed(value)}>
        for speed in Speed.all { <option value={speed.name}>{speed.label}</option> }
      </select>
    </div>
    <Scrubber/>
    <button class="ghost skip" disabled={session.is_over} on.click={lead.go_to(session.ending.now)}>
      <Icon name={icons.skip_forward}/>"Skip to the end"
    </button>
  </section>
}

view Scrubber() {
  <Slider
    id="time"
    class="scrubber"
    label="Time of the week"
    track={Track { high: session.last_midnight, step: 15, thumb: :pixels(6.0) }}
    at={session.now}
    reads_as={words.day_and_time(session.now)}
    on.slide={lead.go_to(value)}
  >
    <ol class="days" aria-hidden="true">
      for date in 0..session.last_midnight / day { <Day date={date}/> }
    </ol>
  </Slider>
}

view Day(date: Int) {
  open = session.rota.open_hours(DayKind.of(date))

  <li style.--opens={open.from / hour} style.--closes={open.to / hour}>
    if date > 0 { <span class="midnight"></span> }
    {words.weekday(date * day)}
  </li>
}
