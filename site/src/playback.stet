// Time passing by itself, while the week is played.
import ./places
import ./rules/week { takeover }
import ./session

// Each `tick` of real time moves the hub on by `minutes`.
pub table Speed | label: Str | tick: Duration | minutes: Int {
  slow          | "10 min/s" | 100ms          | 1
  steady        | "1 h/s"    | 50ms           | 3
  fast          | "4 h/s"    | 50ms           | 12
}

// Time goes this much faster while the hub is closed, as there's little to watch.
const night_speedup = 4

pub var speed = Speed.steady
pub var is_playing = false

task play {
  run while @is_playing

  // A tab that's left playing never takes over from the one that was used last.
  claim places.save_as_last_used never called

  loop {
    await sleep(@speed.tick)
    speedup = if session.rota.is_open(session.now) { 1 } else { night_speedup }
    seek(session.now + @speed.minutes * speedup)
    places.save_progress(session.now)
  }
}

// Goes to a moment, and stops playing if that's the end of the week.
pub fn seek(moment: Int) {
  session.set_time(moment)
  if session.is_over { pause() }
}

// A week that's over is played again from the takeover.
pub fn play_or_pause() {
  if session.is_over { seek(takeover) }
  @is_playing = not @is_playing
}

pub fn pause() { @is_playing = false }

pub fn set_speed(chosen: Speed) { @speed = chosen }
