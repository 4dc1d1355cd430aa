// The team lead's controls over the order of the queue.
import icons { Icon }
import ../grip { Thumb, Track }
import ../lead
import ../rules/priorities { Factor, Preset, Priorities, max_warning, max_weight, min_warning }
import ../rules/week { takeover }
import ../session
import ../words
import ./slider { Slider }

// The look draws it this wide.
const thumb = Thumb.pixels(16.0)

pub view PrioritiesPanel() {
  var is_tuning = false
  live priorities = session.priorities

  <section class="panel priorities" aria-label="Priorities">
    <header><h2>"Your priorities"</h2></header>
    <div class="presets" role="group" aria-label="Presets">
      for preset in Preset.all {
        <button
          aria-pressed={@priorities == preset.priorities}
          on.click={lead.set_priorities(preset.priorities)}
        >
          {preset.label}
        </button>
      }
    </div>
    <button
      class="ghost fine-tune"
      aria-expanded={@is_tuning}
      on.click={@is_tuning = not @is_tuning}
    >
      <Icon name={icons.sliders_horizontal}/>"Fine-tune"
    </button>
    <div class="sliders" class.folded={not @is_tuning}>
      <h3><Icon name={icons.lock}/>"Always first"</h3>
      <WarningSetting priorities={@priorities}/>
      <h3>"Then, by weight"</h3>
      for factor in Factor.all {
        <WeightSetting factor={factor} priorities={@priorities}/>
      }
    </div>
    if session.now > takeover { <StartOver/> }
    if session.later_moves > 0 {
      <p class="alert warning">
        "You’ve gone back before {session.later_moves.with_noun("move", "moves")} of yours. "
        "Play on to repeat the past, or make a new move to replace it."
      </p>
    }
  </section>
}

view WarningSetting(priorities: Priorities) {
  <label class="setting warning-setting">
    <span>"About to break its promise"</span>
    <b>{words.duration(priorities.warning)}</b>
    <Slider
      id="warning"
      class="track"
      label="About to break its promise"
      track={Track { low: min_warning, high: max_warning, step: 15, thumb }}
      at={priorities.warning}
      reads_as={words.duration(priorities.warning)}
      on.slide={lead.set_priorities(Priorities { ..priorities, warning: value })}
    />
    <small>
      "Has only this long to spare in the hub’s open hours, after writing the answer that’s owed "
      "and, at a fluent pace, all later answers"
    </small>
  </label>
}

view WeightSetting(factor: Factor, priorities: Priorities) {
  <label class="setting factor-{factor.name}">
    <span>{factor.label}</span>
    <b>{priorities.weight(factor)}</b>
    <Slider
      id="weight-{factor.name}"
      class="track"
      label={factor.label}
      track={Track { high: max_weight, thumb }}
      at={priorities.weight(factor)}
      on.slide={lead.set_priorities(priorities.with_weight(factor, value))}
    />
    <small>{factor.hint}</small>
  </label>
}

view StartOver() {
  <footer>
    <small>
      if session.is_over {
        "The week is over, so a change can’t affect it."
      } else {
        "A change counts from now on."
      }
    </small>
    <button on.click={lead.start_over()}>
      <Icon name={icons.rotate_ccw}/>"Redo the week with these"
    </button>
  </footer>
}
