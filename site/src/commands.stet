// The keyboard's shortcuts.
import widgets/shortcuts { Command }
import ./lead
import ./rules/hours { hour }
import ./rules/priorities { Preset }
import ./session

pub type Action = play_or_pause | move_by(minutes: Int) | choose(Preset)

pub const commands: List<Command<Action>> = [
  Command { id: :play_or_pause, label: "Play or pause", keys: "p" },
  Command { id: :move_by(hour), label: "Next hour", keys: "n" },
  Command { id: :move_by(-hour), label: "Back an hour", keys: "b" },
  Command { id: :choose(:awake), label: Preset.awake.label, keys: "1" },
  Command { id: :choose(:promises), label: Preset.promises.label, keys: "2" },
  Command { id: :choose(:oldest), label: Preset.oldest.label, keys: "3" },
  Command { id: :choose(:quickest), label: Preset.quickest.label, keys: "4" },
]

pub fn perform(chosen: Action) {
  match chosen {
    :play_or_pause => lead.play_or_pause()
    :move_by(minutes) => lead.go_to(session.now + minutes)
    :choose(preset) => lead.set_priorities(preset.priorities)
  }
}
