import widgets/shortcuts { Command }
import ../dialogs
import ../shift
import ./decisions { step_back }

pub type Action = play | back | forward | help

pub const commands: List<Command<Action>> = [
  Command { id: :play, label: "Play or pause", keys: "k" },
  Command { id: :back, label: "Back 10 minutes", keys: "j" },
  Command { id: :forward, label: "Forward 10 minutes", keys: "l" },
  Command { id: :help, label: "How it works", keys: "?" },
]

pub fn perform(chosen: Action) {
  match chosen {
    :play => shift.play_or_pause()
    :back => step_back()
    :forward => shift.advance(shift.stride)
    :help => dialogs.open(:help)
  }
}
