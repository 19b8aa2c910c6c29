// The keyboard's shortcuts.
import widgets/shortcuts { Command, Listener, keys_of }
import ./picture/framing { Framing }
import ./rules/review { Answer }

pub type Action = answer(Answer) | undo | frame(Framing) | back | help

pub const commands: List<Command<Action>> = [
  Command { id: :answer(:join), label: "Join", keys: "j" },
  Command { id: :answer(:reject), label: "Reject", keys: "r" },
  Command { id: :answer(:unsure), label: "Not sure", keys: "n" },
  Command { id: :undo, label: "Undo the last verdict", keys: "u" },
  Command { id: :frame(:ends), label: "Look at the two ends", keys: "1" },
  Command { id: :frame(:piece), label: "Look at the loose piece", keys: "2" },
  Command { id: :frame(:brain), label: "Look at the whole brain", keys: "3" },
  Command { id: :back, label: "Go back from a connection", keys: "escape" },
  Command { id: :help, label: "Help", keys: "?" },
]

var listener = Listener()

// Returns the action for a key. A key that's held down would answer questions unseen, so its
// repeats do nothing.
pub fn action_for(event: KeyEvent) -> Action? {
  if event.repeat { none } else { @listener.press(event, commands) }
}

pub fn is_answer_key(event: KeyEvent) -> Bool {
  commands.any(it => it.id is :answer(_) and it.keys == keys_of(event))
}
