// The keyboard.
import widgets/shortcuts { Command, Listener }
import ./play
import ./pointer
import ./rules/crossing { Share }

type Wish = offer(Share) | aim_nearer | aim_farther | retry | look

const commands: List<Command<Wish>> = [
  Command { id: :offer(1), label: "Take 1", keys: "1" },
  Command { id: :offer(2), label: "Take 2", keys: "2" },
  Command { id: :offer(3), label: "Take 3", keys: "3" },
  Command { id: :offer(4), label: "Take 4", keys: "4" },
  Command { id: :aim_nearer, label: "Aim nearer", keys: "left" },
  Command { id: :aim_farther, label: "Aim farther", keys: "right" },
  Command { id: :retry, label: "Back to the start", keys: "r" },
  Command { id: :look, label: "See the whole crossing", keys: "v" },
]

var listener = Listener()

pub fn press(event: KeyEvent) {
  // A key that's held would otherwise make another offer on landing. That includes Enter, which
  // goes on pressing the button that has the focus.
  if event.repeat {
    if event.key == "Enter" { event.prevent_default() }
    return
  }

  match @listener.press(event, commands) else return {
    :offer(share) => play.offer(share)
    :aim_nearer => focus_on(max((pointer.aim() else 1) - 1, 1))
    :aim_farther => focus_on(if pointer.aim() is some(aim) { min(aim + 1, 4) } else { 1 })
    :retry => play.retry()
    :look => play.toggle_whole_crossing()
  }
}

fn focus_on(share: Share) {
  play.begin()
  play.point_at(:nothing)
  Window.focus("take-{share}")
}
