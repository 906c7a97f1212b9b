// The keys. One list feeds both the handler and the help.
import widgets/shortcuts { Command, Listener }
import ./game
import ./leaflets

pub type Move = say | previous | next | stop | take_back | start_over | ask_cricket

pub const commands: List<Command<Move>> = [
  Command { id: :say, label: "Say it, or go on", keys: "space" },
  Command { id: :previous, label: "Previous card", keys: "left" },
  Command { id: :next, label: "Next card", keys: "right" },
  Command { id: :stop, label: "Stop or roll the line", keys: "s" },
  Command { id: :take_back, label: "Take back", keys: "z" },
  Command { id: :start_over, label: "Start over", keys: "r" },
  Command { id: :ask_cricket, label: "Ask the cricket", keys: "c" },
]

var listener = Listener()

// A click leaves the focus on the theater, so that the space bar doesn't press that button again.
pub fn keep_focus(event: PointerEvent) {
  if leaflets.shown is not none { return }
  event.prevent_default()
  Window.focus("theater")
}

pub fn press(event: KeyEvent) {
  // The space bar belongs to a control that the player has tabbed to.
  if event.key == " " and not event.target_is_self and not event.repeat { return }
  move = @listener.press(event, commands) else return

  // A key that's held down would otherwise say every card in turn.
  if event.repeat { return }
  match move {
    :say => if game.is_across { game.go_on() } else { game.speak() }
    :previous => game.wind(-1)
    :next => game.wind(1)
    :stop => game.stop_or_roll()
    :take_back => game.take_back()
    :start_over => if game.is_across { game.play_again() } else { game.start_over() }
    :ask_cricket => game.ask_cricket()
  }
}
