// The keyboard's shortcuts. One list feeds both the keys and the help.
import widgets/shortcuts { Command }
import ./carousel { Ring, Way }
import ./session

pub type Shortcut = choose(Int) | shift(Way) | bolt | brake(Ring) | let_go | hint | undo

pub const commands: List<Command<Shortcut>> = [
  Command { id: :choose(0), label: "Pick horse 1", keys: "1" },
  Command { id: :choose(1), label: "Pick horse 2", keys: "2" },
  Command { id: :choose(2), label: "Pick horse 3", keys: "3" },
  Command { id: :choose(3), label: "Pick horse 4", keys: "4" },
  Command { id: :shift(:inward), label: "Shift it inward", keys: "i" },
  Command { id: :shift(:outward), label: "Shift it outward", keys: "o" },
  Command { id: :bolt, label: "Let it bolt", keys: "b" },
  Command { id: :let_go, label: "Pick no horse", keys: "escape" },
  Command { id: :brake(:inner), label: "Brake the inner ring", keys: "a" },
  Command { id: :brake(:middle), label: "Brake the middle ring", keys: "s" },
  Command { id: :brake(:outer), label: "Brake the outer ring", keys: "d" },
  Command { id: :hint, label: "Hint", keys: "h" },
  Command { id: :undo, label: "Undo", keys: "u" },
]

var listener = shortcuts.Listener()

pub fn press(event: KeyEvent) {
  shortcut = @listener.press(event, commands) else return

  // A key that's held would otherwise undo the whole game, or take the other side's turn too.
  if event.repeat { return }
  match shortcut {
    :choose(index) => session.choose(session.seated_side.horses()[index])
    :shift(way) => if session.chosen is some(horse) { session.play(:shift(horse, way)) }
    :bolt => if session.chosen is some(horse) { session.play(:bolt(horse)) }
    :brake(ring) => session.play(:brake(ring))
    :let_go => session.let_go()
    :hint => session.suggest()
    :undo => session.undo()
  }
}
