// The keyboard. One list gives both the keys and the help for them.
import browser
import widgets/shortcuts { Command }

import ./controls
import ./game
import ./rules/things { Thing }
import ./words { title }

const stride = 50.0

pub type Move =
  | turn(degrees: Int)
  | strain(percent: Int)
  | walk(by: F64)
  | pick(Thing)
  | throw
  | relax

pub fn commands() -> List<Command<Move>> {
  var all: List<Command<Move>> = [
    Command { id: :turn(-2), label: "Aim left", keys: "left" },
    Command { id: :turn(2), label: "Aim right", keys: "right" },
    Command { id: :strain(2), label: "Harder", keys: "up" },
    Command { id: :strain(-2), label: "Softer", keys: "down" },
    Command { id: :throw, label: "Throw", keys: "space" },
    Command { id: :relax, label: "Stop aiming", keys: "escape" },
    Command { id: :walk(-stride), label: "Walk left", keys: "a" },
    Command { id: :walk(stride), label: "Walk right", keys: "d" },
  ]

  for index, thing in Thing.all {
    all.push(Command { id: :pick(thing), label: title(thing), keys: shortcuts.Keys("{index + 1}") })
  }

  all
}

var listener = shortcuts.Listener()

pub fn press(event: KeyEvent) {
  // Space presses a button that has the focus, and anywhere else it's the game's.
  if event.key == " " and document.active_element?.matches("button") == true { return }
  move = @listener.press(event, commands()) else return

  // Otherwise the next Space would press whichever button was clicked last.
  Window.focus("yard")
  match move {
    :turn(degrees) => controls.nudge(lean: degrees)
    :strain(percent) => controls.nudge(power: percent)
    :walk(by) => game.walk_to(game.round.kid.x + by)
    :pick(thing) => game.choose(thing)
    :throw => if not event.repeat { controls.throw_by_key() }
    :relax => controls.stop_aiming()
  }
}
