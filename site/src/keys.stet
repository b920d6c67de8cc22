// The keyboard. One list gives both the keys and the help for them.
import browser
import widgets/shortcuts { Command }

import ./controls
import ./game
import ./replay
import ./rules/round { Move }
import ./rules/things { Thing }
import ./words { title }

// What a key is for.
pub type Action =
  | make(Move)
  | turn(degrees: Int)
  | strain(percent: Int)
  | throw
  | relax
  | switch_breeze
  | pause
  | stop

pub fn commands() -> List<Command<Action>> {
  if replay.is_on {
    return [
      Command { id: :pause, label: "Pause", keys: "space" },
      Command { id: :stop, label: "Stop", keys: "escape" },
    ]
  }

  var all: List<Command<Action>> = [
    Command { id: :turn(-2), label: "Aim left", keys: "left" },
    Command { id: :turn(2), label: "Aim right", keys: "right" },
    Command { id: :strain(2), label: "Harder", keys: "up" },
    Command { id: :strain(-2), label: "Softer", keys: "down" },
    Command { id: :throw, label: "Throw", keys: "space" },
    Command { id: :relax, label: "Stop aiming", keys: "escape" },
    Command { id: :make(:stride_left), label: "Walk left", keys: "a" },
    Command { id: :make(:stride_right), label: "Walk right", keys: "d" },
    Command { id: :switch_breeze, label: "Breeze", keys: "b" },
  ]

  for index, thing in Thing.all {
    digit = shortcuts.Keys("{index + 1}")
    all.push(Command { id: :make(:choose(thing)), label: title(thing), keys: digit })
  }

  all
}

var listener = shortcuts.Listener()

// The button that a click or a tap gave the focus to, until the keys move the focus on. A dialog
// leaves it as it is, since the focus comes back to that button when the dialog closes.
var clicked: Element? = none

pub fn note_click(event: PointerEvent) {
  target = browser.event_of(event.handle)?.target?.as<Element>() else return
  if target.closest("dialog") is none { @clicked = target.closest("button") }
}

fn is_on_reached_button() -> Bool {
  focused = document.active_element else return false
  focused.matches("button") and not focused.is_same_node(@clicked)
}

pub fn press(event: KeyEvent) {
  if shortcuts.keys_of(event) is some("tab" | "shift+tab") { @clicked = none }

  // Space presses a button that the keys have reached, and anywhere else it's the game's.
  if event.key == " " {
    if is_on_reached_button() { return }

    // Shift+Space is no command, but the browser would still press a clicked button for it.
    event.prevent_default()
  }

  wanted = @listener.press(event, commands()) else return

  // Otherwise the next Space would press whichever button Tab reached last.
  Window.focus("yard")
  @clicked = none
  match wanted {
    :make(move) => game.make(move)
    :turn(degrees) => controls.nudge(lean: degrees)
    :strain(percent) => controls.nudge(power: percent)
    :throw => if not event.repeat { controls.throw_by_key() }
    :relax => controls.stop_aiming()
    :switch_breeze => if not event.repeat { game.switch_breeze() }
    :pause => if not event.repeat { replay.toggle_pause() }
    :stop => replay.stop()
  }
}

// The screen can change while a key is held, and a repeat would then act on what's there now:
// Escape on whatever it has uncovered, and Space on a button that the focus has come to, as it does
// when the portrait opens. This listens ahead of the dialogs, which keep their keys.
pub fn ignore_held_keys() {
  document.on_keydown(event => {
    if not event.repeat { return }
    is_pressable = document.active_element?.matches("button, [type=checkbox]") == true
    if event.key == " " and is_pressable { event.prevent_default() }
    if event.key == "Escape" {
      event.prevent_default()
      event.stop_propagation()
    }
  }, capture: true)
}
