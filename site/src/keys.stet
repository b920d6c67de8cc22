// The keyboard. `role_of` says who gets each key, pressed or held, and `commands` says what the
// game does with those that it gets. An open dialog keeps its keys, so `press` doesn't hear them.
import browser
import widgets/shortcuts { Command }

import ./controls
import ./game
import ./help
import ./replay
import ./rules/round { Move }
import ./rules/things { Thing }
import ./words { title }

type Role =
  // It's looked up in `commands`, again at each repeat.
  | command
  // It's still the game's, but has already done its one thing.
  | spent_command
  // It's left to the browser, for the button or checkbox that has the focus.
  | presses_control
  | opens_help
  // Nothing hears it.
  | dropped

// One press of Space, Escape or B does one thing, however long it's held, and Stet sees to that for
// Enter. The screen can change while a key is down, so a repeat of Escape would act on whatever it
// had uncovered, and one of Space on a button that the focus had come to.
table role_of(key: Str, is_repeat: Bool, is_on_reached_control: Bool) -> Role {
  "Escape"          | true  | _    => :dropped
  " "               | true  | true => :dropped
  " "               | false | true => :presses_control
  " " or "b" or "B" | true  | _    => :spent_command
  "?"               | _     | _    => :opens_help
  _                 | _     | _    => :command
}

// What a command does.
pub type Action =
  | make(Move)
  | turn(degrees: Int)
  | strain(percent: Int)
  | throw
  | relax
  | switch_breeze
  | pause
  | stop

// The help lists these too.
pub fn commands() -> List<Command<Action>> {
  if replay.is_on {
    return [
      Command { id: :pause, label: "Pause", keys: "space" },
      Command { id: :stop, label: "Stop", keys: "escape" },
    ]
  }

  var all: List<Command<Action>> = [
    Command { id: :turn(-2), label: "Aim left", keys: "left" },
    Command { id: :turn(2), label: "Aim right", keys: "right" },
    Command { id: :strain(2), label: "Harder", keys: "up" },
    Command { id: :strain(-2), label: "Softer", keys: "down" },
    Command { id: :throw, label: "Throw", keys: "space" },
    Command { id: :relax, label: "Stop aiming", keys: "escape" },
    Command { id: :make(:stride_left), label: "Walk left", keys: "a" },
    Command { id: :make(:stride_right), label: "Walk right", keys: "d" },
    Command { id: :switch_breeze, label: "Breeze", keys: "b" },
  ]

  for index, thing in Thing.all {
    digit = shortcuts.Keys("{index + 1}")
    all.push(Command { id: :make(:choose(thing)), label: title(thing), keys: digit })
  }

  all
}

var listener = shortcuts.Listener()

// The button that a click or a tap gave the focus to, until the keys move the focus on. A dialog
// leaves it as it is, since the focus comes back to that button when the dialog closes.
var clicked: Element? = none

pub fn note_click(event: PointerEvent) {
  target = browser.event_of(event.handle)?.target?.as<Element>() else return
  if target.closest("dialog") is none { @clicked = target.closest("button") }
}

// Whether the focus is on something that Space can press, and didn't come there by a click.
fn is_on_reached_control() -> Bool {
  focused = document.active_element else return false
  focused.matches("button, [type=checkbox]") and not focused.is_same_node(@clicked)
}

// This listens ahead of the dialogs and the browser, so that they don't hear a dropped key either.
pub fn intercept_dropped_keys() {
  document.on_keydown(event => {
    if role_of(event.key, event.repeat, is_on_reached_control()) == :dropped {
      event.prevent_default()
      event.stop_propagation()
    }
  }, capture: true)
}

pub fn press(event: KeyEvent) {
  if shortcuts.keys_of(event) is some("tab" | "shift+tab") { @clicked = none }
  match role_of(event.key, event.repeat, is_on_reached_control()) {
    :command => if take_key(event) is some(wanted) { perform(wanted) }
    :spent_command => _ = take_key(event)
    :opens_help => help.open()
    :presses_control | :dropped => {}
  }
}

// If the key is a command, this keeps it from the browser and gives the focus to the yard.
fn take_key(event: KeyEvent) -> Action? {
  // Shift+Space is no command, but the browser would still press a clicked button for it.
  if event.key == " " { event.prevent_default() }
  wanted = try @listener.press(event, commands())

  // Otherwise the next Space would press whichever button Tab reached last.
  Window.focus("yard")
  @clicked = none
  wanted
}

fn perform(wanted: Action) {
  match wanted {
    :make(move) => game.make(move)
    :turn(degrees) => controls.nudge(lean: degrees)
    :strain(percent) => controls.nudge(power: percent)
    :throw => controls.throw_by_key()
    :relax => controls.stop_aiming()
    :switch_breeze => game.switch_breeze()
    :pause => replay.toggle_pause()
    :stop => replay.stop()
  }
}
