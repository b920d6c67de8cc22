// When there's sound. Nothing here says what it sounds like.
import test_tabs { BrowserTab, becomes_true, css, open_blank_tab }

import ./rules/codes { sixth_loss_code }
import ./testing/gestures { lob_aside }
import ./testing/reading { is_muted, is_paused, is_replaying, throws }
import ./testing/tabs { open_game }

data Ear {}

Ear is Speaker {
  fn sound(self, _voice: Voice, _seconds: F64, _volume: F64) {}
}

with test_tabs, Speaker = Ear {}

fn has_sounded() -> Bool { not Speaker.sound.calls.is_empty() }

test "a throw has sound, unless Mute is on" {
  has_muted = each(false, true)
  tab = open_game()
  if has_muted { tab.click("Mute") }
  lob_aside(tab)
  expect has_sounded() == not has_muted
}

test "muting is remembered" {
  tab = open_game()
  expect not is_muted(tab)
  tab.click("Mute")
  tab.reload()
  expect is_muted(tab)
}

// The replay is silent up to here, though something has been thrown.
fn open_link(has_muted: Bool) -> BrowserTab {
  tab = open_blank_tab()
  tab.resize(400, 400)
  tab.set_frame_rate(10)
  tab.store(:local, "muted", "{has_muted}")
  tab.visit("/#replay={sixth_loss_code}")
  expect becomes_true(3s, () => throws(tab) == "1 throw") and not has_sounded()
  tab
}

fn wait_for_next_throw(tab: BrowserTab) { expect becomes_true(5s, () => throws(tab) == "2 throws") }

test "unmuting a link's replay with the keys gives sound, and doesn't pause it" {
  set_time_limit(2m)
  tab = open_link(true)
  for _ in 0..2 { tab.press("shift+tab") }
  expect tab.is_focused("Mute")
  tab.press(each("enter", "space"))
  expect not is_paused(tab)
  wait_for_next_throw(tab)
  expect has_sounded()
}

test "A starts the sound of a link's replay unless Mute is on, and does nothing else" {
  set_time_limit(2m)
  has_muted = each(false, true)
  tab = open_link(has_muted)
  before = tab.screen()
  tab.press("a")
  expect tab.screen() == before
  wait_for_next_throw(tab)
  expect has_sounded() == not has_muted
}

type Gesture = click | tap | slide | tap_on_tray | enter | space | letter | capital | help

test "a link's replay has sound from the first gesture, whatever that is" {
  set_time_limit(4m)
  tab = open_link(false)
  gesture = each(Gesture.all)
  match gesture {
    :click => tab.click(css("#yard"))
    :tap => tab.tap(css("#yard"))
    :slide => {
      tab.finger_down(css("#yard"), 200.0, 150.0)
      tab.finger_move(css("#yard"), 150.0, 220.0)
      tab.finger_up()
    }
    :tap_on_tray => tab.tap(css("#lunchbox"))
    :enter => tab.press("enter")
    :space => for _ in 0..2 { tab.press("space") }
    :letter => tab.press("z")
    :capital => tab.press("shift+q")
    :help => for key in ["?", "enter"] { tab.press(key) }
  }

  wait_for_next_throw(tab)
  expect is_replaying(tab) and has_sounded()
}
