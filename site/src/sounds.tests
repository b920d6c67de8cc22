// When there's sound. Nothing here says what it sounds like.
import test_tabs { BrowserTab, becomes_true, open_blank_tab, wait }

import ./looking { lob_aside, open_game }

data Ear {}

Ear is Speaker {
  fn sound(self, _voice: Voice, _seconds: F64, _volume: F64) {}
}

with test_tabs, Speaker = Ear {}

fn has_sounded() -> Bool { not Speaker.sound.calls.is_empty() }

test "a throw has sound, unless Mute is on" {
  has_muted = each(false, true)
  tab = open_game()
  if has_muted { tab.click("Mute") }
  lob_aside(tab)
  expect has_sounded() == not has_muted
}
