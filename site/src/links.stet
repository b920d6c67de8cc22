// Addresses that hold a whole round. It goes after the "#", which a browser sends to no server.
import browser
import router

import ./commentary
import ./game
import ./replay
import ./rules/codes { code_of, read_code }
import ./rules/recording { Recording }
import ./rules/species { TreeNumber }

const marker = "replay="

pub fn link_to(recording: Recording) -> Text {
  "{window.origin}{window.location.pathname}#{marker}{code_of(recording)}"
}

// The clipboard, behind a port so that a test can have it refuse.
pub port Copier {
  write(text: Str) within 10s -> copied | refused
}

pub data BrowserCopier {}

pub BrowserCopier is Copier {
  fn write(self, text: Str) -> Copier.write {
    if await Clipboard.write(text) { :copied } else { :refused }
  }
}

// The code in an address's fragment, if it's a link. One may be cut short even of its marker.
pub fn code_in(fragment: Str) -> Str? {
  if fragment != "" and marker.starts_with(fragment) { "" } else { fragment.strip_prefix(marker) }
}

expect code_in("replay=AB") == "AB" and code_in("replay=") == "" and code_in("repl") == ""
expect code_in("") is none and code_in("yard") is none

// Plays a link's replay, and then leaves a fresh round on its tree. layers.stet calls this when the
// address is a link, and stops it if the address changes first.
pub fn play(code: Str) {
  recording = read_code(code) else return refuse()

  // A link's replay ends with its address, even if Back leads to one that names another replay.
  on_exit(() => replay.stop())
  replay.watch(:played(recording))
  await until not replay.is_on or replay.is_unplayable
  if replay.is_unplayable { refuse() } else { leave_for(recording.tree) }
}

fn refuse() {
  replay.stop()
  leave_for(1)
  game.advise(commentary.unplayable)
}

fn leave_for(tree: TreeNumber) {
  game.start_on(tree)
  router.replace("?tree={tree}")
}
