// The replay that's being watched, if there is one. Unlike my round, it takes its moves from a
// reel, and has a narrator who gives each aim. Nothing here can reach my round or the album.
import worker

import ./commentary { replay_remark_on }
import ./rules/events { Event }
import ./rules/recording { Playback, Recording }
import ./rules/reel { Reel, rehearse }
import ./rules/species { TreeNumber }
import ./rules/wins { known_win }
import ./show { Pace, Show }

pub var playback: Playback? = none
pub var show = Show { remark: "" }
var pace = Pace()

// Whether its Pause button is down.
pub var is_paused = false

// The playback stands at its start until this is ready.
var reel: Reel? = none

pub live is_on = @playback is not none
pub live is_unplayable = @is_on and not watch.running and @reel is none
pub live outcome = @playback?.round.outcome()
pub live recording = @reel?.recording

// A round that somebody played, or the win that Show me has for a tree.
pub type Subject = played(Recording) | known_win(TreeNumber)

pub fn Subject.tree(self) -> TreeNumber {
  match self {
    :played(recording) => recording.tree
    :known_win(tree) => tree
  }
}

fn Subject.reel(self) -> Reel? {
  match self {
    :played(recording) => rehearse(recording)
    :known_win(tree) => rehearse(try known_win(tree))
  }
}

pub action watch(subject: Subject) {
  restart if running

  @reel = none
  begin(subject.tree(), commentary.rehearsing)
  @reel = await worker.run(() => subject.reel()) else none
  @show.remark = if @reel is none { commentary.unplayable } else { commentary.replay_opening }
}

pub fn watch_again() {
  if @recording is some(recording) { begin(recording.tree, commentary.replay_opening) }
}

fn begin(tree: TreeNumber, remark: Str) {
  @playback = Playback(tree)
  @show = Show { remark }
  @is_paused = false
  Window.focus("yard")
}

pub fn toggle_pause() { @is_paused = not @is_paused }

pub fn stop() {
  watch.stop()
  @playback = none
  @reel = none
}

pub fn advance(elapsed: F64) {
  if @is_paused { return }
  if @reel is some(reel) and edit @playback is some(playback) {
    for _ in 0..@pace.steps_due(elapsed) {
      var events = List<Event>()
      (has_begun, had_breeze) = (playback.round.steps > 0, playback.round.has_breeze)
      reel.show_next(edit playback, edit events)

      // The switch may have been in a cut. A round that began in still air had no wind to drop.
      if has_begun and playback.round.has_breeze != had_breeze {
        @show.remark = commentary.change_of_air(playback.round.has_breeze)
      }

      for event in events {
        @show.react_to(event, playback.round)
        if replay_remark_on(event, playback) is some(words) { @show.remark = words }
      }
    }

    @show.advance(elapsed, playback.round)
  }
}
