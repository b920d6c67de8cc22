// My round. Unlike a replay, it takes my moves, follows the breeze's switch, and is kept as it
// ends.
import router
import storage

import ./album
import ./commentary
import ./kept
import ./replay
import ./rules/events { Event }
import ./rules/recording { Recorder, Recording }
import ./rules/round { Move }
import ./rules/species { TreeNumber, tree_named }
import ./show { Pace, Show }

// The address says which tree is being played, so a link, a reload and Back all work.
live wanted_tree = tree_named(router.query("tree"))
pub live tree = @mine.round.number
pub live best = kept.records.best(@tree)

live breeze = storage.slot("breeze", true)
pub live has_breeze = @breeze.value

pub var mine = new_round(@wanted_tree)
pub var show = Show { remark: commentary.opening }
var pace = Pace()

// While the album or a replay lies over it, no time passes in the round and it takes no moves.
pub live is_covered = album.is_open or replay.is_on

pub live outcome = @mine.round.outcome()

// The round once it's over, unless it was too long.
pub var recording: Recording? = none
pub var was_refused = false

pub fn advance(elapsed: F64) {
  if @is_covered { return }
  for _ in 0..@pace.steps_due(elapsed) {
    var events = List<Event>()
    @mine.step(edit events)
    for event in events { @show.react_to(event, @mine.round) }
  }

  @show.advance(elapsed, @mine.round)
}

// Once the round is over, the narrator has had the last word.
pub fn advise(advice: Str) {
  if @outcome is none { @show.remark = advice }
}

pub fn make(move: Move) {
  if @is_covered { return }
  if move is :throw(_) and not @mine.round.can_throw() { advise(commentary.empty_handed) }

  var events = List<Event>()
  @mine.make(move, edit events)
  for event in events { @show.react_to(event, @mine.round) }
}

pub fn switch_breeze() { @breeze.set(not @has_breeze) }

// My round follows the switch even while it's covered, and even if it was switched in another tab.
task follow_switch {
  restart on @has_breeze

  if @mine.round.has_breeze == @has_breeze { return }
  @mine.set_breeze(@has_breeze)
  advise(commentary.change_of_air(@has_breeze))
}

task keep_round {
  run while @outcome is not none

  @recording = @mine.recording()
  @was_refused = not kept.keep(@mine)
}

task follow_wanted_tree {
  restart on @wanted_tree

  if @wanted_tree != @tree { restart() }
}

pub fn restart() { start_on(@wanted_tree) }

fn new_round(number: TreeNumber) -> Recorder {
  var recorder = Recorder(number)
  recorder.set_breeze(@has_breeze)
  recorder
}

pub fn start_on(number: TreeNumber) {
  @mine = new_round(number)
  @recording = none

  // The clouds carry on from where they were.
  @show = Show { remark: commentary.opening, seconds: @show.seconds }
}
