// The round that's being played, and the passing of time.
import router
import storage

import ./album
import ./commentary
import ./kept
import ./replay
import ./rules/events { Event }
import ./rules/physics { step_seconds }
import ./rules/recording { Recorder, Recording }
import ./rules/round { Move }
import ./rules/species { TreeNumber, tree_named }
import ./show { Show, curtain_call }
import ./sounds

// The address says which tree is being played, so a link, a reload and Back all work.
live wanted_tree = tree_named(router.query("tree"))
pub live tree = @mine.round.number
pub live best = kept.records.best(@tree)

live breeze = storage.slot("breeze", true)
pub live has_breeze = @breeze.value

pub var mine = new_round(@wanted_tree)
pub var show = Show { remark: commentary.opening }

// While it's paused, no time passes in the round and it takes no moves.
pub live is_paused = album.is_open or replay.is_on

pub live outcome = @mine.round.outcome()
pub var is_showing_portrait = false
pub var has_seen_portrait = false

// The round once it's over, unless it was too long.
pub var recording: Recording? = none
pub var was_refused = false

// Time that has passed, but is too short for a step.
var spare_seconds = 0.0

pub fn advance(elapsed: F64) {
  if @is_paused { return }
  @spare_seconds += elapsed
  while @spare_seconds >= step_seconds {
    var events = List<Event>()
    @mine.step(edit events)
    for event in events { @show.react_to(event, @mine.round) }
    @spare_seconds -= step_seconds
  }

  @show.advance(elapsed, @mine.round)
}

// Once the round is over, the narrator has had the last word.
pub fn advise(advice: Str) {
  if @outcome is none { @show.remark = advice }
}

pub fn make(move: Move) {
  if @is_paused { return }
  if move is :throw(_) and not @mine.round.can_throw() { advise(commentary.empty_handed) }

  var events = List<Event>()
  @mine.make(move, edit events)
  for event in events { @show.react_to(event, @mine.round) }
}

pub fn switch_breeze() { @breeze.set(not @has_breeze) }

// My round follows the switch even while it's paused, and even if it was switched in another tab.
task follow_switch {
  restart on @has_breeze

  if @mine.round.has_breeze == @has_breeze { return }
  @mine.set_breeze(@has_breeze)
  advise(commentary.change_of_air(@has_breeze))
}

task finish {
  run while @outcome is not none

  @show.end_with(@outcome else return)
  @recording = @mine.recording()
  @was_refused = not kept.keep(@mine)
}

task open_portrait {
  run while @outcome is not none and not @has_seen_portrait and not @is_paused

  await sleep(curtain_call)
  @has_seen_portrait = true
  @is_showing_portrait = true
}

task follow_address {
  restart on @wanted_tree

  if @wanted_tree != @tree { restart() }
}

pub fn show_portrait(is_showing: Bool) { @is_showing_portrait = is_showing }

pub fn restart() { start_on(@wanted_tree) }

fn new_round(number: TreeNumber) -> Recorder {
  var recorder = Recorder(number)
  recorder.set_breeze(@has_breeze)
  recorder
}

pub fn start_on(number: TreeNumber) {
  @mine = new_round(number)
  @show = Show { remark: commentary.opening, seconds: @show.seconds }
  @recording = none
  @is_showing_portrait = false
  @has_seen_portrait = false
}
