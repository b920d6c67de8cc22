// The round that's being played, and the passing of time.
import router
import storage

import ./commentary { outburst_at, remark_on }
import ./paint/effects { Effects }
import ./rules/events { Event }
import ./rules/physics { step_seconds }
import ./rules/recording { Move, Recorder }
import ./rules/records { Records }
import ./rules/species { tree_named }
import ./sounds

const dusk_seconds = 1.6

// The ending plays out in the yard for this long before the portrait covers it.
const curtain_call = 2500ms

// The address says which tree is being played, so a link, a reload and Back all work.
live wanted_tree = tree_named(router.query("tree"))
live records = storage.slot("records", Records {})
pub live best = @records.value.best(@recorder.round.number)

var recorder = Recorder(@wanted_tree)
pub live round = @recorder.round
pub var effects = Effects()
pub var remark: Text = commentary.opening

pub live outcome = @recorder.round.outcome()
pub var is_showing_portrait = false
pub var has_seen_portrait = false

// How far evening has fallen on a lost round, from 0 to 1.
pub var dusk = 0.0

// How long the page has been running, for things that move only for show.
pub var seconds = 0.0

// Time that has passed, but is too short for a step.
var spare_seconds = 0.0

pub fn advance(elapsed: F64) {
  @seconds += elapsed
  @spare_seconds += elapsed
  while @spare_seconds >= step_seconds {
    var events = List<Event>()
    @recorder.step(edit events)
    react_to(events)
    @spare_seconds -= step_seconds
  }

  @effects.advance(elapsed, @recorder.round)
  if @outcome == :decorated { @dusk = min(@dusk + elapsed / dusk_seconds, 1.0) }
}

fn react_to(events: [Event]) {
  for event in events {
    @effects.show(event)
    sounds.play(event)
    if remark_on(event, @recorder.round) is some(words) { @remark = words }
    if outburst_at(event, @recorder.round) is some(words) { @effects.say(words) }
  }
}

// Once the round is over, the narrator has had the last word.
pub fn advise(advice: Str) {
  if @outcome is none { @remark = advice }
}

pub fn make(move: Move) {
  if move is :throw(_) {
    sounds.wake()
    if not @recorder.round.can_throw() { advise(commentary.empty_handed) }
  }

  var events = List<Event>()
  @recorder.make(move, edit events)
  react_to(events)
}

task finish {
  run while @outcome is not none

  ending = @outcome else return
  @remark = commentary.last_word(ending)
  sounds.play_ending(ending)
  (tree, throws) = (@recorder.round.number, @recorder.round.throws)
  if ending == :recovered { @records.change(it => it.note_win(tree, throws)) }
  await sleep(curtain_call)
  @has_seen_portrait = true
  @is_showing_portrait = true
}

task follow_address {
  restart on @wanted_tree

  if @wanted_tree != @recorder.round.number { restart() }
}

pub fn show_portrait(is_showing: Bool) { @is_showing_portrait = is_showing }

pub fn restart() {
  @recorder = Recorder(@wanted_tree)
  @effects = Effects()
  @remark = commentary.opening
  @is_showing_portrait = false
  @has_seen_portrait = false
  @dusk = 0.0
}
