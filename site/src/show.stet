// All that's shown and said about a round, but has no effect on it. My round and a replay each have
// their own.
import ./commentary { last_word, outburst_at, remark_on }
import ./paint/effects { Effects }
import ./rules/events { Event }
import ./rules/round { Outcome, Round }
import ./sounds

const dusk_seconds = 1.6

// The ending plays out in the yard for this long before the portrait covers it.
pub const curtain_call = 2500ms

pub data Show {
  remark: Text,
  effects: Effects = Effects(),

  // How far evening has fallen on a lost round, from 0 to 1.
  dusk: F64 = 0.0,

  // How long it has been running, for things that move only for show.
  seconds: F64 = 0.0,
}

pub fn Show.advance(edit self, elapsed: F64, round: Round) {
  @seconds += elapsed
  @effects.advance(elapsed, round)
  if round.outcome() == :decorated { @dusk = min(@dusk + elapsed / dusk_seconds, 1.0) }
}

pub fn Show.react_to(edit self, event: Event, round: Round) {
  @effects.show(event)
  sounds.play(event)
  if remark_on(event, round) is some(words) { @remark = words }
  if outburst_at(event, round) is some(words) { @effects.say(words) }
}

pub fn Show.end_with(edit self, outcome: Outcome) {
  @remark = last_word(outcome)
  sounds.play_ending(outcome)
}
