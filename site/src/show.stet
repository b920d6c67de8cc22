// What my round and a replay have in common: the pace of the steps, and all that's shown and said
// about them. Each has its own Pace and Show, and neither of those can change a round.
import ./commentary { last_word, outburst_at, remark_on }
import ./paint/effects { Effects }
import ./rules/events { Event }
import ./rules/physics { step_seconds }
import ./rules/round { Round }
import ./sounds

const dusk_seconds = 1.6

// Turns the time between frames into whole steps. `spare_seconds` is what's left over.
pub type Pace { spare_seconds: F64 = 0.0 }

pub fn Pace.new() -> Pace { Pace {} }

// How many steps a round should take, now that `elapsed` more seconds have passed.
pub fn Pace.steps_due(edit self, elapsed: F64) -> Int {
  var steps = 0
  @spare_seconds += elapsed
  while @spare_seconds >= step_seconds {
    @spare_seconds -= step_seconds
    steps += 1
  }

  steps
}

pub data Show {
  remark: Text,
  effects: Effects = Effects(),

  // How far evening has fallen on a lost round, from 0 to 1.
  dusk: F64 = 0.0,

  // How long it has been running, for things that move only for show.
  seconds: F64 = 0.0,
  has_had_last_word: Bool = false,
}

// Call this once in each frame, after the round has taken its steps.
pub fn Show.advance(edit self, elapsed: F64, round: Round) {
  @seconds += elapsed
  @effects.advance(elapsed, round)
  if round.outcome() == :decorated { @dusk = min(@dusk + elapsed / dusk_seconds, 1.0) }
  if round.outcome() is some(outcome) and not @has_had_last_word {
    @has_had_last_word = true
    @remark = last_word(outcome)
    sounds.play_ending(outcome)
  }
}

pub fn Show.react_to(edit self, event: Event, round: Round) {
  @effects.show(event)
  sounds.play(event)
  if remark_on(event, round) is some(words) { @remark = words }
  if outburst_at(event, round) is some(words) { @effects.say(words) }
}
