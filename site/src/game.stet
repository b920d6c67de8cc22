// The round that's being played, and the passing of time.
import ./rules/aim { Aim }
import ./rules/events { Event }
import ./rules/physics { step_seconds }
import ./rules/round { Round }
import ./rules/things { Thing }

pub var round = Round(1)

// How long the page has been running, for things that move only for show.
pub var seconds = 0.0

// Time that has passed, but is too short for a step.
var spare_seconds = 0.0

pub fn advance(elapsed: F64) {
  @seconds += elapsed
  @spare_seconds += elapsed
  var events = List<Event>()
  while @spare_seconds >= step_seconds {
    @round.step(edit events)
    @spare_seconds -= step_seconds
  }
}

pub fn throw(aim: Aim) {
  var events = List<Event>()
  @round.throw(aim, edit events)
}

pub fn choose(thing: Thing) { @round.choose(thing) }
pub fn walk_to(x: F64) { @round.walk_to(x) }
