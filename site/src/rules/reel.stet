// A recording that's ready to show. It has been played through once, out of sight, to see that it's
// a whole round and to find the waits to cut. That takes seconds for the longest.
import ./events { Event }
import ./physics { steps_per_second }
import ./recording { Playback, Recording, longest_round }
import ./round { Round }

// A long wait is shown for this many steps from its start.
const lead_out = steps_per_second * 5 / 4

// It's taken up again between one and two of these before its end.
const lead_in = steps_per_second / 2

// The breeze blows on through a wait, so a cut can't just leave its steps out. `cuts` has the step
// at which each begins, and the playback as it really stood at the other end.
pub type Reel {
  pub readonly recording: Recording,
  pub readonly ending: Round,
  cuts: Map<Int, Playback>,
}

// Gives none unless the round ends when the recording says, and within the limit.
pub fn rehearse(take recording: Recording) -> Reel? {
  if recording.steps > longest_round { return none }
  var playback = Playback(recording.tree), cuts = Map<Int, Playback>()
  var waiting_since = 0, earlier = copy playback, latest = copy playback
  for step in 0..recording.steps {
    if playback.round.outcome() is not none { return none }
    if step % lead_in == 0 { earlier = replace(edit latest, playback) }
    var events = List<Event>()
    playback.step(recording.cues, edit events)
    if events.is_empty() and is_waiting(playback.round) { continue }
    if waiting_since + lead_out < earlier.round.steps { cuts[waiting_since + lead_out] = earlier }
    waiting_since = step + 1
  }

  if playback.round.outcome() is none { return none }
  Reel { recording, ending: playback.round, cuts }
}

fn is_waiting(round: Round) -> Bool {
  round.outcome() is none
    and not round.kid.is_running()
    and not round.items.any(item => item.is_in_flight())
}

// Moves a playback of this reel on by one step of what's shown.
pub fn Reel.show_next(self, edit playback: Playback, edit events: List<Event>) {
  if @cuts.get(playback.round.steps) is some(later) { playback = later }
  playback.step(@recording.cues, edit events)
}
