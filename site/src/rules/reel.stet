// A recording that's ready to show. It has been played through once, out of sight, to see that it's
// a whole round and to find the waits to cut. That takes seconds for the longest.
import ./events { Event }
import ./item { is_anything_in_air }
import ./physics { out_of_numbers, steps_per_second }
import ./recording { Playback, Recording, longest_round, round_after }
import ./round { Round }

// A long wait is shown for this many steps from its start.
const lead_out = steps_per_second * 5 / 4

// It's taken up again between one and two of these before its end.
const lead_in = steps_per_second / 2

// The tree sways on through a wait, so a cut can't just leave its steps out. `cuts` has the step
// at which each begins, and the playback as it really stood at the other end.
pub type Reel {
  pub readonly recording: Recording,
  pub readonly ending: Round,
  cuts: Map<Int, Playback>,
}
  // It holds a finished round, of no more than twenty minutes.
  claim @ending.outcome() is not none and @ending.steps <= 288_000
  claim identical(some(@ending), round_after(@recording.tree, @recording.cues, @recording.steps))
  // Each cut leads forward, to where the round really went.
  claim every from, later in @cuts { from < later.round.steps and later.follows(@recording) }

// Gives none unless the round ends when the recording says, and within the limit.
pub fn rehearse(take recording: Recording) -> Reel? {
  claim if result is some(reel) { identical(reel.recording, recording) }

  if not (0 <= recording.steps <= longest_round) { return none }
  var playback = Playback(recording.tree), cuts = Map<Int, Playback>()
  var waiting_since = 0, earlier = copy playback, latest = copy playback
  for step in 0..recording.steps {
    invariant playback.round.steps == step and playback.follows(recording)
    invariant earlier.follows(recording) and latest.follows(recording)

    if playback.round.outcome() is not none { return none }
    if step % lead_in == 0 { earlier = replace(edit latest, playback) }
    var events = List<Event>()
    playback.step(recording, edit events)
    if events.is_empty() and is_waiting(playback.round) { continue }
    if waiting_since + lead_out < earlier.round.steps { cuts[waiting_since + lead_out] = earlier }
    waiting_since = step + 1
  }

  if playback.round.outcome() is none or playback.cues_made < recording.cues.size { return none }
  Reel { recording, ending: playback.round, cuts }
}

fn is_waiting(round: Round) -> Bool {
  round.outcome() is none and not round.kid.is_running() and not is_anything_in_air(round.items)
}

// Moves a playback of this reel on by one step of what's shown.
pub fn Reel.show_next(self, edit playback: Playback, edit events: List<Event>) {
  claim terminates
  claim never panics except [out_of_numbers]
  claim if old playback.follows(@recording) { playback.follows(@recording) }

  if @cuts.get(playback.round.steps) is some(later) { playback = later }
  playback.step(@recording, edit events)
}
