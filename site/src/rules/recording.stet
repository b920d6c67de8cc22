// A round as the moves that were made in it. The same moves at the same steps always give the same
// round, so that's all that has to be kept to see one again.
import ./aim { Aim }
import ./events { Event }
import ./physics { steps_per_second }
import ./round { Round }
import ./species { TreeNumber }
import ./things { Thing }

// A longer round than this has no recording.
pub const longest_round = 20 * 60 * steps_per_second

// How far a key sends her from where she is.
const stride = 50.0

// All that a player can do to a round.
pub type Move = throw(Aim) | choose(Thing) | walk_to(F64) | stride_left | stride_right

// A move, and how many steps had been taken when it was made.
pub data Cue { step: Int, move: Move }

// `steps` is how long the round lasted.
pub data Recording { tree: TreeNumber, cues: List<Cue>, steps: Int }

fn make_move(edit round: Round, move: Move, edit events: List<Event>) {
  match move {
    :throw(aim) => round.throw(aim, edit events)
    :choose(thing) => round.choose(thing)
    :walk_to(x) => round.walk_to(x)
    :stride_left => round.walk_to(round.kid.x - stride)
    :stride_right => round.walk_to(round.kid.x + stride)
  }
}

// A round that's being played. It can only be changed through this, so no move goes unrecorded.
pub type Recorder { pub readonly round: Round, cues: List<Cue> = [] }

pub fn Recorder.new(tree: TreeNumber) -> Recorder { Recorder { round: Round(tree) } }

pub fn Recorder.step(edit self, edit events: List<Event>) { @round.step(edit events) }

pub fn Recorder.make(edit self, move: Move, edit events: List<Event>) {
  if @round.outcome() is none { @cues.push(Cue { step: @round.steps, move }) }
  make_move(edit @round, move, edit events)
}

pub fn Recorder.recording(self) -> Recording? {
  if @round.outcome() is none or @round.steps > longest_round { return none }
  Recording { tree: @round.number, cues: @cues, steps: @round.steps }
}

// A round that's being played again. `aim` is that of its latest throw.
pub type Playback { pub readonly round: Round, pub readonly aim: Aim? = none, cues_made: Size = 0 }

pub fn Playback.new(tree: TreeNumber) -> Playback { Playback { round: Round(tree) } }

// Makes the moves that are due, and takes a step.
pub fn Playback.step(edit self, cues: [Cue], edit events: List<Event>) {
  while cues.get(@cues_made) is some(cue) and cue.step == @round.steps {
    if cue.move is :throw(aim) and @round.can_throw() { @aim = aim }
    make_move(edit @round, cue.move, edit events)
    @cues_made += 1
  }

  @round.step(edit events)
}
