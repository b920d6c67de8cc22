// A round as the moves that were made in it. The same moves at the same steps always give the same
// round, so that's all that has to be kept to see one again.
import ./aim { Aim }
import ./events { Event }
import ./physics { out_of_numbers, steps_per_second }
import ./round { Move, Round }
import ./species { TreeNumber }

// A longer round than this has no recording.
pub const longest_round = 20 * 60 * steps_per_second

// A move, and how many steps had been taken when it was made.
pub data Cue { step: Int, move: Move }

// `steps` is how long the round lasted.
pub data Recording { tree: TreeNumber, cues: List<Cue>, steps: Int }

fn make_move(edit round: Round, move: Move) -> List<Event> {
  claim terminates
  claim never panics except [out_of_numbers]
  claim round.number == old round.number and round.steps == old round.steps
  claim round.outcome() == old round.outcome()
  claim round.has_breeze == if move is :set_breeze(is_on) { is_on } else { old round.has_breeze }
  claim if old round.outcome() is not none { looks_like(round, old round) }

  var events = List<Event>()
  round.make(move, edit events)
  events
}

fn take_step(edit round: Round) -> List<Event> {
  claim round.number == old round.number
  claim if old round.outcome() is none {
    round.steps == old round.steps + 1
  } else {
    identical(round, old round)
  }

  var events = List<Event>()
  round.step(edit events)
  events
}

// Growing a tree isn't proved to return, and to a proof this is none if it doesn't.
fn start_of(tree: TreeNumber) -> Round? { Round(tree) }

fn after_move(take round: Round, move: Move) -> Round {
  _ = make_move(edit round, move)
  round
}

fn after_step(take round: Round) -> Round {
  _ = take_step(edit round)
  round
}

// The round that these moves give after this many steps. A round that's played and one that's
// played back are both proved to be this one.
pub spec fn round_after(tree: TreeNumber, cues: [Cue], steps: Int) -> Round? {
  decreases cues.size + max(steps, 0)

  if cues.last() is some(cue) and cue.step >= steps {
    return after_move(try round_after(tree, cues[..cues.size - 1], steps), cue.move)
  }

  if steps <= 0 { start_of(tree) } else { after_step(try round_after(tree, cues, steps - 1)) }
}

// The same tree, count and ending, with every branch and thing, and the kid, in the same spot.
pub spec fn looks_like(round: Round, other: Round) -> Bool {
  round.number == other.number
    and round.throws == other.throws
    and round.outcome() == other.outcome()
    and identical(round.tree, other.tree)
    and identical(round.items, other.items)
    and identical(round.kid.x, other.kid.x)
}

// A round that's being played. It can only be changed through this, so no move goes unrecorded.
pub type Recorder { pub readonly round: Round, cues: List<Cue> = [] }
  claim @round.steps >= 0 and every cue in @cues { cue.step <= @round.steps }
  // Once it's over, a pick or a switch of the breeze isn't recorded, and moves nothing.
  claim if @round.outcome() is none {
    identical(some(@round), round_after(@round.number, @cues, @round.steps))
  } else {
    round_after(@round.number, @cues, @round.steps) is some(played) and looks_like(@round, played)
  }

pub fn Recorder.new(tree: TreeNumber) -> Recorder { Recorder { round: Round(tree) } }

pub fn Recorder.step(edit self, edit events: List<Event>) { events.append(take_step(edit @round)) }

pub fn Recorder.make(edit self, move: Move, edit events: List<Event>) {
  if @round.outcome() is none { @cues.push(Cue { step: @round.steps, move }) }
  events.append(make_move(edit @round, move))
}

// Records a move only if this changes the air.
pub fn Recorder.set_breeze(edit self, is_on: Bool) {
  claim @round.has_breeze == is_on

  var events = List<Event>()
  if is_on != @round.has_breeze { @make(:set_breeze(is_on), edit events) }
}

pub fn Recorder.recording(self) -> Recording? {
  // There's one just if the round is over, and took no more than twenty minutes.
  claim (result is not none) == (@round.outcome() is not none and @round.steps <= 288_000)
  claim if result is some(it) {
    round_after(it.tree, it.cues, it.steps) is some(played) and looks_like(@round, played)
  }

  if @round.outcome() is none or @round.steps > longest_round { return none }
  Recording { tree: @round.number, cues: @cues, steps: @round.steps }
}

// A round that's being played again. `aim` is that of its latest throw.
pub type Playback {
  pub readonly round: Round,
  pub readonly aim: Aim? = none,
  pub readonly cues_made: Size = 0,
}

// It's just where the recorded round was, after as many moves and steps.
pub spec fn Playback.follows(self, recording: Recording) -> Bool {
  @round.number == recording.tree
    and @round.steps >= 0
    and @cues_made <= recording.cues.size
    and (every cue in recording.cues[..@cues_made] { cue.step <= @round.steps })
    and identical(
      some(@round),
      round_after(recording.tree, recording.cues[..@cues_made], @round.steps),
    )
}

pub fn Playback.new(tree: TreeNumber) -> Playback {
  claim result.cues_made == 0 and result.round.steps == 0 and result.round.number == tree
  claim identical(some(result.round), round_after(tree, [], 0))

  Playback { round: Round(tree) }
}

// Makes the moves that are due, and takes a step.
pub fn Playback.step(edit self, recording: Recording, edit events: List<Event>) {
  claim terminates
  claim never panics except [out_of_numbers]
  claim if old @follows(recording) { @follows(recording) }
  claim if old @round.outcome() is none { @round.steps == old @round.steps + 1 }

  while recording.cues.get(@cues_made) is some(cue) and cue.step == @round.steps {
    invariant if old @follows(recording) { @follows(recording) }
    invariant @round.steps == old @round.steps and @round.outcome() == old @round.outcome()

    if cue.move is :throw(aim) and @round.can_throw() { @aim = aim }
    events.append(make_move(edit @round, cue.move))
    @cues_made += 1
  }

  events.append(take_step(edit @round))
}
