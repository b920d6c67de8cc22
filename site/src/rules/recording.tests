import ./aim { Lean, Power }
import ./players { with_spot }

// Lets this many tenths of a second go by.
pub fn idle(edit recorder: Recorder, tenths: Int) {
  var events = List<Event>()
  for _ in 0..tenths * steps_per_second / 10 { recorder.step(edit events) }
}

pub fn make(edit recorder: Recorder, move: Move) {
  var events = List<Event>()
  recorder.make(move, edit events)
}

// The lunchbox's throw that wins the first tree, if it's made at the right point in the breeze.
fn throw_to_win(edit recorder: Recorder) {
  make(edit recorder, :choose(:lunchbox))
  make(edit recorder, :throw(Aim { lean: 15, power: 88 }))
  idle(edit recorder, 150)
}

pub fn quick_win() -> Recorder {
  var recorder = Recorder(1)
  idle(edit recorder, 2)
  throw_to_win(edit recorder)
  recorder
}

// This round begins in still air, and its throw wouldn't win in the breeze.
pub fn still_win() -> Recorder {
  var recorder = Recorder(1)
  make(edit recorder, :set_breeze(false))
  idle(edit recorder, 20)
  make(edit recorder, :choose(:lunchbox))
  make(edit recorder, :throw(Aim { lean: 14, power: 84 }))
  idle(edit recorder, 150)
  recorder
}

pub fn throw_to_lose(edit recorder: Recorder) {
  for lean in [44, 44, 38, 23] {
    make(edit recorder, :throw(Aim { lean: Lean(lean), power: 80 }))
    idle(edit recorder, 30)
  }

  idle(edit recorder, 50)
}

pub fn the_loss() -> Recorder {
  var recorder = Recorder(1)
  idle(edit recorder, 2)
  throw_to_lose(edit recorder)
  recorder
}

pub fn recording_of(recorder: Recorder) -> Recording {
  recorder.recording() else panic("the round should be over, and within the limit")
}

type Tenths = Int where -7000 <= it <= 7000
type Pause = Int where 0 <= it <= 200

test "a playback has the same events as the round, and leaves it just the same" (
  tree: TreeNumber,
  moves: List<(Move, Tenths, Pause)>,
) {
  set_time_limit(2m)
  var recorder = Recorder(tree), happened = List<Event>()
  for (move, tenths, pause) in moves {
    if recorder.round.outcome() is not none { break }
    recorder.make(with_spot(move, F64(tenths) / 10.0), edit happened)
    for _ in 0..pause { recorder.step(edit happened) }
  }

  recorder.step(edit happened)
  var playback = Playback(tree), shown = List<Event>()
  so_far = Recording { tree, cues: recorder.cues, steps: recorder.round.steps }
  for _ in 0..so_far.steps { playback.step(so_far, edit shown) }
  expect playback.round == recorder.round and shown == happened
}

test "only a finished round has a recording, and what's done after the end isn't in it" {
  expect Recorder(1).recording() is none
  var recorder = quick_win()
  before = recording_of(recorder)
  expect recorder.round.outcome() == :recovered and before.cues.size == 2
  make(edit recorder, :stride_left)
  make(edit recorder, :set_breeze(false))
  idle(edit recorder, 10)
  expect recorder.recording() == before
}

test "a throw that she couldn't make isn't the latest aim" {
  made = Cue { step: 0, move: :throw(Aim { lean: 1, power: 50 }) }
  refused = Cue { step: 0, move: :throw(Aim { lean: 2, power: 50 }) }
  var playback = Playback(1), events = List<Event>()
  playback.step(
    Recording { tree: 1, cues: [made, made, made, made, refused], steps: 1 },
    edit events,
  )
  expect playback.round.throws == 4 and playback.aim == Aim { lean: 1, power: 50 }
}

expect longest_round == 288_000 and the_loss().round.outcome() == :decorated

test "a round of twenty minutes has a recording, and one that's a step longer hasn't" {
  set_time_limit(3m)
  var standing = Recorder(1), events = List<Event>()
  idle(edit standing, 11_977)

  // The breeze varies how long the win takes, so this tries many to hit those two lengths.
  var lengths = Set<Int>()
  for _ in 0..120 {
    standing.step(edit events)
    for power in [87, 88, 89] {
      var recorder = copy standing
      make(edit recorder, :choose(:lunchbox))
      make(edit recorder, :throw(Aim { lean: 15, power: Power(power) }))
      idle(edit recorder, 30)
      if recorder.round.outcome() is none { continue }
      expect (recorder.recording() is none) == (recorder.round.steps > 288_000)
      lengths.add(recorder.round.steps)
    }
  }

  expect lengths.has(288_000) and lengths.has(288_001)
}
