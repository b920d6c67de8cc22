import random

import ./aim { Aim, Lean, Power }
import ./recording {
  Recorder, idle, make, quick_win, recording_of, still_win, the_loss, throw_to_lose,
}
import ./species { TreeNumber }
import ./things { Thing }

data Showing { ending: Round, events: List<Event>, waits: List<F64>, busy_steps: Int }

fn is_busy(round: Round) -> Bool {
  round.kid.velocity.abs() > 1.0 or round.items.any(item => item.place is :in_flight(_))
}

// Plays a round to its end, and times each wait.
fn showing(tree: TreeNumber, step: fn(edit Playback, edit List<Event>)) -> Showing {
  var playback = Playback(tree), events = List<Event>(), waits: List<F64> = [0.0], busy_steps = 0
  while playback.round.outcome() is none {
    step(edit playback, edit events)
    if is_busy(playback.round) {
      busy_steps += 1
      if waits.last() != 0.0 { waits.push(0.0) }
    } else {
      waits[waits.size - 1] += 1.0 / 240.0
    }
  }

  Showing { ending: playback.round, events, waits, busy_steps }
}

// Shows a round with its cuts, and sees that only waiting is missing. Gives the waits in seconds.
fn waits_shown(recorder: Recorder) -> List<F64> {
  recording = recording_of(recorder)
  reel = rehearse(recording) else panic("a round that was played should rehearse")
  whole = showing(recording.tree, (edit it, edit events) => it.step(recording, edit events))
  cut = showing(recording.tree, (edit it, edit events) => reel.show_next(edit it, edit events))
  expect cut.ending == recorder.round and reel.ending == recorder.round
  expect cut.events == whole.events and cut.busy_steps == whole.busy_steps
  expect cut.waits.size == whole.waits.size
  for index, wait in whole.waits { expect cut.waits[index] >= min(wait, 1.7) }
  cut.waits
}

test "a minute of standing is cut to about two seconds, even if she picks things meanwhile" {
  var recorder = Recorder(1)
  for thing in [Thing.rake, :ball, :lunchbox, :right_shoe] {
    idle(edit recorder, 157)
    make(edit recorder, :choose(thing))
  }

  idle(edit recorder, 2)
  throw_to_lose(edit recorder)
  waits = waits_shown(recorder)
  expect waits[0] >= 1.7 and waits.all(wait => wait <= 2.3)
}

test "a wait is cut to about two seconds, however often the breeze is switched in it" {
  var recorder = Recorder(1)
  for _ in 0..10 {
    idle(edit recorder, 50)
    make(edit recorder, :set_breeze(not recorder.round.has_breeze))
  }

  idle(edit recorder, 130)
  throw_to_lose(edit recorder)
  waits = waits_shown(recorder)
  expect waits[0] >= 1.7 and waits.all(wait => wait <= 2.3)
}

test "a win in still air is played back in still air" {
  win = recording_of(still_win())
  expect rehearse(win)?.ending == still_win().round and still_win().round.outcome() == :recovered
  expect rehearse(Recording { ..win, cues: win.cues[1..] }) is none
}

test "a round with no long wait isn't cut" {
  expect rehearse(recording_of(quick_win()))?.cuts.size == 0
}

// Throws at random, with waits of up to eight seconds, until the round is over or far too long.
fn played_at_random(tree: TreeNumber) -> Recorder {
  var recorder = Recorder(tree), rng = random.new(tree)
  for _ in 0..60 {
    if recorder.round.outcome() is not none { break }
    make(edit recorder, :choose(Thing.all[rng.below(5)]))
    idle(edit recorder, rng.below(20))
    if recorder.round.outcome() is not none { break }
    if rng.chance(0.3) { make(edit recorder, :walk_to(rng.float() * -200.0 - 200.0)) }
    aim = Aim { lean: Lean(rng.between(15, 45)), power: Power(rng.between(60, 95)) }
    make(edit recorder, :throw(aim))
    idle(edit recorder, rng.below(80))
  }

  recorder
}

test "whatever the round, the cuts take out waiting and nothing else" {
  set_time_limit(3m)
  var finished = 0
  for tree in 1..=8 {
    recorder = played_at_random(tree)
    if recorder.round.outcome() is none { continue }
    finished += 1

    // A ball that rolls to her or a wall parts one wait into two.
    expect waits_shown(recorder).all(wait => wait <= 4.0)
  }

  expect finished >= 6
}

test "a recording that isn't a whole round is refused" {
  loss = recording_of(the_loss())
  expect rehearse(loss) is not none
  expect rehearse(Recording { ..loss, steps: loss.steps - 1 }) is none
  expect rehearse(Recording { ..loss, steps: loss.steps + 1 }) is none
  expect rehearse(Recording { ..loss, cues: loss.cues[..3] }) is none
  expect rehearse(Recording { ..loss, tree: 2 }) is none
  expect rehearse(Recording { tree: 1, cues: [], steps: 0 }) is none
  expect rehearse(Recording { tree: 1, cues: [], steps: Int.max_value() }) is none
}
