// Helpers that play rounds.
import random { Rng }

import ./aim { Aim, Lean, Power }
import ./events { Event }
import ./item { is_anything_in_air }
import ./physics { steps_per_second }
import ./round { Move, Round }
import ./species { TreeNumber }
import ./things { Thing }
import ./vector { Vector }

pub fn run_for(seconds: Int, edit round: Round) -> List<Event> {
  var events = List<Event>()
  for _ in 0..seconds * steps_per_second { round.step(edit events) }
  events
}

pub data EndlessFlight { tree: TreeNumber }

// One throw can bring down several things in turn, but it's all over well within this time.
const longest_watch = 30 * steps_per_second

// Waits until nothing has been in the air for a second. The test fails if that takes more than
// `most_steps`, so that a flight which never ends can't hang it.
pub fn watch(edit round: Round, most_steps: Int = longest_watch) -> List<Event> {
  var events = List<Event>(), steps = 0
  while is_anything_in_air(round.items) {
    while is_anything_in_air(round.items) {
      if steps >= most_steps { fail EndlessFlight { tree: round.number } }
      round.step(edit events)
      steps += 1
    }

    events.append(run_for(1, edit round))
    steps += steps_per_second
  }

  events
}

pub fn throw_and_watch(aim: Aim, edit round: Round) -> List<Event> {
  var events = List<Event>()
  round.throw(aim, edit events)
  events + watch(edit round)
}

test "watching fails when a flight outlasts its limit" {
  var round = Round(1), events = List<Event>()
  round.throw(Aim { lean: -5, power: 100 }, edit events)
  expect watch(edit round, most_steps: steps_per_second) fails EndlessFlight { tree: 1 }
}

// Starts a fifth of a second into a round, and waits four seconds after each throw.
pub fn throw_in_turn(number: TreeNumber, throws: [(Thing, Aim)]) -> Round {
  var round = Round(number), events = List<Event>()
  for _ in 0..steps_per_second / 5 { round.step(edit events) }
  for (thing, aim) in throws {
    round.choose(thing)
    round.throw(aim, edit events)
    _ = run_for(4, edit round)
  }

  round
}

// A drawn F64 is seldom in the yard, so a test draws the spot for a walk by itself.
pub fn with_spot(move: Move, x: F64) -> Move {
  if move is :walk_to(_) { :walk_to(x) } else { move }
}

pub fn alike(things: [Thing], aim: Aim) -> List<(Thing, Aim)> { things.map(thing => (thing, aim)) }

// A tree, and two throws of which the second arrives just where the first has stuck.
pub fn each_pile_up() -> (TreeNumber, List<(Thing, Aim)>) {
  match each(1..=4) {
    1 => (2, alike([:right_shoe, :lunchbox], Aim { lean: 20, power: 52 }))
    2 => (1, alike([:right_shoe, :lunchbox], Aim { lean: 22, power: 60 }))
    3 => (1, alike([:ball, :right_shoe], Aim { lean: 32, power: 96 }))
    else => (1, alike([:right_shoe, :lunchbox], Aim { lean: 36, power: 56 }))
  }
}

// These lose the first tree, and the last two catch on one low branch.
pub const crowded_loss: List<(Thing, Aim)> = [
  (:ball, Aim { lean: 32, power: 96 }),
  (:rake, Aim { lean: 44, power: 88 }),
  (:right_shoe, Aim { lean: 38, power: 49 }),
  (:lunchbox, Aim { lean: 38, power: 49 }),
]

// The aim at this power that would pass nearest to `target` on its way up, with no tree in the way.
pub fn aim_at(target: Vector, from: Vector, power: Power) -> Aim {
  var best = Aim { lean: 0, power }, nearest = F64.infinity()
  for degrees in -80..=80 {
    aim = Aim { lean: Lean(degrees), power }
    for tick in 0..40 {
      miss = (from + aim.travel(F64(tick) * 0.025)).distance_to(target)
      if miss < nearest { (best, nearest) = (aim, miss) }
    }
  }

  best
}

// Takes a turn as a fair player might: picks anything, stands anywhere, and aims roughly at
// something that's stuck.
pub fn take_turn(edit round: Round, edit rng: Rng) -> List<Event> {
  stuck = round.items.filter(item => item.is_in_tree()).map(item => item.body.position)
  spare = round.items.filter(item => not item.is_in_tree()).map(item => item.body.thing)
  (some(target), some(thing)) =
    (rng.choice(stuck), rng.choice(spare)) else return run_for(2, edit round)
  round.choose(thing)
  var events = run_for(2, edit round)
  round.walk_to(target.x + F64(rng.between(-320, 320)))
  events.append(run_for(2, edit round))
  aim = aim_at(target, round.kid.hand(), Power(rng.between(70, 100)))
  lean = Lean((aim.lean + rng.between(-3, 3)).clamp(-80, 80))
  events + throw_and_watch(Aim { ..aim, lean }, edit round)
}
