// Rounds in which the breeze is switched.
import ./aim { Aim }
import ./events { Event }
import ./physics { steps_per_second }
import ./players { run_for, throw_and_watch }
import ./round { Round }
import ./species { TreeNumber }
import ./vector { Vector }

// The first tree after this many seconds, with the breeze switched at each of `switches`.
fn after(seconds: Int, switches: [Int]) -> Round {
  var round = Round(1)
  for second in 0..seconds {
    if switches.has(second) { round.set_breeze(not round.has_breeze) }
    _ = run_for(1, edit round)
  }

  round
}

// How far apart the left shoe's farthest places are, over the next ten seconds.
fn sway_of_shoe(take round: Round) -> F64 {
  var events = List<Event>(), path = List<Vector>(), widest = 0.0
  for step in 0..10 * steps_per_second {
    round.step(edit events)
    if step % 8 == 0 { path.push(round.item(:left_shoe).body.position) }
  }

  for one in path {
    for other in path { widest = max(widest, one.distance_to(other)) }
  }

  widest
}

test "the shoe comes to rest in still air, and sways again when the breeze is back" {
  expect 6.0 < sway_of_shoe(after(7, [])) < 8.0
  expect sway_of_shoe(after(7, [2])) < 1.0
  expect 6.0 < sway_of_shoe(after(12, [2, 7])) < 8.0
}

fn does_shoe_stick(take round: Round) -> Bool {
  _ = throw_and_watch(Aim { lean: 42, power: 76 }, edit round)
  round.item(:right_shoe).is_in_tree()
}

test "a throw that falls in the breeze sticks in still air, and falls once the breeze is back" {
  expect not does_shoe_stick(after(10, []))
  expect does_shoe_stick(after(10, [2]))
  expect not does_shoe_stick(after(10, [1, 5]))
}

fn after_lunchbox(take round: Round) -> Round {
  round.choose(:lunchbox)
  _ = throw_and_watch(Aim { lean: 14, power: 84 }, edit round)
  _ = run_for(10, edit round)
  round
}

test "in still air the same throw wins, whenever it's made" {
  expect after_lunchbox(after(each(2, 10, 60), [0])).outcome() == :recovered
  expect after_lunchbox(after(2, [])).item(:lunchbox).is_in_tree()
}

type Wait = Int where 0 <= it <= 8

test "a breeze that's back on is in step with one that never stopped" (
  number: TreeNumber,
  before: Wait,
  lull: Wait,
) {
  set_time_limit(2m)
  var switched = Round(number), unswitched = Round(number)
  _ = run_for(before, edit switched)
  switched.set_breeze(false)
  _ = run_for(lull, edit switched)
  switched.set_breeze(true)
  _ = run_for(8, edit switched)
  _ = run_for(before + lull + 8, edit unswitched)
  for limb in 0..switched.tree.limbs.size {
    expect switched.tree.tip(limb).distance_to(unswitched.tree.tip(limb)) < 0.2
  }
}

test "the wind stops in the very next step, with something in the air" {
  var windy = after(2, []), events = List<Event>()
  windy.throw(Aim { lean: -5, power: 100 }, edit events)
  var still = copy windy
  still.set_breeze(false)
  windy.step(edit events)
  still.step(edit events)
  expect still.tree != windy.tree and still.throws == 1
  expect still.item(:right_shoe).is_in_flight()
    and still.item(:right_shoe) == windy.item(:right_shoe)
}

// Switches the breeze for a minute, at about the rate at which the tenth tree sways.
fn drum(edit round: Round) -> List<Event> {
  var events = List<Event>()
  for step in 0..60 * steps_per_second {
    if step % 170 == 0 { round.set_breeze(not round.has_breeze) }
    round.step(edit events)
  }

  events
}

fn grips(round: Round) -> List<F64> {
  round.items.filter_map(item => if item.place is :in_tree(hold) { hold.grip } else { none })
}

// Without a rule against it, eight minutes of this won the round with no throw at all.
test "drumming on the switch doesn't loosen the first shoe" {
  var round = Round(10)
  expect drum(edit round) == [] and grips(round) == [1.0]
}

test "drumming on the switch loosens nothing once a throw has died down" {
  var round = Round(10)
  _ = throw_and_watch(Aim { lean: 20, power: 80 }, edit round)
  _ = run_for(9, edit round)
  before = grips(round)
  expect before.size == 2 and drum(edit round) == [] and grips(round) == before
}

test "a throw's shaking still loosens things after a switch, just as much as without one" {
  var switched = Round(2), unswitched = Round(2)
  for is_on in [false, true] { switched.set_breeze(is_on) }
  happened = bounce_lunchbox_loose(edit switched)
  expect happened.has(:freed(:lunchbox)) and happened == bounce_lunchbox_loose(edit unswitched)
  expect switched.items == unswitched.items and switched.tree == unswitched.tree
}

fn bounce_lunchbox_loose(edit round: Round) -> List<Event> {
  round.choose(:lunchbox)
  throw_and_watch(Aim { lean: 10, power: 95 }, edit round) + run_for(12, edit round)
}
