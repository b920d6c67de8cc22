import random

import ./aim { Aim }
import ./events { Event }
import ./perches { hung }
import ./physics { steps_per_second }
import ./players { alike, crowded_loss, each_pile_up, run_for, throw_in_turn }
import ./round { Round }
import ./species { TreeNumber }
import ./support { Perch }
import ./things { Thing }
import ./tree { Tree }
import ./vector { xy }

fn has_shared_fork(round: Round) -> Bool {
  forks = round.items.filter_map(item => {
    if item.place is :in_tree(hold) and hold.perch is :fork(limb) { limb } else { none }
  })

  Set.of(forks).size < forks.size
}

// The least distance between two things in the tree, leaving out the rake.
fn tightest_gap(round: Round) -> F64 {
  stuck = round.items.filter(item => item.is_in_tree() and item.body.thing != :rake)
  var gap = F64.infinity()
  for index, item in stuck {
    for other in stuck[..index] {
      gap = min(gap, item.body.position.distance_to(other.body.position))
    }
  }

  gap
}

test "a thing that's thrown after another neither joins it in its fork nor hides it" {
  (number, throws) = each_pile_up()
  round = throw_in_turn(number, throws)
  expect not has_shared_fork(round)
  expect tightest_gap(round) >= 30.0
}

test "the rake neither joins another thing in its fork, nor is joined" {
  things: List<Thing> = each([:rake, :right_shoe], [:right_shoe, :rake])
  expect not has_shared_fork(throw_in_turn(1, alike(things, Aim { lean: 44, power: 88 })))
}

test "a lost round ends with everything spread out" {
  var round = throw_in_turn(1, crowded_loss)
  _ = run_for(4, edit round)
  expect round.outcome() == :decorated and not has_shared_fork(round)
  expect tightest_gap(round) >= 30.0
}

test "a shoe and the lunchbox can hang side by side from one branch" {
  round = throw_in_turn(1, alike([:right_shoe, :lunchbox], Aim { lean: 36, power: 56 }))
  for thing in [Thing.right_shoe, :lunchbox] {
    expect round.item(thing).perch() == some(:hook(8)) and round.item(thing).body.up().y < -0.5
  }
}

// Something that hangs from a twig of the first tree, with its middle moved to `x` and `y`.
fn hanging_at(thing: Thing, x: F64, y: F64) -> Item {
  (hold, body) = hung(Tree(1), thing)
  Item { place: :in_tree(hold), body: Body { ..body, position: xy(x, y) } }
}

// How fast a shoe at the origin is moving after a nudge from `other`.
fn nudge_from(take other: Item) -> F64 {
  var shoe = hanging_at(:left_shoe, 0.0, 0.0)
  nudge_apart(edit shoe, edit other)
  expect (shoe.body.velocity.x + other.body.velocity.x * other.body.thing.mass).abs() < 0.001
  shoe.body.velocity.x
}

test "things that overlap push each other away, even from the very same point" {
  expect nudge_from(hanging_at(:lunchbox, 42.0, 0.0)) < 0.0
  expect nudge_from(hanging_at(:lunchbox, -5.0, 35.0)) > 0.0
  expect nudge_from(hanging_at(:right_shoe, 0.0, 0.0)) != 0.0
}

test "there's no nudge from the rake, from across a gap, or for what's tipped over its strap" {
  expect nudge_from(hanging_at(:rake, 5.0, 0.0)) == 0.0
  expect nudge_from(hanging_at(:lunchbox, 44.0, 0.0)) == 0.0
  var tipped = hanging_at(:lunchbox, 20.0, 0.0)
  tipped.body.angle = 2.0
  expect nudge_from(tipped) == 0.0
}

test "a hard swing carries one thing past another" {
  var shoe = hanging_at(:left_shoe, -45.0, 0.0), lunchbox = hanging_at(:lunchbox, 0.0, 0.0)
  shoe.body.velocity.x = 700.0
  for _ in 0..steps_per_second / 2 {
    nudge_apart(edit shoe, edit lunchbox)
    shoe.body.drift()
    lunchbox.body.drift()
  }

  expect shoe.body.position.x > lunchbox.body.position.x + 43.0
}

// What falls if the first shoe is at the origin, and these have just stuck this far to its right.
fn dropped_of(newcomers: [(Thing, F64)]) -> List<Event> {
  var items = newcomers.map(((thing, x)) => hanging_at(thing, x, 0.0)), events = List<Event>()
  var shoe = copy Round(1).item(:left_shoe)
  shoe.body.position = xy(0.0, 0.0)
  items.insert(each(0, items.size), shoe)
  drop_one_if_crowded(edit items, Tree(1), edit events)
  events
}

test "of two things that are too near, the one that came last falls" {
  expect dropped_of([(:lunchbox, 29.9)]) == [:freed(:lunchbox)]
  expect dropped_of([(:lunchbox, 30.0), (:rake, 0.0)]) == []

  // The shoe in the middle crowds both of its neighbors, and its fall leaves room for them.
  expect dropped_of([(:lunchbox, 50.0), (:right_shoe, 25.0)]) == [:freed(:right_shoe)]
}

fn sticks_at(number: TreeNumber, thing: Thing, aim: Aim, perch: Perch, x: F64, y: F64) -> Bool {
  round = throw_in_turn(number, [(thing, aim)])
  item = round.item(thing)
  item.place is :in_tree(hold)
    and hold.perch == perch
    and item.body.position.distance_to(xy(x, y)) < 0.01
}

test "a throw that comes near nothing else sticks just where it always has" {
  expect sticks_at(1, :right_shoe, Aim { lean: 22, power: 60 }, :fork(10), -137.654, -485.854)
  expect sticks_at(1, :right_shoe, Aim { lean: 36, power: 56 }, :hook(8), -179.284, -271.192)
  expect sticks_at(1, :ball, Aim { lean: 32, power: 96 }, :fork(10), -138.925, -491.414)
  expect sticks_at(3, :rake, Aim { lean: 30, power: 70 }, :fork(5), -99.340, -414.052)
  expect sticks_at(4, :lunchbox, Aim { lean: 40, power: 85 }, :fork(5), 7.457, -469.325)
}

// Throws everything the same way, in an order and at a pace that `seed` picks, and checks each
// step.
fn pile_up(number: TreeNumber, aim: Aim, seed: u8) {
  var round = Round(number), events = List<Event>(), calm_steps = 0
  var things: List<Thing> = [:right_shoe, :ball, :rake, :lunchbox], rng = random.new(seed)
  rng.shuffle(edit things)
  for thing in things {
    round.choose(thing)
    round.throw(aim, edit events)

    // Some throws come while the last is still in the air, and some after the tree has settled.
    for _ in 0..if thing == things[3] { 1500 } else { rng.below(1200) } {
      round.step(edit events)
      calm_steps = if round.items.any(item => item.is_in_flight()) { 0 } else { calm_steps + 1 }
      expect not has_shared_fork(round)
      if calm_steps >= 2 * steps_per_second { expect tightest_gap(round) >= 30.0 }
    }
  }
}

type Treeward = Int where 10 <= it <= 45
type Hard = Int where 45 <= it <= 100

test "whatever is thrown at one spot, the tree settles with room for each thing" (
  number: TreeNumber,
  lean: Treeward,
  power: Hard,
  seed: u8,
) {
  set_time_limit(3m)
  pile_up(number, Aim { lean, power }, seed)
}

test "a pile-up that nudges can't spread still settles with room for each thing" {
  pile_up(3, Aim { lean: 21, power: 78 }, 239)
}
