// What becomes of things in the tree when nothing more is thrown.
import random

import ./aim { Aim, Lean, Power }
import ./events { Event }
import ./item { Item }
import ./measures { hair, margins }
import ./perches { places_for }
import ./physics { steps_per_second }
import ./players { run_for, throw_and_watch }
import ./round { Round, round_with }
import ./species { TreeNumber }
import ./things { Thing }
import ./tree { Tree }

fn grip_of(thing: Thing, round: Round) -> F64? {
  if round.item(thing).place is :in_tree(hold) { hold.grip } else { none }
}

fn after_throwing(number: TreeNumber, thing: Thing, aim: Aim) -> Round {
  var round = Round(number)
  round.choose(thing)
  _ = throw_and_watch(aim, edit round)
  round
}

test "the weight of the shoe doesn't work loose a lunchbox that hangs from the same twig" {
  (number, aim) = each((883, Aim { lean: 15, power: 95 }), (68, Aim { lean: 13, power: 70 }))
  var round = after_throwing(TreeNumber(number), :lunchbox, aim)
  expect round.item(:lunchbox).perch() == round.item(:left_shoe).perch()
  _ = run_for(4, edit round)
  grip = grip_of(:lunchbox, round)
  expect run_for(20, edit round) == []
  expect grip is not none and grip_of(:lunchbox, round) == grip
}

test "a lunchbox in a thin fork doesn't shake itself out" {
  (number, aim) = each((140, Aim { lean: 17, power: 49 }), (991, Aim { lean: 12, power: 74 }))
  var round = after_throwing(TreeNumber(number), :lunchbox, aim)
  expect round.item(:lunchbox).perch() is some(:fork(_))
  _ = run_for(2, edit round)
  grip = grip_of(:lunchbox, round)
  expect run_for(20, edit round) == []
  expect grip is not none and grip_of(:lunchbox, round) == grip
}

test "a shoe that leans on the lunchbox doesn't go on wearing loose" {
  var round = after_throwing(234, :lunchbox, Aim { lean: 20, power: 80 })
  _ = run_for(6, edit round)
  expect is_within(46.0, round.item(:left_shoe), round)
  grip = grip_of(:left_shoe, round)
  expect run_for(20, edit round) == []
  expect grip is not none and grip_of(:left_shoe, round) == grip
}

test "a shoe that leans on the other doesn't rattle itself out of the tree" {
  var round = after_throwing(2, :lunchbox, Aim { lean: 25, power: 55 })
  _ = throw_and_watch(Aim { lean: 23, power: 55 }, edit round)
  expect is_within(46.0, round.item(:left_shoe), round)
  expect run_for(20, edit round) == []
}

test "a ball falls late, and rightly, from a fork that the breeze tips past level" {
  var round = after_throwing(537, :ball, Aim { lean: 27, power: 53 })
  expect round.item(:ball).perch() == some(:fork(4))
  expect leave_alone(edit round) == [(:ball, :unsupported)]
}

test "a lunchbox falls late, and rightly, from a twig that it set bouncing" {
  var round = after_throwing(2, :lunchbox, Aim { lean: 10, power: 95 })
  expect leave_alone(edit round) == [(:lunchbox, :shaken)]
}

type Cause = shaken | unsupported | crowded

fn is_within(distance: F64, item: Item, round: Round) -> Bool {
  item.body.thing != :rake and round.items.any(other => {
    other.is_in_tree()
      and other.body.thing != item.body.thing
      and other.body.thing != :rake
      and other.body.position.distance_to(item.body.position) < distance
  })
}

// Takes a step with nothing in the air, and returns what fell and why. It expects a cause that
// could be seen on the screen for every fall, and for every loss of grip.
fn checked_step(edit round: Round) -> List<(Thing, Cause)> {
  held = round.items.filter_map(item => {
    if item.place is :in_tree(hold) {
      (item.body.thing, hold, round.tree.position(hold.spot()))
    } else {
      none
    }
  })

  var events = List<Event>(), falls = List<(Thing, Cause)>()
  round.step(edit events)
  for (thing, hold, was_at) in held {
    item = round.item(thing)
    speed = round.tree.position(hold.spot()).distance_to(was_at) * F64(steps_per_second)
    most_wear = max(speed - 30.0, 0.0) / F64(steps_per_second) / 170.0 / hold.stubbornness + 1e-9
    if grip_of(thing, round) is some(grip) {
      expect 0.0 <= hold.grip - grip <= most_wear
    } else if hold.grip <= most_wear {
      falls.push((thing, :shaken))
    } else if margins(round.tree, hold.perch, item.body).any(margin => margin < hair) {
      falls.push((thing, :unsupported))
    } else {
      expect is_within(30.0, item, round)
      falls.push((thing, :crowded))
    }
  }

  falls
}

// Waits until nothing has been in the air for 14 seconds, and returns what fell and why. After ten
// of them the tree has to be at rest.
fn leave_alone(edit round: Round) -> List<(Thing, Cause)> {
  var falls = List<(Thing, Cause)>(), calm_steps = 0, events = List<Event>()
  for _ in 0..120 * steps_per_second {
    if round.outcome() is not none or calm_steps == 14 * steps_per_second { return falls }
    if round.items.any(item => item.is_in_flight()) {
      round.step(edit events)
      calm_steps = 0
      continue
    }

    grips = Thing.all.map(thing => grip_of(thing, round))
    fallen = checked_step(edit round)
    falls.extend(fallen)
    calm_steps += 1
    if calm_steps > 10 * steps_per_second and fallen.is_empty() {
      expect Thing.all.map(thing => grip_of(thing, round)) == grips
    }
  }

  panic("the tree never settled")
}

// Throws three things at the tree, which can't end the round, and then leaves it alone.
fn throw_three_and_leave(number: TreeNumber, seed: Int) -> Round {
  var round = Round(number), rng = random.new(seed)
  var things: List<Thing> = [:right_shoe, :ball, :rake, :lunchbox]
  rng.shuffle(edit things)
  for thing in things[..3] {
    round.choose(thing)
    aim = Aim { lean: Lean(rng.between(10, 45)), power: Power(rng.between(45, 100)) }
    _ = throw_and_watch(aim, edit round)
  }

  _ = leave_alone(edit round)
  round
}

test "whatever is left alone stays up, unless there's a cause for its fall" (
  number: TreeNumber,
  seed: u16,
) {
  set_time_limit(3m)
  _ = throw_three_and_leave(number, seed)
}

test "each thing stays up when it's left alone, in a fork and on any strap that it has" {
  set_time_limit(3m)
  var stayed = Set<(Thing, Bool)>()
  for number in 1..=24 {
    for item in throw_three_and_leave(number, number).items[1..] {
      if item.perch() is some(perch) { stayed.add((item.body.thing, perch is :fork(_))) }
    }
  }

  expect stayed.size == 7
}

// These are one tree of each species.
test "two things that touch come to rest, on any two perches of a tree" {
  set_time_limit(3m)
  number = TreeNumber(each(7..=10))
  tree = Tree(number)
  var pairs = 0
  for thing in [Thing.right_shoe, :ball, :lunchbox] {
    for shoe in places_for(:left_shoe, tree) {
      for other in places_for(thing, tree) {
        is_one_fork = shoe.perch() is some(:fork(_)) and shoe.perch() == other.perch()
        if is_one_fork or shoe.body.position.distance_to(other.body.position) > 50.0 { continue }
        var round = round_with(number, [shoe, other])
        _ = leave_alone(edit round)
        pairs += 1
      }
    }
  }

  expect pairs >= 30
}
