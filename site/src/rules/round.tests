import random

import ./aim { Lean }
import ./measures { is_hovering }
import ./players {
  crowded_loss, run_for, take_turn, throw_and_watch, throw_in_turn, watch, with_spot,
}
import ./species { last_tree }

// From where she starts, this goes away from the tree, and lands by the left house.
const lob_aside = Aim { lean: -15, power: 10 }

fn places(round: Round) -> Text {
  names = round.items.map(item => match item.place {
    :in_hand => "hand"
    :in_flight(_) => "air"
    :in_tree(_) => "tree"
    :on_ground => "ground"
  })

  names.join(" ")
}

test "every tree starts with the left shoe high up, and the rest in hand" {
  set_time_limit(5m)
  for number in 1..=last_tree {
    round = Round(number)
    expect places(round) == "tree hand hand hand hand" and round.outcome() is none
    expect -720.0 < round.item(:left_shoe).body.position.y < -300.0
  }
}

test "the breeze alone never loosens the shoe" {
  var round = Round(each(1, 2, 3, 4, last_tree))
  expect run_for(20, edit round) == []
  expect round.item(:left_shoe).place is :in_tree(hold) and hold.grip == 1.0
}

test "a whole gust of the breeze doesn't loosen the shoe in any tree" {
  set_time_limit(5m)
  for number in 1..=last_tree {
    var round = Round(number)
    expect run_for(7, edit round) == []
    expect round.item(:left_shoe).place is :in_tree(hold) and hold.grip == 1.0
  }
}

test "what falls stays on the ground until it's fetched, and can then be thrown again" {
  var round = Round(1)
  _ = throw_and_watch(lob_aside, edit round)
  _ = run_for(2, edit round)
  expect places(round) == "tree ground hand hand hand" and round.chosen == :ball

  round.choose(:right_shoe)
  expect not round.can_throw()
  expect run_for(2, edit round) == [:picked_up(:right_shoe)]
  expect throw_and_watch(lob_aside, edit round).has(:thrown(:right_shoe)) and round.throws == 2
}

test "she can fetch anything that ends up against either house" {
  (thing, side) = (each(Thing.right_shoe, :ball, :rake, :lunchbox), each(-1, 1))
  var round = Round(1)
  round.walk_to(F64(side) * 9000.0)
  _ = run_for(2, edit round)
  round.choose(thing)
  var events = List<Event>()
  round.throw(Aim { lean: Lean(side * 2), power: 10 }, edit events)
  round.walk_to(F64(side) * -9000.0)
  _ = run_for(5, edit round)
  expect round.item(thing).is_on_ground() and round.item(thing).body.position.x.abs() > 440.0

  round.choose(thing)
  expect run_for(2, edit round) == [:picked_up(thing)] and round.can_throw()
}

test "she can't choose what's in the tree" {
  var round = Round(1)
  round.choose(:left_shoe)
  expect round.chosen == :right_shoe and round.can_throw()
}

test "choosing something in hand, or walking off, calls off a fetch" {
  var round = Round(1)
  _ = throw_and_watch(lob_aside, edit round)
  round.choose(:right_shoe)
  if each(true, false) { round.choose(:ball) } else { round.walk_to(0.0) }
  _ = run_for(2, edit round)
  expect places(round) == "tree ground hand hand hand" and round.chosen == :ball
}

test "empty hands don't lose the round, and she goes to fetch something" {
  var round = Round(1), events = List<Event>()
  for _ in 0..5 { round.throw(lob_aside, edit events) }
  expect places(round) == "tree air air air air" and round.throws == 4 and round.outcome() is none
  _ = run_for(5, edit round)
  expect round.can_throw()
}

test "she stops short of the houses" {
  var round = Round(1)
  round.walk_to(9000.0)
  _ = run_for(3, edit round)
  expect round.kid.x.is_near(500.0, 0.01) and round.kid.errand == :stand
}

test "a full tree gets four seconds, whatever she does meanwhile, and then it's the portrait" {
  var round = throw_in_turn(1, crowded_loss[..3]), events = List<Event>()
  round.choose(crowded_loss[3].0)
  round.throw(crowded_loss[3].1, edit events)
  for _ in 0..1000 {
    if places(round) != "tree tree tree tree tree" { round.step(edit events) }
  }

  // The step that filled the tree was the first of the 960.
  fidgets: List<Input> = [
    :move(:walk_to(0.0)),
    :move(:choose(:ball)),
    :move(:throw(lob_aside)),
    :step,
  ]
  expect stays_full(edit round, List.filled(958, fidgets).flat_map(inputs => inputs))
  expect round.outcome() is none
  round.step(edit events)
  expect round.outcome() == :decorated and round.throws == 4
}

test "a fair player wins some rounds and loses some, and nothing hovers on the way" {
  set_time_limit(3m)
  var outcomes = List<Outcome>()
  for number in 1..=12 {
    var round = Round(number), rng = random.new(number + 1000)
    while round.outcome() is none and round.throws < 25 {
      _ = take_turn(edit round, edit rng)
      for item in round.items {
        expect not is_hovering(item, round.tree)
        if item.is_on_ground() { expect item.body.position.y == -item.body.clearance() }
      }
    }

    outcome = round.outcome() else continue
    outcomes.push(outcome)
    ending = if outcome == :recovered { "hand" } else { "tree" }
    expect places(round) == List.filled(5, ending).join(" ")
  }

  expect outcomes.count(outcome => outcome == :recovered) >= 3
  expect outcomes.count(outcome => outcome == :decorated) >= 2
}

type Stand = Int where -600 <= it <= 600

test "however hurriedly it's played, nothing hovers, sinks, leaves the yard or gets out of reach" (
  number: TreeNumber,
  moves: [(Move, Stand, u8); 17],
) {
  set_time_limit(3m)
  var round = Round(number), events = List<Event>()
  for (move, stand, pause) in moves {
    round.make(with_spot(move, F64(stand)), edit events)
    for _ in 0..Int(pause) {
      round.step(edit events)
      for item in round.items {
        at = item.body.position
        expect item.is_in_hand() or (at.x.abs() < 540.0 and at.y < 0.0)
        expect not is_hovering(item, round.tree)

        // The proofs about the ground and fetching leave out numbers that have blown up.
        expect item.body.angle.abs() < 1e6 and round.kid.x.abs() < 501.0
      }
    }
  }

  _ = watch(edit round)
  for thing in Thing.all {
    if not round.item(thing).is_on_ground() { continue }
    round.choose(thing)
    expect run_for(3, edit round).has(:picked_up(thing))
  }
}

// A round in which just these things are in the tree, and she's holding the rest.
pub fn round_with(number: TreeNumber, stuck: [Item]) -> Round {
  items =
    Thing.all.map(thing => stuck.first_where(it => it.body.thing == thing) else in_hand(thing))
  Round { number, tree: Tree(number), items }
}
