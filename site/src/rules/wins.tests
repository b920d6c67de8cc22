// Shows that every tree can be cleared, by replaying a win for each.
//
// After a change to the physics, this finds new lines for wins.txt, in a second or so for each
// tree:
//     stet eval site/src/rules/wins.tests --for 30m 'find_win(each(6, 8, 31))'
import random { Rng }

import ./measures { is_hovering }
import ./players { aim_at }
import ./reel { rehearse }
import ./species { last_tree }
import ./vector { xy }

// Whether a line of wins.txt is for this tree, and wins it.
fn is_win(number: TreeNumber, line: Str) -> Bool {
  var recorder = Recorder(number)
  for turn in turns_on(number, line) else return false {
    play(turn, edit recorder)
    expect not is_anything_in_air(recorder.round.items)
    expect not recorder.round.items.any(item => is_hovering(item, recorder.round.tree))
  }

  wait_until(edit recorder, now => now.outcome() is not none)
  recorder.round.outcome() == :recovered
}

// The trees in this range that their lines don't win.
fn trees_not_won(first: TreeNumber, last: TreeNumber) -> List<Int> {
  lines = recorded_wins.lines()
  var numbers = List<Int>()
  for number in first..=last {
    if not is_win(number, lines[number - 1]) { numbers.push(number) }
  }

  numbers
}

test "every tree can be cleared" {
  set_time_limit(10m)
  expect trees_not_won(1, last_tree) == []
}

test "Show me has a win for every tree" {
  set_time_limit(10m)
  first = each(1, 334, 667)
  for number in first..first + 333 {
    reel = rehearse(known_win(TreeNumber(number)) else panic("tree {number} has no win"))
    expect reel?.ending.number == number and reel?.ending.outcome() == :recovered
  }
}

test "a miss doesn't count as a win" { expect not is_win(1, "1: ball -330 -15 10") }

// How much wear it would take to empty the tree.
fn work_left(round: Round) -> F64 {
  var work = 0.0
  for item in round.items {
    if item.place is :in_tree(hold) { work += 1.0 + hold.grip * hold.stubbornness }
  }

  work
}

fn guess_turn(round: Round, edit rng: Rng) -> Turn? {
  stuck = round.items.filter(item => item.is_in_tree()).map(item => item.body.position)
  spare = round.items.filter(item => not item.is_in_tree()).map(item => item.body.thing)
  target = try rng.choice(stuck)
  stand = (target.x + F64(rng.between(-400, 400))).to_int_clamped(-500, 500)
  aim = aim_at(target, xy(F64(stand), round.kid.hand().y), Power(rng.between(70, 100)))
  Turn { thing: try rng.choice(spare), stand, aim: aim.nudged(lean: rng.between(-3, 3)) }
}

// Tries many throws at each turn, and keeps the one that leaves the least to do.
fn find_win(number: TreeNumber) -> Text? {
  var recorder = Recorder(number), rng = random.new(number), turns = List<Text>()
  for _ in 0..20 {
    var best: (Turn, Recorder)? = none, least = work_left(recorder.round)
    for _ in 0..150 {
      turn = try guess_turn(recorder.round, edit rng)
      var after = copy recorder
      play(turn, edit after)
      if work_left(after.round) < least { (least, best) = (work_left(after.round), (turn, after)) }
      if least == 0.0 { break }
    }

    (turn, after) = take best else continue
    recorder = after
    turns.push("{turn.thing.name} {turn.stand} {turn.aim.lean} {turn.aim.power}")
    if least == 0.0 { return "{number}: {turns.join(", ")}" }
  }

  none
}

test "the search finds a win" {
  set_time_limit(2m)
  expect find_win(1) is some(line) and is_win(1, line)
}
