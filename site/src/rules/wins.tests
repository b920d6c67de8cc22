// Shows that every tree can be cleared, by replaying a win for each. wins.txt has a line for each
// tree, and each throw on it is a thing, where she stands, a lean and a power.
//
// After a change to the physics, this finds new lines, in a second or so for each tree:
//     stet eval site/src/rules/wins.tests --for 30m 'find_win(each(6, 8, 31))'
import random { Rng }

import ./aim { Aim, Lean, Power }
import ./events { Event }
import ./measures { is_hovering }
import ./physics { steps_per_second }
import ./players { aim_at, throw_and_watch }
import ./round { Round }
import ./species { TreeNumber, last_tree }
import ./things { Thing }
import ./vector { xy }

const recorded_wins: Str = embed "wins.txt"

data Turn { thing: Thing, stand: Int, aim: Aim }

fn wait_until(edit round: Round, is_done: fn(Round) -> Bool) {
  var events = List<Event>()
  for _ in 0..10 * steps_per_second {
    if is_done(round) { return }
    round.step(edit events)
  }
}

// Fetches the thing if she has to, walks, throws, and watches.
fn play(turn: Turn, edit round: Round) {
  round.choose(turn.thing)
  wait_until(edit round, now => now.item(turn.thing).is_in_hand())
  round.walk_to(F64(turn.stand))
  wait_until(edit round, now => now.kid.errand == :stand)
  round.choose(turn.thing)
  _ = throw_and_watch(turn.aim, edit round)
}

fn parse_turn(text: Str) -> Turn? {
  [thing, stand, lean, power] = text.words().list() else return none
  aim = Aim { lean: try Lean.of(try lean.to_int()), power: try Power.of(try power.to_int()) }
  Turn { thing: try Thing.from_name(thing), stand: try stand.to_int(), aim }
}

// Whether a line of wins.txt is for this tree, and wins it.
fn is_win(number: TreeNumber, line: Str) -> Bool {
  turns = line.strip_prefix("{number}:") else return false
  var round = Round(number)
  for turn in turns.split(',') {
    play(parse_turn(turn) else return false, edit round)
    expect not round.items.any(item => is_hovering(item, round.tree))
  }

  wait_until(edit round, now => now.outcome() is not none)
  round.outcome() == :recovered
}

// The trees in this range that their lines don't win.
fn trees_not_won(first: TreeNumber, last: TreeNumber) -> List<Int> {
  lines = recorded_wins.lines()
  var numbers = List<Int>()
  for number in first..=last {
    if not is_win(number, lines[number - 1]) { numbers.push(number) }
  }

  numbers
}

test "every tree can be cleared" {
  set_time_limit(10m)
  expect trees_not_won(1, last_tree) == []
}

test "a miss doesn't count as a win" { expect not is_win(1, "1: ball -330 -15 10") }

// How much wear it would take to empty the tree.
fn work_left(round: Round) -> F64 {
  var work = 0.0
  for item in round.items {
    if item.place is :in_tree(hold) { work += 1.0 + hold.grip * hold.stubbornness }
  }

  work
}

fn guess_turn(round: Round, edit rng: Rng) -> Turn? {
  stuck = round.items.filter(item => item.is_in_tree()).map(item => item.body.position)
  spare = round.items.filter(item => not item.is_in_tree()).map(item => item.body.thing)
  target = try rng.choice(stuck)
  stand = (target.x + F64(rng.between(-400, 400))).to_int_clamped(-500, 500)
  aim = aim_at(target, xy(F64(stand), round.kid.hand().y), Power(rng.between(70, 100)))
  Turn { thing: try rng.choice(spare), stand, aim: aim.nudged(lean: rng.between(-3, 3)) }
}

// Tries many throws at each turn, and keeps the one that leaves the least to do.
fn find_win(number: TreeNumber) -> Text? {
  var round = Round(number), rng = random.new(number), turns = List<Text>()
  for _ in 0..20 {
    var best: (Turn, Round)? = none, least = work_left(round)
    for _ in 0..150 {
      turn = try guess_turn(round, edit rng)
      var after = copy round
      play(turn, edit after)
      if work_left(after) < least { (least, best) = (work_left(after), (turn, after)) }
      if least == 0.0 { break }
    }

    (turn, after) = take best else continue
    round = after
    turns.push("{turn.thing.name} {turn.stand} {turn.aim.lean} {turn.aim.power}")
    if least == 0.0 { return "{number}: {turns.join(", ")}" }
  }

  none
}

test "the search finds a win" {
  set_time_limit(2m)
  expect find_win(1) is some(line) and is_win(1, line)
}
