// What becomes of things in the tree when nothing more is thrown.
import ./aim { Aim }
import ./players { run_for, throw_and_watch }
import ./round { Round }
import ./species { TreeNumber }
import ./things { Thing }

fn grip_of(thing: Thing, round: Round) -> F64? {
  if round.item(thing).place is :in_tree(hold) { hold.grip } else { none }
}

fn after_throwing(number: TreeNumber, thing: Thing, aim: Aim) -> Round {
  var round = Round(number)
  round.choose(thing)
  _ = throw_and_watch(aim, edit round)
  round
}

test "the weight of the shoe doesn't work loose a lunchbox that hangs from the same twig" {
  (number, aim) = each((883, Aim { lean: 15, power: 95 }), (68, Aim { lean: 13, power: 70 }))
  var round = after_throwing(TreeNumber(number), :lunchbox, aim)
  expect round.item(:lunchbox).perch() == round.item(:left_shoe).perch()
  _ = run_for(4, edit round)
  grip = grip_of(:lunchbox, round)
  expect run_for(20, edit round) == []
  expect grip is not none and grip_of(:lunchbox, round) == grip
}

test "a lunchbox in a thin fork doesn't shake itself out" {
  (number, aim) = each((140, Aim { lean: 17, power: 49 }), (991, Aim { lean: 12, power: 74 }))
  var round = after_throwing(TreeNumber(number), :lunchbox, aim)
  expect round.item(:lunchbox).perch() is some(:fork(_))
  _ = run_for(2, edit round)
  grip = grip_of(:lunchbox, round)
  expect run_for(20, edit round) == []
  expect grip is not none and grip_of(:lunchbox, round) == grip
}
