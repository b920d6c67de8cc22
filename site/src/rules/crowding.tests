import ./aim { Aim }
import ./players { throw_alike }
import ./round { Round }
import ./species { TreeNumber }
import ./support { Perch }
import ./things { Thing }
import ./vector { xy }

fn has_shared_fork(round: Round) -> Bool {
  forks = round.items.filter_map(item => {
    if item.place is :in_tree(hold) and hold.perch is :fork(limb) { limb } else { none }
  })

  Set.of(forks).size < forks.size
}

// In each of these, the second thing arrives just where the first has stuck.
fn after_pile_up() -> Round {
  match each(1..=3) {
    1 => throw_alike(2, [:right_shoe, :lunchbox], Aim { lean: 20, power: 52 })
    2 => throw_alike(1, [:right_shoe, :lunchbox], Aim { lean: 22, power: 60 })
    else => throw_alike(1, [:ball, :right_shoe], Aim { lean: 32, power: 96 })
  }
}

test "a thing that's thrown after another doesn't join it in its fork" {
  expect not has_shared_fork(after_pile_up())
}

test "the rake neither joins another thing in its fork, nor is joined" {
  things: List<Thing> = each([:rake, :right_shoe], [:right_shoe, :rake])
  expect not has_shared_fork(throw_alike(1, things, Aim { lean: 44, power: 88 }))
}

fn sticks_at(number: TreeNumber, thing: Thing, aim: Aim, perch: Perch, x: F64, y: F64) -> Bool {
  round = throw_alike(number, [thing], aim)
  item = round.item(thing)
  item.place is :in_tree(hold)
    and hold.perch == perch
    and item.body.position.distance_to(xy(x, y)) < 0.01
}

test "a throw that comes near nothing else sticks just where it always has" {
  expect sticks_at(1, :right_shoe, Aim { lean: 22, power: 60 }, :fork(10), -137.654, -485.854)
  expect sticks_at(1, :right_shoe, Aim { lean: 36, power: 56 }, :hook(8), -179.284, -271.192)
  expect sticks_at(1, :ball, Aim { lean: 32, power: 96 }, :fork(10), -138.925, -491.414)
  expect sticks_at(3, :rake, Aim { lean: 30, power: 70 }, :fork(5), -99.340, -414.052)
  expect sticks_at(4, :lunchbox, Aim { lean: 40, power: 85 }, :fork(5), 7.457, -469.325)
}
