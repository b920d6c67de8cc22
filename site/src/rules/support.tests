import random

import ./hold { seat }
import ./measures { hair, margins }
import ./perches { first_fork, forks_of, hung, level_twig, lodged }
import ./species { TreeNumber }
import ./things { Thing }
import ./tree { Spot }
import ./vector { Vector, xy }

fn moved(body: Body, x: F64, y: F64) -> Body { Body { ..body, position: body.position + xy(x, y) } }

test "a fork supports what sits in it, but not what's above, beside or under it" {
  tree = Tree(each(1..=4))
  (hold, body) = lodged(tree, each(Thing.all))
  expect supports(tree, hold.perch, body)
  expect not supports(tree, hold.perch, moved(body, 0.0, -25.0))
  expect not supports(tree, hold.perch, moved(body, 12.0, 0.0))
  expect not supports(tree, hold.perch, moved(body, -12.0, 0.0))
  under = tree.tip(first_fork) + xy(0.0, 10.0)
  expect not supports(tree, hold.perch, Body { ..body, position: under })
}

test "a twig supports anything with a strap over it, but not a ball" {
  tree = Tree(each(1..=4))
  thing = each(Thing.all)
  (hold, body) = hung(tree, thing)
  expect supports(tree, hold.perch, body) == (thing != :ball)
  expect not supports(tree, hold.perch, moved(body, 0.0, 15.0))
  expect not supports(tree, :fork(level_twig(tree)), body)
}

test "laces don't go round the trunk" {
  tree = Tree(1)
  body = Body { thing: :left_shoe, position: tree.tip(0) + xy(0.0, 44.0) }
  expect not supports(tree, :hook(0), body)
}

test "a twig that's bent far down no longer supports a strap" {
  var tree = Tree(1)
  spot = Spot { limb: level_twig(tree), along: 1.0 }
  for _ in 0..1000 {
    tree.push(spot, xy(0.0, 60.0))
    tree.sway(0.0)
  }

  body = Body { thing: :left_shoe, position: tree.position(spot) + xy(0.0, 44.0) }
  expect tree.direction(spot.limb).y > 0.75
  expect not supports(tree, :hook(spot.limb), body)
}

test "a fork supports a ball only if both of its arms slope upward" {
  var tipped_left = 0, tipped_right = 0
  for number in 1..=12 {
    tree = Tree(number)
    for index, limb in tree.limbs {
      [left, right] = limb.children else continue
      is_left_down = tree.tip(left).y > tree.tip(index).y
      is_right_down = tree.tip(right).y > tree.tip(index).y
      if is_left_down { tipped_left += 1 }
      if is_right_down { tipped_right += 1 }
      ball = Body { thing: :ball, position: seat(tree, index, 23.0) }
      if is_left_down or is_right_down { expect not supports(tree, :fork(index), ball) }
    }
  }

  expect tipped_left > 0 and tipped_right > 0
}

// A tree in the moment after each of its limbs has had a random blow of up to this force.
fn battered(number: TreeNumber, force: Int) -> Tree {
  var tree = Tree(number), rng = random.new(number)
  for limb in 0..tree.limbs.size {
    blow = xy(F64(rng.between(-force, force)), F64(rng.between(-force, force)))
    tree.push(Spot { limb, along: 1.0 }, blow)
  }

  for _ in 0..10 { tree.sway(0.0) }
  tree
}

// Tries things all around every limb, and expects `supports` to agree with the measurements. For
// each try that meets all the conditions but one, this returns which one, counting from zero, and
// for each that meets them all, none.
fn compare_with_measures(tree: Tree, perch_at: fn(Int) -> Perch, seed: Int) -> Set<Int?> {
  var rng = random.new(seed), seen = Set<Int?>()
  for limb in 0..tree.limbs.size {
    perch = perch_at(limb)
    for _ in 0..100 {
      var body = Body { thing: Thing.all[rng.below(5)], angle: rng.float() * 14.0 - 7.0 }
      scatter = xy(rng.float() - 0.5, rng.float() - 0.5)
      body.position = match perch {
        :fork(_) => tree.tip(limb) + scatter * 130.0
        :hook(_) => {
          strap = body.strap_end() else Vector {}
          tree.position(Spot { limb, along: rng.float() }) + scatter * 40.0 - strap
        }
      }

      measured = margins(tree, perch, body)
      if measured.any(margin => margin.abs() < hair) { continue }
      unmet = measured.count(margin => margin < 0.0)
      expect supports(tree, perch, body) == (unmet == 0)
      if unmet <= 1 and measured.size > 1 { seen.add(measured.find_where(margin => margin < 0.0)) }
    }
  }

  seen
}

test "support is just what a ruler and a protractor say, and each condition decides some case" {
  var forks = Set<Int?>(), hooks = Set<Int?>()
  for number in 1..=8 {
    tree = battered(number, if number <= 4 { 0 } else { 400 })
    for case in compare_with_measures(tree, limb => :fork(limb), number) { forks.add(case) }
    for case in compare_with_measures(tree, limb => :hook(limb), number) { hooks.add(case) }
  }

  expect forks.size == 7 and hooks.size == 4
}

test "they agree in any tree, however it's bent" (number: TreeNumber, force: u8, seed: u8) {
  set_time_limit(2m)
  tree = battered(number, 4 * Int(force))
  _ = compare_with_measures(tree, limb => :fork(limb), seed)
  _ = compare_with_measures(tree, limb => :hook(limb), seed)
}

test "a fork whose arms have been knocked across each other doesn't support what's under it" {
  tree = battered(1, 600)
  crossed = forks_of(tree).filter(limb => {
    (left, right) = (tree.limbs[limb].children[0], tree.limbs[limb].children[1])
    -1.5 < tree.direction(right).lean() < tree.direction(left).lean() < 1.5
  })

  expect not crossed.is_empty()
  for limb in crossed {
    down = -(tree.direction(tree.limbs[limb].children[0]))
    ball = Body { thing: :ball, position: tree.tip(limb) + down.turned(-0.01) * 20.0 }
    expect not supports(tree, :fork(limb), ball)
  }
}

test "nothing is supported by a limb that the tree doesn't have" {
  tree = Tree(1)
  (_, body) = hung(tree, :left_shoe)
  limb = each(-1, tree.limbs.size)
  expect not supports(tree, :hook(limb), body) and not supports(tree, :fork(limb), body)
}
