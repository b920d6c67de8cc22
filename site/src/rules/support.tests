import ./hold { seat }
import ./perches { first_fork, hung, level_twig, lodged }
import ./things { Thing }
import ./tree { Spot }
import ./vector { xy }

fn moved(body: Body, x: F64, y: F64) -> Body { Body { ..body, position: body.position + xy(x, y) } }

test "a fork supports what sits in it, but not what's above, beside or under it" {
  tree = Tree(each(1..=4))
  (hold, body) = lodged(tree, each(Thing.all))
  expect supports(tree, hold.perch, body)
  expect not supports(tree, hold.perch, moved(body, 0.0, -25.0))
  expect not supports(tree, hold.perch, moved(body, 12.0, 0.0))
  expect not supports(tree, hold.perch, moved(body, -12.0, 0.0))
  under = tree.tip(first_fork) + xy(0.0, 10.0)
  expect not supports(tree, hold.perch, Body { ..body, position: under })
}

test "a twig supports anything with a strap over it, but not a ball" {
  tree = Tree(each(1..=4))
  thing = each(Thing.all)
  (hold, body) = hung(tree, thing)
  expect supports(tree, hold.perch, body) == (thing != :ball)
  expect not supports(tree, hold.perch, moved(body, 0.0, 15.0))
  expect not supports(tree, :fork(level_twig(tree)), body)
}

test "laces don't go round the trunk" {
  tree = Tree(1)
  body = Body { thing: :left_shoe, position: tree.tip(0) + xy(0.0, 44.0) }
  expect not supports(tree, :hook(0), body)
}

test "a twig that's bent far down no longer supports a strap" {
  var tree = Tree(1)
  spot = Spot { limb: level_twig(tree), along: 1.0 }
  for _ in 0..1000 {
    tree.push(spot, xy(0.0, 60.0))
    tree.sway(0.0)
  }

  body = Body { thing: :left_shoe, position: tree.position(spot) + xy(0.0, 44.0) }
  expect tree.direction(spot.limb).y > 0.75
  expect not supports(tree, :hook(spot.limb), body)
}

test "a fork supports a ball only if both of its arms slope upward" {
  var tipped_left = 0, tipped_right = 0
  for number in 1..=12 {
    tree = Tree(number)
    for index, limb in tree.limbs {
      [left, right] = limb.children else continue
      is_left_down = tree.tip(left).y > tree.tip(index).y
      is_right_down = tree.tip(right).y > tree.tip(index).y
      if is_left_down { tipped_left += 1 }
      if is_right_down { tipped_right += 1 }
      ball = Body { thing: :ball, position: seat(tree, index, 23.0) }
      if is_left_down or is_right_down { expect not supports(tree, :fork(index), ball) }
    }
  }

  expect tipped_left > 0 and tipped_right > 0
}
