import ./physics { steps_per_second }

fn outermost_twig(tree: Tree, side: F64) -> Spot {
  var best = 0
  for limb in 0..tree.limbs.size {
    if tree.tip(limb).x * side > tree.tip(best).x * side { best = limb }
  }

  Spot { limb: best, along: 1.0 }
}

// Strikes the tree's leftmost twig, and returns how far `watched` is from its place at each step.
fn offsets_after(take tree: Tree, blow: Vector, watched: Spot, seconds: Int) -> List<Vector> {
  rest = tree.position(watched)
  tree.push(outermost_twig(tree, -1.0), blow)
  var offsets = List<Vector>()
  for _ in 0..seconds * steps_per_second {
    tree.sway(0.0)
    offsets.push(tree.position(watched) - rest)
  }

  offsets
}

test "a tree that's left alone keeps its shape" (number: TreeNumber) {
  tree = Tree(number)
  offsets = offsets_after(tree, Vector {}, outermost_twig(tree, 1.0), 1)
  expect offsets.all(offset => offset.length() < 0.001)
}

test "a struck branch bends, whips back past its place, and comes to rest" {
  tree = Tree(each(1..=4))
  offsets = offsets_after(tree, xy(0.0, 400.0), outermost_twig(tree, -1.0), 10)
  bent = offsets.find_where(offset => offset.y > 10.0) else panic("it never bent")
  expect offsets[bent..].any(offset => offset.y < -5.0)
  expect offsets[9 * steps_per_second..].all(offset => offset.length() < 0.5)
}

test "a blow on one side reaches the other side a little later" {
  tree = Tree(each(1..=4))
  offsets = offsets_after(tree, xy(0.0, 400.0), outermost_twig(tree, 1.0), 2)
  expect offsets[..5].all(offset => offset.length() < 0.2)
  expect offsets.any(offset => offset.length() > 2.0)
}

test "a tree gets its shape back after a blow far harder than any throw" (number: TreeNumber) {
  tree = Tree(number)
  offsets = offsets_after(tree, xy(1500.0, -1500.0), outermost_twig(tree, -1.0), 10)
  expect offsets[9 * steps_per_second..].all(offset => offset.length() < 2.0)
}
