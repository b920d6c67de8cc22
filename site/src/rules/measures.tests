// The README's rules for support, worked out with a ruler and a protractor. This shares no geometry
// with the game: it asks the tree only where each limb's ends are, and how wide it is.
import ./body { Body }
import ./item { Item }
import ./support { Perch }
import ./things { Thing }
import ./tree { Tree }
import ./vector { Vector, xy }

fn span(from: Vector, to: Vector) -> F64 { (to.x - from.x).hypot(to.y - from.y) }

// Degrees clockwise from straight up.
fn bearing(from: Vector, to: Vector) -> F64 { (to.x - from.x).atan2(from.y - to.y).to_degrees() }

fn distance_to_bark(tree: Tree, limb: Int, point: Vector) -> F64 {
  (base, tip) = (tree.base(limb), tree.tip(limb))
  turn = (bearing(base, point) - bearing(base, tip)).to_radians()
  (along, aside) = (span(base, point) * turn.cos(), span(base, point) * turn.sin().abs())
  is_beside = 0.0 <= along <= span(base, tip)
  to_middle = if is_beside { aside } else { min(span(base, point), span(tip, point)) }
  to_middle - tree.limbs[limb].width / 2.0
}

table half_thickness(thing: Thing) -> F64 {
  :left_shoe or :right_shoe => 20.0
  :ball or :lunchbox        => 23.0
  :rake                     => 11.0
}

table strap_length(thing: Thing) -> F64? {
  :left_shoe or :right_shoe => 44.0
  :ball                     => none
  :rake                     => 66.0
  :lunchbox                 => 33.0
}

// By how much each condition for support is met. It's negative for one that isn't.
pub fn margins(tree: Tree, perch: Perch, body: Body) -> List<F64> {
  match perch {
    :fork(limb) => {
      [left, right] = tree.limbs[limb].children else return [-1.0]
      crotch = tree.tip(limb)
      (to_left, to_right) = (bearing(crotch, tree.tip(left)), bearing(crotch, tree.tip(right)))
      [
        90.0 - to_left.abs(),
        90.0 - to_right.abs(),
        bearing(crotch, body.position) - to_left,
        to_right - bearing(crotch, body.position),
        half_thickness(body.thing) + 6.0 - distance_to_bark(tree, left, body.position),
        half_thickness(body.thing) + 6.0 - distance_to_bark(tree, right, body.position),
      ]
    }
    :hook(limb) => {
      length = strap_length(body.thing) else return [-1.0]
      end = body.position + xy(length * body.angle.sin(), -length * body.angle.cos())
      degrees_below_level = bearing(tree.base(limb), tree.tip(limb)).abs() - 90.0
      [
        11.0 - tree.limbs[limb].width,
        0.7.asin().to_degrees() - degrees_below_level,
        6.0 - distance_to_bark(tree, limb, end),
      ]
    }
  }
}

// The two ways of measuring round differently, so a margin this small could go either way.
pub const hair = 1e-6

pub fn is_hovering(item: Item, tree: Tree) -> Bool {
  item.place is :in_tree(hold)
    and margins(tree, hold.perch, item.body).any(margin => margin < -hair)
}
