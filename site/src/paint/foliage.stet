// The tree's wood and leaves. The leaves are only for show, and ride on the limbs that they grow
// from.
import browser

import ../rules/tree { Spot, Tree }
import ../rules/vector { xy }
import ./pen { Pen, scatter }
import ./seasons { Season }

const widest_leafy_limb = 13.0

pub fn paint_tree(pen: Pen, tree: Tree, season: Season, seconds: F64) {
  pen.oval("rgb(40 50 40 / 0.13)", xy(0.0, 2.0), 280.0, 17.0)
  for layer, color in season.canopy { paint_canopy(pen, tree, color, layer) }
  paint_wood(pen, tree, season)
  if season.canopy.is_empty() {
    paint_catkins(pen, tree)
  } else {
    for tone, color in season.leaves { paint_leaves(pen, tree, color, tone, seconds) }
  }
}

// Each layer is smaller and higher than the last, so the crown seems to be lit from above.
fn paint_canopy(pen: Pen, tree: Tree, color: Str, layer: Int) {
  pen.fill(color, () => {
    for index, limb in tree.limbs {
      if limb.width > widest_leafy_limb * (1.6 - 0.5 * F64(layer)) { continue }
      for puff in 0..3 {
        salt = layer * 10 + puff
        reach = 34.0 - 6.0 * F64(layer)
        offset = tree.direction(index).turned(F64(puff) * 2.1 + scatter(index, salt)) * reach
        radius = (22.0 + 14.0 * scatter(index, salt + 5)) * (1.0 - 0.2 * F64(layer))
        center = tree.tip(index) + offset * 0.8 + xy(-3.0, -7.0) * F64(layer)
        pen.trace_oval(center, radius, radius)
      }
    }
  })
}

fn paint_wood(pen: Pen, tree: Tree, season: Season) {
  // The shade along its underside keeps pale wood clear of the sky.
  pen.at(xy(1.5, 1.5), () => pen.fill("rgb(53 40 58 / 0.55)", () => trace_wood(pen, tree)))
  pen.fill(season.bark, () => trace_wood(pen, tree))
  pen.stroke(season.bark_marks, 2.4, () => {
    for index, limb in tree.limbs {
      marks = (limb.width / 8.0).to_int_clamped(0, 6)
      for mark in 0..marks {
        along = (F64(mark) + 0.2 + 0.6 * scatter(index, mark)) / F64(marks)
        across = tree.direction(index).quarter_turned() * limb.width
        at = tree.position(Spot { limb: index, along })
          + across * 0.4 * (scatter(mark, index) - 0.5)
        grain = if season.canopy.is_empty() { across * 0.13 } else { tree.direction(index) * 8.0 }
        pen.trace_line([at - grain, at + grain])
      }
    }
  })
}

// Each limb tapers to the width of its thickest child.
fn trace_wood(pen: Pen, tree: Tree) {
  for index, limb in tree.limbs {
    (base, tip) = (tree.base(index), tree.tip(index))
    across = tree.direction(index).quarter_turned() / 2.0
    end = limb.children.map(child => tree.limbs[child].width).max() else 3.0
    pen.trace_line([
      base - across * limb.width,
      tip - across * end,
      tip + across * end,
      base + across * limb.width,
    ])

    pen.trace_oval(tip, end / 2.0, end / 2.0)
  }

  // The roots flare out.
  flare = tree.position(Spot { limb: 0, along: 0.7 })
  half = tree.limbs[0].width / 2.0
  pen.trace_curve(xy(-half - 26.0, 6.0), xy(-half, 0.0), flare - xy(half - 1.0, 0.0))
  pen.context.line_to(flare.x + half - 1.0, flare.y)
  pen.context.quadratic_curve_to(half, 0, half + 26.0, 6)
}

fn paint_leaves(pen: Pen, tree: Tree, color: Str, tone: Int, seconds: F64) {
  pen.fill(color, () => {
    for index, limb in tree.limbs {
      if limb.width > widest_leafy_limb * 0.7 { continue }
      for side in [-1, 1] {
        salt = tone * 4 + side
        stem = tree.position(Spot { limb: index, along: min(0.2 + scatter(index, salt), 1.0) })
        flutter = 0.15 * (seconds * 2.2 + F64(index + tone)).sin()
        turn = F64(side) * (0.3 + scatter(index, salt + 20)) + flutter
        way = tree.direction(index).turned(turn)
        pen.trace_oval(stem + way * 12.0, 9.0, 4.6, angle: way.y.atan2(way.x))
      }
    }
  })
}

// A bare tree still has catkins, which hang straight down from its twigs.
fn paint_catkins(pen: Pen, tree: Tree) {
  pen.stroke("#8d6a55", 3.4, () => {
    for index, limb in tree.limbs {
      if limb.children.is_empty() {
        lag = tree.velocity(Spot { limb: index, along: 1.0 }) * -0.06
        pen.trace_line([tree.tip(index), tree.tip(index) + (xy(0.0, 12.0) + lag).unit() * 13.0])
      }
    }
  })
}
