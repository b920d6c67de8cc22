// Puts the whole picture together, from back to front.
import ../rules/round { Round }
import ../rules/species { species_of }
import ../rules/vector { xy }
import ./belongings { paint_items }
import ./camera { Camera }
import ./dusk { paint_evening, paint_lights }
import ./effects { Effects }
import ./figure { paint_kid }
import ./foliage { paint_tree }
import ./pen { Pen }
import ./scenery { paint_scenery }
import ./seasons { season_of }

// `dusk` runs from 0 for daylight to 1 for evening.
pub fn paint_scene(
  pen: Pen,
  camera: Camera,
  round: Round,
  effects: Effects,
  seconds: F64,
  dusk: F64 = 0.0,
) {
  season = season_of(species_of(round.number))
  pen.at(camera.origin, scale: camera.scale, () => {
    paint_scenery(pen, camera, season, seconds)
    if dusk > 0.0 { pen.faded(dusk, () => paint_evening(pen, camera)) }
    paint_tree(pen, round.tree, season, seconds)
    effects.paint_behind(pen, season)
    if dusk > 0.0 {
      pen.faded(dusk, () => paint_lights(pen, camera, round, seconds))
    }

    paint_shadows(pen, round)
    paint_kid(pen, round, seconds)
    paint_items(pen, round)
    effects.paint_in_front(pen, camera, round)
  })
}

// A shadow shrinks as its thing rises, which shows where the thing will come down.
fn paint_shadows(pen: Pen, round: Round) {
  pen.fill("rgb(40 50 40 / 0.2)", () => {
    pen.trace_oval(xy(round.kid.x, 1.0), 34.0, 6.0)
    for item in round.items {
      if item.is_in_hand() or item.is_in_tree() { continue }
      size = 1.0 / (1.0 + item.body.position.y.abs() / 400.0)
      pen.trace_oval(
        xy(item.body.position.x, 1.0),
        (30.0 + item.body.thing.reach * 0.6) * size,
        5.0 * size,
      )
    }
  })
}
