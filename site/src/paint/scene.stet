// Puts the whole picture together, from back to front.
import ../rules/round { Round }
import ../rules/species { species_of }
import ./camera { Camera }
import ./foliage { paint_tree }
import ./pen { Pen }
import ./scenery { paint_scenery }
import ./seasons { season_of }

pub fn paint_scene(pen: Pen, camera: Camera, round: Round, seconds: F64) {
  season = season_of(species_of(round.number))
  pen.at(camera.origin, scale: camera.scale, () => {
    paint_scenery(pen, camera, season, seconds)
    paint_tree(pen, round.tree, season, seconds)
  })
}
