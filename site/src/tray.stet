// A button for each belonging, which says where it is.
import browser

import ./game
import ./paint/belongings { paint_thing }
import ./paint/pen { Pen }
import ./replay
import ./rules/things { Thing }
import ./rules/vector { xy }
import ./stage
import ./words { place_name, title }

pub view Tray() {
  <div class="tray" role="group" aria-label="Your belongings">
    for thing in Thing.all { <Slot thing={thing}/> }
  </div>
}

view Slot(thing: Thing) {
  live place = "{place_name(stage.round.item(thing).place)}"
  live is_stuck = stage.round.item(thing).is_in_tree()
  live is_available = not @is_stuck and not stage.round.item(thing).is_in_flight()
  live grip = if stage.round.item(thing).place is :in_tree(hold) {
    (hold.grip * 100.0).ceil()
  } else {
    0.0
  }

  <button
    id={thing.name}
    class="slot plain"
    class.stuck={@is_stuck}
    class.watched={replay.is_on}
    tabindex={if replay.is_on { -1 }}
    aria-pressed={@is_available and stage.round.chosen == thing}
    aria-disabled={not @is_available}
    on.click={game.make(:choose(thing))}
  >
    <canvas
      width="112"
      height="112"
      aria-hidden="true"
      on.mount={paint_icon(element, thing)}
    ></canvas>
    <span class="caption">
      <strong>{title(thing)}</strong>
      <span class="place">{@place}</span>
    </span>
    if @is_stuck {
      <meter aria-label="How firmly it's stuck" min="0" max="100" value={@grip}></meter>
    }
  </button>
}

fn paint_icon(canvas: HTMLCanvasElement, thing: Thing) {
  pen = Pen { context: canvas.get_context("2d") else return }
  (angle, scale) = if thing == :rake { (0.78, 0.74) } else { (0.0, 1.55) }
  middle = xy(56.0, if thing == :lunchbox { 69.0 } else { 56.0 })
  pen.at(middle, angle: angle, scale: scale, () => paint_thing(pen, thing, false))
}
