// The canvas that the game is played on.
import browser

import ./controls
import ./paint/aiming { paint_aim, paint_drag }
import ./paint/camera { Camera }
import ./paint/pen { Pen }
import ./paint/scene { paint_scene }
import ./replay
import ./rules/vector { Vector, xy }
import ./stage

// A hidden tab gets no frames, so a longer gap than this counts as this long.
const longest_frame_ms = 100.0

pub view Yard() {
  <canvas
    id="yard"
    tabindex="-1"
    role="img"
    aria-label="The yard"
    class.dragging={controls.drag is not none}
    class.watched={replay.is_on}
    on.mount={await animate(element)}
    on.pointerdown={controls.press(event)}
    on.pointermove={controls.move(event)}
    on.pointerup={controls.release(event)}
    on.pointercancel={controls.abandon(event)}
  ></canvas>
}

fn animate(canvas: HTMLCanvasElement) {
  pen = Pen { context: canvas.get_context("2d") else return }
  var last_frame = await Window.next_frame()
  loop {
    paint(pen, canvas)
    now = await Window.next_frame()
    stage.advance(min(now - last_frame, longest_frame_ms) / 1000.0)
    last_frame = now
  }
}

fn paint(pen: Pen, canvas: HTMLCanvasElement) {
  size = xy(F64(canvas.client_width), F64(canvas.client_height))
  sharpness = min(window.device_pixel_ratio, 2.0)
  width = (size.x * sharpness).round().to_int_clamped(1, 8192)
  height = (size.y * sharpness).round().to_int_clamped(1, 8192)
  if canvas.width != width or canvas.height != height {
    canvas.width = width
    canvas.height = height
  }

  camera = Camera(size, stage.round.kid.x)
  pen.at(Vector {}, scale: sharpness, () => {
    show = stage.show
    paint_scene(pen, camera, stage.round, show.effects, show.seconds, dusk: show.dusk)
    if stage.aim is some(aim) { paint_aim(pen, camera, stage.round.kid.hand(), aim) }
    if controls.drag is some(drag) and drag.is_long() { paint_drag(pen, drag.from, drag.to) }
  })
}
