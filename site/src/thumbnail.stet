// The small portrait of a kept round. Only the moves are stored, so it's played through to its end.
import browser
import worker

import ./paint/pen { Pen }
import ./paint/portrait { paint_thumbnail, thumbnail_size }
import ./rules/recording { Recording }
import ./rules/reel { rehearse }
import ./rules/round { Round }
import ./words { portrait_title }

// The latest few pages' endings, so that they're there at once after a replay or a turn back.
const most_remembered = 36
var endings: List<(Recording, Round)> = []

pub view Thumbnail(recording: Recording) {
  var ending = @endings.first_where(known => known.0 == recording)?.1

  task develop {
    if @ending is not none { return }
    wanted = copy recording
    @ending = await worker.run(() => rehearse(wanted)?.ending) else return
    @endings.push((wanted, @ending else return))
    if @endings.size > most_remembered { _ = @endings.remove(0) }
  }

  if @ending is some(round) and round.outcome() is some(outcome) {
    <canvas
      width={thumbnail_size.x}
      height={thumbnail_size.y}
      role="img"
      aria-label={portrait_title(round.number, outcome)}
      on.mount={paint(element, round)}
    ></canvas>
  }
}

fn paint(canvas: HTMLCanvasElement, round: Round) {
  paint_thumbnail(Pen { context: canvas.get_context("2d") else return }, round)
}
