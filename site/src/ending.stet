// The dialog that shows how a round ended.
import browser
import icons { Icon }
import widgets/dialog

import ./game
import ./paint/pen { Pen }
import ./paint/portrait { paint_portrait, portrait_size }
import ./rules/round { Outcome }
import ./rules/species { tree_after }
import ./words { portrait_label, portrait_title }

pub view Ending(outcome: Outcome) {
  live title = portrait_title(game.round.number, outcome)
  live has_won = outcome == :recovered
  live label = portrait_label(game.round)

  <dialog.Dialog class="ending" aria-label={@title} on.close={game.show_portrait(false)}>
    <canvas
      id="portrait"
      width={portrait_size.x}
      height={portrait_size.y}
      role="img"
      aria-label="{@title}. {@label}"
      on.mount={paint(element, @title, @label)}
    ></canvas>
    <footer>
      <button on.click={save_portrait()}><Icon name={icons.download}/>"Save"</button>
      <button class.primary={not @has_won} autofocus={not @has_won} on.click={game.restart()}>
        "Try again"
      </button>
      <a
        class="button"
        class.primary={@has_won}
        autofocus={@has_won}
        href="?tree={tree_after(game.round.number)}"
      >
        "Next tree"
      </a>
    </footer>
  </dialog.Dialog>
}

fn paint(canvas: HTMLCanvasElement, title: Str, label: Str) {
  paint_portrait(Pen { context: canvas.get_context("2d") else return }, game.round, title, label)
}

fn save_portrait() {
  canvas = document.element("canvas#portrait")
  name = "tree-{game.round.number}.png"
  canvas.to_blob(blob => if blob is some(png) {
    Files.download(File([png], name, type: "image/png"))
  })
}
