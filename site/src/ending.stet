// The dialog that shows how a round ended, and when it opens.
import browser
import icons { Icon }
import widgets/dialog

import ./game
import ./kept
import ./links { Copier, link_to }
import ./paint/pen { Pen }
import ./paint/portrait { paint_portrait, portrait_size }
import ./replay
import ./rules/recording { Recording }
import ./rules/round { Outcome }
import ./rules/species { tree_after }
import ./stage
import ./words { portrait_label, portrait_title }

// The ending plays out in the yard for this long before the portrait covers it.
const curtain_call = 2500ms

pub live my_portrait = curtain(game.outcome, is_held: game.is_covered)
pub live replay_portrait = curtain(replay.outcome, is_held: replay.is_paused)

// Opens a round's portrait by itself, once. The wait for that begins again after it's been held.
pub helper curtain(outcome: Outcome?, is_held: Bool = false) {
  pub var is_open = false
  pub var has_opened = false

  pub fn open() { (@is_open, @has_opened) = (true, true) }
  pub fn close() { @is_open = false }

  task open_when_due {
    run while outcome is not none and not @has_opened and not is_held

    await sleep(curtain_call)
    open()
  }

  task reset_for_next_round {
    run while outcome is none

    (@is_open, @has_opened) = (false, false)
  }
}

pub view Ending(outcome: Outcome) {
  live has_won = outcome == :recovered

  <Portrait
    outcome={outcome}
    recording={game.recording}
    was_refused={game.was_refused}
    on.watch={if game.recording is some(recording) { replay.watch(:played(recording)) }}
    on.close={@my_portrait.close()}
  >
    <button class.primary={not @has_won} autofocus={not @has_won} on.click={game.restart()}>
      "Try again"
    </button>
    <a
      class="button"
      class.primary={@has_won}
      autofocus={@has_won}
      href="?tree={tree_after(stage.round.number)}"
    >
      "Next tree"
    </a>
  </Portrait>
}

pub view ReplayEnding(outcome: Outcome) {
  <Portrait
    outcome={outcome}
    recording={replay.recording}
    on.watch={replay.watch_again()}
    on.close={replay.stop()}
  >
    <button class="primary" autofocus on.click={replay.stop()}>"Close"</button>
  </Portrait>
}

// The portrait of the round that's in the yard. `children` has the ways to go on from it.
view Portrait(
  outcome: Outcome,
  recording: Recording?,
  children: view(),
  on.watch,
  on.close,
  was_refused: Bool = false,
) {
  live tree = stage.round.number
  live title = portrait_title(@tree, outcome)
  live label = portrait_label(stage.round)
  var notice = ""
  var uncopied: Text? = none

  action copy_link() {
    skip if running

    link = link_to(recording else return)
    is_copied = await Copier.write(link) is :copied
    @notice = if is_copied { "Link copied." } else { "The browser wouldn’t copy it. Here it is:" }
    @uncopied = if is_copied { none } else { link }
  }

  <dialog.Dialog class="ending" aria-label={@title} on.close={on.close()}>
    <canvas
      id="portrait"
      width={portrait_size.x}
      height={portrait_size.y}
      role="img"
      aria-label="{@title}. {@label}"
      on.mount={paint(element, @title, @label)}
    ></canvas>
    <footer>
      if recording is none { <p>"This round was too long to keep."</p> }
      if was_refused {
        <p>"The browser refused to store this round, so it isn’t in the album."</p>
      }
      <div class="buttons">
        <button on.click={save_portrait()}><Icon name={icons.download}/>"Save"</button>
        if recording is not none {
          <button on.click={on.watch()}><Icon name={icons.film}/>"Watch"</button>
          <button on.click={copy_link()}><Icon name={icons.link}/>"Copy link"</button>
        }
        if outcome == :decorated and kept.has_lost_on(@tree) {
          <button on.click={replay.watch(:known_win(@tree))}>
            <Icon name={icons.lightbulb}/>"Show me"
          </button>
        }
        children()
      </div>
      <p role="status">{@notice}</p>
      if @uncopied is some(link) {
        <input aria-label="Link" readonly autofocus value={link} on.focus={select_link()}/>
      }
    </footer>
  </dialog.Dialog>
}

fn paint(canvas: HTMLCanvasElement, title: Str, label: Str) {
  paint_portrait(Pen { context: canvas.get_context("2d") else return }, stage.round, title, label)
}

fn select_link() { document.element("input[readonly]").select() }

fn save_portrait() {
  canvas = document.element("canvas#portrait")
  name = "tree-{stage.round.number}.png"
  canvas.to_blob(blob => if blob is some(png) {
    Files.download(File([png], name, type: "image/png"))
  })
}
