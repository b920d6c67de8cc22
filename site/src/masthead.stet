// The sign and the buttons that lie over the top of the yard.
import icons { Icon }

import ./game
import ./rules/species { species_of, tree_after }
import ./sounds

pub view Masthead(on.help) {
  live number = game.round.number

  <header>
    <hgroup>
      <h1>"Now Both Shoes Are Stuck"</h1>
      <p id="tree">"No. {@number}, {species_of(@number).title}"</p>
      <p>
        <strong id="throws">{game.round.throws.with_noun("throw", "throws")}</strong>
        if game.best is some(best) { <span id="best">" · best {best}"</span> }
      </p>
    </hgroup>
    <div class="tools">
      if @number > 1 {
        <a
          class="button icon"
          href="?tree={@number - 1}"
          aria-label="Previous tree"
          title="Previous tree"
        >
          <Icon name={icons.chevron_left}/>
        </a>
      }
      <a
        class="button icon"
        href="?tree={tree_after(@number)}"
        aria-label="Skip to the next tree"
        title="Next tree"
      >
        <Icon name={icons.chevron_right}/>
      </a>
      <button class="icon" aria-label="Start over" title="Start over" on.click={game.restart()}>
        <Icon name={icons.rotate_ccw}/>
      </button>
      <button
        class="icon"
        aria-label="Mute"
        title="Mute"
        aria-pressed={sounds.is_muted}
        on.click={sounds.toggle()}
      >
        <Icon name={if sounds.is_muted { icons.volume_x } else { icons.volume_2 }}/>
      </button>
      <button class="icon" aria-label="How to play" title="How to play" on.click={on.help()}>
        <Icon name={icons.circle_question_mark}/>
      </button>
    </div>
  </header>
}
