import widgets/dialog
import widgets/shortcuts

import ./game
import ./keys

pub var is_open = false

pub fn open() { @is_open = true }
fn close() { @is_open = false }

pub view Help() {
  <dialog.Dialog class="help" aria-labelledby="help-title" on.close={close()}>
    <h2 id="help-title" tabindex="-1" autofocus>"How to play"</h2>
    <p>"Get everything back out of the tree, in as few throws as you can."</p>
    <ul>
      <li><strong>"Throw"</strong> " by dragging back from anywhere and letting go."</li>
      <li>
        <strong>"Walk"</strong>
        " by tapping the lawn. Thick boughs get in the way, so look for a gap."
      </li>
      <li>
        <strong>"Pick"</strong> " something from the tray. If it’s on the ground, you’ll fetch it."
      </li>
      <li>
        <strong>"Loosen"</strong>
        " what’s stuck by hitting it or shaking its branch. Its bar in the tray shows how firmly it’s held."
      </li>
    </ul>
    <p>"Heavy things hit harder. The ball is feeble, but it has nothing to hang by."</p>
    <label class="breeze">
      <input type="checkbox" checked={game.has_breeze} on.change={game.switch_breeze()}/>
      "Breeze"
    </label>
    <p>
      "The breeze moves the branches, so the same throw can end differently. Turn it off to work out a tree in still air. The round counts just the same."
    </p>
    <shortcuts.Sheet commands={keys.commands()} class="keys"/>
    <h3>"The album and replays"</h3>
    <ul>
      <li>
        <strong>"The album"</strong>
        " keeps your best win and latest loss on each tree, unless they took over 20 minutes. Your round waits while it’s open."
      </li>
      <li>
        <strong>"Watch"</strong>
        " a round again, from its portrait or the album. It has the air that it was played in. Pause or Space pauses it, and Stop, Escape or Back ends it."
      </li>
      <li><strong>"Show me"</strong> " replays a win on any tree where you’ve lost."</li>
      <li>
        <strong>"Copy link"</strong>
        ", under a portrait, gives an address that plays it for anyone."
      </li>
    </ul>
    <footer><button class="primary" on.click={close()}>"Back to the tree"</button></footer>
  </dialog.Dialog>
}
