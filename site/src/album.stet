// The album: a page of trees, with what's kept for each.
import icons { Icon }
import router
import storage
import widgets/dialog

import ./game
import ./kept
import ./layers
import ./replay { Subject }
import ./rules/codes { code_of }
import ./rules/pages { page_of }
import ./rules/species { TreeNumber, last_tree, species_of }
import ./thumbnail { Thumbnail }

// It stays open behind a replay that began in it, though it isn't drawn.
pub var is_open = false

// It's open at this tree's page.
var bookmark: TreeNumber = 1

// The id of what has the focus when it appears.
var entrance: HtmlName = "album-title"

pub fn open() {
  @is_open = true
  @bookmark = game.tree
  @entrance = "album-title"
}

pub fn close() { @is_open = false }

action play(tree: TreeNumber) {
  restart if running

  close()
  Window.focus("yard")
  if tree != game.tree {
    // Otherwise the album's step would be left in the history, between the two trees.
    await until not layers.are_in_address
    router.push("?tree={tree}")
  } else if game.outcome is not none {
    game.restart()
  }
}

pub view Album() {
  var typed = ""
  var is_no_tree = false
  live page = page_of(@bookmark)

  fn turn_to(number: Int?) {
    @bookmark = TreeNumber.of(number else return) else return
    @is_no_tree = false
    Window.scroll("leaves", 0, 0)
  }

  fn go_to_typed() {
    tree = TreeNumber.of(@typed.trim().to_int() else 0)
    @is_no_tree = tree is none
    @bookmark = tree else return
    @typed = ""
    Window.focus("play-{@bookmark}")
    Window.scroll_into_view("leaf-{@bookmark}")
  }

  task enter {
    Window.focus(@entrance)
    Window.scroll_into_view("leaf-{@bookmark}")
  }

  <dialog.Dialog class="album" aria-labelledby="album-title" on.close={close()}>
    <header>
      <h2 id="album-title" tabindex="-1" autofocus>"Album"</h2>
      <p id="cleared">"{kept.records.cleared()} of {last_tree} cleared"</p>
      <button class="icon" aria-label="Close the album" title="Close" on.click={close()}>
        <Icon name={icons.x}/>
      </button>
    </header>
    <ul id="leaves">
      for tree in @page.first..=@page.last { <Leaf tree={tree}/> }
    </ul>
    <footer>
      <nav aria-label="Pages">
        <button
          class="icon"
          aria-label="Previous page"
          title="Previous page"
          aria-disabled={@page.first == 1}
          on.click={turn_to(@page.first - 1)}
        >
          <Icon name={icons.chevron_left}/>
        </button>
        <span id="page" role="status">"{@page.first} to {@page.last}"</span>
        <button
          class="icon"
          aria-label="Next page"
          title="Next page"
          aria-disabled={@page.last == last_tree}
          on.click={turn_to(@page.last + 1)}
        >
          <Icon name={icons.chevron_right}/>
        </button>
      </nav>
      if @is_no_tree { <p role="alert">"The trees go from 1 to {last_tree}."</p> }
      <form on.submit={go_to_typed()}>
        <input
          aria-label="Go to tree"
          placeholder="Tree no."
          inputmode="numeric"
          autocomplete="off"
          value={edit @typed}
        />
        <button>"Go"</button>
      </form>
    </footer>
  </dialog.Dialog>
}

view Leaf(tree: TreeNumber) {
  var win = kept.best_win(tree)
  var loss = kept.latest_loss(tree)
  live other_tabs = storage.watch(kept.tree_prefix(tree), on.outside_change: read_again())
  live has_lost = kept.has_lost_on(tree) or @loss is not none

  fn read_again() {
    @win = kept.best_win(tree)
    @loss = kept.latest_loss(tree)
  }

  <li id="leaf-{tree}" aria-current={tree == game.tree}>
    <div class="mount {species_of(tree).name}">
      <Icon name={icons.tree_deciduous}/>
      if (@loss else @win) is some(recording) {
        <Thumbnail key={code_of(recording)} recording={recording}/>
      }
    </div>
    <hgroup>
      <h3>"No. {tree}"</h3>
      if kept.records.best(tree) is some(best) {
        <p class="result won">"best {best}"</p>
      } else if @has_lost {
        <p class="result">"decorated"</p>
      }
      <p class="name">{species_of(tree).title}</p>
    </hgroup>
    <div class="offers">
      <button id="play-{tree}" class="play" aria-label="Play tree {tree}" on.click={play(tree)}>
        "Play"
      </button>
      if @win is some(recording) {
        <Offer id="win-{tree}" label="Watch win" subject={:played(recording)}/>
      }
      if @loss is some(recording) {
        <Offer id="loss-{tree}" label="Watch loss" subject={:played(recording)}/>
      }
      if @has_lost {
        <Offer id="show-{tree}" label="Show me" subject={:known_win(tree)}/>
      }
    </div>
  </li>
}

// A button that begins a replay, and has the focus again when that ends.
view Offer(id: HtmlName, label: Str, subject: Subject) {
  fn watch() {
    @bookmark = subject.tree()
    @entrance = id
    replay.watch(subject)
  }

  <button id={id} aria-label="{label} on tree {subject.tree()}" on.click={watch()}>{label}</button>
}
