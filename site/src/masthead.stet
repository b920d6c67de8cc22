// The sign and the buttons that lie over the top of the yard.
import icons { Icon }
import page { Rect }

import ./album
import ./game
import ./help
import ./paint/camera { Camera }
import ./replay
import ./rules/species { TreeNumber, species_of, tree_after }
import ./rules/vector { xy }
import ./sounds
import ./stage

pub view Masthead() {
  live number = stage.round.number
  var is_sign_in_the_way = false
  var are_tools_in_the_way = false

  // In a small window these overlap the crown, so each fades while something is stuck behind it.
  task look_behind {
    loop {
      _ = await Window.next_frame()
      @is_sign_in_the_way = covers_something("header hgroup")
      @are_tools_in_the_way = covers_something("header .tools")
    }
  }

  <header>
    <hgroup class.faint={@is_sign_in_the_way}>
      <h1>"Now Both Shoes Are Stuck"</h1>
      <p id="tree">"No. {@number}, {species_of(@number).title}"</p>
      <p>
        <strong id="throws">{stage.round.throws.with_noun("throw", "throws")}</strong>
        if replay.is_on {
          " "
          <strong id="replay">"Replay"</strong>
        } else if game.best is some(best) {
          <span id="best">" · best {best}"</span>
        }
      </p>
      if not stage.round.has_breeze { <p id="air">"still air"</p> }
    </hgroup>
    <div class="tools" class.faint={@are_tools_in_the_way}>
      if replay.is_on { <ReplayTools/> } else { <RoundTools number={@number}/> }
      <button
        class="icon mute"
        aria-label="Mute"
        title="Mute"
        aria-pressed={sounds.is_muted}
        on.click={sounds.toggle()}
      >
        <Icon name={if sounds.is_muted { icons.volume_x } else { icons.volume_2 }}/>
      </button>
      <button
        class="icon open-help"
        aria-label="How to play"
        title="How to play"
        on.click={help.open()}
      >
        <Icon name={icons.circle_question_mark}/>
      </button>
    </div>
  </header>
}

view RoundTools(number: TreeNumber) {
  if number > 1 {
    <a
      class="button icon previous"
      href="?tree={number - 1}"
      aria-label="Previous tree"
      title="Previous tree"
    >
      <Icon name={icons.chevron_left}/>
    </a>
  }
  <a
    class="button icon next"
    href="?tree={tree_after(number)}"
    aria-label="Skip to the next tree"
    title="Next tree"
  >
    <Icon name={icons.chevron_right}/>
  </a>
  <button class="icon restart" aria-label="Start over" title="Start over" on.click={game.restart()}>
    <Icon name={icons.rotate_ccw}/>
  </button>
  <button class="icon open-album" aria-label="Album" title="Album" on.click={album.open()}>
    <Icon name={icons.book_image}/>
  </button>
}

view ReplayTools() {
  <button
    class="icon pause"
    aria-label="Pause"
    title="Pause"
    aria-pressed={replay.is_paused}
    on.click={replay.toggle_pause()}
  >
    <Icon name={if replay.is_paused { icons.play } else { icons.pause }}/>
  </button>
  <button class="icon stop" aria-label="Stop" title="Stop" on.click={replay.stop()}>
    <Icon name={icons.square}/>
  </button>
}

fn covers_something(selector: Str) -> Bool {
  (some(cover), some(yard)) = (page.rect(selector), page.rect("#yard")) else return false
  camera = Camera(xy(yard.width, yard.height), stage.round.kid.x)
  stage.round.items.any(item => {
    radius = item.body.thing.radius * camera.scale
    corner = xy(yard.x - radius, yard.y - radius) + camera.to_pixel(item.body.position)
    box = Rect { x: corner.x, y: corner.y, width: 2.0 * radius, height: 2.0 * radius }
    item.is_in_tree() and box.overlaps(cover)
  })
}
