import ./ending { Ending }
import ./game
import ./help { Help }
import ./keys
import ./masthead { Masthead }
import ./tray { Tray }
import ./yard { Yard }

view Page() {
  var is_helping = false

  <main
    class="light"
    on.mount={keys.ignore_held_space()}
    on.keydown={if event.key == "?" { @is_helping = true } else { keys.press(event) }}
    on.mousedown={keys.note_click(event)}
  >
    <Masthead on.help={@is_helping = true}/>
    <Yard/>
    <footer class="dock">
      <div class="narration">
        <p class="remark" role="status">{game.remark}</p>
        if game.has_seen_portrait {
          <button class="link" on.click={game.show_portrait(true)}>"See the portrait"</button>
        }
      </div>
      <Tray/>
    </footer>
    if game.is_showing_portrait and game.outcome is some(outcome) { <Ending outcome={outcome}/> }
    if @is_helping { <Help on.close={@is_helping = false}/> }
  </main>
}
