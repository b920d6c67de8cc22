import ./ending { Ending }
import ./game
import ./masthead { Masthead }
import ./tray { Tray }
import ./yard { Yard }

view Page() {
  <main class="light">
    <Masthead/>
    <Yard/>
    <footer class="dock">
      <div class="narration">
        <p class="remark" role="status">{game.remark}</p>
        if game.has_seen_portrait {
          <button class="link" on.click={game.show_portrait(true)}>"See the portrait"</button>
        }
      </div>
      <Tray/>
    </footer>
    if game.is_showing_portrait and game.outcome is some(outcome) { <Ending outcome={outcome}/> }
  </main>
}
