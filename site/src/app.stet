import ./ending { Ending }
import ./game
import ./rules/species { species_of }
import ./tray { Tray }
import ./yard { Yard }

view Page() {
  <main class="light">
    <header class="masthead">
      <hgroup class="sign">
        <h1>"Now Both Shoes Are Stuck"</h1>
        <p>
          "{species_of(game.round.number).title} · "
          <span id="throws">{game.round.throws.with_noun("throw", "throws")}</span>
        </p>
      </hgroup>
    </header>
    <Yard/>
    <footer class="dock">
      <div class="narration">
        <p class="remark" role="status">{game.remark}</p>
        if game.has_seen_portrait {
          <button class="link" on.click={game.show_portrait(true)}>"See the portrait"</button>
        }
      </div>
      <Tray/>
    </footer>
    if game.is_showing_portrait and game.outcome is some(outcome) { <Ending outcome={outcome}/> }
  </main>
}
