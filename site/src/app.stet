import ./album { Album }
import ./commentary { aim_phrase }
import ./ending { Ending, ReplayEnding }
import ./game
import ./help { Help }
import ./kept
import ./keys
import ./links
import ./masthead { Masthead }
import ./replay
import ./sounds
import ./stage
import ./tray { Tray }
import ./yard { Yard }

// Nothing is stored but Mute, Breeze and a round of mine that has just ended, so watching stores
// nothing.
claim never uses Storage.set except [kept.keep, sounds.toggle, game.switch_breeze]
claim never uses kept.keep except [game.keep_round]

with links.Copier = links.BrowserCopier {}
with sounds.Speaker = sounds.BrowserSpeaker {}

view Page() {
  live replayed_aim = replay.playback?.aim

  <main
    class="light"
    on.mount={
      keys.intercept_dropped_keys()
      sounds.wake_at_first_gesture()
    }
    on.keydown={keys.press(event)}
    on.mousedown={keys.note_click(event)}
  >
    <Masthead/>
    <Yard/>
    <footer class="dock">
      <div class="narration">
        <p class="remark" role="status">{stage.remark}</p>
        if @replayed_aim is some(aim) {
          // A hit may follow within half a second, so this stays until the next throw.
          <p class="aim">{aim_phrase(aim)}</p>
        } else if ending.my_portrait.has_opened and not replay.is_on {
          <button class="link" on.click={ending.my_portrait.open()}>"See the portrait"</button>
        }
      </div>
      <Tray/>
    </footer>
    if ending.my_portrait.is_open and not game.is_covered and game.outcome is some(outcome) {
      <Ending outcome={outcome}/>
    }
    if ending.replay_portrait.is_open and replay.outcome is some(outcome) {
      <ReplayEnding outcome={outcome}/>
    }
    if album.is_open and not replay.is_on { <Album/> }
    if help.is_open { <Help/> }
  </main>
}
