// What the yard has in it: a replay while there is one, and otherwise my round.
import ./controls
import ./game
import ./replay

pub live round = if replay.playback is some(playback) { playback.round } else { game.mine.round }
pub live show = if replay.is_on { replay.show } else { game.show }
pub live remark = @show.remark

// The throw that I'm lining up.
pub live aim = if replay.is_on { none } else { controls.shown_aim }

pub fn advance(elapsed: F64) {
  game.advance(elapsed)
  replay.advance(elapsed)
}
