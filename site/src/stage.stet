// What the yard has in it: a replay while there is one, and otherwise my round.
import ./game
import ./replay

pub live round = if replay.playback is some(playback) { playback.round } else { game.mine.round }
pub live remark = if replay.is_on { replay.show.remark } else { game.show.remark }

pub fn advance(elapsed: F64) {
  game.advance(elapsed)
  replay.advance(elapsed)
}
