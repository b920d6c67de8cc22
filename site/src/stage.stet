// What the yard has in it: a replay while there is one, and otherwise my round.
import router

import ./album
import ./game
import ./replay

pub live round = if replay.playback is some(playback) { playback.round } else { game.mine.round }
pub live remark = if replay.is_on { replay.show.remark } else { game.show.remark }

// Back and Forward lead to a round, and not to whatever was open over the last one.
task follow_address {
  restart on router.url

  replay.stop()
  album.close()
}

pub fn advance(elapsed: F64) {
  game.advance(elapsed)
  replay.advance(elapsed)
}
