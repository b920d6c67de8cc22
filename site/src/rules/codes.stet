// A recording as a line of letters and digits, for the album and for links. People hold on to both,
// so a change to this format, or to the physics, needs a new version. A new kind of move only needs
// a new letter, since every older code still means what it did.
import codec
import crc
import leb128

import ./aim { Aim, Lean, Power }
import ./recording { Cue, Recording, longest_round }
import ./round { Move }
import ./species { TreeNumber }
import ./things { Thing }

const version = 1
const checksum_size = 4

// Base64 would be shorter, but a chat may take a "-" or "_" at the end of a link for punctuation.
const spelling = codec.Base32Options { hex: false, padded: false }

// The bytes are the version, the tree and the round's length. Then comes each move, after the steps
// since the one before, and last a checksum, by which a link that's cut short is known.
pub fn code_of(recording: Recording) -> Text {
  var bytes = List<u8>(), step = 0
  for number in [version, recording.tree, recording.steps] { leb128.put_signed(edit bytes, number) }
  for cue in recording.cues {
    leb128.put_signed(edit bytes, cue.step - step)
    put_move(edit bytes, cue.move)
    step = cue.step
  }

  bytes.put_be32(crc.crc32(0, bytes))
  codec.base32_with(bytes, spelling)
}

fn put_move(edit bytes: List<u8>, move: Move) {
  match move {
    :throw(aim) => {
      bytes.push('t')
      leb128.put_signed(edit bytes, aim.lean)
      leb128.put_signed(edit bytes, aim.power)
    }
    :choose(thing) => bytes.push('1' + u8(Int(thing)))
    :walk_to(x) => {
      bytes.push('w')
      bytes.put_be64(x.bits())
    }
    :stride_left => bytes.push('a')
    :stride_right => bytes.push('d')
    :set_breeze(is_on) => bytes.push(if is_on { 'b' } else { 's' })
  }
}

// Anyone can write a code. This sees that its moves are ones that a player could make, and it's for
// `rehearse` to see that they finish a round.
pub fn read_code(code: Str) -> Recording? {
  claim terminates
  claim never panics except [codec.base32_with]
  claim if result is some(recording) { 0 < recording.steps <= 288_000 }
  claim if result is some(recording) {
    every cue in recording.cues {
      if cue.move is :walk_to(x) { x.is_finite() }
    }
  }

  whole = try codec.from_base32_exact(code, spelling)
  if whole.size < checksum_size { return none }
  bytes = whole[..whole.size - checksum_size]
  if whole.be32(bytes.size) != crc.crc32(0, bytes) { return none }

  var at = 0, step = 0, cues = List<Cue>()
  if leb128.read_signed(bytes, edit at) != version { return none }
  tree = try TreeNumber.of(try leb128.read_signed(bytes, edit at))
  steps = try leb128.read_signed(bytes, edit at)
  if not (0 < steps <= longest_round) { return none }
  while at < bytes.size {
    gap = try leb128.read_signed(bytes, edit at)
    if not (0 <= gap < steps - step) { return none }
    step += gap
    cues.push(Cue { step, move: try read_move(bytes, edit at) })
  }

  Recording { tree, cues, steps }
}

fn read_move(bytes: [u8], edit at: Int) -> Move? {
  letter = try bytes.get(at)
  at += 1
  match letter {
    't' => {
      lean = try Lean.of(try leb128.read_signed(bytes, edit at))
      :throw(Aim { lean, power: try Power.of(try leb128.read_signed(bytes, edit at)) })
    }
    '1'..='5' => :choose(Thing.all[Int(letter - '1')])
    'w' => {
      x = F64.from_bits(try bytes.be64(at))
      at += 8

      // The rules' proofs leave out a kid whose place is NaN.
      if x.is_finite() { :walk_to(x) } else { none }
    }
    'a' => :stride_left
    'd' => :stride_right
    'b' => :set_breeze(true)
    's' => :set_breeze(false)
    else => none
  }
}
