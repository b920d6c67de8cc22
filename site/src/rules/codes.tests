import ./recording { quick_win, recording_of, still_win, the_loss }

// Links that people hold depend on these.
pub const quick_win_code = "AEAZCBBQGUAHID6YABDFWUJY"
pub const loss_code = "AEA6KGRQOQWNAAGQAV2CZUAA2ACXIJWQADIAK5AX2AAJULCQ7A"
pub const sixth_loss_code = "AEDPQHNIAR2CNVYA2ACXIIWXADIAK5A624ANABLUDLLQAZSSWC7Q"
pub const still_win_code = "AEA4QCAAOPQAGNIAOQHNIACZP5BLO"

test "the quick win and the loss have the codes that they have always had" {
  expect code_of(recording_of(the_loss())) == loss_code
  expect code_of(recording_of(quick_win())) == quick_win_code
  expect read_code(quick_win_code) == recording_of(quick_win())
}

test "a win in still air has the code that it has always had" {
  expect code_of(recording_of(still_win())) == still_win_code
  expect read_code(still_win_code) == recording_of(still_win())
}

type Gap = Int where 0 <= it <= 2000

test "a code reads back as it was written, unless it's too long or has no number" (
  tree: TreeNumber,
  moves: List<(Gap, Move)>,
  last: Gap,
) {
  var step = 0, cues = List<Cue>()
  for (gap, move) in moves {
    step += gap
    cues.push(Cue { step, move })
  }

  recording = Recording { tree, cues, steps: step + last + 1 }
  is_lost = cues.any(cue => cue.move is :walk_to(x) and not x.is_finite())
  is_too_long = recording.steps > 288_000
  expect read_code(code_of(recording)) == if is_lost or is_too_long { none } else { recording }
}

test "a code that's cut short, added to or wrong in any one letter can't be read" {
  for at in 0..quick_win_code.size {
    (head, tail) = (quick_win_code[..at], quick_win_code[at + 1..])
    expect read_code(head) is none
    for letter in "ABCDEFGHIJKLMNOPQRSTUVWXYZ234567 é%".chars {
      code = "{head}{letter}{tail}"
      expect code == quick_win_code or read_code(code) is none
      expect read_code("{quick_win_code}{letter}") is none
    }
  }
}

fn sealed(take bytes: List<u8>) -> Text {
  bytes.put_be32(crc.crc32(0, bytes))
  codec.base32_with(bytes, spelling)
}

fn forged(numbers: [Int]) -> Recording? {
  var bytes = List<u8>()
  for number in numbers {
    if number == Int('t') { bytes.push('t') } else { leb128.put_signed(edit bytes, number) }
  }

  read_code(sealed(bytes))
}

test "a right checksum doesn't excuse what no player could do" {
  throw = Int('t')
  expect forged([1, 999, 288_000, 287_999, throw, -80, 100]) is not none
  expect forged([2, 1, 500]) is none
  expect forged([1, 0, 500]) is none and forged([1, 1000, 500]) is none
  expect forged([1, 1, 288_001]) is none and forged([1, 1, Int.min_value()]) is none
  expect forged([1, 1, 500, 0, throw, 81, 50]) is none
  expect forged([1, 1, 500, 0, throw, 0, 101]) is none and forged([1, 1, 500, 0, throw, 0]) is none
  expect forged([1, 1, 500, 500, Int('1')]) is none and forged([1, 1, 500, -1, Int('1')]) is none
  expect forged([1, 1, 500, 499, Int('5')]) is not none and forged([1, 1, 500, 0, Int('6')]) is none
  nowhere = Cue { step: 0, move: :walk_to(F64.nan()) }
  expect read_code(code_of(Recording { tree: 1, cues: [nowhere], steps: 500 })) is none
}

test "whatever follows a good start, what's read is in order and within the round" (
  rest: List<u8>,
) {
  recording = read_code(sealed([1, 1, 60] + rest)) else return
  steps = recording.cues.map(cue => cue.step)
  expect steps == steps.sorted() and steps.all(step => 0 <= step < 60)
}
