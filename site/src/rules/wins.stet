// A win for every tree, for Show me. wins.txt has a line for each tree, and each throw on it is a
// thing, where she stands, a lean and a power. wins.tests has the search that found them.
import ./aim { Aim, Lean, Power }
import ./events { Event }
import ./item { is_anything_in_air }
import ./physics { steps_per_second }
import ./recording { Recorder, Recording }
import ./round { Round }
import ./species { TreeNumber }
import ./things { Thing }

const recorded_wins: Str = embed "wins.txt"

// Nothing that a turn waits for takes this long.
const longest_wait = 10 * steps_per_second

// One throw can bring down several things in turn, but not this many.
const most_falls = 20

data Turn { thing: Thing, stand: Int, aim: Aim }

pub fn known_win(number: TreeNumber) -> Recording? {
  play_out(number, try turns_on(number, recorded_wins.lines()[number - 1])).recording()
}

fn turns_on(number: TreeNumber, line: Str) -> List<Turn>? {
  var turns = List<Turn>()
  for text in (try line.strip_prefix("{number}:")).split(',') { turns.push(try parse_turn(text)) }
  turns
}

fn parse_turn(text: Str) -> Turn? {
  [thing, stand, lean, power] = text.words().list() else return none
  aim = Aim { lean: try Lean.of(try lean.to_int()), power: try Power.of(try power.to_int()) }
  Turn { thing: try Thing.from_name(thing), stand: try stand.to_int(), aim }
}

fn play_out(number: TreeNumber, turns: [Turn]) -> Recorder {
  var recorder = Recorder(number)
  for turn in turns { play(turn, edit recorder) }
  wait_until(edit recorder, now => now.outcome() is not none)
  recorder
}

// Fetches the thing if she has to, walks, throws, and waits until nothing has flown for a second.
fn play(turn: Turn, edit recorder: Recorder) {
  var events = List<Event>()
  recorder.make(:choose(turn.thing), edit events)
  wait_until(edit recorder, now => now.item(turn.thing).is_in_hand())
  recorder.make(:walk_to(F64(turn.stand)), edit events)
  wait_until(edit recorder, now => now.kid.errand == :stand)
  recorder.make(:choose(turn.thing), edit events)
  recorder.make(:throw(turn.aim), edit events)
  for _ in 0..most_falls {
    if not is_anything_in_air(recorder.round.items) { return }
    wait_until(edit recorder, now => not is_anything_in_air(now.items))
    for _ in 0..steps_per_second { recorder.step(edit events) }
  }
}

fn wait_until(edit recorder: Recorder, is_done: fn(Round) -> Bool) {
  var events = List<Event>()
  for _ in 0..longest_wait {
    if is_done(recorder.round) { return }
    recorder.step(edit events)
  }
}
