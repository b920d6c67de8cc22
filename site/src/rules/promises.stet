// Rules that take many steps to come true. The game never calls these functions. Each plays out a
// rule, so that its claim is proved for every round and for anything that a player might do.
part of round

// Between them, the passing of time and the moves are all that can happen to a round.
pub type Input = step | move(Move)

fn Round.apply(edit self, input: Input) {
  var events = List<Event>()
  match input {
    :step => @step(edit events)
    :move(move) => @make(move, edit events)
  }
}

// Plays a round that has just filled its tree, and returns false as soon as anything falls.
pub fn stays_full(edit round: Round, inputs: [Input]) -> Bool {
  require round.hopeless_steps == 1

  // If nothing falls, it ends in the portrait after four seconds, and not before.
  claim if result {
    (round.outcome() == :decorated) == (1 + inputs.count(it => it is :step) >= 4 * steps_per_second)
  }

  for at, input in inputs {
    invariant round.hopeless_steps
      == min(1 + inputs[..at].count(it => it is :step), 4 * steps_per_second)

    round.apply(input)
    if not round.items.all(item => item.is_in_tree()) { return false }
  }

  true
}
