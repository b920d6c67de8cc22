// How the page puts things.
import ./rules/item { Place }
import ./rules/round { Outcome, Round }
import ./rules/species { TreeNumber, species_of }
import ./rules/things { Thing }

pub fn place_name(place: Place) -> Str {
  match place {
    :in_hand => "in hand"
    :in_flight(_) => "in flight"
    :in_tree(_) => "in the tree"
    :on_ground => "on the ground"
  }
}

pub table title(thing: Thing) -> Str {
  :left_shoe  => "Left shoe"
  :right_shoe => "Right shoe"
  :ball       => "Ball"
  :rake       => "Rake"
  :lunchbox   => "Lunchbox"
}

pub fn portrait_title(number: TreeNumber, outcome: Outcome) -> Text {
  match outcome {
    :recovered => "Everything Recovered"
    :decorated => "{species_of(number).title}, Fully Decorated"
  }
}

pub fn portrait_label(round: Round) -> Text {
  subject = if round.outcome() == :decorated {
    "Shoes, ball, rake and lunchbox on wood"
  } else {
    "Child with both shoes on"
  }

  "{subject}. Tree no. {round.number}, in {round.throws.with_noun("throw", "throws")}."
}
