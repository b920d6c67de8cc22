// How the page puts things.
import ./rules/item { Place }
import ./rules/things { Thing }

pub fn place_name(place: Place) -> Str {
  match place {
    :in_hand => "in hand"
    :in_flight(_) => "in flight"
    :in_tree(_) => "in the tree"
    :on_ground => "on the ground"
  }
}

pub table title(thing: Thing) -> Str {
  :left_shoe  => "Left shoe"
  :right_shoe => "Right shoe"
  :ball       => "Ball"
  :rake       => "Rake"
  :lunchbox   => "Lunchbox"
}
