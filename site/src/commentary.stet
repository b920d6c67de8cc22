// What's said about each event, given how the round stands just after it.
import ./rules/aim { Aim }
import ./rules/events { Event }
import ./rules/recording { Playback }
import ./rules/round { Outcome, Round }
import ./rules/support { Perch }
import ./rules/things { Thing }

pub const opening = "One shoe is up the tree. Drag back and let go to throw something at it."
pub const how_to_throw = "To throw, press anywhere, drag back, and let go."
pub const empty_handed = "You have nothing ready to throw just yet."
pub const rehearsing = "Getting the replay ready…"
pub const replay_opening = "One shoe is up the tree. Here’s how it went."
pub const unplayable = "That replay can't be played."
const the_title = "Now both shoes are stuck."

// The narrator sticks to the facts.
pub fn remark_on(event: Event, round: Round) -> Text? {
  match event {
    :thrown(thing) => "Up goes the {thing.noun}."
    :stuck(_, _) if round.items.all(item => item.is_in_tree()) =>
      "That was the last thing. Unless something drops…"
    :stuck(thing, _) if completes_the_pair(thing, round) => the_title
    :stuck(thing, perch) => "The {thing.noun} is {perch_phrase(thing, perch)}."
    :knocked(thing, _, _) if round.item(thing).place is :in_tree(hold) =>
      "A hit! The {thing.noun} is {grip_phrase(hold.grip)}."
    :freed(thing) => "The {thing.noun} has come loose!"
    :landed(_) if is_tree_empty(round) => "The tree is empty. Time to gather everything up."
    :landed(thing) => "The {thing.noun} is on the ground. Pick it to fetch it."
    :picked_up(thing) => "You have the {thing.noun} back."
    else => none
  }
}

// Where a replay's narrator says something else: it gives the aim, and has no advice.
pub fn replay_remark_on(event: Event, playback: Playback) -> Text? {
  match event {
    :thrown(thing) => "Up goes the {thing.noun}, {aim_phrase(try playback.aim)}."
    :landed(thing) if not is_tree_empty(playback.round) => "The {thing.noun} is on the ground."
    else => none
  }
}

fn is_tree_empty(round: Round) -> Bool {
  round.items.all(item => item.is_in_hand() or item.is_on_ground())
}

pub fn describe_aim(aim: Aim) -> Text { "Aiming {aim_phrase(aim)}. Space throws." }

pub fn aim_phrase(aim: Aim) -> Text {
  side = if aim.lean < 0 { "left" } else { "right" }
  way = if aim.lean == 0 { "straight up" } else { "{aim.lean.abs()}° {side}" }
  "{way}, at {aim.power}% power"
}

pub fn change_of_air(has_breeze: Bool) -> Str {
  if has_breeze { "The breeze picks up." } else { "The wind drops." }
}

pub table last_word(outcome: Outcome) -> Str {
  :recovered => "Everything is back, and both shoes are on."
  :decorated => "There’s nothing left to throw. It does look festive."
}

// The kid takes it more personally.
pub fn outburst_at(event: Event, round: Round) -> Text? {
  match event {
    :stuck(thing, _) if completes_the_pair(thing, round) => the_title
    :stuck(:ball, _) => "Oh, come on."
    :stuck(:rake, _) => "That’s Dad’s rake."
    :stuck(:lunchbox, _) => "My sandwich!"
    :stuck(_, _) => "Not again."
    :landed(:left_shoe) => "My shoe!"
    else => none
  }
}

fn completes_the_pair(thing: Thing, round: Round) -> Bool {
  thing is :left_shoe | :right_shoe
    and round.item(:left_shoe).is_in_tree()
    and round.item(:right_shoe).is_in_tree()
}

table perch_phrase(thing: Thing, perch: Perch) -> Str {
  _         | :fork(_) => "wedged in a fork"
  :rake     | _        => "hanging by its tines"
  :lunchbox | _        => "hanging by its handle"
  _         | _        => "hanging by its laces"
}

fn grip_phrase(grip: F64) -> Str {
  if grip > 0.66 {
    "still stuck fast"
  } else if grip > 0.33 {
    "working loose"
  } else {
    "barely holding on"
  }
}
