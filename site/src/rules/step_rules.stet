// The rules that `Round.step` is proved to keep. `was` is the round before a step, and `now` is the
// round after it. They have their own numbers, so that a slip in the code's won't go unnoticed.
part of round

// The air.

// In still air there's no wind, and otherwise it depends on nothing but how old the round is.
spec fn wind_due(was: Round) -> F64 {
  if was.has_breeze { breeze(F64(was.steps + 1) * step_seconds) } else { 0.0 }
}

// Places.

// Nothing leaves her hands unless she throws it, and nothing gets to them but from the ground.
spec fn things_move_only_as_they_can(was: Round, now: Round) -> Bool {
  every thing: Thing {
    match was.item(thing).place {
      :in_hand => now.item(thing).place is :in_hand
      :on_ground => now.item(thing).place is :on_ground | :in_hand
      :in_tree(_) => now.item(thing).place is :in_tree(_) | :in_flight(_)
      :in_flight(_) => now.item(thing).place is not :in_hand
    }
  }
}

// Nothing gets from one perch to another but by flying there.
spec fn nothing_hops_between_perches(was: Round, now: Round) -> Bool {
  every thing: Thing {
    if was.item(thing).is_in_tree() and now.item(thing).is_in_tree() {
      now.item(thing).perch() == was.item(thing).perch()
    }
  }
}

// Grip.

// Once a round has had still air, nothing loses any grip before the first throw, or once nothing
// has been in the air for ten seconds.
spec fn switching_alone_loosens_nothing(was: Round, now: Round) -> Bool {
  if was.was_ever_still
      and (was.throws == 0 or was.calm_steps >= 10 * steps_per_second)
      and not is_anything_in_air(was.items) {
    every index, item in now.items { item.has_grip_of(was.items[index]) }
  }
}

// While nothing is in the air, a thing on a still branch keeps all of its grip. It falls only if it
// has lost its support, or has no room.
spec fn what_is_left_alone_stays_up(was: Round, now: Round) -> Bool {
  if was.outcome() is none and not is_anything_in_air(was.items) {
    every index, item in now.items {
      item.is_undisturbed(was.items[index], now.tree)
        or (item.is_in_flight() and is_crowded_out(now.items, index))
    }
  }
}

// Fetching.

// She picks up whatever lies within 42 units of her, and nothing else.
spec fn she_picks_up_what_she_reaches(was: Round, now: Round) -> Bool {
  every thing: Thing {
    if was.item(thing).is_on_ground() {
      now.item(thing).is_in_hand() == ((was.item(thing).body.position.x - now.kid.x).abs() <= 42.0)
    }
  }
}

// Until she has what she's fetching, she keeps after it, and runs at least 2 units toward it.
spec fn she_gains_on_what_she_fetches(was: Round, now: Round) -> Bool {
  if was.is_sound() and was.kid.errand is :fetch(thing) and was.item(thing).is_on_ground() {
    goal = was.item(thing).body.position.x
    now.item(thing).is_in_hand()
      or (now.kid.errand == :fetch(thing)
        and (goal - now.kid.x).abs() <= (goal - was.kid.x).abs() - 2.0)
  }
}

// She doesn't wait to be told if something is on the ground, and her hands are empty.
spec fn she_fetches_when_empty_handed(was: Round, now: Round) -> Bool {
  if was.is_sound() and was.kid.errand is :stand and was.items.any(item => item.is_on_ground()) {
    now.items.any(item => item.is_in_hand())
      or (now.kid.errand is :fetch(thing) and now.item(thing).is_on_ground())
  }
}

// The clocks, and the end.

// Every step that ends with nothing in the air counts toward the tree's settling.
spec fn calm_steps_are_counted(was: Round, now: Round) -> Bool {
  if was.outcome() is none and not is_anything_in_air(now.items) {
    now.calm_steps == was.calm_steps + 1
  }
}

// Every step that ends with a full tree counts toward the portrait.
spec fn hopeless_steps_are_counted(was: Round, now: Round) -> Bool {
  if was.outcome() is none and now.items.all(item => item.is_in_tree()) {
    now.hopeless_steps == was.hopeless_steps + 1
  }
}

// However the round ends, it leaves her standing still.
spec fn she_ends_standing_still(was: Round, now: Round) -> Bool {
  if was.outcome() is none and now.outcome() is not none { not now.kid.is_running() }
}
