// The passing of time in a round.
part of round

// Moves everything on by one step. step_rules.stet spells out each rule that's named here.
pub fn Round.step(edit self, edit events: List<Event>) {
  claim terminates
  claim never panics except [out_of_numbers]
  claim if old @outcome() is not none { identical(self, old self) }
  claim @throws == old @throws

  // The air. The tree sways once, in the wind that's due.
  claim @has_breeze == old @has_breeze and @was_ever_still == old @was_ever_still
  claim if old @outcome() is none { move_all.calls.size == 1 }
  claim never uses Tree.sway except [move_all]
  claim before move_all(_, _, wind, _) { identical(wind, wind_due(old self)) }

  // Places.
  claim things_move_only_as_they_can(old self, self)
  claim nothing_hops_between_perches(old self, self)

  // Grip. Shaking always counts in a round whose breeze was left on.
  claim if old @outcome() is none and not old @was_ever_still { shake_loose.calls.size == 1 }
  claim switching_alone_loosens_nothing(old self, self)
  claim what_is_left_alone_stays_up(old self, self)

  // Fetching.
  claim she_picks_up_what_she_reaches(old self, self)
  claim she_gains_on_what_she_fetches(old self, self)
  claim she_fetches_when_empty_handed(old self, self)

  // The clocks, and the end.
  claim calm_steps_are_counted(old self, self)
  claim hopeless_steps_are_counted(old self, self)
  claim she_ends_standing_still(old self, self)

  if @outcome() is not none { return }
  @steps = one_more(@steps)
  @move_kid(edit events)

  (wind, can_shake_loose) = (@wind(), @can_shake_loose())
  if @calm_steps >= steps_to_settle { steady_touching(edit @items) }
  prove has_one_to_a_fork(@items)
  move_all(edit @items, edit @tree, wind, edit events)
  if can_shake_loose { shake_loose(edit @items, @tree) }
  drop_unheld(edit @items, @tree, edit events)

  settle(edit @calm_steps, edit @items, @tree, edit events)
  @hopeless_steps = if @items.all(item => item.is_in_tree()) { @hopeless_steps + 1 } else { 0 }
  if @outcome() is not none { @kid.velocity = 0.0 }
}

fn move_all(edit items: [Item], edit tree: Tree, wind: F64, edit events: List<Event>) {
  proved require every item in items { item.is_perched_in(tree) }

  claim never panics except [out_of_numbers]
  claim Tree.sway.calls.size == 1
  claim before Tree.sway(_, blown) { identical(blown, wind) }
  claim every index, item in items { item.follows((old items)[index]) }
  claim every item in items { item.is_perched_in(tree) and item.is_down_if_on_ground() }
  claim if has_one_to_a_fork(old items) { has_one_to_a_fork(items) }
  claim if not is_anything_in_air(old items) {
    every index, item in items {
      item.stays_as((old items)[index]) and item.has_grip_of((old items)[index])
    }
  }

  tree.sway(wind)
  knock_together(edit items, edit events)
  for index in 0..items.size {
    // This is asked afresh for each thing, since two can reach one fork in the same step.
    taken = items.filter_map(item => item.perch())
    items[index].move(edit tree, taken, edit events)
  }
}

fn knock_together(edit items: [Item], edit events: List<Event>) {
  claim every index, item in items { item.stays_as((old items)[index]) }
  claim if not is_anything_in_air(old items) {
    every index, item in items { identical(item.place, (old items)[index].place) }
  }

  for later in 0..items.size {
    for earlier in 0..later {
      nudge_apart(edit items[later], edit items[..later][earlier])
      items[later].knock(edit items[..later][earlier], edit events)
      items[..later][earlier].knock(edit items[later], edit events)
    }
  }
}

fn shake_loose(edit items: [Item], tree: Tree) {
  proved require every item in items { item.is_perched_in(tree) }

  claim never panics
  claim every index, item in items {
    before = (old items)[index]
    item.stays_as(before)
      and identical(item.body, before.body)
      and item.is_undisturbed(before, tree)
  }

  for edit item in items {
    if edit item.place is :in_tree(hold) { hold.take_shaking(tree) }
  }
}

// This comes after all that moves, so that it sees the tree as it will be drawn.
fn drop_unheld(edit items: [Item], tree: Tree, edit events: List<Event>) {
  proved require every item in items { item.is_perched_in(tree) }

  claim never panics
  claim every item in items { item.is_supported_if_up(tree) and item.has_grip_if_up() }
  claim every index, item in items {
    before = (old items)[index]
    if before.is_supported_if_up(tree) and before.has_grip_if_up() {
      identical(item, before)
    } else {
      item.is_in_flight() and identical(item.body, before.body)
    }
  }

  for edit item in items { item.drop_unless_held(tree, edit events) }
}

// Counts the steps with nothing in the air. Once the tree has settled, it drops what has no room.
fn settle(edit calm_steps: Int, edit items: [Item], tree: Tree, edit events: List<Event>) {
  proved require every item in items { item.is_perched_in(tree) }

  calm_steps = one_more(calm_steps)
  if calm_steps >= steps_to_settle { drop_one_if_crowded(edit items, tree, edit events) }
  if is_anything_in_air(items) { calm_steps = 0 }
}
