// The kid's share of a step: she walks, fetches things, and picks up what she passes.
part of round

fn Round.move_kid(edit self, edit events: List<Event>) {
  @run_errand()
  @pick_up(edit events)
  @choose_from_hand()
}

fn Round.run_errand(edit self) {
  claim if old @is_sound() and old @kid.errand is :stand and old @worth_fetching() is some(thing) {
    @kid.can_reach(@item(thing).body.position.x) or @kid.errand == :fetch(thing)
  }

  claim if old @is_sound() and old @kid.errand is :fetch(thing) and @item(thing).is_on_ground() {
    goal = @item(thing).body.position.x
    @kid.can_reach(goal)
      or (@kid.errand == :fetch(thing) and (goal - @kid.x).abs() <= (goal - old @kid.x).abs() - 2.0)
  }

  if @kid.errand == :stand and @worth_fetching() is some(thing) { @kid.errand = :fetch(thing) }
  goal = match @kid.errand {
    :walk(x) => x
    :fetch(thing) if @item(thing).is_on_ground() => @item(thing).body.position.x
    else => @kid.x
  }

  @kid.run_toward(goal)
  if not @kid.is_running() { @kid.errand = :stand }
}

// She fetches the nearest thing without being told if her hands are empty, or the tree is.
fn Round.worth_fetching(self) -> Thing? {
  claim if result is some(thing) { @item(thing).is_on_ground() }
  claim if result is none and @items.any(item => item.is_on_ground()) {
    @items.any(item => item.is_in_hand()) and @items.any(item => item.is_in_tree())
  }

  if @items.any(item => item.is_in_hand()) and @items.any(item => item.is_in_tree()) { return none }
  fallen = @items.filter(item => item.is_on_ground()).map(item => item.body)
  fallen.min_by(body => (body.position.x - @kid.x).abs().ordered_bits())?.thing
}

fn Round.pick_up(edit self, edit events: List<Event>) {
  claim every index, item in @items {
    before = (old @items)[index]
    is_reached = before.is_on_ground() and @kid.can_reach(before.body.position.x)
    if is_reached { item.is_in_hand() } else { identical(item, before) }
  }

  for edit item in @items {
    if item.is_on_ground() and @kid.can_reach(item.body.position.x) {
      item.place = :in_hand
      events.push(:picked_up(item.body.thing))
    }
  }
}
