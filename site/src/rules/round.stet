// One round: a tree, a kid and her five belongings. The game's rules are the claims in this file.
import ./aim { Aim }
import ./body { Body }
import ./crowding {
  drop_one_if_crowded, is_crowded_out, is_spread_out, nudge_apart, steady_touching,
}
import ./events { Event }
import ./flight { Flight }
import ./item { Item, is_anything_in_air }
import ./kid { Kid }
import ./opening { hang_first_shoe }
import ./physics { one_more, out_of_numbers, step_seconds, steps_per_second }
import ./species { TreeNumber }
import ./things { Thing, thing_count }
import ./tree { Tree }

part promises

// The tree has settled once nothing has been in the air for this many steps. Until then, things
// that are stuck can swing past each other.
const steps_to_settle = 2 * steps_per_second

// Once everything is stuck, the tree has this many steps in which to shake something loose.
const steps_to_give_up = 4 * steps_per_second

// A throw's shaking has died away once nothing has been in the air for this many steps.
const steps_to_rest = 10 * steps_per_second

// How far a key sends her from where she is.
const stride = 50.0

pub type Outcome = recovered | decorated

pub type Round {
  pub readonly number: TreeNumber,
  pub readonly tree: Tree,
  pub readonly items: List<Item>,
  pub readonly kid: Kid = Kid { x: -330.0 },

  // What she's about to throw, or is fetching to throw.
  pub readonly chosen: Thing = :right_shoe,
  pub readonly throws: Int = 0,
  pub readonly steps: Int = 0,
  pub readonly has_breeze: Bool = true,
  was_ever_still: Bool = false,

  // How long it is since anything was in the air.
  calm_steps: Int = 0,
  hopeless_steps: Int = 0,
}
  // Each thing has exactly one item, and so is in exactly one place.
  claim @items.size == thing_count
  claim every index, item in @items { Int(item.body.thing) == index }
  // A thing is in the tree only while branches support it.
  claim every item in @items { item.is_supported_if_up(@tree) and item.has_grip_if_up() }
  // What's on the ground is lying on the lawn, between the houses.
  claim every item in @items { item.is_down_if_on_ground() }
  claim @kid.is_in_yard()
  claim @has_breeze or @was_ever_still
  // No fork holds two things.
  claim has_one_to_a_fork(@items)
  // Once nothing has been in the air for two seconds, the things in the tree are spread out.
  claim if @calm_steps >= 2 * steps_per_second { is_spread_out(@items) }
  // The countdown to losing runs only while everything is in the tree.
  claim 0 <= @hopeless_steps <= @calm_steps
  claim if @hopeless_steps > 0 {
    every item in @items { item.is_in_tree() }
  }

spec fn has_one_to_a_fork(items: [Item]) -> Bool {
  every index, item in items {
    every other_index, other in items {
      if item.perch() is some(:fork(_)) and other.perch() == item.perch() { other_index == index }
    }
  }
}

spec fn Round.is_sound(self) -> Bool {
  not @kid.x.is_nan() and every item in @items { item.body.is_sound() }
}

pub fn Round.new(number: TreeNumber) -> Round {
  var tree = Tree(number), events = List<Event>()
  var shoe = hang_first_shoe(number, edit tree)
  shoe.drop_unless_held(tree, edit events)
  items = [shoe, in_hand(:right_shoe), in_hand(:ball), in_hand(:rake), in_hand(:lunchbox)]
  Round { number, tree, items }
}

fn in_hand(thing: Thing) -> Item { Item { place: :in_hand, body: Body { thing } } }

pub fn Round.item(self, thing: Thing) -> read Item { @items[Int(thing)] }

pub fn Round.seconds(self) -> F64 { F64(@steps) * step_seconds }

pub fn Round.outcome(self) -> Outcome? {
  // It's won exactly when everything is in hand.
  claim (result == :recovered) == every thing: Thing { @item(thing).place is :in_hand }

  // It's lost only if there's nothing to throw, to pick up or to wait for.
  claim if result == :decorated {
    every thing: Thing { @item(thing).place is :in_tree(_) }
  }

  // It's lost exactly when they've all been there for four seconds.
  claim (result == :decorated) == (@hopeless_steps >= 4 * steps_per_second)

  // They're spread out in the portrait.
  claim if result == :decorated { is_spread_out(@items) }

  if @hopeless_steps >= steps_to_give_up { return :decorated }
  if @items.all(item => item.is_in_hand()) { :recovered } else { none }
}

pub fn Round.can_throw(self) -> Bool { @outcome() is none and @item(@chosen).is_in_hand() }

// All that a player can do to a round. Recordings, promises.stet and the drawn tests all use this,
// so a new kind of move can't be left out of them.
pub type Move =
  | throw(Aim)
  | choose(Thing)
  | walk_to(F64)
  | stride_left
  | stride_right
  | set_breeze(Bool)

pub fn Round.make(edit self, move: Move, edit events: List<Event>) {
  match move {
    :throw(aim) => @throw(aim, edit events)
    :choose(thing) => @choose(thing)
    :walk_to(x) => @walk_to(x)
    :stride_left => @walk_to(@kid.x - stride)
    :stride_right => @walk_to(@kid.x + stride)
    :set_breeze(is_on) => @set_breeze(is_on)
  }
}

// Throws the chosen thing, if she has it.
pub fn Round.throw(edit self, aim: Aim, edit events: List<Event>) {
  claim never panics except [out_of_numbers]

  spec thrown = old @chosen
  spec is_allowed = old @item(thrown).place is :in_hand and old @outcome() is none
  claim if not is_allowed { identical(self, old self) }
  claim if is_allowed {
    @item(thrown).place is :in_flight(_) and @throws == old @throws + 1
  }

  claim every other: Thing {
    if other != thrown { identical(@item(other), old @item(other)) }
  }

  // It doesn't call off a fetch.
  claim identical(@kid, old @kid)

  if not @can_throw() { return }
  thing = @chosen
  spin = F64(aim.power) * if aim.lean < 0 { -0.11 } else { 0.11 }
  body = Body { thing, position: @kid.hand(), velocity: aim.velocity(), spin }
  @items[Int(thing)] = Item { place: :in_flight(Flight()), body }
  @throws = one_more(@throws)
  @calm_steps = 0
  @choose_from_hand()
  events.push(:thrown(thing))
}

// Readies something that she's holding, or sends her to fetch it from the ground.
pub fn Round.choose(edit self, thing: Thing) {
  claim never panics
  claim identical(@items, old @items) and @outcome() == old @outcome() and @throws == old @throws
  claim @calm_steps == old @calm_steps and @hopeless_steps == old @hopeless_steps
  claim if @item(thing).place is :in_hand | :on_ground { @chosen == thing }
  claim if @item(thing).is_on_ground() { @kid.errand == :fetch(thing) }

  match @item(thing).place {
    :in_hand => if @kid.errand is :fetch(_) { @kid.errand = :stand }
    :on_ground => @kid.errand = :fetch(thing)
    :in_flight(_) | :in_tree(_) => return
  }

  @chosen = thing
}

pub fn Round.walk_to(edit self, x: F64) {
  claim never panics
  claim identical(@items, old @items) and @outcome() == old @outcome() and @throws == old @throws
  claim @calm_steps == old @calm_steps and @hopeless_steps == old @hopeless_steps

  @kid.errand = :walk(x)
  @choose_from_hand()
}

pub fn Round.set_breeze(edit self, is_on: Bool) {
  claim never panics

  // It changes the air and nothing else: no count, no clock, no errand and nothing's place.
  claim identical(self, Round { ..old self, has_breeze: is_on, was_ever_still: @was_ever_still })
  claim @was_ever_still == (old @was_ever_still or not is_on)

  @has_breeze = is_on
  if not is_on { @was_ever_still = true }
}

fn Round.choose_from_hand(edit self) {
  if @item(@chosen).is_in_hand() or @kid.errand == :fetch(@chosen) { return }
  if @items.first_where(item => item.is_in_hand()) is some(item) { @chosen = item.body.thing }
}

// Moves everything on by one step.
pub fn Round.step(edit self, edit events: List<Event>) {
  claim terminates
  claim never panics except [out_of_numbers]
  claim if old @outcome() is not none { identical(self, old self) }
  claim @throws == old @throws
  claim @has_breeze == old @has_breeze and @was_ever_still == old @was_ever_still

  // The tree sways once. In still air no wind moves it, and otherwise the wind depends on nothing
  // but how old the round is.
  claim if old @outcome() is none { move_all.calls.size == 1 }
  claim never uses Tree.sway except [move_all]
  claim before move_all(_, _, wind, _) {
    identical(wind, if old @has_breeze { breeze(F64(old @steps + 1) * step_seconds) } else { 0.0 })
  }

  // Shaking wears things loose as usual in a round whose breeze was left on.
  claim if old @outcome() is none and not old @was_ever_still { shake_loose.calls.size == 1 }

  // However the breeze is switched, nothing loses any grip before the first throw, or once nothing
  // has been in the air for ten seconds.
  claim if old @was_ever_still
      and (old @throws == 0 or old @calm_steps >= 10 * steps_per_second)
      and not is_anything_in_air(old @items) {
    every index, item in @items { item.has_grip_of((old @items)[index]) }
  }

  // Nothing leaves her hands unless she throws it, and nothing gets to them but from the ground.
  claim every thing: Thing {
    match old @item(thing).place {
      :in_hand => @item(thing).place is :in_hand
      :on_ground => @item(thing).place is :on_ground | :in_hand
      :in_tree(_) => @item(thing).place is :in_tree(_) | :in_flight(_)
      :in_flight(_) => @item(thing).place is not :in_hand
    }
  }

  // Nothing gets from one perch to another but by flying there.
  claim every thing: Thing {
    if old @item(thing).is_in_tree() and @item(thing).is_in_tree() {
      @item(thing).perch() == old @item(thing).perch()
    }
  }

  // While nothing is in the air, a thing on a still branch keeps all of its grip. It falls only if
  // it has lost its support, or has no room.
  claim if old @outcome() is none and not is_anything_in_air(old @items) {
    every index, item in @items {
      item.is_undisturbed((old @items)[index], @tree)
        or (item.is_in_flight() and is_crowded_out(@items, index))
    }
  }

  // She picks up whatever lies within 42 units of her, and nothing else.
  claim every thing: Thing {
    if old @item(thing).is_on_ground() {
      @item(thing).is_in_hand() == ((old @item(thing).body.position.x - @kid.x).abs() <= 42.0)
    }
  }

  // Until she has what she's fetching, she keeps after it, and runs at least 2 units toward it.
  claim if old @is_sound()
      and old @kid.errand is :fetch(thing)
      and old @item(thing).is_on_ground() {
    goal = old @item(thing).body.position.x
    @item(thing).is_in_hand()
      or (@kid.errand == :fetch(thing) and (goal - @kid.x).abs() <= (goal - old @kid.x).abs() - 2.0)
  }

  // She doesn't wait to be told if something is on the ground, and her hands are empty.
  claim if old @is_sound()
      and old @kid.errand is :stand
      and old @items.any(it => it.is_on_ground()) {
    @items.any(item => item.is_in_hand())
      or (@kid.errand is :fetch(thing) and @item(thing).is_on_ground())
  }

  // Every step that ends with nothing in the air counts toward the tree's settling.
  claim if old @outcome() is none and not is_anything_in_air(@items) {
    @calm_steps == old @calm_steps + 1
  }

  // Every step that ends with a full tree counts toward the portrait.
  claim if old @outcome() is none and @items.all(item => item.is_in_tree()) {
    @hopeless_steps == old @hopeless_steps + 1
  }

  // However the round ends, it leaves her standing still.
  claim if old @outcome() is none and @outcome() is not none { not @kid.is_running() }

  if @outcome() is not none { return }
  @steps = one_more(@steps)
  @run_errand()
  @pick_up(edit events)
  @choose_from_hand()

  wind = if @has_breeze { breeze(@seconds()) } else { 0.0 }
  can_shake_loose = @can_shake_loose()
  if @calm_steps >= steps_to_settle { steady_touching(edit @items) }
  prove has_one_to_a_fork(@items)
  move_all(edit @items, edit @tree, wind, edit events)
  if can_shake_loose { shake_loose(edit @items, @tree) }
  drop_unheld(edit @items, @tree, edit events)
  @calm_steps = one_more(@calm_steps)
  if @calm_steps >= steps_to_settle { drop_one_if_crowded(edit @items, @tree, edit events) }
  if is_anything_in_air(@items) { @calm_steps = 0 }
  is_hopeless = @items.all(item => item.is_in_tree())
  @hopeless_steps = if is_hopeless { @hopeless_steps + 1 } else { 0 }
  if @outcome() is not none { @kid.velocity = 0.0 }
}

fn breeze(seconds: F64) -> F64 { 100.0 * (seconds * 0.9).sin() + 30.0 * (seconds * 2.3).sin() }

// A breeze that's switched in time with the tree's swaying could rock the shoe down without a
// throw. So once a round has had still air, shaking counts only from a throw until the tree has had
// time to rest. Within that time, a switch can still loosen things.
fn Round.can_shake_loose(self) -> Bool {
  not @was_ever_still or (@throws != 0 and @calm_steps < steps_to_rest)
}

fn move_all(edit items: [Item], edit tree: Tree, wind: F64, edit events: List<Event>) {
  proved require every item in items { item.is_perched_in(tree) }

  claim never panics except [out_of_numbers]
  claim Tree.sway.calls.size == 1
  claim before Tree.sway(_, blown) { identical(blown, wind) }
  claim every index, item in items { item.follows((old items)[index]) }
  claim every item in items { item.is_perched_in(tree) and item.is_down_if_on_ground() }
  claim if has_one_to_a_fork(old items) { has_one_to_a_fork(items) }
  claim if not is_anything_in_air(old items) {
    every index, item in items {
      item.stays_as((old items)[index]) and item.has_grip_of((old items)[index])
    }
  }

  tree.sway(wind)
  knock_together(edit items, edit events)
  for index in 0..items.size {
    // This is asked afresh for each thing, since two can reach one fork in the same step.
    taken = items.filter_map(item => item.perch())
    items[index].move(edit tree, taken, edit events)
  }
}

fn shake_loose(edit items: [Item], tree: Tree) {
  for edit item in items {
    if edit item.place is :in_tree(hold) { hold.take_shaking(tree) }
  }
}

// This comes after all that moves, so that it sees the tree as it will be drawn.
fn drop_unheld(edit items: [Item], tree: Tree, edit events: List<Event>) {
  for edit item in items { item.drop_unless_held(tree, edit events) }
}

fn knock_together(edit items: [Item], edit events: List<Event>) {
  claim every index, item in items { item.stays_as((old items)[index]) }
  claim if not is_anything_in_air(old items) {
    every index, item in items { identical(item.place, (old items)[index].place) }
  }

  for later in 0..items.size {
    for earlier in 0..later {
      nudge_apart(edit items[later], edit items[..later][earlier])
      items[later].knock(edit items[..later][earlier], edit events)
      items[..later][earlier].knock(edit items[later], edit events)
    }
  }
}

fn Round.run_errand(edit self) {
  claim if old @is_sound() and old @kid.errand is :stand and old @worth_fetching() is some(thing) {
    @kid.can_reach(@item(thing).body.position.x) or @kid.errand == :fetch(thing)
  }

  claim if old @is_sound() and old @kid.errand is :fetch(thing) and @item(thing).is_on_ground() {
    goal = @item(thing).body.position.x
    @kid.can_reach(goal)
      or (@kid.errand == :fetch(thing) and (goal - @kid.x).abs() <= (goal - old @kid.x).abs() - 2.0)
  }

  if @kid.errand == :stand and @worth_fetching() is some(thing) { @kid.errand = :fetch(thing) }
  goal = match @kid.errand {
    :walk(x) => x
    :fetch(thing) if @item(thing).is_on_ground() => @item(thing).body.position.x
    else => @kid.x
  }

  @kid.run_toward(goal)
  if not @kid.is_running() { @kid.errand = :stand }
}

// She fetches the nearest thing without being told if her hands are empty, or the tree is.
fn Round.worth_fetching(self) -> Thing? {
  claim if result is some(thing) { @item(thing).is_on_ground() }
  claim if result is none and @items.any(item => item.is_on_ground()) {
    @items.any(item => item.is_in_hand()) and @items.any(item => item.is_in_tree())
  }

  if @items.any(item => item.is_in_hand()) and @items.any(item => item.is_in_tree()) { return none }
  fallen = @items.filter(item => item.is_on_ground()).map(item => item.body)
  fallen.min_by(body => (body.position.x - @kid.x).abs().ordered_bits())?.thing
}

fn Round.pick_up(edit self, edit events: List<Event>) {
  claim every index, item in @items {
    before = (old @items)[index]
    is_reached = before.is_on_ground() and @kid.can_reach(before.body.position.x)
    if is_reached { item.is_in_hand() } else { identical(item, before) }
  }

  for edit item in @items {
    if item.is_on_ground() and @kid.can_reach(item.body.position.x) {
      item.place = :in_hand
      events.push(:picked_up(item.body.thing))
    }
  }
}
