// One round: a tree, a kid and her five belongings. This file has what's always true of a round,
// and the moves that a player can make in it. step.stet has the passing of time.
import ./aim { Aim }
import ./body { Body }
import ./crowding {
  drop_one_if_crowded, is_crowded_out, is_spread_out, nudge_apart, steady_touching,
}
import ./events { Event }
import ./flight { Flight }
import ./item { Item, is_anything_in_air }
import ./kid { Kid }
import ./opening { hang_first_shoe }
import ./physics { one_more, out_of_numbers, step_seconds, steps_per_second }
import ./species { TreeNumber }
import ./things { Thing, thing_count }
import ./tree { Tree }

part air, errands, promises, step, step_rules

// The tree has settled once nothing has been in the air for this many steps. Until then, things
// that are stuck can swing past each other.
const steps_to_settle = 2 * steps_per_second

// Once everything is stuck, the tree has this many steps in which to shake something loose.
const steps_to_give_up = 4 * steps_per_second

// How far a key sends her from where she is.
const stride = 50.0

pub type Outcome = recovered | decorated

pub type Round {
  pub readonly number: TreeNumber,
  pub readonly tree: Tree,
  pub readonly items: List<Item>,
  pub readonly kid: Kid = Kid { x: -330.0 },

  // What she's about to throw, or is fetching to throw.
  pub readonly chosen: Thing = :right_shoe,
  pub readonly throws: Int = 0,
  pub readonly steps: Int = 0,
  pub readonly has_breeze: Bool = true,
  was_ever_still: Bool = false,

  // How long it is since anything was in the air, and for how long everything has been in the tree.
  calm_steps: Int = 0,
  hopeless_steps: Int = 0,
}
  // Each thing has exactly one item, and so is in exactly one place.
  claim @items.size == thing_count
  claim every index, item in @items { Int(item.body.thing) == index }
  // A thing is in the tree only while branches support it.
  claim every item in @items { item.is_supported_if_up(@tree) and item.has_grip_if_up() }
  // What's on the ground is lying on the lawn, between the houses.
  claim every item in @items { item.is_down_if_on_ground() }
  claim @kid.is_in_yard()
  claim @has_breeze or @was_ever_still
  // No fork holds two things.
  claim has_one_to_a_fork(@items)
  // Once nothing has been in the air for two seconds, the things in the tree are spread out.
  claim if @calm_steps >= 2 * steps_per_second { is_spread_out(@items) }
  // The countdown to losing runs only while everything is in the tree.
  claim 0 <= @hopeless_steps <= @calm_steps
  claim if @hopeless_steps > 0 {
    every item in @items { item.is_in_tree() }
  }

spec fn has_one_to_a_fork(items: [Item]) -> Bool {
  every index, item in items {
    every other_index, other in items {
      if item.perch() is some(:fork(_)) and other.perch() == item.perch() { other_index == index }
    }
  }
}

spec fn Round.is_sound(self) -> Bool {
  not @kid.x.is_nan() and every item in @items { item.body.is_sound() }
}

pub fn Round.new(number: TreeNumber) -> Round {
  var tree = Tree(number), events = List<Event>()
  var shoe = hang_first_shoe(number, edit tree)
  shoe.drop_unless_held(tree, edit events)
  items = [shoe, in_hand(:right_shoe), in_hand(:ball), in_hand(:rake), in_hand(:lunchbox)]
  Round { number, tree, items }
}

fn in_hand(thing: Thing) -> Item { Item { place: :in_hand, body: Body { thing } } }

pub fn Round.item(self, thing: Thing) -> read Item { @items[Int(thing)] }

pub fn Round.seconds(self) -> F64 { F64(@steps) * step_seconds }

pub fn Round.outcome(self) -> Outcome? {
  // It's won exactly when everything is in hand.
  claim (result == :recovered) == every thing: Thing { @item(thing).place is :in_hand }

  // It's lost only if there's nothing to throw, to pick up or to wait for.
  claim if result == :decorated {
    every thing: Thing { @item(thing).place is :in_tree(_) }
  }

  // It's lost exactly when they've all been there for four seconds.
  claim (result == :decorated) == (@hopeless_steps >= 4 * steps_per_second)

  // They're spread out in the portrait.
  claim if result == :decorated { is_spread_out(@items) }

  if @hopeless_steps >= steps_to_give_up { return :decorated }
  if @items.all(item => item.is_in_hand()) { :recovered } else { none }
}

pub fn Round.can_throw(self) -> Bool { @outcome() is none and @item(@chosen).is_in_hand() }

// All that a player can do to a round. Recordings, promises.stet and the drawn tests all use this,
// so a new kind of move can't be left out of them.
pub type Move =
  | throw(Aim)
  | choose(Thing)
  | walk_to(F64)
  | stride_left
  | stride_right
  | set_breeze(Bool)

pub fn Round.make(edit self, move: Move, edit events: List<Event>) {
  match move {
    :throw(aim) => @throw(aim, edit events)
    :choose(thing) => @choose(thing)
    :walk_to(x) => @walk_to(x)
    :stride_left => @walk_to(@kid.x - stride)
    :stride_right => @walk_to(@kid.x + stride)
    :set_breeze(is_on) => @set_breeze(is_on)
  }
}

// Throws the chosen thing, if she has it.
pub fn Round.throw(edit self, aim: Aim, edit events: List<Event>) {
  claim never panics except [out_of_numbers]

  spec thrown = old @chosen
  spec is_allowed = old @item(thrown).place is :in_hand and old @outcome() is none
  claim if not is_allowed { identical(self, old self) }
  claim if is_allowed {
    @item(thrown).place is :in_flight(_) and @throws == old @throws + 1
  }

  claim every other: Thing {
    if other != thrown { identical(@item(other), old @item(other)) }
  }

  // It doesn't call off a fetch.
  claim identical(@kid, old @kid)

  if not @can_throw() { return }
  thing = @chosen
  spin = F64(aim.power) * if aim.lean < 0 { -0.11 } else { 0.11 }
  body = Body { thing, position: @kid.hand(), velocity: aim.velocity(), spin }
  @items[Int(thing)] = Item { place: :in_flight(Flight()), body }
  @throws = one_more(@throws)
  @calm_steps = 0
  @choose_from_hand()
  events.push(:thrown(thing))
}

// Readies something that she's holding, or sends her to fetch it from the ground.
pub fn Round.choose(edit self, thing: Thing) {
  claim never panics
  claim identical(@items, old @items) and @outcome() == old @outcome() and @throws == old @throws
  claim @calm_steps == old @calm_steps and @hopeless_steps == old @hopeless_steps
  claim if @item(thing).place is :in_hand | :on_ground { @chosen == thing }
  claim if @item(thing).is_on_ground() { @kid.errand == :fetch(thing) }

  match @item(thing).place {
    :in_hand => if @kid.errand is :fetch(_) { @kid.errand = :stand }
    :on_ground => @kid.errand = :fetch(thing)
    :in_flight(_) | :in_tree(_) => return
  }

  @chosen = thing
}

pub fn Round.walk_to(edit self, x: F64) {
  claim never panics
  claim identical(@items, old @items) and @outcome() == old @outcome() and @throws == old @throws
  claim @calm_steps == old @calm_steps and @hopeless_steps == old @hopeless_steps

  @kid.errand = :walk(x)
  @choose_from_hand()
}

pub fn Round.set_breeze(edit self, is_on: Bool) {
  claim never panics

  // It changes only the air and the memory of it: no count, no clock, no errand and nothing's
  // place.
  claim identical(self, Round { ..old self, has_breeze: is_on, was_ever_still: @was_ever_still })
  claim @was_ever_still == (old @was_ever_still or not is_on)

  @has_breeze = is_on
  if not is_on { @was_ever_still = true }
}

fn Round.choose_from_hand(edit self) {
  if @item(@chosen).is_in_hand() or @kid.errand == :fetch(@chosen) { return }
  if @items.first_where(item => item.is_in_hand()) is some(item) { @chosen = item.body.thing }
}
