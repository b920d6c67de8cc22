// How things that are stuck near each other keep from hiding one another. A nudge nearly always
// makes room, and where it can't, one of them falls.
import ./body { Body }
import ./events { Event }
import ./item { Item, is_anything_in_air }
import ./physics { Spring, gravity, step_seconds }
import ./support { give }
import ./tree { Tree }
import ./vector { xy }

const padding = Spring { stiffness: 2000.0, damping: 60.0 }

// A nudge is never harder than the weight of two shoes, so one thing can still swing past another.
const hardest_nudge = 2.0 * gravity * step_seconds

// How quickly things that touch lose their speed, as a share of it in each second.
const rubbing_drag = 8.0

// Two things are too near to tell apart if their middles are closer than this.
const least_distance = 30.0

// The rake needs no room, since it's drawn so that both it and what it overlaps show.
fn takes_up_room(item: Item) -> Bool { item.is_in_tree() and item.body.thing != :rake }

// Something that's tipped up over its own strap is left to swing down, or a nudge could prop it up.
fn can_be_nudged(item: Item) -> Bool {
  takes_up_room(item) and (item.perch() is some(:fork(_)) or item.body.up().y < 0.0)
}

spec fn is_pushed_only_sideways(item: Item, before: Item) -> Bool {
  velocity = xy(item.body.velocity.x, before.body.velocity.y)
  identical(item, Item { ..before, body: Body { ..before.body, velocity } })
}

// Eases two stuck things apart if they overlap.
pub fn nudge_apart(edit one: Item, edit other: Item) {
  // Neither takes any of the other's weight.
  claim is_pushed_only_sideways(one, old one) and is_pushed_only_sideways(other, old other)

  if not (can_be_nudged(one) and can_be_nudged(other)) { return }
  offset = one.body.position - other.body.position
  overlap = one.body.thing.radius + other.body.thing.radius - offset.length()
  if overlap <= 0.0 { return }

  side = if offset.x < 0.0 { -1.0 } else { 1.0 }
  parting = (one.body.velocity.x - other.body.velocity.x) * side
  lightness = 1.0 / one.body.thing.mass + 1.0 / other.body.thing.mass
  nudge = side * padding.impulse(-overlap, parting, lightness).clamp(0.0, hardest_nudge)
  one.body.velocity.x += nudge / one.body.thing.mass
  other.body.velocity.x -= nudge / other.body.thing.mass
}

fn are_touching(one: Item, other: Item) -> Bool {
  reach = one.body.thing.radius + other.body.thing.radius + give
  one.body.thing != other.body.thing
    and takes_up_room(one)
    and takes_up_room(other)
    and one.body.position.distance_to(other.body.position) <= reach
}

// Slows stuck things that touch. A nudge is only sideways, but comes and goes as they bob up and
// down, so without this it can keep a twig bouncing until something is shaken out.
pub fn steady_touching(edit items: [Item]) {
  claim every index, item in items {
    before = (old items)[index]
    identical(item, Item { ..before, body: Body { ..before.body, velocity: item.body.velocity } })
  }

  for index in 0..items.size {
    if items.any(other => are_touching(items[index], other)) {
      items[index].body.velocity *= 1.0 - rubbing_drag * step_seconds
    }
  }
}

fn are_crowded(one: Item, other: Item) -> Bool {
  is_apart = one.body.position.distance_to(other.body.position) >= least_distance
  takes_up_room(one) and takes_up_room(other) and not is_apart
}

fn steps_in_tree(item: Item) -> Int {
  if item.place is :in_tree(hold) { hold.steps } else { 0 }
}

// The middles of any two things in the tree are at least 30 units apart, unless one is the rake.
pub spec fn is_spread_out(items: [Item]) -> Bool {
  every later in 0..items.size {
    every earlier in 0..later {
      (one, other) = (items[earlier], items[later])
      if one.is_in_tree() and other.is_in_tree() {
        one.body.thing == :rake
          or other.body.thing == :rake
          or one.body.position.distance_to(other.body.position) >= 30.0
      }
    }
  }
}

// Something else in the tree is less than 30 units from this thing, and neither is the rake.
pub spec fn is_crowded_out(items: [Item], index: Int) -> Bool {
  0 <= index < items.size and any other in 0..items.size {
    (one, two) = (items[min(index, other)].body, items[max(index, other)].body)
    other != index
      and items[other].is_in_tree()
      and one.thing != :rake
      and two.thing != :rake
      and not (one.position.distance_to(two.position) >= 30.0)
  }
}

// If two things are too near, the one that came last loses its hold. Only one falls at a time,
// since that may leave room for all the rest.
pub fn drop_one_if_crowded(edit items: [Item], tree: Tree, edit events: List<Event>) {
  proved require every item in items { item.is_perched_in(tree) }

  claim never panics
  claim every index, item in items {
    before = (old items)[index]
    identical(item, before)
      or (item.follows(before) and item.is_in_flight() and is_crowded_out(items, index))
  }

  claim is_spread_out(items) or is_anything_in_air(items)
  claim if is_spread_out(old items) { identical(items, old items) }

  for later in 0..items.size {
    for earlier in 0..later {
      if not are_crowded(items[earlier], items[later]) { continue }
      is_later_newer = steps_in_tree(items[later]) <= steps_in_tree(items[earlier])
      items[if is_later_newer { later } else { earlier }].drop(tree, edit events)
      return
    }
  }
}
