// How things that are stuck near each other keep from hiding one another.
import ./body { Body }
import ./item { Item }
import ./physics { Spring, gravity, step_seconds }
import ./vector { xy }

const padding = Spring { stiffness: 2000.0, damping: 60.0 }

// A nudge is never harder than the weight of two shoes, so one thing can still swing past another.
const hardest_nudge = 2.0 * gravity * step_seconds

// The rake is thin, and hides nothing.
fn takes_up_room(item: Item) -> Bool { item.is_in_tree() and item.body.thing != :rake }

// Something that's tipped up over its own strap is left to swing down, or a nudge could prop it up.
fn can_be_nudged(item: Item) -> Bool {
  takes_up_room(item) and (item.perch() is some(:fork(_)) or item.body.up().y < 0.0)
}

spec fn is_pushed_only_sideways(item: Item, before: Item) -> Bool {
  velocity = xy(item.body.velocity.x, before.body.velocity.y)
  identical(item, Item { ..before, body: Body { ..before.body, velocity } })
}

// Eases two stuck things apart if they overlap.
pub fn nudge_apart(edit one: Item, edit other: Item) {
  // Neither takes any of the other's weight.
  claim is_pushed_only_sideways(one, old one) and is_pushed_only_sideways(other, old other)

  if not (can_be_nudged(one) and can_be_nudged(other)) { return }
  offset = one.body.position - other.body.position
  overlap = one.body.thing.radius + other.body.thing.radius - offset.length()
  if overlap <= 0.0 { return }

  side = if offset.x < 0.0 { -1.0 } else { 1.0 }
  parting = (one.body.velocity.x - other.body.velocity.x) * side
  lightness = 1.0 / one.body.thing.mass + 1.0 / other.body.thing.mass
  nudge = side * padding.impulse(-overlap, parting, lightness).clamp(0.0, hardest_nudge)
  one.body.velocity.x += nudge / one.body.thing.mass
  other.body.velocity.x -= nudge / other.body.thing.mass
}
