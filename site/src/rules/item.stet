// One belonging, and the place that it's in.
import ./body { Body }
import ./events { Event }
import ./flight { Flight, bounce_off_walls, falling_from, meet_ground }
import ./hold { Hold }
import ./physics { out_of_numbers, step_seconds }
import ./support { Perch, supports }
import ./tree { Tree }

pub type Place = in_hand | in_flight(Flight) | in_tree(Hold) | on_ground

pub data Item { place: Place, body: Body }

pub fn Item.is_in_hand(self) -> Bool { @place is :in_hand }
pub fn Item.is_in_flight(self) -> Bool { @place is :in_flight(_) }
pub fn Item.is_in_tree(self) -> Bool { @place is :in_tree(_) }
pub fn Item.is_on_ground(self) -> Bool { @place is :on_ground }

pub fn is_anything_in_air(items: [Item]) -> Bool {
  // Other claims use this, so it has one of its own.
  claim result == any item in items { item.place is :in_flight(_) }

  items.any(item => item.is_in_flight())
}

pub fn Item.perch(self) -> Perch? {
  if @place is :in_tree(hold) { hold.perch } else { none }
}

pub fn Item.is_supported_if_up(self, tree: Tree) -> Bool {
  :in_tree(hold) = @place else return true
  supports(tree, hold.perch, @body)
}

pub spec fn Item.is_down_if_on_ground(self) -> Bool {
  if @is_on_ground() { @body.is_on_lawn() and @body.is_in_yard() }
}

// If it's in the tree, it's on a limb that the tree has.
pub spec fn Item.is_perched_in(self, tree: Tree) -> Bool {
  if @perch() is some(perch) { tree.has(perch.limb()) }
}

pub spec fn Item.has_grip_if_up(self) -> Bool {
  if @place is :in_tree(hold) { hold.grip > 0.0 }
}

// If `before` was on a branch that's still, this has all of its grip, unless it has lost its
// support and fallen.
pub spec fn Item.is_undisturbed(self, before: Item, tree: Tree) -> Bool {
  if before.place is :in_tree(hold) and hold.is_still_in(tree) {
    match @place {
      :in_tree(now) => identical(now.grip, hold.grip)
      else => not supports(tree, hold.perch, @body)
    }
  }
}

// If it was in the tree `before` and still is, it has lost none of its grip.
pub spec fn Item.has_grip_of(self, before: Item) -> Bool {
  if before.place is :in_tree(hold) and @place is :in_tree(now) { identical(now.grip, hold.grip) }
}

// Whether this is the same thing as `before`, in a place that it could have got to by itself.
pub spec fn Item.follows(self, before: Item) -> Bool {
  @body.thing == before.body.thing and match before.place {
    :in_hand => @is_in_hand()
    :on_ground => @is_on_ground()
    :in_tree(_) => @perch() == before.perch() or @is_in_flight()
    :in_flight(_) => not @is_in_hand()
  }
}

// Whether this is the same thing as `before`, in the same place.
pub spec fn Item.stays_as(self, before: Item) -> Bool {
  @follows(before)
    and @is_in_tree() == before.is_in_tree()
    and @is_in_flight() == before.is_in_flight()
}

// Moves it on by one step. `taken` has the perches that are in use.
pub fn Item.move(edit self, edit tree: Tree, taken: [Perch], edit events: List<Event>) {
  proved require @is_perched_in(tree)

  claim never panics except [out_of_numbers]
  claim @is_perched_in(tree)
  claim @follows(old self) and (@is_in_tree() or not old @is_in_tree())
  claim if old @is_in_flight() and @perch() is some(:fork(limb)) { not taken.has(:fork(limb)) }
  claim @is_down_if_on_ground()

  match edit @place {
    :in_hand => {}
    :in_tree(hold) => hold.carry(edit @body, edit tree)
    :on_ground => slide(edit @body, edit events)
    :in_flight(flight) => {
      flight.fly(edit @body, edit tree, edit events)
      if meet_ground(edit @body, edit events) {
        @place = :on_ground
        events.push(:landed(@body.thing))
      } else if flight.caught_by(tree, taken, @body) is some((hold, held)) {
        @body = held
        @place = :in_tree(hold)
        events.push(:stuck(@body.thing, hold.perch))
      }
    }
  }
}

// A ball rolls to a stop. Anything else skids, and topples onto its side.
fn slide(edit body: Body, edit events: List<Event>) {
  body.velocity.y = 0.0
  if body.thing == :ball {
    body.velocity.x *= 1.0 - 2.5 * step_seconds
    body.spin = body.velocity.x / body.thing.radius
  } else {
    body.velocity.x *= 1.0 - 9.0 * step_seconds
    body.spin = (body.thing.resting_angle(body.angle) - body.angle) * 12.0
  }

  body.drift()
  bounce_off_walls(edit body, edit events)
  body.position.y = -body.clearance()
}

// If this is flying and has met something else that's off the ground, they knock each other.
pub fn Item.knock(edit self, edit other: Item, edit events: List<Event>) {
  claim @stays_as(old self) and other.stays_as(old other)

  if other.is_in_hand() or other.is_on_ground() { return }
  if edit @place is :in_flight(flight) {
    force = flight.knock(edit @body, edit other.body) else return
    if edit other.place is :in_tree(hold) { hold.take_knock(force) }
    events.push(:knocked(other.body.thing, @body.position.toward(other.body.position, 0.5), force))
  }
}

// Starts it falling if it's in the tree, and has lost its grip or its support.
pub fn Item.drop_unless_held(edit self, tree: Tree, edit events: List<Event>) {
  proved require @is_perched_in(tree)

  claim never panics
  claim @is_supported_if_up(tree) and @has_grip_if_up()
  claim @follows(old self) and not (old @is_in_flight() and not @is_in_flight())

  :in_tree(hold) = @place else return
  if hold.grip > 0.0 and supports(tree, hold.perch, @body) { return }
  @drop(tree, edit events)
}

// Starts it falling if it's in the tree.
pub fn Item.drop(edit self, tree: Tree, edit events: List<Event>) {
  proved require @is_perched_in(tree)

  claim never panics

  :in_tree(hold) = @place else return
  @place = :in_flight(falling_from(hold, tree))
  events.push(:freed(@body.thing))
}
