// How something flies through the tree.
//
// A real tree has depth, so a thing can always slip past a branch in the end. Here each limb
// resists only so much in one flight, and then lets the thing by. A twig gives way almost at once,
// and a bough turns back a hard throw, but nothing can lie on either for long without being held.
import ./body { Body }
import ./events { Event }
import ./hold { Hold, hook_at, lodge_in, seat }
import ./physics { yard_half_width }
import ./support { Perch, supports }
import ./things { Thing }
import ./tree { Tree }
import ./vector { Vector, xy }

// How much impulse a limb of unit width resists before it lets a thing by.
const toughness = 2.2
const friction = 0.25

// Anything that's moving faster than this past a fork or a branch isn't caught by it.
const lodging_speed = 560.0
const hooking_speed = 640.0

// A fork funnels in what comes this near to its seat, and a strap snags from this near.
const lodging_reach = 21.0
const hooking_reach = 14.0

// A strap can't catch on a branch that's steeper than this, which is the sine of its slope.
const steepest_catch = 0.68

// Something that has come loose falls for this many steps before it can be caught again.
const steps_to_get_clear = 200

// Anything that meets the ground more slowly than this stays down.
const landing_speed = 170.0

// A gentler touch than this makes no sound.
const faintest_force = 25.0

pub type Flight {
  // Nothing can catch it until this has counted down.
  clearing_steps: Size = 0,

  // How much impulse each limb has given so far.
  resisted: Map<Int, F64> = Map(),

  // One thing knocks another just once in a flight, so it can't come to rest on top of it.
  has_knocked: Set<Thing> = Set(),
}

pub fn Flight.new() -> Flight { Flight {} }

// The fall of something that `hold` has let go of. It's already past the wood that held it.
pub fn falling_from(hold: Hold, tree: Tree) -> Flight {
  require tree.has(hold.perch.limb())

  var flight = Flight { clearing_steps: steps_to_get_clear }
  limb = hold.spot().limb
  for passed in tree.limbs[limb].children + [limb] { flight.resisted[passed] = F64.infinity() }
  flight
}

// Moves a flying body on by one step.
pub fn Flight.fly(edit self, edit body: Body, edit tree: Tree, edit events: List<Event>) {
  claim never panics
  claim body.thing == old body.thing

  @clearing_steps = max(@clearing_steps - 1, 0)
  body.fall()
  for limb in 0..tree.limbs.size {
    if is_in_range(tree, limb, body) { @brush(limb, edit body, edit tree, edit events) }
  }

  body.drift()
  bounce_off_walls(edit body, edit events)
}

fn is_in_range(tree: Tree, limb: Int, body: Body) -> Bool {
  tree.gap(limb, body.position) <= body.thing.radius + body.thing.reach
}

fn Flight.brush(edit self, limb: Int, edit body: Body, edit tree: Tree, edit events: List<Event>) {
  resisted = @resisted.get(limb) else 0.0
  strength = toughness * tree.limbs[limb].width.pow(1.5) - resisted
  spot = tree.nearest(limb, body.core_near(tree.position(tree.nearest(limb, body.position))))
  core = body.core_near(tree.position(spot))
  if strength <= 0.0 or tree.gap(limb, core) > body.thing.radius { return }

  normal = (core - tree.position(spot)).unit()
  contact = core - normal * body.thing.radius
  slip = body.velocity_at(contact) - tree.velocity(spot)
  if slip.dot(normal) >= 0.0 { return }

  lightness = body.lightness(contact, normal) + tree.lightness(spot)
  force = min(-slip.dot(normal) * (1.0 + body.thing.bounce * 0.4) / lightness, strength)
  side = normal.quarter_turned()
  rub = -slip.dot(side) / (body.lightness(contact, side) + tree.lightness(spot))
  impulse = normal * force + side * rub.clamp(-friction * force, friction * force)
  body.push(contact, impulse)
  tree.push(spot, -impulse)
  @resisted[limb] = resisted + force
  if force > faintest_force { events.push(:struck_branch(contact, force)) }
}

// Bounces a flying body off another if they've met, and returns the force between them.
pub fn Flight.knock(edit self, edit body: Body, edit other: Body) -> F64? {
  theirs = other.core_near(body.core_near(other.position))
  ours = body.core_near(theirs)
  is_apart = ours.distance_to(theirs) > body.thing.radius + other.thing.radius
  if is_apart or @has_knocked.has(other.thing) { return none }

  normal = (ours - theirs).unit()
  closing = (other.velocity_at(theirs) - body.velocity_at(ours)).dot(normal)
  if closing <= 0.0 { return none }

  bounce = max(body.thing.bounce, other.thing.bounce)
  force =
    closing * (1.0 + bounce) / (body.lightness(ours, normal) + other.lightness(theirs, normal))
  body.push(ours, normal * force)
  other.push(theirs, -normal * force)
  @has_knocked.add(other.thing)
  force
}

// The hold that the tree takes on a flying body at this step, if any, and the body as it's held.
// `taken` has the perches that are in use. A branch can be shared, but a fork can't.
pub fn Flight.caught_by(self, tree: Tree, taken: [Perch], body: Body) -> (Hold, Body)? {
  claim never panics
  claim if result is some((hold, _)) { tree.has(hold.perch.limb()) }
  claim if result is some((_, held)) { held.thing == body.thing }
  claim if result is some((hold, _)) and hold.perch is :fork(_) { not taken.has(hold.perch) }

  if @clearing_steps > 0 { return none }
  for limb in 0..tree.limbs.size {
    if @resisted.get(limb) == F64.infinity() { continue }
    (hold, shift) = lodging(tree, limb, body) else hooking(tree, limb, body) else continue
    if hold.perch is :fork(_) and taken.has(hold.perch) { continue }
    held = Body { ..body, position: body.position + shift }
    if supports(tree, hold.perch, held) { return (hold, held) }
  }

  none
}

// Each of these returns a hold that's within reach, and how far the body must shift to take it.
fn lodging(tree: Tree, limb: Int, body: Body) -> (Hold, Vector)? {
  shift = seat(tree, limb, body.thing.radius) - body.position
  if tree.limbs[limb].children.size < 2 or shift.length() > lodging_reach { return none }
  hold = lodge_in(tree, limb)
  speed = body.velocity.distance_to(tree.velocity(hold.spot()))
  if speed < lodging_speed { (hold, shift) } else { none }
}

fn hooking(tree: Tree, limb: Int, body: Body) -> (Hold, Vector)? {
  end = try body.strap_end()
  spot = tree.nearest(limb, end)
  shift = tree.position(spot) - end
  if shift.length() > hooking_reach or not (0.2 <= spot.along <= 0.75) { return none }
  speed = body.velocity.distance_to(tree.velocity(spot))
  is_level = tree.direction(limb).y.abs() <= steepest_catch
  if speed < hooking_speed and is_level { (hook_at(spot), shift) } else { none }
}

pub fn bounce_off_walls(edit body: Body, edit events: List<Event>) {
  claim body.is_in_yard()

  limit = yard_half_width - body.thing.radius - body.thing.reach * body.angle.sin().abs()
  prove 11.0 <= body.thing.radius <= 23.0 and 0.0 <= body.thing.reach <= 62.0
  prove if body.angle.sin().abs() <= 1.0 { 450.0 <= limit <= 530.0 }
  if body.position.x.abs() <= limit { return }
  body.position.x = body.position.x.clamp(-limit, limit)
  if body.position.x * body.velocity.x <= 0.0 { return }
  events.push(:bounced(body.thing, body.position, body.velocity.x.abs() * body.thing.mass))
  body.velocity.x *= -(body.thing.bounce + 0.2)
}

// Bounces a body that has reached the ground. Returns true once it has no bounce left.
pub fn meet_ground(edit body: Body, edit events: List<Event>) -> Bool {
  // Nothing lands until it has come all the way down.
  claim if result {
    body.is_on_lawn() and not (old body.position.y < body.position.y)
  }

  if body.position.y < -body.clearance() { return false }
  body.position.y = -body.clearance()
  speed = body.velocity.y
  if speed < 0.0 { return false }
  events.push(:bounced(body.thing, xy(body.position.x, 0.0), speed * body.thing.mass))
  body.velocity = xy(body.velocity.x * 0.6, -speed * body.thing.bounce)
  body.spin *= 0.5
  speed * body.thing.bounce < landing_speed
}
