// Lines up throws, by a drag or by keys, and turns taps on the yard into errands.
import ./commentary { describe_aim, how_to_throw }
import ./game
import ./paint/camera { Camera }
import ./rules/aim { Aim, aim_of_drag }
import ./rules/vector { Vector, xy }

// A press that moves fewer pixels than this is a tap.
const shortest_drag = 14.0

// A tap this near to the edge of something on the ground means that thing.
const tap_reach = 40.0

// A tap higher up than this isn't on the lawn.
const lawn_height = 200.0

// A drag in pixels. `full_length` is how long it has to be for the hardest throw.
pub data Drag { pointer: Int, from: Vector, to: Vector, full_length: F64, was_long: Bool = false }

pub fn Drag.is_long(self) -> Bool { @from.distance_to(@to) >= shortest_drag }

fn Drag.aim(self) -> Aim? {
  if @is_long() { aim_of_drag((@to - @from) / @full_length) } else { none }
}

pub var drag: Drag? = none

// The keys keep their aim from one throw to the next, so that it can be corrected.
var keyed_aim = Aim { lean: 20, power: 70 }
var is_aiming_by_keys = false

live aim = if @drag is some(drag) {
  drag.aim()
} else if @is_aiming_by_keys {
  @keyed_aim
} else {
  none
}

pub live shown_aim = if game.mine.round.can_throw() { @aim } else { none }

pub fn nudge(lean: Int = 0, power: Int = 0) {
  @keyed_aim = @keyed_aim.nudged(lean: lean, power: power)
  @is_aiming_by_keys = true
  game.advise(describe_aim(@keyed_aim))
}

// Nothing is thrown by an aim that hasn't been shown.
pub fn throw_by_key() {
  if @drag is not none { return }
  if @is_aiming_by_keys { game.make(:throw(@keyed_aim)) } else { nudge() }
}

pub fn stop_aiming() {
  @drag = none
  @is_aiming_by_keys = false
}

pub fn press(event: PointerEvent) {
  if game.is_covered { return }
  if event.button != 0 or (@drag is some(drag) and drag.pointer != event.id) { return }
  at = xy(event.x, event.y)
  full_length = (min(event.width, event.height) * 0.3).clamp(110.0, 200.0)
  @is_aiming_by_keys = false
  @drag = Drag { pointer: event.id, from: at, to: at, full_length }
}

pub fn move(event: PointerEvent) {
  if edit @drag is some(drag) and drag.pointer == event.id {
    drag.to = xy(event.x, event.y)
    drag.was_long = drag.was_long or drag.is_long()
  }
}

// A drag that has come back to where it began is neither a throw nor a tap.
pub fn release(event: PointerEvent) {
  move(event)
  ended = @drag else return
  if ended.pointer != event.id { return }
  @drag = none
  if ended.aim() is some(aim) {
    game.make(:throw(aim))
  } else if not ended.was_long {
    tap(Camera(xy(event.width, event.height), game.mine.round.kid.x).to_yard(ended.to))
  }
}

pub fn abandon(event: PointerEvent) {
  if @drag?.pointer == event.id { @drag = none }
}

// A button that's let go in another window is never reported.
task abandon_on_blur {
  loop {
    await Window.wait_for(["blur"])
    @drag = none
  }
}

task abandon_when_covered {
  run while game.is_covered

  @drag = none
}

fn tap(point: Vector) {
  fallen = game.mine.round.items.filter(item => item.is_on_ground()).map(item => item.body)

  // Of two that are both under the tap, the later one is drawn on top.
  nearest = fallen.reversed().min_by(body => body.gap(point).ordered_bits())
  if nearest is some(body) and body.gap(point) <= tap_reach {
    game.make(:choose(body.thing))
  } else if point.y > -lawn_height {
    game.make(:walk_to(point.x))
  } else {
    game.advise(how_to_throw)
  }
}
