// Grows the shape of a tree. Each shoot in turn forks if there's room in the crown, or else carries
// on by itself, or else stays a twig. So the crown fills up, and no two branches cross.
import random { Rng }

import ./species { Species }
import ./vector { Vector, leaning, xy }

const trunk_height = 215.0
const twig_width = 4.4
const longest_shoot = 100.0
const shortest_shoot = 54.0

// A new shoot ends at least this far from all other wood.
const elbow_room = 36.0

// Nothing grows more steeply downward than this, in radians from straight up.
const lowest_lean = 1.95
const tries = 7

// One straight piece of wood. It starts where its parent ends, or else at the ground, and a parent
// always comes before its children.
pub data Shoot { parent: Int?, start: Vector, end: Vector, width: F64 = twig_width }

type Grower { species: Species, rng: Rng, shoots: List<Shoot> = [] }

pub fn grow(species: Species, take rng: Rng) -> List<Shoot> {
  var grower = Grower { species, rng }
  grower.raise_trunk()
  var next = grower.shoots.size - 1
  while next < grower.shoots.size {
    grower.sprout_from(next)
    next += 1
  }

  thickened(grower.shoots)
}

fn Grower.wobble(edit self, most: F64) -> F64 { (@rng.float() * 2.0 - 1.0) * most }

fn Grower.raise_trunk(edit self) {
  knee = xy(@wobble(10.0), -trunk_height / 2.0)
  @shoots.push(Shoot { parent: none, start: Vector {}, end: knee })
  @shoots.push(Shoot { parent: 0, start: knee, end: xy(@wobble(16.0), -trunk_height) })
}

fn Grower.sprout_from(edit self, parent: Int) {
  for _ in 0..tries {
    tilt = @wobble(0.32)
    left = @propose(parent, tilt - @species.spread)
    right = @propose(parent, tilt + @species.spread)
    if @has_room_for(left) and @has_room_for(right) {
      @shoots.extend([left, right])
      return
    }
  }

  for _ in 0..tries {
    onward = @propose(parent, @wobble(0.5))
    if @has_room_for(onward) {
      @shoots.push(onward)
      return
    }
  }
}

// Shoots get shorter further from the trunk, and bend a little toward the light.
fn Grower.propose(edit self, parent: Int, turn: F64) -> Shoot {
  start = @shoots[parent].end
  lean = (start - @shoots[parent].start).lean() * 0.92 + turn
  from_trunk = start.distance_to(xy(0.0, -trunk_height))
  length = max(longest_shoot - from_trunk * 0.14, shortest_shoot) * (1.0 + @wobble(0.16))
  Shoot { parent, start, end: start + leaning(lean) * length }
}

fn Grower.has_room_for(self, shoot: Shoot) -> Bool {
  is_in_crown(@species, shoot.end)
    and (shoot.end - shoot.start).lean().abs() <= lowest_lean
    and not @shoots.any(other => crowds(shoot, other))
}

fn is_in_crown(species: Species, point: Vector) -> Bool {
  xy(point.x / species.half_width, (point.y + species.middle) / species.half_height).length() <= 1.0
}

fn crowds(shoot: Shoot, other: Shoot) -> Bool {
  if other.end == shoot.start { return false }
  middle = shoot.start.toward(shoot.end, 0.5)
  shoot.end.distance_to_line(other.start, other.end) < elbow_room
    or middle.distance_to_line(other.start, other.end) < elbow_room / 2.0
}

// Wood is as thick as it needs to be for all the shoots that it carries.
fn thickened(take shoots: List<Shoot>) -> List<Shoot> {
  var carried = List.filled(shoots.size, 1)
  for index in reverse 0..shoots.size {
    shoots[index].width = twig_width * F64(carried[index]).pow(0.53)
    if shoots[index].parent is some(parent) { carried[parent] += carried[index] }
  }

  shoots
}
