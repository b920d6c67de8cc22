import ./support { Perch }
import ./things { Thing }
import ./vector { Vector }

// What happened in a move or a step, for the page to show, play and remark on. `force` is an
// impulse.
pub type Event =
  | thrown(thing: Thing)
  | struck_branch(at: Vector, force: F64)
  | knocked(thing: Thing, at: Vector, force: F64)
  | bounced(thing: Thing, at: Vector, force: F64)
  | stuck(thing: Thing, perch: Perch)
  | freed(thing: Thing)
  | landed(thing: Thing)
  | picked_up(thing: Thing)
