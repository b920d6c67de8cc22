import ./perches { hung, lodged }
import ./physics { steps_per_second, yard_half_width }
import ./species { TreeNumber }
import ./things { Thing }
import ./vector { Vector, leaning, xy }

fn flying(thing: Thing, position: Vector, velocity: Vector) -> Item {
  Item { place: :in_flight(Flight()), body: Body { thing, position, velocity } }
}

// Moves an item until it stops flying, and returns how many steps that took.
fn follow(edit item: Item, edit tree: Tree) -> Int {
  var steps = 0, events = List<Event>()
  while item.is_in_flight() and steps < 60 * steps_per_second {
    tree.sway(0.0)
    item.move(edit tree, [], edit events)
    expect item.body.position.x.abs() < yard_half_width and item.body.position.y < 0.0
    steps += 1
  }

  steps
}

type Across = Int where -500 <= it <= 500
type Degrees = Int where -90 <= it <= 90
type Speed = Int where 0 <= it <= 1600

test "a flight stays in the yard, and ends within twelve seconds" (
  number: TreeNumber,
  thing: Thing,
  from: Across,
  degrees: Degrees,
  speed: Speed,
) {
  var tree = Tree(number)
  velocity = leaning(F64(degrees).to_radians()) * F64(speed)
  var item = flying(thing, xy(F64(from), -120.0), velocity)
  expect follow(edit item, edit tree) < 12 * steps_per_second
  expect item.is_in_tree() or item.is_on_ground()
}

test "something dropped clear of the tree takes as long to land as gravity says" {
  var tree = Tree(1), item = flying(:lunchbox, xy(480.0, -423.0), Vector {})

  // It falls 400 units, at 1250 a second a second, in 0.8 seconds.
  expect 191 <= follow(edit item, edit tree) <= 193
  expect item.is_on_ground() and item.body.position == xy(480.0, -23.0)
}

test "a ball that's dropped just above a fork lodges in it" {
  var tree = Tree(each(1..=4))
  (hold, seated) = lodged(tree, :ball)
  var item = flying(:ball, seated.position + xy(3.0, -30.0), Vector {})
  _ = follow(edit item, edit tree)
  expect item.place is :in_tree(caught) and caught.perch == hold.perch
}

test "the trunk turns back a hard throw, and is shaken by it" {
  var tree = Tree(1), item = flying(:ball, xy(-120.0, -150.0), xy(1200.0, 0.0))
  before = tree.tip(1)
  _ = follow(edit item, edit tree)
  expect item.is_on_ground() and item.body.position.x < 0.0 and tree.tip(1) != before
}

// The grip that a hanging shoe has left after `thing` hits it from the side.
fn grip_after_knock(thing: Thing) -> F64 {
  (hold, body) = hung(Tree(1), :left_shoe)
  var shoe = Item { place: :in_tree(hold), body }, events = List<Event>()
  var missile = flying(thing, body.position - xy(40.0, 0.0), xy(600.0, 0.0))
  missile.knock(edit shoe, edit events)
  expect shoe.body.velocity.x > 300.0 and missile.body.velocity.x < 600.0
  :in_tree(left) = shoe.place else panic("a knock doesn't change a place")
  left.grip
}

test "a knock loosens what it hits, and a heavier thing loosens it more" {
  expect grip_after_knock(:lunchbox) < grip_after_knock(:right_shoe) < 0.6
}

test "what has lost its grip or its support falls, and what has both stays" {
  tree = Tree(1)
  (hold, body) = hung(tree, :lunchbox)
  var events = List<Event>()
  var held = Item { place: :in_tree(hold), body }
  var loose = Item { place: :in_tree(Hold { ..hold, grip: 0.0 }), body }
  var adrift = Item { ..held, body: Body { ..body, position: body.position + xy(0.0, 20.0) } }
  held.drop_unless_held(tree, edit events)
  loose.drop_unless_held(tree, edit events)
  adrift.drop_unless_held(tree, edit events)
  expect held.is_in_tree() and loose.is_in_flight() and adrift.is_in_flight()
  expect events == [:freed(:lunchbox), :freed(:lunchbox)]
}
