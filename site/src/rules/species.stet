// Trees are numbered, and a number always grows the same tree, so that people can share one.
pub const last_tree = 999
pub type TreeNumber = Int where 1 <= it <= last_tree

// The crown is an ellipse, and `middle` is the height of its center. `spread` is how far each arm
// of a fork turns aside, in radians, and `firmness` is how stiff the wood is.
pub table Species | title: Str | half_width: F64 | half_height: F64 | middle: F64 | spread: F64
    | firmness: F64 {
  apple | "The Apple Tree"   | 350.0 | 220.0 | 480.0 | 0.58 | 1.0
  oak   | "The Old Oak"      | 390.0 | 245.0 | 505.0 | 0.62 | 1.15
  maple | "The Golden Maple" | 340.0 | 250.0 | 505.0 | 0.55 | 1.0
  birch | "The Winter Birch" | 310.0 | 255.0 | 505.0 | 0.5  | 0.85
}

// The species come round in turn, as the seasons do.
pub fn species_of(number: TreeNumber) -> Species { Species.all[(number - 1) % Species.all.size] }

expect species_of(1) == :apple and species_of(4) == :birch and species_of(6) == :oak

// The tree that an address asks for. Anything that isn't a tree's number gets the first.
pub fn tree_named(text: Str?) -> TreeNumber { TreeNumber.of((text else "").to_int() else 1) else 1 }

pub fn tree_after(number: TreeNumber) -> TreeNumber { TreeNumber.of(number + 1) else 1 }

expect tree_named("12") == 12 and tree_named("1000") == 1 and tree_named("-3") == 1
expect tree_named("oak") == 1 and tree_named(none) == 1
expect tree_after(1) == 2 and tree_after(last_tree) == 1
