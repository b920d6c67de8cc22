import json { Json }

import ./species { TreeNumber }

// The fewest throws in which each tree has been cleared, by the tree's number.
pub data Records { fewest: Map<Int, Int> = Map() }
pub Records is Json

pub fn Records.best(self, tree: Int) -> Int? { @fewest.get(tree) }

// How many trees have a record.
pub fn Records.cleared(self) -> Int { @fewest.count((tree, _) => TreeNumber.of(tree) is not none) }

pub fn Records.note_win(edit self, tree: Int, throws: Int) {
  claim @best(tree) == min(throws, old @best(tree) else throws)
  claim every other: Int {
    if other != tree { @best(other) == old @best(other) }
  }

  @fewest[tree] = min(throws, @fewest.get(tree) else throws)
}

// The trees on which a round has been lost.
pub data Losses { trees: Set<Int> = Set() }
pub Losses is Json

test "only a better round replaces a record" {
  var records = Records {}
  for throws in [7, 4, 9] { records.note_win(2, throws) }
  expect records.best(2) == 4 and records.best(3) is none and records.cleared() == 1
}
