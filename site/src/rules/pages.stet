// How the trees are laid out in the album.
import ./species { TreeNumber, last_tree }

const trees_to_a_page = 12

// The first and the last tree on a page.
pub data Page { first: TreeNumber, last: TreeNumber }

pub fn page_of(tree: TreeNumber) -> Page {
  claim result.first <= tree <= result.last
  claim result.first % 12 == 1 and result.last == min(result.first + 11, 999)

  first = tree - (tree - 1) % trees_to_a_page
  Page { first, last: min(first + trees_to_a_page - 1, last_tree) }
}

expect page_of(12) == Page { first: 1, last: 12 } and page_of(13) == Page { first: 13, last: 24 }
expect page_of(999) == Page { first: 997, last: 999 }
