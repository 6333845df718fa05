// The one test helper that needs the package's private fields. AGENTS.md says where tests go.

import ./fitting/patterns { counts_of, entries_of }

// Makes a tally without counting any keys, so it can have hundreds of millions. Its lists are named
// 0, 1 and so on. `cells` is indexed by the mask of the lists that a key is on, and counts in units
// of `scale`.
pub fn scaled_tally(cells: [Int], scale: Int) -> Tally {
  names = List.filled_by(cells.size.trailing_zeros(), list => "{list}")
  counts = counts_of(names.size, entries_of(cells.map(count => count * scale)))
  Tally { names, sizes: grouping.list_sizes(names.size, counts), counts, seen: cells.sum() * scale }
}
