// Turns the masks that tests are written in into the pattern counts that the package works on.

import ./designs { Design }
import ./groups { Mask, includes, list_sizes }

// Each entry has the mask of some lists, and the number of keys that are on just those.
pub fn counts_of(list_count: Size, entries: [(Mask, Int)]) -> Map<List<Bool>, Int> {
  Map.of(entries.filter(((_, count)) => count > 0), ((mask, count)) => {
    (List.filled_by(list_count, list => includes(mask, 1 << list)), count)
  })
}

// `cells` is indexed by the mask of the lists that a key is on.
pub fn entries_of(cells: [Int]) -> List<(Mask, Int)> {
  List.filled_by(cells.size, mask => (mask, cells[mask]))
}

pub fn design_of(
  list_count: Size,
  links: [(Int, Int)],
  entries: [(Mask, Int)],
  offset: F64,
) -> Design {
  counts = counts_of(list_count, entries)
  designs.lay_out(list_sizes(list_count, counts), links, counts, offset) else panic("a small model")
}
