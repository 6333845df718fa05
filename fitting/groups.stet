// Splits a model into groups of lists that its pairs link, directly or through other lists.
//
// The model says that different groups are independent, so each can be fitted to a table of its
// own. That keeps many lists cheap: twenty independent ones need 40 cells, and not a million.

import graph { UnionFind }

// Each list doubles a group's table. Identifying a model of ten takes up to a few tenths of a
// second, and one of twelve can take minutes.
pub const max_group_size = 10

// A set of a group's lists, with one bit for each.
pub type Mask = Int

// `counts` is indexed by the Mask of the lists that a key is on, so cell 0 has the keys that only
// other groups saw. `terms` has a Mask for each parameter: first each list, and then each pair.
pub data Group { counts: List<Int>, terms: List<Mask> }

// Whether a term's parameter applies to a cell.
pub fn includes(cell: Mask, term: Mask) -> Bool { (cell & term) == term }

// The number of keys that are on any of the group's lists.
pub fn Group.found(self) -> Int { @counts[1..].sum() }

// Returns the number of keys on each list.
pub fn list_sizes(list_count: Size, counts: Map<List<Bool>, Int>) -> List<Int> {
  var sizes = List.filled(list_count, 0)
  for pattern, count in counts {
    for list, is_listed in pattern {
      if is_listed { sizes[list] += count }
    }
  }

  sizes
}

// Returns none if a group would have more than max_group_size lists. `sizes` are the `list_sizes`,
// which save going through the patterns for each list that's in no pair.
pub fn split(sizes: [Int], links: [(Int, Int)], counts: Map<List<Bool>, Int>) -> List<Group>? {
  var linked = UnionFind.new()
  for (first, second) in links { _ = linked.union(first, second) }
  labels = linked.labels(sizes.size)

  seen = counts.values().sum()
  var groups = List<Group>()
  for _, members in List.filled_by(sizes.size, list => list).group_by(list => labels[list]) {
    if members.size > max_group_size { return none }
    groups.push(match members {
      [list] => Group { counts: [seen - sizes[list], sizes[list]], terms: [1] }
      else => Group { counts: table_of(members, counts), terms: terms_of(members, links) }
    })
  }

  groups
}

fn table_of(members: [Int], counts: Map<List<Bool>, Int>) -> List<Int> {
  var cells = List.filled(1 << members.size, 0)
  for pattern, count in counts {
    var cell = 0
    for bit, list in members { cell |= Int(pattern[list]) << bit }
    cells[cell] += count
  }

  cells
}

fn terms_of(members: [Int], links: [(Int, Int)]) -> List<Mask> {
  pairs = links.filter_map(((first, second)) => {
    (1 << (try members.find(first))) | (1 << (try members.find(second)))
  })

  List.filled_by(members.size, bit => 1 << bit) + pairs
}
