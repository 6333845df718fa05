// Splits a model into groups of lists that its pairs link, directly or through other lists.
//
// The model says that different groups are independent, so each can be fitted to a table of its
// own. That keeps many lists cheap: twenty independent ones need 40 cells, and not a million.

import graph { UnionFind }

// Each list doubles a group's table. Identifying a model of ten takes up to a few tenths of a
// second, and one of twelve can take minutes.
pub const max_group_size = 10

// A set of a group's lists, with one bit for each.
pub type Mask = Int

// `counts` is indexed by the Mask of the lists that a key is on, so cell 0 has the keys that only
// other groups saw. `terms` has a Mask for each parameter: first each list, and then each pair.
pub data Group { counts: List<Int>, terms: List<Mask> }

// Whether a term's parameter applies to a cell.
pub fn includes(cell: Mask, term: Mask) -> Bool { (cell & term) == term }

// The number of keys that are on any of the group's lists.
pub fn Group.found(self) -> Int { @counts[1..].sum() }

pub fn Group.list_count(self) -> Int { @counts.size.trailing_zeros() }

// Returns the number of keys on each list.
pub fn list_sizes(list_count: Size, counts: Map<List<Bool>, Int>) -> List<Int> {
  var sizes = List.filled(list_count, 0)
  for pattern, count in counts {
    for list, is_listed in pattern {
      if is_listed { sizes[list] += count }
    }
  }

  sizes
}

// Returns none if a group would have more than max_group_size lists. `sizes` are the `list_sizes`,
// which save going through the patterns for each list that's in no pair.
pub fn split(sizes: [Int], links: [(Int, Int)], counts: Map<List<Bool>, Int>) -> List<Group>? {
  seen = counts.values().sum()
  var groups = List<Group>()
  for _, members in members_of(sizes.size, links) {
    if members.size > max_group_size { return none }
    groups.push(match members {
      [list] => Group { counts: [seen - sizes[list], sizes[list]], terms: [1] }
      else => Group { counts: table_of(members, counts), terms: terms_of(members, links) }
    })
  }

  groups
}

// Has the lists of each group, in the order of `split`.
pub fn members_of(list_count: Size, links: [(Int, Int)]) -> Map<Int, List<Int>> {
  group_of = labels(list_count, links)
  List.filled_by(list_count, list => list).group_by(list => group_of[list])
}

// Returns a number for each list, which is the same for those in one group.
pub fn labels(list_count: Size, links: [(Int, Int)]) -> List<Int> {
  var linked = UnionFind.new()
  for (first, second) in links { _ = linked.union(first, second) }
  linked.labels(list_count)
}

fn table_of(members: [Int], counts: Map<List<Bool>, Int>) -> List<Int> {
  var cells = List.filled(1 << members.size, 0)
  for pattern, count in counts { cells[cell_of(members, pattern)] += count }
  cells
}

// Returns a bit for each of these lists, which is set if the pattern has the list.
pub fn cell_of(members: [Int], pattern: [Bool]) -> Mask {
  var cell = 0
  for bit, list in members { cell |= Int(pattern[list]) << bit }
  cell
}

fn terms_of(members: [Int], links: [(Int, Int)]) -> List<Mask> {
  pairs = links.filter_map(((first, second)) => {
    (1 << (try members.find(first))) | (1 << (try members.find(second)))
  })

  List.filled_by(members.size, bit => 1 << bit) + pairs
}
