// Lays out a model with variation. A pattern's expected count then depends on how many lists it has
// in all, so the groups aren't independent, and can't be fitted one at a time.

import ./groups as grouping { Group, Mask }

// A whole pattern has to fit in a Mask.
pub const max_lists = 60

// `counts` has the keys in each pattern. A pattern's lowest bits are its cell in the first group,
// the next ones are its cell in the second, and so on. Variation multiplies the expected count of a
// pattern of j lists by (offset + j)^-strength.
pub data Design { groups: List<Group>, counts: Map<Mask, Int>, offset: F64 }

// Empty lists and their pairs are left out, since the best fit expects no key on them anyway. That
// can break a group up, so a design has groups of its own. It returns none if the other pairs link
// too many lists.
pub fn lay_out(
  sizes: [Int],
  links: [(Int, Int)],
  counts: Map<List<Bool>, Int>,
  offset: F64,
) -> Design? {
  require sizes.count(size => size > 0) <= max_lists

  kept = links.filter(((a, b)) => sizes[a] > 0 and sizes[b] > 0)
  lists = grouping.members_of(sizes.size, kept).values().join([]).filter(list => sizes[list] > 0)
  Design {
    groups: (try grouping.split(sizes, kept, counts)).filter(group => group.found() > 0),
    counts: Map.of_pairs(counts.map((pattern, count) => (grouping.cell_of(lists, pattern), count))),
    offset,
  }
}

pub fn Design.list_count(self) -> Int { @groups.sum(group => group.list_count()) }

// Returns a Mask of the whole pattern for each parameter of each group in turn.
pub fn Design.terms(self) -> List<Mask> {
  var terms = List<Mask>(), earlier_lists = 0
  for group in @groups {
    terms += group.terms.map(term => term << earlier_lists)
    earlier_lists += group.list_count()
  }

  terms
}
