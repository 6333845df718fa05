// A textbook formula that works from the keys themselves, for any number of lists.

import unseen { Source }

// The sum of n ln(n / total) over the patterns that the keys have on these lists. The pattern of no
// list also gets the unseen keys.
pub fn log_likelihood(lists: [Source<Int>], keys: [Int], unseen_count: F64) -> F64 {
  var counts = Map<List<Bool>, F64>.of_pairs([(lists.map(_ => false), unseen_count)])
  for key in keys {
    counts.get_or_insert(lists.map(list => list.keys.has(key)), 0.0) += 1.0
  }

  total = F64(keys.size) + unseen_count
  counts.values().filter(count => count > 0.0).sum(count => count * (count / total).ln())
}
