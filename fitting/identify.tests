import ./groups as grouping
import ./patterns { counts_of, entries_of }

// `counts` is indexed by the mask of the lists that a key is on.
fn freedom_of(
  list_count: Size,
  links: [(Int, Int)],
  counts: [Int],
  greedy_steps: Int = 1000,
) -> Freedom {
  patterns = counts_of(list_count, entries_of(counts))
  groups = grouping.split(grouping.list_sizes(list_count, patterns), links, patterns)
  freedom(groups else panic("a small model"), counts.sum(), greedy_steps)
}

const limited = Freedom { can_grow: false, can_vanish: false }
const growing = Freedom { can_grow: true, can_vanish: false }
const vanishing = Freedom { can_grow: false, can_vanish: true }
const unidentified = Freedom { can_grow: true, can_vanish: true }

test freedom_of {
  2, [], [0, 5, 5, 2]       => limited
  2, [], [0, 5, 5, 0]       => growing
  2, [], [0, 5, 0, 2]       => vanishing
  2, [], [0, 5, 0, 0]       => unidentified
  2, [(0, 1)], [0, 5, 5, 2] => unidentified
  1, [], [0, 5]             => unidentified
  0, [], [0]                => unidentified
  3, [(0, 1), (0, 2), (1, 2)], [0, 1, 1, 1, 1, 1, 1, 1] => limited
  3, [(0, 1), (0, 2), (1, 2)], [0, 1, 1, 1, 1, 1, 1, 0] => vanishing
  3, [(0, 1), (0, 2), (1, 2)], [0, 1, 1, 0, 1, 1, 1, 1] => growing
  3, [(0, 1), (0, 2), (1, 2)], [0, 1, 1, 0, 1, 1, 1, 0] => unidentified
}

// Lists the directions of a three-list model that move cell 0 by one, and lower the cell of each
// term by 0, 1 or 2. Those cells decide the others.
fn small_directions(links: [(Int, Int)]) -> List<List<Int>> {
  List.filled_by(2 * 3.pow(6), n => {
    var d = List.filled_by(8, cell => if cell == 0 { 0 } else { -(n / 3.pow(cell - 1) % 3) })
    d[0] = if n < 3.pow(6) { 1 } else { -1 }
    for (a, b) in [(0, 1), (0, 2), (1, 2)] {
      if not links.has((a, b)) { d[(1 << a) + (1 << b)] = d[1 << a] + d[1 << b] - d[0] }
    }

    d[7] = d[0] - d[1] - d[2] - d[4] + d[3] + d[5] + d[6]
    d
  })
}

test "every model and every set of empty cells for three lists agrees with trying directions" {
  chosen = each(0..8)
  pairs = [(0, 1), (0, 2), (1, 2)]
  links = [0, 1, 2].filter(at => includes(chosen, 1 << at)).map(at => pairs[at])
  directions = small_directions(links)
  for occupied in 0..128 {
    counts = List.filled_by(8, cell => ((occupied << 1) >> cell) & 1)
    allowed = directions.filter(d => {
      [1, 2, 3, 4, 5, 6, 7].all(cell => if counts[cell] > 0 { d[cell] == 0 } else { d[cell] <= 0 })
    })

    expect freedom_of(3, links, counts)
      == Freedom { can_grow: allowed.any(d => d[0] > 0), can_vanish: allowed.any(d => d[0] < 0) }
  }
}

test "greedy choices and Bland's rule agree" (occupied: List<u8>, chosen: u16) {
  var links = List<(Int, Int)>(), counts = List.filled(32, 0)
  for b in 0..5 {
    for a in 0..b {
      if includes(chosen, 1 << (b * (b - 1) / 2 + a)) { links.push((a, b)) }
    }
  }

  for cell in occupied { counts[1 + cell % 31] = 1 }
  expect freedom_of(5, links, counts, each(0, 2)) == freedom_of(5, links, counts)
}

test "a number that outgrows an Int is reduced if it can be, and is otherwise reported" {
  var direction: Direction = [1 << 40, 1 << 40]
  cancel(edit direction, [-(1 << 40), 1], 0)
  expect direction == [0, 1]

  direction = [1, 1 << 40, 0]
  expect cancel(edit direction, [-(1 << 40), 0, 1], 0) fails Overflow {}
}
