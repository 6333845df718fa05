// Decides whether the overlaps limit the unseen count under a model. It uses exact integers, since
// a floating-point fit can't tell a flat likelihood from one that's nearly flat.
//
// A *direction* is a change to the model's parameters, written as the change to the logarithm of
// each cell's expected count. The likelihood never falls along one that leaves the occupied cells
// alone and raises no empty cell. If such a direction raises the cell of the unseen keys, nothing
// limits their number from above. If one lowers that cell, nothing keeps their number from zero.

import ./groups { Group, Mask, includes }

// A model whose unseen count can do both isn't identified: every count fits equally well.
pub data Freedom { can_grow: Bool, can_vanish: Bool }

// A number in the simplex method didn't fit in an Int.
pub data Overflow {}

// Has a number for each cell of a group. Only their signs and ratios matter.
pub type Direction = List<Int>

// A direction is changed by adding multiples of levers. A lever that `holds` a cell is the only one
// that moves that cell, which is at zero. It lowers the cell, so it can't be subtracted.
data Lever { direction: Direction, holds: Int? = none }

const max_greedy_steps = 10_000

// Combines the answers for the groups. All of them have to allow growth, and a key that's in two
// groups rules it out. One group that can empty its cell 0 is enough to leave nobody unseen.
pub fn freedom(groups: [Group], seen: Int, greedy_steps: Int = max_greedy_steps) -> Freedom
    fails Overflow {
  var can_grow = groups.sum(group => group.found()) == seen, can_vanish = seen == 0
  for group in groups {
    saw_everything = group.found() == seen
    if not can_grow and not saw_everything { continue }
    own = group_freedom(group, greedy_steps)
    can_grow = can_grow and own.can_grow
    can_vanish = can_vanish or (saw_everything and own.can_vanish)
  }

  Freedom { can_grow, can_vanish }
}

// Whether a group fits any count in its cell 0 equally well, as a lone list does.
pub fn fits_any_count(group: Group) -> Bool fails Overflow {
  own = group_freedom(group, max_greedy_steps)
  own.can_grow and own.can_vanish
}

fn group_freedom(group: Group, greedy_steps: Int) -> Freedom fails Overflow {
  var levers = levers_of(group.terms, group.counts.size)
  for cell in 1..group.counts.size {
    if group.counts[cell] > 0 { _ = pin(edit levers, cell) }
  }

  lowering = pin(edit levers, 0) else return Freedom { can_grow: false, can_vanish: false }
  Freedom {
    can_grow: can_avoid_raising(negated(lowering), levers, greedy_steps),
    can_vanish: can_avoid_raising(lowering, levers, greedy_steps),
  }
}

// Returns a direction for each cell that isn't decided by those before it in `order`, which has all
// the cells. Each direction moves its own cell, and otherwise only later cells that have none.
pub fn basis(terms: [Mask], order: [Int]) -> List<(Int, Direction)> fails Overflow {
  var levers = levers_of(terms, order.size), found = List<(Int, Direction)>()
  for cell in order {
    lowering = pin(edit levers, cell) else continue
    for edit earlier in found { cancel(edit earlier.1, lowering, cell) }
    found.push((cell, lowering))
  }

  found
}

fn levers_of(terms: [Mask], cell_count: Size) -> List<Lever> {
  // The term with no lists is the intercept, which applies to every cell.
  (terms + [0]).map(term => Lever {
    direction: List.filled_by(cell_count, cell => Int(includes(cell, term))),
  })
}

// Keeps just the combinations of levers that leave a cell alone. If any lever moved the cell, it
// returns a direction that lowers it.
fn pin(edit levers: List<Lever>, cell: Int) -> Direction? fails Overflow {
  pivot(edit levers, try levers.find_where(lever => lever.direction[cell] != 0), cell)
}

// Whether adding levers to a direction can stop it from raising any cell but cell 0. This is the
// dual simplex method. Its greedy choices are far quicker on large groups, but might go round in a
// circle. So after `greedy_steps`, it always picks the lowest cell (Bland's rule), which can't.
fn can_avoid_raising(take start: Direction, take all: List<Lever>, greedy_steps: Int) -> Bool
    fails Overflow {
  var direction = start, levers = all, steps = 0
  loop {
    is_greedy = steps < greedy_steps
    raised = cell_to_lower(direction, is_greedy) else return true
    chosen = lever_to_lower(levers, raised, is_greedy) else return false
    lowering = pivot(edit levers, chosen, raised)
    cancel(edit direction, lowering, raised)
    levers.push(Lever { direction: lowering, holds: raised })
    steps += 1
  }
}

fn cell_to_lower(direction: Direction, is_greedy: Bool) -> Int? {
  raised =
    List.filled_by(direction.size, cell => cell).filter(cell => cell > 0 and direction[cell] > 0)
  if is_greedy { raised.max_by(cell => direction[cell]) } else { raised.first() }
}

fn lever_to_lower(levers: [Lever], cell: Int, is_greedy: Bool) -> Int? {
  usable = List.filled_by(levers.size, at => at).filter(at => {
    change = levers[at].direction[cell]
    if levers[at].holds is none { change != 0 } else { change < 0 }
  })

  if not is_greedy { return usable.min_by(at => levers[at].holds else 0) }

  // This is the lever that disturbs the other cells least.
  usable.max_by(at => {
    direction = levers[at].direction
    F64(direction[cell]).powi(2) / direction.sum(change => F64(change).powi(2))
  })
}

// Removes the chosen lever, and uses it to stop the others from moving the cell. Returns its
// direction, turned to lower the cell.
fn pivot(edit levers: List<Lever>, chosen: Int, cell: Int) -> Direction fails Overflow {
  direction = levers.remove(chosen).direction
  lowering = if direction[cell] < 0 { direction } else { negated(direction) }
  for edit lever in levers { cancel(edit lever.direction, lowering, cell) }
  lowering
}

// Adds the multiple of `lowering` that brings a cell to zero, and keeps the numbers small.
fn cancel(edit direction: Direction, lowering: Direction, cell: Int) fails Overflow {
  scale = -lowering[cell]
  multiple = direction[cell]
  if multiple == 0 { return }

  sums = List.filled_by(
    direction.size,
    at => i128(direction[at]) * scale + i128(lowering[at]) * multiple,
  )
  divisor = common_divisor(sums)
  for at, sum in sums {
    reduced = if divisor > 1 { sum / divisor } else { sum }
    if reduced.abs() > Int.max_value() { fail Overflow {} }
    direction[at] = Int(reduced)
  }
}

fn common_divisor(numbers: [i128]) -> i128 {
  var divisor: i128 = 0
  for number in numbers {
    var rest = number.abs()
    while divisor != 0 { (rest, divisor) = (divisor, rest % divisor) }
    divisor = rest
    if divisor == 1 { break }
  }

  divisor
}

fn negated(direction: Direction) -> Direction { direction.map(change => -change) }
