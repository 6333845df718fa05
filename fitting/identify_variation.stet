// Decides what the overlaps leave free when a model has variation. identify.stet covers the
// directions that leave the strength alone, and this adds those that change it.
//
// It uses the simplex method too, but there can be too many cells to list. So a direction is
// written as the change to each parameter, and a cell is only looked at once it's the one that's
// raised most. The numbers are big integers, since they outgrow an Int with a few dozen lists.

import big { Integer }
import ./designs { Design }
import ./groups { Group, Mask, includes }
import ./identify { Freedom }
import ./loglinear { NotConverged }

// `freedom` is what the unseen count can do, with the strength rising or left alone. If the
// strength `can_fall` at no cost, then 0 is as good as any.
pub data Leeway { freedom: Freedom, can_fall: Bool }

// The simplex method usually takes a few steps for each parameter.
const max_steps = 10_000

pub fn leeway(design: Design, most_steps: Int = max_steps) -> Leeway fails NotConverged {
  plain = identify.freedom(design.groups, design.counts.values().sum()) catch _ {
    fail NotConverged {}
  }

  var simplex = Simplex(design)
  for pattern, _ in design.counts {
    if not simplex.pin(pattern) { return Leeway { freedom: plain, can_fall: false } }
  }

  Leeway {
    freedom: Freedom {
      can_grow: plain.can_grow or simplex.can_reach(:grow, most_steps),
      can_vanish: plain.can_vanish or simplex.can_reach(:vanish, most_steps),
    },
    can_fall: simplex.can_reach(:fall, most_steps),
  }
}

// What a direction has to do, besides raising no empty cell: the sign of its change to cell 0, if
// that matters, and of its change to the strength.
table Goal | missed: Int | strength: Int {
  grow     | 1           | 1
  vanish   | -1          | 1
  fall     | 0           | -1
}

// `steps` has the change to each term's parameter. `cost` is what's chosen between levers by.
data Direction { steps: List<Integer>, strength: Integer, cost: Integer }

// No lever changes the strength. One that's holding a cell at zero can't be subtracted.
data Lever { direction: Direction, is_holding: Bool = false }

// `terms` ends with the intercept. `scores` has what a unit of strength does to each size of cell.
// Each direction is a whole multiple of `1 / scale`. `pinned` has the cells that used up a lever.
type Simplex {
  groups: List<Group>,
  terms: List<Mask>,
  scores: List<Integer>,
  direction: Direction,
  levers: List<Lever>,
  scale: Integer,
  pinned: List<Mask> = [],
}

const zero = Integer.from_int(0)
const one = Integer.from_int(1)

fn Simplex.new(design: Design) -> Simplex {
  terms = design.terms() + [0]
  doubled = (2.0 * design.offset).to_int() else panic("an offset is a whole number of halves")
  Simplex {
    groups: design.groups,
    scores: List.filled_by(design.list_count() + 1, j => whole_log(doubled + 2 * j).neg()),
    direction: Direction { steps: terms.map(_ => zero), strength: one, cost: zero },
    levers: terms.map(own => Lever {
      direction: Direction {
        steps: terms.map(term => if term == own { one } else { zero }),
        strength: zero,
        cost: zero,
      },
    }),
    terms,
    scale: one,
  }
}

// Returns ln(number) in units of 2^-52. Only the logarithms of primes are rounded, so sums that are
// truly equal, such as ln 12 + ln 15 and ln 10 + ln 18, are still exactly equal.
fn whole_log(number: Int) -> Integer {
  var sum = 0, rest = number
  for factor in 2..=number {
    while rest % factor == 0 {
      sum += F64(factor).ln().ldexp(52).to_int() else panic("it's under 2^58")
      rest /= factor
    }
  }

  Integer.from_int(sum)
}

// What a direction does to the logarithm of a cell's expected count.
fn Simplex.change(self, direction: Direction, cell: Mask) -> Integer {
  var sum = direction.strength.mul(@scores[cell.count_ones()])
  for at, term in @terms {
    if includes(cell, term) { sum = sum.add(direction.steps[at]) }
  }

  sum
}

// Makes the direction and the levers leave a cell alone, or returns false if the direction can't.
fn Simplex.pin(edit self, cell: Mask) -> Bool {
  excess = @change(@direction, cell)
  changes = @levers.map(lever => @change(lever.direction, cell))
  chosen = changes.find_where(change => not change.is_zero()) else return excess.is_zero()
  _ = @pivot(chosen, changes, excess)
  @pinned.push(cell)
  true
}

// A quick way to rule a goal out, where the simplex method would take thousands of steps.
//
// If two occupied cells trade their parts in one group, only the strength can change the sum of
// what a direction does to them. Scores are convex, so a rising strength adds to that sum if the
// trade moves their sizes apart, and a falling one does if it brings them closer. Then one of the
// new cells is raised, which only cell 0 may be.
fn Simplex.has_trade_against(self, goal: Goal) -> Bool {
  var earlier_lists = 0
  for group in @groups {
    own = (group.counts.size - 1) << earlier_lists
    earlier_lists += group.list_count()
    for at, a in @pinned {
      for b in @pinned[..at] {
        traded = (a ^ b) & own
        if a == traded or b == traded { continue }
        if (size_gap(a ^ traded, b ^ traded) - size_gap(a, b)) * goal.strength > 0 { return true }
      }
    }
  }

  false
}

fn size_gap(a: Mask, b: Mask) -> Int { (Int(a.count_ones()) - Int(b.count_ones())).abs() }

// Whether adding levers can make the direction meet the goal. This is the dual simplex method. Each
// step adds to the direction's cost, which keeps it from going round in a circle.
fn Simplex.can_reach(self, goal: Goal, most_steps: Int) -> Bool fails NotConverged {
  if @has_trade_against(goal) { return false }
  var simplex = copy self
  simplex.direction = @direction.times(goal.strength)
  for step in 0..most_steps {
    cell = simplex.unmet(goal) else return true
    excess = simplex.excess(simplex.direction, cell, goal)
    changes = simplex.levers.map(lever => simplex.excess(lever.direction, cell, goal))
    chosen = cheapest(simplex.levers, changes) else return false
    was_holding = simplex.levers[chosen].is_holding
    var lowering = simplex.pivot(chosen, changes, excess)

    // Any price would do, but with uneven ones a later step seldom costs nothing.
    if not was_holding { lowering.cost = simplex.scale.mul(whole_log(step + 2)) }
    simplex.levers.push(Lever { direction: lowering, is_holding: true })
  }

  fail NotConverged {}
}

// Returns a cell whose excess is above zero, if there is one.
fn Simplex.unmet(self, goal: Goal) -> Mask? {
  if @excess(@direction, 0, goal).sign() > 0 { return 0 }
  cell = try @most_raised()
  if @change(@direction, cell).sign() > 0 { cell } else { none }
}

// This mustn't be above zero. Cell 0 has to move the goal's way by at least the last unit of a
// score.
fn Simplex.excess(self, direction: Direction, cell: Mask, goal: Goal) -> Integer {
  change = @change(direction, cell)
  if cell == 0 { direction.strength.sub(change.mul_int(goal.missed)) } else { change }
}

// Returns the lever that can lower a cell at the least cost, given what each does to it.
fn cheapest(levers: [Lever], changes: [Integer]) -> Int? {
  var best: Int? = none
  for at, lever in levers {
    if not lever.is_holding and not changes[at].is_zero() { return at }
    if changes[at].sign() >= 0 { continue }
    if best is some(other)
        and lever.direction.cost.mul(changes[other])
            .compare(levers[other].direction.cost.mul(changes[at]))
          <= 0 {
      continue
    }

    best = at
  }

  best
}

// Removes the chosen lever, and uses it to cancel the direction's excess and the other levers'
// changes. Returns its direction, turned to lower the cell. Dividing by the last scale is exact,
// and keeps the numbers small (Bareiss's method).
fn Simplex.pivot(edit self, chosen: Int, changes: [Integer], excess: Integer) -> Direction {
  lowering = @levers[chosen].direction.times(-changes[chosen].sign())
  scale = changes[chosen].abs()
  @direction.cancel(lowering, excess, scale, @scale)
  for at, edit lever in @levers { lever.direction.cancel(lowering, changes[at], scale, @scale) }
  @scale = scale
  _ = @levers.remove(chosen)
  lowering
}

fn Direction.cancel(
  edit self,
  lowering: Direction,
  change: Integer,
  scale: Integer,
  divisor: Integer,
) {
  if change.is_zero() and scale == divisor { return }
  for at, edit step in @steps {
    step = quotient(step.mul(scale).add(lowering.steps[at].mul(change)), divisor)
  }

  @strength = quotient(@strength.mul(scale), divisor)
  @cost = quotient(@cost.mul(scale).add(lowering.cost.mul(change)), divisor)
}

fn quotient(number: Integer, divisor: Integer) -> Integer {
  number.div_rem_floor(divisor)?.quotient else panic("a scale isn't zero")
}

fn Direction.times(self, sign: Int) -> Direction {
  Direction {
    steps: @steps.map(step => step.mul_int(sign)),
    strength: @strength.mul_int(sign),
    cost: @cost.mul_int(sign),
  }
}

// A cell, or part of one, and what the direction does to it.
data Raised { cell: Mask, change: Integer }

// Returns the cell, other than cell 0, that the direction raises most. Among cells of one size the
// strength has the same effect, so it finds the highest of each size, adding one group at a time.
fn Simplex.most_raised(self) -> Mask? {
  var highest: List<Raised> = [Raised { cell: 0, change: zero }], first_term = 0
  for group in @groups {
    own = highest_by_size(group, @direction.steps[first_term..first_term + group.terms.size])
    var longer = List<Raised>()
    for j, earlier in highest {
      for k, added in own {
        cell = earlier.cell | (added.cell << (highest.size - 1))
        keep_higher(edit longer, j + k, Raised { cell, change: earlier.change.add(added.change) })
      }
    }

    highest = longer
    first_term += group.terms.size
  }

  var top = List<Raised>()
  for j in 1..highest.size {
    change = highest[j].change.add(@direction.strength.mul(@scores[j]))
    keep_higher(edit top, 0, Raised { cell: highest[j].cell, change })
  }

  top.first()?.cell
}

fn highest_by_size(group: Group, steps: [Integer]) -> List<Raised> {
  var highest = List<Raised>(), changes = List<Integer>()
  for cell in 0..group.counts.size {
    // It differs from the cell without its first list by just the terms that have that list.
    rest = cell & (cell - 1)
    var change = if cell == 0 { zero } else { changes[rest] }
    for at, term in group.terms {
      if includes(cell, term) and not includes(rest, term) { change = change.add(steps[at]) }
    }

    changes.push(change)
    keep_higher(edit highest, cell.count_ones(), Raised { cell, change })
  }

  highest
}

// Puts `raised` in its place, unless that has a higher one. Places are first reached in order.
fn keep_higher(edit highest: List<Raised>, place: Int, take raised: Raised) {
  if place == highest.size {
    highest.push(raised)
  } else if raised.change.compare(highest[place].change) > 0 {
    highest[place] = raised
  }
}
