import random

// A chain only looks at a group's terms and its number of cells.
fn random_group(edit rng: random.Rng) -> Group {
  cells = List.filled_by(1 << rng.between(1, 3), cell => cell)
  Group {
    counts: cells,
    terms: cells.filter(
      cell => cell.count_ones() == 1 or (cell.count_ones() == 2 and rng.chance(0.7))
    ),
  }
}

test "the total and the moments are those of going through every pattern" {
  var rng = random.new(each(0..40))
  groups = List.filled_by(rng.between(1, 3), _ => random_group(edit rng))
  var terms = List<Mask>(), list_count = 0
  for group in groups {
    terms += group.terms.map(term => term << list_count)
    list_count += group.list_count()
  }

  parameters = terms.map(_ => 3.0 * rng.normal())
  scores = List.filled_by(list_count + 1, _ => rng.normal())
  var extras = scores.map(_ => rng.normal())
  if each(true, false) { extras[0] = -F64.infinity() }

  patterns = List.filled_by(1 << list_count, pattern => {
    applies = terms.map(term => F64(Int(includes(pattern, term))))
    size = pattern.count_ones()
    ((dot(applies, parameters) + extras[size]).exp(), applies + [scores[size]])
  })

  total = patterns.sum(pattern => pattern.0)
  chain = Chain(groups, parameters, extras)
  Moments { means, products } = chain.moments(scores)
  expect chain.log_total.is_near(total.ln(), 1e-12) and means.size == terms.size + 1
  for a, mean in means {
    expect mean.is_near(patterns.sum(((weight, has)) => weight * has[a]) / total, 1e-12)
    for b in 0..=a {
      product = patterns.sum(((weight, has)) => weight * has[a] * has[b]) / total
      expect products[a][b].is_near(product, 1e-12)
    }
  }
}

test "sixty lists keep their digits, however large or small the weights" {
  groups = List.filled(60, Group { counts: [0, 0], terms: [1] })
  sizes = List.filled_by(61, size => F64(size))
  rare = Chain(groups, List.filled(60, -100.0), List.filled(61, 0.0))
  expect (rare.log_total / (-100.0).exp()).is_near(60.0, 1e-11)

  // The extras undo the parameters, so each list has half of the patterns.
  even = Chain(groups, List.filled(60, 1000.0), sizes.map(size => -1000.0 * size)).moments(sizes)
  expect even.means[60].is_near(30.0, 1e-8) and even.products[60][60].is_near(915.0, 1e-6)
}
