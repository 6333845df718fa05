// Listing models, and which of them are default rivals. path.tests and variation_rivals.tests have
// the rivals that depend on the keys.

import unseen { Model, Pair, Source, Tally }
import ./helpers { both_kinds, rivals_without_variation }

fn names(models: [Model]) -> List<Text> { models.map(model => model.name()) }

test "there's a model for each choice of pairs" {
  tally = unseen.count(["A", "B", "C"].map(name => Source { name, keys: [1] }))
  expect names(unseen.models_from(tally.pairs())) == [
    "independent", "A*B", "A*C", "B*C", "A*B + A*C", "A*B + B*C", "A*C + B*C", "A*B + A*C + B*C",
  ]

  expect names(unseen.models_from(tally.pairs(), most: 1)) == ["independent", "A*B", "A*C", "B*C"]
  expect names(unseen.models_from(tally.pairs(), most: 0)) == ["independent"]
  expect names(unseen.models_from([])) == ["independent"]
}

fn numbered_lists(count: Size) -> Tally {
  unseen.count(List.filled_by(count, list => Source { name: "{list}", keys: [1] }))
}

fn rival_count(list_count: Size) -> Int { numbered_lists(list_count).rivals().size }

test rival_count {
  0  => 1
  2  => 2
  3  => 8
  4  => 66
  5  => 14
  10 => 49
  11 => 58
}

test "a model's name has its pairs as they were written" {
  expect Model { pairs: [("C", "A"), ("A", "B"), ("A", "C")] }.name() == "C*A + A*B + A*C"
}

fn plain_pairs(list_count: Size) -> List<Pair> {
  var pairs = List<Pair>()
  for a in 0..list_count {
    for b in 0..list_count {
      if a < b { pairs.push(("{a}", "{b}")) }
    }
  }

  pairs
}

test "up to four lists, the rivals without variation are every choice of pairs" {
  list_count = each(0..=4)
  pairs = plain_pairs(list_count)
  rivals = rivals_without_variation(numbered_lists(list_count))
  expect rivals.size == 1 << pairs.size
  for mask in 0..rivals.size {
    chosen = List.filled_by(pairs.size, at => at).filter(at => ((mask >> at) & 1) == 1)
    expect rivals.has(Model { pairs: chosen.map(at => pairs[at]) })
  }
}

test "beyond four lists, the rivals are independence, each pair, all pairs (to ten) and variation" {
  list_count = each(5..=12)
  pairs = plain_pairs(list_count)
  var expected = [Model {}][..] + pairs.map(pair => Model { pairs: [pair] })
  if list_count <= 10 { expected.push(Model { pairs }) }
  expect numbered_lists(list_count).rivals() == expected + both_kinds(Model {})
}

test "a limit on the pairs keeps just the models that are within it" {
  pairs = plain_pairs(4)
  most = each(0..=7)
  expect unseen.models_from(pairs, most)
    == unseen.models_from(pairs).filter(model => model.pairs.size <= most)
}
