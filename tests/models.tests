import unseen { Model, Source }

fn names(models: [Model]) -> List<Text> { models.map(model => model.name()) }

test "there's a model for each choice of pairs" {
  tally = unseen.count(["A", "B", "C"].map(name => Source { name, keys: [1] }))
  expect names(unseen.models_from(tally.pairs())) == [
    "independent", "A*B", "A*C", "B*C", "A*B + A*C", "A*B + B*C", "A*C + B*C", "A*B + A*C + B*C",
  ]

  expect names(unseen.models_from(tally.pairs(), most: 1)) == ["independent", "A*B", "A*C", "B*C"]
  expect names(unseen.models_from(tally.pairs(), most: 0)) == ["independent"]
  expect names(unseen.models_from([])) == ["independent"]
}

fn rival_count(list_count: Size) -> Int {
  unseen.count(List.filled_by(list_count, list => Source { name: "{list}", keys: [1] }))
    .rivals().size
}

test rival_count {
  0  => 1
  2  => 2
  3  => 8
  4  => 64
  5  => 12
  10 => 47
  11 => 56
}

test "a model's name has its pairs as they were written" {
  expect Model { pairs: [("C", "A"), ("A", "B"), ("A", "C")] }.name() == "C*A + A*B + A*C"
}
