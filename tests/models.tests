import unseen { Model, Source }

fn names(models: [Model]) -> List<Text> { models.map(model => model.name()) }

test "there's a model for each choice of pairs" {
  tally = unseen.count(["A", "B", "C"].map(name => Source { name, keys: [1] }))
  expect names(unseen.models_from(tally.pairs())) == [
    "independent", "A*B", "A*C", "B*C", "A*B + A*C", "A*B + B*C", "A*C + B*C", "A*B + A*C + B*C",
  ]

  expect names(unseen.models_from(tally.pairs(), most: 1)) == ["independent", "A*B", "A*C", "B*C"]
  expect names(unseen.models_from(tally.pairs(), most: 0)) == ["independent"]
  expect names(unseen.models_from([])) == ["independent"]
}
