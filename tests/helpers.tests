import unseen { Fit, Model, Source, Tally }

pub const letters: List<Text> = ["A", "B", "C", "D", "E", "F", "G", "H", "I", "J"]

// Makes lists named A, B and so on. `counts[mask]` keys are on the lists whose bits the mask has,
// so three lists go in the order: none, A, B, AB, C, AC, BC, ABC.
pub fn tally_of(counts: [Int]) -> Tally {
  var sources = letters[..counts.size.trailing_zeros()].map(name => Source<Int> { name, keys: [] })
  var key = 0
  for mask, count in counts {
    for _ in 0..count {
      key += 1
      for list in 0..sources.size {
        if ((mask >> list) & 1) == 1 { sources[list].keys.push(key) }
      }
    }
  }

  unseen.count(sources) catch e { panic("{e}") }
}

// Reads pairs written as "AB BC".
pub fn model_of(pairs: Str) -> Model {
  Model { pairs: pairs.words().map(word => (copy word[..1], copy word[1..])) }
}

pub fn fit_of(tally: Tally, model: Model) -> Fit {
  :fitted(fit) = tally.fit(model) else panic("{model.name()} was excluded")
  fit
}

pub fn is_about(found: F64?, expected: F64) -> Bool {
  found is some(value) and value.is_near(expected, 1e-7 * (1.0 + expected))
}
