// Builds the tallies and models that tests use, and has the tables that several files share.

import unseen { Fit, Model, Report, Source, Tally, Variation }

pub const letters: List<Text> = ["A", "B", "C", "D", "E", "F", "G", "H", "I", "J"]

// Makes lists named A, B and so on. `counts[mask]` keys are on the lists whose bits the mask has,
// so three lists go in the order: none, A, B, AB, C, AC, BC, ABC.
pub fn sources_of(counts: [Int]) -> List<Source<Int>> {
  var sources = List.filled_by(counts.size.trailing_zeros(), list => Source<Int> {
    name: "{Char(u8('A' + list))}",
    keys: [],
  })

  var key = 0
  for mask, count in counts {
    for _ in 0..count {
      key += 1
      for list in 0..sources.size {
        if ((mask >> list) & 1) == 1 { sources[list].keys.push(key) }
      }
    }
  }

  sources
}

pub fn tally_of(counts: [Int]) -> Tally {
  unseen.count(sources_of(counts)) catch e { panic("{e}") }
}

// Each pattern has one key, times 3 for each of the first `pair_count` of AB, CD, EF and so on that
// it has both or neither of. So 3^pair_count are unseen.
pub fn paired_counts(list_count: Size, pair_count: Size) -> List<Int> {
  List.filled_by(1 << list_count, mask => {
    twos = List.filled_by(pair_count, pair => (mask >> (2 * pair)) & 0b11)
    if mask == 0 { 0 } else { 3.pow(twos.count(two => two == 0b00 or two == 0b11)) }
  })
}

// Each pattern of j lists has `counts[j]` keys.
pub fn counts_by_size(list_count: Size, counts: [Int]) -> List<Int> {
  List.filled_by(1 << list_count, mask => counts.get(mask.count_ones()) else 0)
}

// Five lists with shy members, of which A and B attract each other.
pub fn shy_paired_counts() -> List<Int> {
  var counts = counts_by_size(5, [0, 40, 8, 3, 2, 2])
  for mask, edit count in counts {
    if (mask & 0b11) is 0b00 | 0b11 { count *= 3 }
  }

  counts
}

// Four lopsided lists. With every pair, their likelihood is almost flat if `many` is large.
pub fn flat_counts(many: Int) -> List<Int> {
  [0, many, 1, 1, 1, many, many, 1, 1, 0, 0, 0, 1, many, 0, many]
}

// Three lists whose best fit is outdone by the model of every pair, which allows any count.
pub const outdone_counts = [0, 22, 0, 25, 13, 0, 24, 22]

// Reads pairs written as "AB BC".
pub fn model_of(pairs: Str) -> Model {
  Model { pairs: pairs.words().map(word => (copy word[..1], copy word[1..])) }
}

pub fn varied(pairs: Str, kind: Variation) -> Model { Model { ..model_of(pairs), variation: kind } }

// The same pairs with mild variation, and then with strong.
pub fn both_kinds(model: Model) -> List<Model> {
  [Model { ..model, variation: :mild }, Model { ..model, variation: :strong }]
}

pub fn rivals_without_variation(tally: Tally) -> List<Model> {
  tally.rivals().filter(model => model.variation is none)
}

pub fn fit_of(tally: Tally, model: Model) -> Fit {
  :fitted(fit) = tally.fit(model) else panic("{model.name()} was excluded")
  fit
}

pub fn is_about(found: F64?, expected: F64) -> Bool {
  found is some(value) and value.is_near(expected, 1e-7 * (1.0 + expected))
}

// Says what the report gives for each of the models.
pub fn answers(report: Report, models: [Model]) -> List<Text> {
  models.map(model => {
    fit = report.fits.first_where(fit => fit.model == model) else panic("it was excluded")
    "{model.name()}: {fit.estimate}, AIC {fit.aic.to_fixed(1)}"
  })
}
