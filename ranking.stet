// Puts fits in order. Two models that fit equally well can have very different estimates, so
// rounding error mustn't choose between them.

part of unseen

// AICs this close are a tie. Their error grows with the keys, and can pass 1e-12 for each.
fn tie_margin(seen: Size) -> F64 { 1e-10 * F64(seen) }

// Sorts by AIC, but leaves fits that tie in their order. Each is sorted by the lowest AIC that it
// ties with, so those that tie get the same key.
fn ranked(fits: [Fit], margin: F64) -> List<Fit> {
  proved require margin >= 0.0, margin.is_finite()
  proved require every fit in fits { not fit.aic.is_nan() }

  claim result.size == fits.size
  claim every fit in result {
    any given in fits { identical(fit, given) }
  }

  claim every given in fits {
    any fit in result { identical(fit, given) }
  }

  claim every j in 0..result.size {
    every i in 0..=j { result[i].aic - margin <= result[j].aic }
  }

  claim every j in 0..result.size {
    every i in 0..j {
      if result[i].aic == result[j].aic or fits.all(other => result[j].aic - margin <= other.aic) {
        appears_before(fits, result[i], result[j])
      }
    }
  }

  aics = fits.map(fit => fit.aic).sorted()
  prove every aic in aics { not aic.is_nan() }

  var keyed = List<(F64, Fit)>()
  for at, fit in fits {
    invariant keyed.size == at and every i in 0..at { identical(keyed[i].1, fits[i]) }

    keyed.push((lowest_tie(aics, fit.aic, margin), fit))
  }

  keyed.sort_by(entry => entry.0)

  // A fit has the key of any with the same AIC. If it ties for the lowest, so do those before it.
  prove every (key, fit) in keyed { is_lowest_tie(key, aics, fit.aic, margin) }
  prove every j in 0..keyed.size {
    every i in 0..j {
      if keyed[i].1.aic == keyed[j].1.aic { keyed[j].1.aic - margin <= keyed[i].1.aic - margin }
    }
  }

  prove every j in 0..keyed.size {
    every i in 0..j {
      if keyed[i].1.aic == keyed[j].1.aic
          or fits.all(other => keyed[j].1.aic - margin <= other.aic) {
        keyed[i].0 == keyed[j].0
      }
    }
  }

  keyed.map(entry => entry.1)
}

spec fn is_lowest_tie(key: F64, aics: [F64], aic: F64, margin: F64) -> Bool {
  aics.has(key) and aic - margin <= key <= aic and every other in aics {
    if aic - margin <= other { key <= other }
  }
}

// Returns the lowest of the sorted AICs that ties with `aic`.
fn lowest_tie(aics: [F64], aic: F64, margin: F64) -> F64 {
  proved require margin >= 0.0, margin.is_finite(), aics.is_sorted(), aics.has(aic)
  proved require every other in aics { not other.is_nan() }

  claim is_lowest_tie(result, aics, aic, margin)

  aics[aics.partition_point(other => other < aic - margin)]
}

// Returns the position of the first value that ties for the lowest.
fn first_lowest(values: [F64], margin: F64) -> Int? {
  proved require margin >= 0.0, margin.is_finite()
  proved require every value in values { not value.is_nan() }

  claim (result is none) == values.is_empty()
  claim if result is some(first) {
    0 <= first < values.size
      and values.all(other => values[first] - margin <= other)
      and every earlier in values[..first] { values.any(other => other < earlier - margin) }
  }

  lowest = try values.min()
  values.find_where(value => value - margin <= lowest)
}
