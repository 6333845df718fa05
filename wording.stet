// Writes estimates and reports for people to read.

part of unseen

// Prints the unseen count, as in "40.0 (16.9 to 94.1)".
pub Estimate is Shown {
  fn text(self) -> Text { figure_text(@unseen, @unseen_low, @unseen_high) }
}

// Prints the best answer, a table of the rival models, and those that were excluded. Every section
// goes through `format_table`, which replaces any control character in a list's name.
pub Report is Shown {
  fn text(self) -> Text {
    var sections: List<Text> = [@summary()]
    if not @fits.is_empty() { sections.push(@table_of_fits()) }
    if not @excluded.is_empty() { sections.push(@exclusions()) }
    sections.join("\n\n")
  }
}

fn Report.summary(self) -> Text {
  best = @best()
  var rows: List<List<Text>> = [
    ["Seen", "{@seen}"],
    ["Unseen", "{best}"],
    ["Total", best.total_text()],
  ]

  if @fits.first() is some(fit) {
    rows.push(["Best model", fit.model.name()])
    for dependence in fit.dependences {
      ratio = dependence.ratio else continue
      (first, second) = dependence.pair
      rows.push(["", "{first} and {second} share {ratio.to_fixed(2)} times what chance would give"])
    }

    across = @across_models()
    rows.push(["Unseen across models", "{across}"])
    rows.push(["Total across models", across.total_text()])
    if @better_unidentified() is some(rival) {
      name = rival.model.name()
      aic = rival.aic.to_fixed(1)
      rows.push(["", "because {name} fits better (AIC {aic}), and allows any count"])
    }

    if @has_too_many_lists() {
      rows.push(["", "because {Reason.too_many_lists.explanation}"])
    }
  }

  unicode.format_table(rows, []).trim_end()
}

fn Report.table_of_fits(self) -> Text {
  percent = (100.0 * @confidence).round_to(10)
  var rows: List<List<Text>> = [["Model", "Unseen ({percent}% interval)", "AIC", "Support"]]
  for fit in @fits {
    verdict = if @is_plausible(fit) { "plausible" } else { "" }
    rows.push([
      fit.model.name(),
      "{fit.estimate}",
      fit.aic.to_fixed(1),
      @support(fit).to_fixed(2),
      verdict,
    ])
  }

  unicode.format_table(rows, [:left, :left, :right, :right]).trim_end()
}

fn Report.exclusions(self) -> Text {
  rows: List<List<Text>> = @excluded.map(exclusion => {
    ["Excluded {exclusion.model.name()}: {exclusion.reason.explanation}"]
  })

  unicode.format_table(rows, []).trim_end()
}

fn Estimate.total_text(self) -> Text { figure_text(@total(), @total_low(), @total_high()) }

fn figure_text(value: F64?, low: F64, high: F64?) -> Text {
  middle = value.map(number => number.to_fixed(1)) else "no estimate"
  if high is some(limit) {
    "{middle} ({low.to_fixed(1)} to {limit.to_fixed(1)})"
  } else {
    "{middle} (at least {low.to_fixed(1)}, no upper limit)"
  }
}
