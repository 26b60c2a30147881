// Turns the results into text.
import printf
import unicode
import ./combinations
import ./experiment { Experiment }
import ./f_distribution
import ./fit { Fit }
import ./means { Means }
import ./model { Model }
import ./numbers { rounded }
import ./tukey { Tukey }

const most_listed = 12

// Lists the items, or just the first and last few if there are many.
fn listed(items: [Text]) -> Text {
  if items.size <= most_listed { return items.join(", ") }
  "{items[..3].join(", ")}, ..., {items[items.size - 3..].join(", ")}"
}

// Lines up a table whose first columns hold labels, and whose others hold numbers. A cell past
// `number_count` of those is a label again.
fn aligned(rows: [List<Text>], label_count: Int, number_count: Int) -> Text {
  alignments = List.filled_by(label_count + number_count, column => {
    if column < label_count { unicode.Align.left } else { unicode.Align.right }
  })

  unicode.format_table(rows, alignments)
}

pub fn layout(experiment: Experiment) -> Text {
  var rows: List<List<Text>> = [["Response", experiment.response]]
  for factor in experiment.factors {
    levels = "{factor.levels.size.with_noun("level")}: {listed(factor.levels)}"
    rows.push([if factor.is_block { "Block" } else { "Factor" }, "{factor.name} ({levels})"])
  }

  for (name, why) in experiment.unused { rows.push(["Not used", "{name} ({why.reason})"]) }
  rows.push(["Runs", "{experiment.runs.size.with_commas()} with a result"])
  lost = experiment.lost_lines
  if not lost.is_empty() {
    lines = "{if lost.size == 1 { "line" } else { "lines" }} {listed(lost.map(line => "{line}"))}"
    rows.push(["Lost", "{lost.size.with_commas()} ({lines})"])
  }

  unicode.format_table(rows, [])
}

fn share_of_total(squares: F64, fit: Fit) -> Text {
  if fit.total_squares == 0.0 { "" } else { "{rounded(100.0 * squares / fit.total_squares, 1)}%" }
}

fn why_untested(model: Model) -> Text {
  if model.error_df == 0 {
    "Nothing is tested, since no degrees of freedom are left to measure chance.\n"
      + "To free some, pool the highest interactions into the error with --order or --drop.\n"
  } else {
    "Nothing is tested, since the model fits every run exactly, and leaves nothing to chance.\n"
  }
}

pub fn variance(experiment: Experiment, model: Model, fit: Fit) -> Text {
  places = numbers.places_for(fit.typical_variance(), 4)
  var rows: List<List<Text>> = [["Source", "DF", "Seq SS", "Share", "Adj SS", "Adj MS"]]
  if fit.error_variance is not none { rows[0].append(["F", "p"]) }
  for index, term in model.terms {
    squares = fit.term_squares[index]
    mean_square = squares.adjusted / F64(term.df)
    var row: List<Text> = [
      combinations.name(experiment, term.factors),
      "{term.df}",
      rounded(squares.sequential, places),
      share_of_total(squares.sequential, fit),
      rounded(squares.adjusted, places),
      rounded(mean_square, places),
    ]
    if fit.error_variance is some(error_variance) {
      ratio = mean_square / error_variance
      row.push(rounded(ratio, 2))
      row.push(numbers.probability(f_distribution.tail(ratio, term.df, model.error_df)))
    }

    rows.push(row)
  }

  error = rounded(fit.error_squares, places)
  rows.push([
    "Error",
    "{model.error_df}",
    error,
    share_of_total(fit.error_squares, fit),
    error,
    fit.error_variance.map(value => rounded(value, places)) else "",
  ])
  rows.push([
    "Total",
    "{experiment.runs.size - 1}",
    rounded(fit.total_squares, places),
    share_of_total(fit.total_squares, fit),
  ])
  var text = "Analysis of variance\n" + aligned(rows, label_count: 1, number_count: 7)
  if fit.error_variance is none { text.add("\n{why_untested(model)}") }
  text
}

// Shows three digits of the smallest standard error, as more would be noise.
fn places_of_means(means: Means, fit: Fit) -> Int {
  error_variance =
    fit.error_variance else return numbers.places_for(fit.typical_variance().sqrt(), 3)
  errors = means.treatments.map(treatment => treatment.estimate.standard_error(error_variance))
  numbers.places_for(errors.min() else panic("a factor has levels"), 3)
}

fn title(experiment: Experiment, means: Means) -> Text {
  printf.replace_control_chars(combinations.name(experiment, means.factors))
}

pub fn adjusted_means(experiment: Experiment, fit: Fit, means: Means, tukey: Tukey?) -> Text {
  places = places_of_means(means, fit)
  var header = means.factors.map(factor => experiment.factors[factor].name) + ["Runs", "Mean"]
  if fit.error_variance is not none { header.push("SE") }
  if tukey is not none { header.push("Letters") }
  var rows: List<List<Text>> = [header]
  for index, treatment in means.treatments {
    var row = combinations.level_names(experiment, means.factors, treatment.levels)
    row.append(["{treatment.run_count}", rounded(treatment.estimate.value(), places)])
    if fit.error_variance is some(error_variance) {
      row.push(rounded(treatment.estimate.standard_error(error_variance), places))
    }

    if tukey is some(tested) { row.push(tested.codes[index]) }
    rows.push(row)
  }

  "Adjusted means for {title(experiment, means)}\n"
    + aligned(rows, label_count: means.factors.size, number_count: 3)
}

pub fn pairs(experiment: Experiment, fit: Fit, means: Means, tukey: Tukey) -> Text {
  places = places_of_means(means, fit)
  names = means.treatments.map(treatment => {
    combinations.level_names(experiment, means.factors, treatment.levels).join(":")
  })

  var range = copy tukey.range
  var rows: List<List<Text>> = [["Higher", "Lower", "Difference", "SE", "Margin", "p", "Differ"]]
  for earlier in 0..names.size {
    for later in earlier + 1..names.size {
      comparison = tukey.comparisons[later][earlier]
      rows.push([
        names[earlier],
        names[later],
        rounded(comparison.difference, places),
        rounded(comparison.standard_error, places),
        rounded(comparison.margin, places),
        numbers.probability(comparison.p_value(edit range)),
        if comparison.is_significant() { "yes" } else { "no" },
      ])
    }
  }

  "Tukey comparisons for {title(experiment, means)}\n"
    + aligned(rows, label_count: 2, number_count: 4)
}

pub fn legend(alpha: F64) -> Text {
  "Means in a table that share a letter don't differ significantly (Tukey, alpha {alpha}).\n"
}
