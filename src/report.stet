// Turns the results into text.
import printf
import unicode
import ./chance { Chance, Untested }
import ./codes { codes_share_a_letter }
import ./combinations
import ./experiment { Experiment, Factor, sorted_levels }
import ./f_distribution
import ./fit { Fit, PlotError, is_fit_of }
import ./means { Means, Treatment }
import ./model { Model, adds_up }
import ./numbers { rounded }
import ./solution { TermSquares }
import ./tukey { Tukey, compares }

const most_listed = 12

// Lists the items, or just the first and last few if there are many.
fn listed(items: [Text]) -> Text {
  if items.size <= most_listed { return items.join(", ") }
  "{items[..3].join(", ")}, ..., {items[items.size - 3..].join(", ")}"
}

// Lines up a table whose first columns hold labels, and whose others hold numbers. A cell past
// `number_count` of those is a label again.
fn aligned(rows: [List<Text>], label_count: Int, number_count: Int) -> Text {
  alignments = List.filled_by(label_count + number_count, column => {
    if column < label_count { unicode.Align.left } else { unicode.Align.right }
  })

  unicode.format_table(rows, alignments)
}

fn described(factor: Factor) -> Text {
  // Blocks within replicates aren't kept in the order of their names.
  levels = listed(sorted_levels(factor.levels))
  "{factor.name} ({factor.levels.size.with_noun("level")}: {levels})"
}

spec fn crossed_count(rows: [List<Text>]) -> Int { rows.count(row => row.first() == "Crossed") }

fn layout_rows(experiment: Experiment) -> List<List<Text>> {
  // The user is told, once, exactly when the analysis crosses columns of blocks.
  claim crossed_count(result)
    == if experiment.factors.count(factor => factor.is_block) >= 2 { 1 } else { 0 }

  var rows: List<List<Text>> = [["Response", experiment.response]]
  blocks = experiment.factors.filter(factor => factor.is_block)
  prove blocks.size == experiment.factors.count(factor => factor.is_block)
  for block in blocks {
    invariant crossed_count(rows) == 0

    rows.push(["Block", described(block)])
  }

  if blocks.size >= 2 {
    names = blocks.map(block => block.name).join(", ")
    rows.push(["Crossed", "{names} (if blocks lie within replicates, give each its own label)"])
  }

  for factor in experiment.factors {
    if not factor.is_block { rows.push(["Factor", described(factor)]) }
  }

  for (name, why) in experiment.unused {
    invariant crossed_count(rows) == Int(blocks.size >= 2)

    rows.push(["Not used", "{name} ({why.reason})"])
  }

  if experiment.plots is some(plots) {
    var columns = plots.factors.map(factor => experiment.factors[factor].name)
    if plots.unit is some(unit) { columns.push(unit) }
    rows.push(["Plots", "{plots.count.with_commas()} whole plots ({columns.join(", ")})"])
  }

  prove crossed_count(rows) == Int(blocks.size >= 2)
  rows.push(["Runs", "{experiment.runs.size.with_commas()} with a result"])
  prove crossed_count(rows) == Int(blocks.size >= 2)
  lost = experiment.lost_lines
  if not lost.is_empty() {
    lines = "{if lost.size == 1 { "line" } else { "lines" }} {listed(lost.map(line => "{line}"))}"
    rows.push(["Lost", "{lost.size.with_commas()} ({lines})"])
  }

  prove crossed_count(rows) == Int(blocks.size >= 2)
  rows
}

pub fn layout(experiment: Experiment) -> Text { unicode.format_table(layout_rows(experiment), []) }

fn share_of_total(squares: F64, fit: Fit) -> Text {
  if fit.total_squares == 0.0 { "" } else { "{rounded(100.0 * squares / fit.total_squares, 1)}%" }
}

fn why_untested(reason: Untested) -> Text {
  match reason {
    :no_error_df => {
      "Nothing is tested, since no degrees of freedom are left to measure chance.\n"
        + "To free some, pool the highest interactions into the error with --order or --drop.\n"
    }
    :runs_fit_exactly => {
      "Nothing is tested, since the model fits every run exactly, or to within rounding.\n"
    }
    :plots_fit_exactly => {
      "Nothing is tested, since Plot error is only rounding: the terms fit every whole plot exactly.\n"
    }
  }
}

// The number in a row's DF column.
spec fn printed_df(row: [Text]) -> Int? { parsed_int(try row.get(1)) }

// A term, or Plot error.
data Source { name: Text, df: Int, squares: TermSquares, tested_against: Chance? }

spec fn source_position(model: Model, term: Int) -> Int {
  if model.plot_df is none or term < model.whole_count { term } else { term + 1 }
}

fn sources(experiment: Experiment, model: Model, fit: Fit) -> List<Source> {
  proved require is_fit_of(fit, model)
  claim result.size == model.terms.size + if model.plot_df is none { 0 } else { 1 }
  claim result.sum(source => source.df) == model.terms.sum(term => term.df) + (model.plot_df else 0)
  claim every index, term in model.terms {
    source = result[source_position(model, index)]
    source.name == combinations.name(experiment, term.factors) and source.df == term.df
  }

  claim if model.plot_df is some(df) {
    result.get(model.whole_count) is some(source)
      and source.name == "Plot error"
      and source.df == df
  }

  var all = List.filled_by(model.terms.size, index => Source {
    name: combinations.name(experiment, model.terms[index].factors),
    df: model.terms[index].df,
    squares: fit.term_squares[index],
    tested_against: if index < model.whole_count {
      fit.errors()?.plots
    } else {
      fit.errors()?.runs
    },
  })

  if fit.plot_error is some(PlotError { residual, sequential }) {
    squares = TermSquares { sequential, adjusted: residual.squares }
    plots = Source { name: "Plot error", df: residual.df, squares, tested_against: none }
    all.insert(model.whole_count, plots)
  }

  all
}

fn source_row(source: Source, fit: Fit, places: Int) -> List<Text> {
  mean_square = source.squares.adjusted / F64(source.df)
  var row: List<Text> = [
    source.name,
    "{source.df}",
    rounded(source.squares.sequential, places),
    share_of_total(source.squares.sequential, fit),
    rounded(source.squares.adjusted, places),
    rounded(mean_square, places),
  ]
  if source.tested_against is some(chance) {
    ratio = mean_square / chance.variance
    row.push(rounded(ratio, 2))
    row.push(numbers.probability(f_distribution.tail(ratio, source.df, chance.df)))
  }

  row
}

// The header, a row for each source, and then the error's and the total's.
fn variance_rows(experiment: Experiment, model: Model, fit: Fit) -> List<List<Text>> {
  proved require adds_up(experiment, model), is_fit_of(fit, model)
  claim result.size == model.terms.size + if model.plot_df is none { 3 } else { 4 }
  claim every index, term in model.terms {
    row = result[source_position(model, index) + 1]
    row.first() == combinations.name(experiment, term.factors) and printed_df(row) == term.df
  }

  claim if model.plot_df is some(df) {
    row = result[model.whole_count + 1]
    row.first() == "Plot error" and printed_df(row) == df
  }

  // The printed degrees of freedom add up to the printed total, which is one less than the runs.
  claim result[1..result.size - 1].sum(row => printed_df(row) else 0) == experiment.runs.size - 1
  claim printed_df(result[result.size - 1]) == experiment.runs.size - 1

  places = numbers.places_for(fit.typical_variance(), 4)
  var rows: List<List<Text>> = [["Source", "DF", "Seq SS", "Share", "Adj SS", "Adj MS"]]
  if fit.errors() is not none { rows[0].append(["F", "p"]) }
  all = sources(experiment, model, fit)
  for index, source in all {
    invariant rows.size == index + 1
    invariant every done in 0..index {
      rows[done + 1].first() == all[done].name and printed_df(rows[done + 1]) == all[done].df
    }

    invariant rows[1..].sum(row => printed_df(row) else 0) == all[..index].sum(each => each.df)

    rows.push(source_row(source, fit, places))
  }

  error = rounded(fit.error.squares, places)
  rows.push([
    "Error",
    "{model.error_df}",
    error,
    share_of_total(fit.error.squares, fit),
    error,
    fit.error.variance.map(value => rounded(value, places)) else "",
  ])
  rows.push([
    "Total",
    "{experiment.runs.size - 1}",
    rounded(fit.total_squares, places),
    share_of_total(fit.total_squares, fit),
  ])
  rows
}

pub fn variance(experiment: Experiment, model: Model, fit: Fit) -> Text {
  proved require adds_up(experiment, model), is_fit_of(fit, model)

  rows = variance_rows(experiment, model, fit)
  var text = "Analysis of variance\n" + aligned(rows, label_count: 1, number_count: 7)
  if fit.testing is :untested(reason) { text.add("\n{why_untested(reason)}") }
  text
}

fn title(experiment: Experiment, means: Means) -> Text {
  printf.replace_control_chars(combinations.name(experiment, means.factors))
}

// Whether this is the test of just these means, in this order.
spec fn is_test_of(tukey: Tukey, means: Means, fit: Fit) -> Bool {
  fit.testing is :against(errors) and compares(tukey, means.treatments, errors)
}

fn treatment_cells(
  experiment: Experiment,
  fit: Fit,
  factors: [Int],
  treatment: Treatment,
  places: Int,
) -> List<Text> {
  var cells = combinations.level_names(experiment, factors, treatment.levels)
  cells.append(["{treatment.run_count}", rounded(treatment.estimate.value(), places)])
  if fit.errors() is some(errors) {
    cells.push(rounded(treatment.estimate.standard_error(errors), places))
  }

  cells
}

// The header, and a row for each treatment.
fn mean_rows(experiment: Experiment, fit: Fit, means: Means, tukey: Tukey?) -> List<List<Text>> {
  proved require if tukey is some(tested) { is_test_of(tested, means, fit) }
  proved require if tukey is none { fit.testing is :untested(_) }
  claim result.size == means.treatments.size + 1

  // Each row has one treatment's levels and numbers, and then that treatment's code.
  claim every index, treatment in means.treatments {
    result[index + 1]
      == treatment_cells(experiment, fit, means.factors, treatment, means.places)
        + if tukey is some(tested) { [tested.codes[index]] } else { [] }
  }

  // Two rows share a letter exactly when the comparison of their treatments finds no difference.
  claim if tukey is some(tested) {
    every later in 0..means.treatments.size {
      every earlier in 0..later {
        result[earlier + 1].last() is some(first)
          and result[later + 1].last() is some(second)
          and codes_share_a_letter(first, second)
            == not tested.comparisons[later][earlier].is_significant()
      }
    }
  }

  var header = means.factors.map(factor => experiment.factors[factor].name) + ["Runs", "Mean"]
  if fit.errors() is not none { header.push("SE") }
  if tukey is not none { header.push("Letters") }
  var rows: List<List<Text>> = [header]
  for index, treatment in means.treatments {
    var row = treatment_cells(experiment, fit, means.factors, treatment, means.places)
    if tukey is some(tested) { row.push(tested.codes[index]) }
    rows.push(row)
  }

  rows
}

pub fn adjusted_means(experiment: Experiment, fit: Fit, means: Means, tukey: Tukey?) -> Text {
  proved require if tukey is some(tested) { is_test_of(tested, means, fit) }
  proved require if tukey is none { fit.testing is :untested(_) }

  rows = mean_rows(experiment, fit, means, tukey)
  "Adjusted means for {title(experiment, means)}\n"
    + aligned(rows, label_count: means.factors.size, number_count: 3)
}

pub fn pairs(experiment: Experiment, fit: Fit, means: Means, tukey: Tukey) -> Text {
  proved require is_test_of(tukey, means, fit)

  places = means.places
  names = means.treatments.map(treatment => {
    combinations.level_names(experiment, means.factors, treatment.levels).join(":")
  })

  var range = copy tukey.range
  shows_df = experiment.plots is not none
  var header: List<Text> = ["Higher", "Lower", "Difference", "SE"]
  if shows_df { header.push("DF") }
  var rows: List<List<Text>> = [header + ["Margin", "p", "Differ"]]
  for earlier in 0..names.size {
    for later in earlier + 1..names.size {
      comparison = tukey.comparisons[later][earlier]
      var row: List<Text> = [
        names[earlier],
        names[later],
        rounded(comparison.difference, places),
        rounded(comparison.standard_error, places),
      ]
      if shows_df { row.push("{comparison.df}") }
      row.append([
        rounded(comparison.margin, places),
        numbers.probability(comparison.p_value(edit range)),
        if comparison.is_significant() { "yes" } else { "no" },
      ])
      rows.push(row)
    }
  }

  "Tukey comparisons for {title(experiment, means)}\n"
    + aligned(rows, label_count: 2, number_count: if shows_df { 5 } else { 4 })
}

pub fn legend(alpha: F64, has_range: Bool) -> Text {
  "Means in a table that share a letter don't differ significantly (Tukey, alpha {alpha}).\n"
    + if has_range { "A code such as a-d stands for every letter from a to d.\n" } else { "" }
}
