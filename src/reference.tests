// Works out every printed number again, by the plain least squares, and checks a report against
// them. It shares only the two distributions with the real code, and those have references of their
// own. The tests that use it are in printed_numbers.tests.
import server/scenarios { run_command }
import ./experiment { Experiment }
import ./f_distribution
import ./plain { terms_up_to }
import ./printed_codes { shared_letters }
import ./printed_tables { Words, number, section }
import ./samples { rows_of, table_of }
import ./split_samples { Split }
import ./studentized_range { StudentizedRange }

const alpha = 0.3

// What the plain least squares makes of the runs that have a result.
data Reference {
  found: Experiment,
  terms: List<List<Int>>,
  error_df: Int,
  error_variance: F64,
  plot_error: PlainPlotError? = none,
}

data PlainPlotError { position: Int, columns: List<plain.Column>, df: Int, variance: F64 }

// A row of the analysis of variance.
data PlainSource { name: Text, columns: List<plain.Column> }

// A row of a table of means. The mean is the sum of the results, each times its weight.
data PlainMean { name: Text, code: Text, weights: List<F64>, value: F64 }

// Whether this is the value, rounded to as many places as are shown.
fn shows(word: Str, value: F64) -> Bool {
  if word == "<0.0001" { return value < 0.0001 }
  places = word.trim_suffix("%").cut('.').1?.size else 0
  number(word).is_near(value, 0.5001 * F64(10).powi(-places))
}

fn name_of(found: Experiment, factors: [Int]) -> Text {
  factors.map(factor => found.factors[factor].name).join(":")
}

fn rank_of(found: Experiment, terms: [List<Int>]) -> Int {
  plain.basis_of(plain.design(found, terms, found.runs)).size
}

fn left_by(found: Experiment, terms: [List<Int>]) -> F64 {
  plain.unexplained(found, plain.design(found, terms, found.runs))
}

fn sources_of(found: Experiment, terms: [List<Int>]) -> List<PlainSource> {
  terms.map(factors => PlainSource {
    name: name_of(found, factors),
    columns: plain.columns_of(found, factors, found.runs),
  })
}

fn design_of(found: Experiment, all: [PlainSource]) -> List<plain.Column> {
  plain.design(found, [], found.runs) + all.flat_map(source => source.columns)
}

// The degrees of freedom that a source adds to those above it.
fn added_df(found: Experiment, all: [PlainSource], index: Int) -> Int {
  plain.basis_of(design_of(found, all[..index + 1])).size
    - plain.basis_of(design_of(found, all[..index])).size
}

// The sum of squares that a source adds to all the others.
fn added_squares(found: Experiment, all: [PlainSource], index: Int) -> F64 {
  without = plain.unexplained(found, design_of(found, all[..index] + all[index + 1..]))
  max(without - plain.unexplained(found, design_of(found, all)), 0.0)
}

fn Reference.check_variance(self, all: [PlainSource], rows: [Words]) {
  expect rows.size == all.size + 2
  (total, error) = (left_by(@found, []), plain.unexplained(@found, design_of(@found, all)))
  for index, source in all {
    df = added_df(@found, all, index)
    sequential = added_squares(@found, all[..index + 1], index)
    adjusted = added_squares(@found, all, index)
    row = rows[index]
    expect row[..2] == [source.name, "{df}"]
    expect shows(row[2], sequential) and shows(row[3], 100.0 * sequential / total)
    expect shows(row[4], adjusted) and shows(row[5], adjusted / F64(df))
    if @plot_error?.position == index {
      expect row.size == 6
      continue
    }

    (against, against_df) = match @plot_error {
      some(plots) if index < plots.position => (plots.variance, plots.df)
      else => (@error_variance, @error_df)
    }

    ratio = adjusted / F64(df) / against
    expect row.size == 8 and shows(row[6], ratio)
    expect shows(row[7], f_distribution.tail(ratio, df, against_df))
  }

  (error_row, total_row) = (rows[all.size], rows[all.size + 1])
  expect error_row.size == 6 and error_row[..2] == ["Error", "{@error_df}"]
  expect shows(error_row[2], error) and shows(error_row[3], 100.0 * error / total)
  expect shows(error_row[4], error) and shows(error_row[5], @error_variance)
  expect total_row.size == 4 and total_row[..2] == ["Total", "{@found.runs.size - 1}"]
  expect shows(total_row[2], total) and total_row[3] == "100.0%"

  // The printed column adds up, to within its own rounding.
  unit = F64(10).powi(-(total_row[2].cut('.').1?.size else 0))
  column = rows[..rows.size - 1].map(row => number(row[2]))
  expect column.sum().is_near(number(total_row[2]), 0.5001 * unit * F64(rows.size))
}

// Returns the standard error of a weighted sum of the results, and its degrees of freedom.
fn Reference.uncertainty(self, weights: [F64]) -> (F64, Int) {
  squares = plain.dot(weights, weights)
  plots = @plot_error else return ((@error_variance * squares).sqrt(), @error_df)
  var by_plot = Map<Int, List<F64>>()
  for index, run in @found.runs { by_plot.get_or_insert(run.plot, []).push(weights[index]) }
  a = by_plot.values().map(own => own.sum().powi(2) / F64(own.size)).sum()
  (u, v) = (a * plots.variance, (squares - a) * @error_variance)
  df = (u + v).powi(2) / (u * u / F64(plots.df) + v * v / F64(@error_df))
  ((u + v).sqrt(), (df + 0.5 + 1e-9).floor().to_int() else panic("df"))
}

fn Reference.check_means(self, factors: [Int], rows: [Words]) -> List<PlainMean> {
  var count = 1
  for factor in factors { count *= @found.factors[factor].levels.size }
  var means = List<PlainMean>()
  for row in rows {
    levels = row[..factors.size].map(word => word.to_int() else panic("levels are numbered"))
    weights = plain.weights_of_mean(@found, @terms, factors, levels, @plot_error?.columns else [])
    value = plain.dot(weights, @found.runs.map(run => run.response))
    run_count = @found.runs.count(run => factors.map(factor => run.levels[factor]) == levels)
    [runs, mean, error, code] = row[factors.size..] else panic("a row has four more cells")
    expect runs == "{run_count}" and shows(mean, value) and shows(error, @uncertainty(weights).0)
    expect means.all(higher => higher.value > value - 1e-6)
    means.push(PlainMean { name: row[..factors.size].join(":"), code, weights, value })
  }

  expect means.size == count and Set.of(means.map(mean => mean.name)).size == count
  expect means[0].code.starts_with("a")
  means
}

// Returns how many of the pairs differ.
fn Reference.check_pairs(self, means: [PlainMean], rows: [Words]) -> Int {
  expect rows.size == means.size * (means.size - 1) / 2
  var range = StudentizedRange(means.size, @found.runs.size), criticals = Map<Int, F64>(), next = 0
  for index, higher in means {
    for lower in means[index + 1..] {
      difference = higher.value - lower.value
      (error, df) = @uncertainty(
        List.filled_by(higher.weights.size, run => higher.weights[run] - lower.weights[run])
      )
      p = range.tail(F64(2).sqrt() * difference.abs() / error, df)
      critical = criticals.get_or_insert_by(df, () => range.critical_value(alpha, df))
      var row = copy rows[next]
      next += 1
      if @plot_error is not none { expect row.remove(4) == "{df}" }
      expect row.size == 7 and row[..2] == [higher.name, lower.name]
      expect shows(row[2], difference) and shows(row[3], error)
      expect shows(row[4], critical * error / F64(2).sqrt()) and shows(row[5], p)
      expect row[6] == if p < alpha { "yes" } else { "no" }
      expect (shared_letters(higher.code, lower.code).size > 0) == (p >= alpha)
    }
  }

  rows.count(row => row.last() == "yes")
}

// Checks each table of means and its comparisons. Returns how many pairs differ.
fn Reference.check_tables(self, output: Str) -> Int {
  singles =
    @terms.filter(factors => factors.size == 1 and not @found.factors[factors[0]].is_block).sorted()
  tables = if singles.size == 1 { singles } else { singles + [singles.flat_map(each => each)] }
  expect output.count("Adjusted means") == tables.size
  var differing = 0
  for factors in tables {
    name = name_of(@found, factors)
    means = @check_means(factors, section(output, "Adjusted means for {name}\n"))
    differing += @check_pairs(means, section(output, "Tukey comparisons for {name}\n"))
  }

  differing
}

// Marks these runs as lost, and checks the whole report. Returns how many pairs differ in it.
pub fn check_numbers(planned: Experiment, lost: [Int], order: Int) -> Int {
  rows = rows_of(planned, (index, value) => if lost.has(index) { "NA" } else { "{value}" })
  ran = run_command("--pairs --alpha {alpha} --order {order}", input: table_of(planned, rows))
  var found = Experiment { ..planned, runs: [] }
  for index, run in planned.runs {
    if not lost.has(index) { found.runs.push(run) }
  }

  // A term's degrees of freedom are what it would have if every combination were run.
  terms = terms_up_to(found, order)
  grid = Experiment { ..found, runs: plain.every_run(found) }
  if rank_of(grid, terms) > found.runs.size {
    expect ran.exit_code == 1 and ran.stdout == ""
    expect ran.stderr.contains("the terms need {rank_of(grid, terms) - 1} degrees of freedom")
    return 0
  }

  for index, factors in terms {
    if rank_of(found, terms[..index + 1]) < rank_of(grid, terms[..index + 1]) {
      expect ran.exit_code == 1 and ran.stdout == ""
      expect ran.stderr.starts_with("anova: {name_of(found, factors)} is confounded")
      return 0
    }
  }

  expect ran.exit_code == 0
  error = left_by(found, terms)
  expect ran.stdout.contains("Nothing is tested") == (error < 1e-12)
  if error < 1e-12 { return 0 }

  error_df = found.runs.size - rank_of(found, terms)
  reference = Reference { found, terms, error_df, error_variance: error / F64(error_df) }
  reference.check_variance(sources_of(found, terms), section(ran.stdout, "Analysis of variance"))
  reference.check_tables(ran.stdout)
}

// Checks the whole report, or the refusal. Returns how many pairs differ.
pub fn check_split_numbers(split: Split) -> Int {
  ran = split.analyze(split.rows(), "--pairs --alpha {alpha}")
  var found = copy split.found, plots = Map<List<Int>, Int>()
  for index, edit run in found.runs {
    run.plot =
      plots.get_or_insert(split.whole.map(k => run.levels[k]) + [split.units[index]], plots.size)
  }

  for k, factor in found.factors {
    if not split.whole.has(k)
        and Set.of(found.runs.map(run => (run.plot, run.levels[k]))).size == plots.size {
      expect ran.exit_code == 1 and ran.stderr.ends_with("use --whole {factor.name}\n")
      return 0
    }
  }

  upper = terms_up_to(found, split.order).filter(factors => factors.all(k => split.whole.has(k)))
  terms = upper + terms_up_to(found, split.order).filter(factors => not upper.has(factors))
  grid = Experiment { ..found, runs: plain.every_run(found) }
  df = plots.size - rank_of(grid, upper)
  error_df = found.runs.size - rank_of(grid, terms) - df
  if df <= 0 or error_df < 0 {
    expect ran.exit_code == 1
    expect ran.stderr.contains(if df <= 0 { "aren't replicated" } else { "the runs have only" })
    return 0
  }

  (position, columns) = (upper.size, plain.plot_error_columns(found, upper))
  var all = sources_of(found, terms), needed = terms.map(factors => rank_of(grid, [factors]) - 1)
  all.insert(position, PlainSource { name: "Plot error", columns })
  needed.insert(position, df)
  for index, source in all {
    if added_df(found, all, index) < needed[index] {
      expect ran.exit_code == 1 and ran.stderr.starts_with("anova: {source.name} is confounded")
      return 0
    }
  }

  (error, squares) =
    (plain.unexplained(found, design_of(found, all)), added_squares(found, all, position))
  is_untested = min(error, squares) < 1e-9
  expect ran.exit_code == 0 and ran.stdout.contains("Nothing is tested") == is_untested
  expect ran.stdout.contains("\nPlots     {plots.size} whole plots (")
  if is_untested { return 0 }

  plot_error = PlainPlotError { position, columns, df, variance: squares / F64(df) }
  reference = Reference {
    found,
    terms,
    error_df,
    error_variance: error / F64(error_df),
    plot_error,
  }

  reference.check_variance(all, section(ran.stdout, "Analysis"))
  reference.check_tables(ran.stdout)
}
