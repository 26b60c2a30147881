// These tests read the printed report, as a user would, and check the rules in NOTES.md on it.
import random
import server/scenarios { run_command }
import ./command { with_tool }
import ./experiment { Factor, Run }
import ./plain
import ./printed_codes { shared_letters }
import ./printed_tables { Words, number, section }
import ./samples { Shape, Trial }
import ./studentized_range { StudentizedRange }

fn rows_of(found: Experiment, result: fn(Int, F64) -> Text) -> List<Text> {
  List.filled_by(found.runs.size, index => {
    run = found.runs[index]
    (run.levels.map(level => "{level}") + [result(index, run.response)]).join(",")
  })
}

fn table_of(found: Experiment, rows: [Text]) -> Text {
  header = (found.factors.map(factor => factor.name) + ["y"]).join(",")
  "{header}\n{rows.join("\n")}\n"
}

// Loses some of the extra runs, and checks the report. Returns the verdicts that it has on pairs of
// treatments, which are none if the model is refused or nothing can be tested.
fn check_report(shape: Shape, trials: [Trial], seed: u8) -> Set<Text> {
  found = samples.covered(shape, trials, seed)
  rows = rows_of(found, (index, value) => {
    if index < min(trials.size, 30) and index % 7 == 3 { "NA" } else { "{value}" }
  })

  completed = rows.count(row => not row.ends_with("NA"))
  ran = run_command("--pairs --alpha 0.6 --order {1 + seed % 3}", input: table_of(found, rows))
  if ran.exit_code == 1 {
    expect ran.stderr.contains("is confounded") or ran.stderr.contains("the runs have only")
    return Set()
  }

  expect ran.exit_code == 0
  sources = section(ran.stdout, "Analysis of variance")
  expect sources[..sources.size - 1].sum(row => row[1].to_int() else panic("df")) == completed - 1
  expect sources[sources.size - 1][..2] == ["Total", "{completed - 1}"]
  if ran.stdout.contains("Nothing is tested") { return Set() }

  var codes = Map<Text, Text>()
  for row in section(ran.stdout, "Adjusted means") {
    codes[row[..row.size - 4].join(":")] = row[row.size - 1]
  }

  comparisons = section(ran.stdout, "Tukey comparisons")
  expect codes.size == shape.a * shape.b * (shape.c else 1)
  expect comparisons.size == codes.size * (codes.size - 1) / 2
  for row in comparisons {
    (some(first), some(second)) = (codes.get(row[0]), codes.get(row[1])) else panic("no such mean")
    is_shared = shared_letters(first, second).size > 0
    expect is_shared == (row[6] == "no")
    if row[5] != "0.6000" {
      expect is_shared == (row[5] != "<0.0001" and number(row[5]) > 0.6)
    }
  }

  Set.of(comparisons.map(row => row[6]))
}

test "the printed letters and degrees of freedom follow the rules" (
  shape: Shape,
  trials: List<Trial>,
  seed: u8,
) with scenarios {
  with_tool(() => { _ = check_report(shape, trials, seed) })
}

// Generated experiments are often too small for any pair to differ.
test "they follow the rules where some pairs differ and some don't" with scenarios {
  seed = u8(each(0..3))
  var rng = random.new(u64(seed)), trials = List<Trial>()
  for _ in 0..30 {
    (block, a, b) = (u8(rng.below(3)), u8(rng.below(3)), u8(rng.below(3)))
    trials.push(Trial { block, a, b, c: 0, response: 50 * a + 40 * b + u8(rng.below(30)) })
  }

  with_tool(() => {
    expect check_report(Shape { blocks: 3, a: 3, b: 3, c: none }, trials, seed).size == 2
  })
}

test "the order of the rows changes nothing" (shape: Shape, trials: List<Trial>, seed: u8)
    with scenarios {
  found = samples.covered(shape, trials, seed)
  rows = rows_of(found, (_, value) => "{value}e-1")
  var shuffled = copy rows, rng = random.new(u64(seed))
  rng.shuffle(edit shuffled)
  with_tool(() => {
    expect run_command("--order 2", input: table_of(found, rows))
      == run_command("--order 2", input: table_of(found, shuffled))
  })
}

test "the units of the response change no test and no letter" with scenarios {
  found = experiment.read(samples.batteries())
  exponent = each(-100, -9, 12, 97)
  with_tool(() => {
    usual = run_command("", input: table_of(found, rows_of(found, (_, y) => "{y}"))).stdout
    scaled =
      run_command("", input: table_of(found, rows_of(found, (_, y) => "{y}e{exponent}"))).stdout
    expect section(scaled, "Analysis")[..3].map(row => copy row[6..])
      == section(usual, "Analysis")[..3].map(row => copy row[6..])

    expected = section(usual, "Adjusted means")
    expect section(scaled, "Adjusted means").size == 9
    for index, row in section(scaled, "Adjusted means") {
      expect row[..3] == expected[index][..3] and row[5] == expected[index][5]
      expect (number(row[3]) / F64(10).powi(exponent)).is_near(number(expected[index][3]), 0.051)
    }
  })
}

// The tests below work out every printed number again, by the plain least squares. They share only
// the two distributions with the real code, and those have references of their own.

const alpha = 0.3

// What the plain least squares makes of the runs that have a result.
data Reference {
  found: Experiment,
  terms: List<List<Int>>,
  error_df: Int,
  error_variance: F64,
  plot_error: PlainPlotError? = none,
}

data PlainPlotError { position: Int, columns: List<plain.Column>, df: Int, variance: F64 }

// A row of the analysis of variance.
data PlainSource { name: Text, columns: List<plain.Column> }

// A row of a table of means. The mean is the sum of the results, each times its weight.
data PlainMean { name: Text, code: Text, weights: List<F64>, value: F64 }

// Whether this is the value, rounded to as many places as are shown.
fn shows(word: Str, value: F64) -> Bool {
  if word == "<0.0001" { return value < 0.0001 }
  places = word.trim_suffix("%").cut('.').1?.size else 0
  number(word).is_near(value, 0.5001 * F64(10).powi(-places))
}

// Every block, every factor and every interaction up to this order, in the order of the report.
fn terms_up_to(found: Experiment, order: Int) -> List<List<Int>> {
  var sets: List<List<Int>> = [[]]
  for position in 0..found.factors.size { sets += sets.map(set => set + [position]) }
  sets
    .filter(set => {
      set.size == 1 or 2 <= set.size <= order and not set.any(each => found.factors[each].is_block)
    })
    .sorted_by(set => set.size)
}

fn name_of(found: Experiment, factors: [Int]) -> Text {
  factors.map(factor => found.factors[factor].name).join(":")
}

fn rank_of(found: Experiment, terms: [List<Int>]) -> Int {
  plain.basis_of(plain.design(found, terms, found.runs)).size
}

fn left_by(found: Experiment, terms: [List<Int>]) -> F64 {
  plain.unexplained(found, plain.design(found, terms, found.runs))
}

fn sources_of(found: Experiment, terms: [List<Int>]) -> List<PlainSource> {
  terms.map(factors => PlainSource {
    name: name_of(found, factors),
    columns: plain.columns_of(found, factors, found.runs),
  })
}

fn design_of(found: Experiment, all: [PlainSource]) -> List<plain.Column> {
  plain.design(found, [], found.runs) + all.flat_map(source => source.columns)
}

// The degrees of freedom that a source adds to those above it.
fn added_df(found: Experiment, all: [PlainSource], index: Int) -> Int {
  plain.basis_of(design_of(found, all[..index + 1])).size
    - plain.basis_of(design_of(found, all[..index])).size
}

// The sum of squares that a source adds to all the others.
fn added_squares(found: Experiment, all: [PlainSource], index: Int) -> F64 {
  without = plain.unexplained(found, design_of(found, all[..index] + all[index + 1..]))
  max(without - plain.unexplained(found, design_of(found, all)), 0.0)
}

fn Reference.check_variance(self, all: [PlainSource], rows: [Words]) {
  expect rows.size == all.size + 2
  (total, error) = (left_by(@found, []), plain.unexplained(@found, design_of(@found, all)))
  for index, source in all {
    df = added_df(@found, all, index)
    sequential = added_squares(@found, all[..index + 1], index)
    adjusted = added_squares(@found, all, index)
    row = rows[index]
    expect row[..2] == [source.name, "{df}"]
    expect shows(row[2], sequential) and shows(row[3], 100.0 * sequential / total)
    expect shows(row[4], adjusted) and shows(row[5], adjusted / F64(df))
    if @plot_error?.position == index {
      expect row.size == 6
      continue
    }

    (against, against_df) = match @plot_error {
      some(plots) if index < plots.position => (plots.variance, plots.df)
      else => (@error_variance, @error_df)
    }

    ratio = adjusted / F64(df) / against
    expect row.size == 8 and shows(row[6], ratio)
    expect shows(row[7], f_distribution.tail(ratio, df, against_df))
  }

  (error_row, total_row) = (rows[all.size], rows[all.size + 1])
  expect error_row.size == 6 and error_row[..2] == ["Error", "{@error_df}"]
  expect shows(error_row[2], error) and shows(error_row[3], 100.0 * error / total)
  expect shows(error_row[4], error) and shows(error_row[5], @error_variance)
  expect total_row.size == 4 and total_row[..2] == ["Total", "{@found.runs.size - 1}"]
  expect shows(total_row[2], total) and total_row[3] == "100.0%"

  // The printed column adds up, to within its own rounding.
  unit = F64(10).powi(-(total_row[2].cut('.').1?.size else 0))
  column = rows[..rows.size - 1].map(row => number(row[2]))
  expect column.sum().is_near(number(total_row[2]), 0.5001 * unit * F64(rows.size))
}

// Returns the standard error of a weighted sum of the results, and its degrees of freedom.
fn Reference.uncertainty(self, weights: [F64]) -> (F64, Int) {
  squares = plain.dot(weights, weights)
  plots = @plot_error else return ((@error_variance * squares).sqrt(), @error_df)
  var by_plot = Map<Int, List<F64>>()
  for index, run in @found.runs { by_plot.get_or_insert(run.plot, []).push(weights[index]) }
  a = by_plot.values().map(own => own.sum().powi(2) / F64(own.size)).sum()
  (u, v) = (a * plots.variance, (squares - a) * @error_variance)
  df = (u + v).powi(2) / (u * u / F64(plots.df) + v * v / F64(@error_df))
  ((u + v).sqrt(), (df + 0.5 + 1e-9).floor().to_int() else panic("df"))
}

fn Reference.check_means(self, factors: [Int], rows: [Words]) -> List<PlainMean> {
  var count = 1
  for factor in factors { count *= @found.factors[factor].levels.size }
  var means = List<PlainMean>()
  for row in rows {
    levels = row[..factors.size].map(word => word.to_int() else panic("levels are numbered"))
    weights = plain.weights_of_mean(@found, @terms, factors, levels, @plot_error?.columns else [])
    value = plain.dot(weights, @found.runs.map(run => run.response))
    run_count = @found.runs.count(run => factors.map(factor => run.levels[factor]) == levels)
    [runs, mean, error, code] = row[factors.size..] else panic("a row has four more cells")
    expect runs == "{run_count}" and shows(mean, value) and shows(error, @uncertainty(weights).0)
    expect means.all(higher => higher.value > value - 1e-6)
    means.push(PlainMean { name: row[..factors.size].join(":"), code, weights, value })
  }

  expect means.size == count and Set.of(means.map(mean => mean.name)).size == count
  expect means[0].code.starts_with("a")
  means
}

// Returns how many of the pairs differ.
fn Reference.check_pairs(self, means: [PlainMean], rows: [Words]) -> Int {
  expect rows.size == means.size * (means.size - 1) / 2
  var range = StudentizedRange(means.size, @found.runs.size), criticals = Map<Int, F64>(), next = 0
  for index, higher in means {
    for lower in means[index + 1..] {
      difference = higher.value - lower.value
      (error, df) = @uncertainty(
        List.filled_by(higher.weights.size, run => higher.weights[run] - lower.weights[run])
      )
      p = range.tail(F64(2).sqrt() * difference.abs() / error, df)
      critical = criticals.get_or_insert_by(df, () => range.critical_value(alpha, df))
      var row = copy rows[next]
      next += 1
      if @plot_error is not none { expect row.remove(4) == "{df}" }
      expect row.size == 7 and row[..2] == [higher.name, lower.name]
      expect shows(row[2], difference) and shows(row[3], error)
      expect shows(row[4], critical * error / F64(2).sqrt()) and shows(row[5], p)
      expect row[6] == if p < alpha { "yes" } else { "no" }
      expect (shared_letters(higher.code, lower.code).size > 0) == (p >= alpha)
    }
  }

  rows.count(row => row.last() == "yes")
}

// Marks these runs as lost, and checks the whole report. Returns how many pairs differ in it.
fn check_numbers(planned: Experiment, lost: [Int], order: Int) -> Int {
  rows = rows_of(planned, (index, value) => if lost.has(index) { "NA" } else { "{value}" })
  ran = run_command("--pairs --alpha {alpha} --order {order}", input: table_of(planned, rows))
  var found = Experiment { ..planned, runs: [] }
  for index, run in planned.runs {
    if not lost.has(index) { found.runs.push(run) }
  }

  // A term's degrees of freedom are what it would have if every combination were run.
  terms = terms_up_to(found, order)
  grid = Experiment { ..found, runs: plain.every_run(found) }
  if rank_of(grid, terms) > found.runs.size {
    expect ran.exit_code == 1 and ran.stdout == ""
    expect ran.stderr.contains("the terms need {rank_of(grid, terms) - 1} degrees of freedom")
    return 0
  }

  for index, factors in terms {
    if rank_of(found, terms[..index + 1]) < rank_of(grid, terms[..index + 1]) {
      expect ran.exit_code == 1 and ran.stdout == ""
      expect ran.stderr.starts_with("anova: {name_of(found, factors)} is confounded")
      return 0
    }
  }

  expect ran.exit_code == 0
  error = left_by(found, terms)
  expect ran.stdout.contains("Nothing is tested") == (error < 1e-12)
  if error < 1e-12 { return 0 }

  error_df = found.runs.size - rank_of(found, terms)
  reference = Reference { found, terms, error_df, error_variance: error / F64(error_df) }
  reference.check_variance(sources_of(found, terms), section(ran.stdout, "Analysis of variance"))
  reference.check_tables(ran.stdout)
}

// Checks each table of means and its comparisons. Returns how many pairs differ.
fn Reference.check_tables(self, output: Str) -> Int {
  singles =
    @terms.filter(factors => factors.size == 1 and not @found.factors[factors[0]].is_block).sorted()
  tables = if singles.size == 1 { singles } else { singles + [singles.flat_map(each => each)] }
  expect output.count("Adjusted means") == tables.size
  var differing = 0
  for factors in tables {
    name = name_of(@found, factors)
    means = @check_means(factors, section(output, "Adjusted means for {name}\n"))
    differing += @check_pairs(means, section(output, "Tukey comparisons for {name}\n"))
  }

  differing
}

// It's in blocks, with runs lost, that the two sums of squares part ways, that the means get
// unequal errors, and that they're correlated.
test "every number is right when runs are lost from full blocks" with scenarios {
  shape = each(Shape { blocks: 3, a: 2, b: 3, c: none }, Shape { blocks: 2, a: 3, b: 2, c: 2 })
  var planned = samples.scattered(shape, []), rng = random.new(1)
  planned.runs = plain.every_run(planned).map(run => {
    Run { ..run, response: F64(9 * run.levels.sum() + rng.below(30)) }
  })

  order = each(1, 3)
  with_tool(() => {
    expect check_numbers(planned, lost: [0, 2, 7, 9, 17], order: order) > 0
  })
}

test "every number is right, or the model is rightly refused" (
  shape: Shape,
  trials: List<Trial>,
  seed: u8,
) with scenarios {
  // Only extra runs are lost, so that no combination is empty.
  lost = List.filled_by(min(trials.size, 30) / 4, n => 4 * n)
  with_tool(() => {
    _ = check_numbers(samples.covered(shape, trials, seed), lost, order: 1 + Int(seed % 3))
  })
}

// The blocks' adjusted sum of squares is found another way once they outnumber the other columns.
test "every number is right for few blocks or many, with repeats and runs lost" with scenarios {
  var planned = samples.scattered(Shape { blocks: 2, a: 2, b: 2, c: none }, []), rng = random.new(3)
  planned.factors[0].levels = List.filled_by(each(4, 5, 9), level => "{level}")
  grid = plain.every_run(planned)
  planned.runs = (grid + grid[..6]).map(run => {
    Run { ..run, response: F64(9 * run.levels.sum() + rng.below(30)) }
  })

  with_tool(() => {
    expect check_numbers(planned, lost: [0, 7, 9, 10], order: 2) > 0
  })
}

test "every number is right for a Latin square with runs lost" with scenarios {
  levels: List<Text> = ["0", "1", "2", "3", "4"]
  var planned = Experiment { response: "y", factors: [], runs: [], lost_lines: [], unused: [] }
  for name in ["block", "rep", "a"] {
    planned.factors.push(Factor { name, levels, is_block: name != "a" })
  }

  var rng = random.new(2)
  for n in 0..25 {
    (row, column, a) = (n / 5, n % 5, (n / 5 + 2 * n) % 5)
    planned.runs.push(Run {
      levels: [row, column, a],
      response: F64(20 * row - 7 * column + 6 * a + rng.below(15)),
    })
  }

  with_tool(() => {
    expect 0 < check_numbers(planned, lost: [1, 8, 9, 22], order: 1) < 10
  })
}

// `whole` has the positions of the blocks and whole-plot factors, and `units` has each run's label.
data Split { found: Experiment, whole: List<Int>, units: List<Int>, order: Int }

// Has up to three plots for each whole-plot treatment in each block, and loses some plots and runs.
fn drawn_split(shape: Shape, seed: u16) -> Split {
  var found = samples.scattered(shape, []), rng = random.new(u64(seed))
  var whole = List<Int>(), units = List<Int>(), sizes = Map<List<Int>, Int>()
  for position, factor in found.factors {
    if factor.is_block or rng.below(2) == 0 { whole.push(position) }
  }

  grid = plain.every_run(found)
  is_subsampled = whole.size == found.factors.size
  for run in grid {
    // Each treatment keeps a run in one block, so that no combination is empty.
    is_needed = shape.blocks.map(count => run.levels.sum() % count == 0) else true
    size = sizes.get_or_insert(
      whole.map(k => run.levels[k]),
      rng.below(if grid.size > 18 { 3 } else { 4 }),
    )
    for unit in 0..max(size, if is_needed { 1 } else { 0 }) {
      for _ in 0..if is_subsampled { 1 + rng.below(2) } else { 1 } {
        if rng.below(6) == 0 and not (is_needed and unit == 0) { continue }
        found.runs.push(Run {
          ..run,
          response: F64(9 * run.levels.sum() + 8 * unit + rng.below(30)),
        })

        units.push(unit)
      }
    }
  }

  Split { found, whole, units, order: 1 + rng.below(3) }
}

fn Split.rows(self) -> List<Text> { rows_of(@found, (index, value) => "{value},{@units[index]}") }

fn Split.analyze(self, rows: [Text], options: Str = "") -> scenarios.CommandResult {
  names = @found.factors.map(factor => factor.name)
  whole = @whole.map(k => if @found.factors[k].is_block { "" } else { "-w {names[k]} " }).join("")
  run_command(
    "{whole}-u unit --order {@order} {options}",
    input: "{names.join(",")},y,unit\n{rows.join("\n")}\n",
  )
}

// Checks the whole report, or the refusal. Returns how many pairs differ.
fn Split.check(self) -> Int {
  ran = @analyze(@rows(), "--pairs --alpha {alpha}")
  var found = copy @found, plots = Map<List<Int>, Int>()
  for index, edit run in found.runs {
    run.plot = plots.get_or_insert(@whole.map(k => run.levels[k]) + [@units[index]], plots.size)
  }

  for k, factor in found.factors {
    if not @whole.has(k)
        and Set.of(found.runs.map(run => (run.plot, run.levels[k]))).size == plots.size {
      expect ran.exit_code == 1 and ran.stderr.ends_with("use --whole {factor.name}\n")
      return 0
    }
  }

  upper = terms_up_to(found, @order).filter(factors => factors.all(k => @whole.has(k)))
  terms = upper + terms_up_to(found, @order).filter(factors => not upper.has(factors))
  grid = Experiment { ..found, runs: plain.every_run(found) }
  df = plots.size - rank_of(grid, upper)
  error_df = found.runs.size - rank_of(grid, terms) - df
  if df <= 0 or error_df < 0 {
    expect ran.exit_code == 1
    expect ran.stderr.contains(if df <= 0 { "aren't replicated" } else { "the runs have only" })
    return 0
  }

  (position, columns) = (upper.size, plain.plot_error_columns(found, upper))
  var all = sources_of(found, terms), needed = terms.map(factors => rank_of(grid, [factors]) - 1)
  all.insert(position, PlainSource { name: "Plot error", columns })
  needed.insert(position, df)
  for index, source in all {
    if added_df(found, all, index) < needed[index] {
      expect ran.exit_code == 1 and ran.stderr.starts_with("anova: {source.name} is confounded")
      return 0
    }
  }

  (error, squares) =
    (plain.unexplained(found, design_of(found, all)), added_squares(found, all, position))
  is_untested = min(error, squares) < 1e-9
  expect ran.exit_code == 0 and ran.stdout.contains("Nothing is tested") == is_untested
  expect ran.stdout.contains("\nPlots     {plots.size} whole plots (")
  if is_untested { return 0 }

  plot_error = PlainPlotError { position, columns, df, variance: squares / F64(df) }
  reference = Reference {
    found,
    terms,
    error_df,
    error_variance: error / F64(error_df),
    plot_error,
  }

  reference.check_variance(all, section(ran.stdout, "Analysis"))
  reference.check_tables(ran.stdout)
}

test "with whole plots, every number is right, or the model is rightly refused" (
  shape: Shape,
  seed: u16,
) with scenarios {
  with_tool(() => { _ = drawn_split(shape, seed).check() })
}

test "that holds of whole plots in which some pairs differ" with scenarios {
  shape = each(Shape { blocks: 3, a: 2, b: 3, c: none }, Shape { blocks: none, a: 3, b: 2, c: 2 })
  with_tool(() => {
    expect List.filled_by(8, seed => drawn_split(shape, u16(seed)).check()).count(n => n > 0) >= 5
  })
}

// Each whole-plot term's name, degrees of freedom, and F and p if it's tested.
fn whole_plot_tests(output: Str) -> List<Words> {
  section(output.cut_text("\nPlot error").0, "Analysis").map(row => row[..2] + row[6..])
}

test "entering every run twice changes no whole-plot term's F or p" (shape: Shape, seed: u16)
    with scenarios {
  split = drawn_split(shape, seed)
  with_tool(() => {
    (once, twice) = (split.analyze(split.rows()), split.analyze(split.rows() + split.rows()))
    expect twice.exit_code == once.exit_code
    expect whole_plot_tests(twice.stdout) == whole_plot_tests(once.stdout)
  })
}

test "the order of the rows changes nothing with whole plots" (shape: Shape, seed: u16)
    with scenarios {
  // Levels are so far apart that the report has more digits than the fit, and any rounding shows.
  var split = drawn_split(shape, seed), rng = random.new(u64(seed))
  for edit run in split.found.runs { run.response += 1e9 * F64(run.levels.sum()) }
  var shuffled = split.rows()
  rng.shuffle(edit shuffled)
  with_tool(() => {
    expect split.analyze(shuffled) == split.analyze(split.rows())
  })
}

// Each treatment has two rows, and each bit of `kept` says whether a row has a result.
fn check_gaps(kept: u32, order: Int) {
  names: List<Text> = ["a", "b", "c"]
  var text = "a,b,c,y\n", treatments = List<Words>(), completed = List<Words>(), lost = List<Int>()
  for n in 0..24 {
    cells: Words = ["a=p{n % 2}", "b=q{n / 2 % 3}", "c=r{n / 6 % 2}"]
    is_kept = n == 0 or (kept >> n) & 1 == 1
    text.add(
      "{cells.map(cell => copy cell[2..]).join(",")},{if is_kept { "{n * n % 17}" } else { "" }}\n"
    )
    treatments.push(cells)
    if is_kept { completed.push(cells) } else { lost.push(n + 2) }
  }

  // The empty combinations of the terms that are asked for, as a refusal would name them.
  var empty = Set<Text>()
  for bits in 1..8 {
    factors = List.filled_by(3, k => k).filter(k => (bits >> k) & 1 == 1)
    if factors.size > order { continue }
    for cells in treatments {
      if completed.any(run => factors.all(k => run[k] == cells[k])) { continue }
      levels = factors.map(k => cells[k]).join(", ")
      empty.add(
        if factors.size == 1 {
          "anova: every run at {levels} was lost"
        } else {
          "anova: the interaction {factors.map(k => names[k]).join(":")} has an empty combination: there's no result for {levels}"
        }
      )
    }
  }

  ran = run_command("--order {order}", input: text)
  if not empty.is_empty() {
    expect ran.exit_code == 1 and ran.stdout == "" and empty.has(ran.stderr.cut('.').0)
  } else if ran.exit_code != 0 {
    expect order < 3 and (ran.stderr.contains("is confounded") or ran.stderr.contains("have only"))
  } else {
    expect ran.stdout.contains("\nRuns      {completed.size} with a result\n")
    expect ran.stdout.contains("\nLost ") == not lost.is_empty()
    if 2 <= lost.size <= 12 {
      expect ran.stdout.contains(
        "\nLost      {lost.size} (lines {lost.map(line => "{line}").join(", ")})\n"
      )
    }
  }
}

test "a refusal names a combination that's empty in the table, and lost runs are listed"
    with scenarios {
  kept = each(
    u32(0xff_ffff),
    0xff_f000,
    0xf7_fbdf,
    0x7f_f7ff,
    0x3f_f3ff,
    0x55_5555,
    0x3c_f3cf,
    0x0f_0f0f,
  )
  order = each(1..=3)
  with_tool(() => check_gaps(kept, order))
}

test "that holds whichever runs are lost" (kept: u32, order: u8) with scenarios {
  with_tool(() => check_gaps(kept *% 0x9e37_79b9, 1 + Int(order % 3)))
}

data Measured { digits: i8, exponent: u8 }

test "a mean with no standard error has three digits, in any units" (
  first: Measured,
  second: Measured?,
  units: i8,
) with scenarios {
  written = [first, second else first].map(measured => {
    "{measured.digits}e{Int(measured.exponent % 7) + Int(units) / 2}"
  })

  input = "a,y\n0,{written[0]}\n0,{written[0]}\n1,{written[1]}\n"
  with_tool(() => {
    rows = section(run_command("", input: input).stdout, "Adjusted means").sorted()
    for level, result in written {
      expect number(rows[level][2]).is_near(number(result), 1e-3 * number(result).abs())
    }
  })
}

// Checks a lattice's report against the one it has when one replicate's labels 0 and 1 are swapped.
// Varieties are so far apart that the report has more digits than the fit, and any rounding shows.
fn check_swap(seed: u16) {
  var rng = random.new(u64(seed))
  var written = "rep,block,day,variety,y\n", swapped = copy written
  chosen = rng.below(3)
  for n in 0..27 {
    (replicate, variety) = (n / 9, n % 9)
    label = (variety + replicate * (variety / 3)) % 3
    other = if replicate == chosen { [1, 0, 2][label] } else { label }
    result = if n == seed % 32 { "NA" } else { "{variety}00000{rng.below(10)}.{rng.below(10)}" }
    rest = "{if seed % 2 == 0 { 0 } else { rng.below(2) }},{variety},{result}\n"
    written.add("{replicate},{label},{rest}")
    swapped.add("{replicate},{other},{rest}")
  }

  var lines = written.lines()
  rng.shuffle(edit lines[1..])
  expected = run_command("--pairs -b day", input: written)
  expect expected.stdout.contains("Tukey comparisons")
  expect run_command("--pairs -b day", input: swapped) == expected
  expect run_command("--pairs -b day", input: lines.join("\n")).stdout.cut_text("\n\n").1
    == expected.stdout.cut_text("\n\n").1
}

test "swapping two labels in a replicate changes no digit, and nor does the order of the rows" (
  seed: u16,
) with scenarios {
  with_tool(() => check_swap(seed))
}

test "nor does swapping two blocks that differ only in their units" (seed: u8) with scenarios {
  var rng = random.new(u64(seed))
  var written = "rep,block,pen,a,y\n", swapped = copy written
  results = List.filled_by(6, n => "{n % 2}00000000{rng.below(10)}.{n}")
  for n in 0..24 {
    rest = "{if n % 6 < 2 { 0 } else { rng.below(3) }},{n % 2},{results[n % 6]}\n"
    written.add("{n / 12},{n / 6 % 2},{rest}")
    swapped.add("{n / 12},{if n < 12 { 1 - n / 6 } else { n / 6 % 2 }},{rest}")
  }

  with_tool(() => {
    expected = run_command("-u pen", input: written)
    expect expected.exit_code == 0 and run_command("-u pen", input: swapped) == expected
  })
}

// The results come in pairs around 0 or 1, so many means are tied. They're written in thousandths,
// with an offset that gives them up to 13 digits. The true means come from the results without it.
test "means go from highest to lowest, and ties by their levels, however large the results" (
  shape: Shape,
  trials: List<Trial>,
  seed: u8,
  power: u8,
) with scenarios {
  var found = samples.covered(shape, trials, seed), rng = random.new(u64(seed))
  found.runs = found.runs.flat_map(run => {
    (middle, spread) = (F64(rng.below(2)), F64(rng.below(50)))
    pair: List<Run> = [
      Run { ..run, response: middle + spread },
      Run { ..run, response: middle - spread },
    ]
    pair
  })

  (offset, sign) = (9 * 10.pow(Int(power % 10)), if power % 3 == 0 { -1.0 } else { 1.0 })
  rows = rows_of(found, (_, value) => (sign * F64(offset) + value / 1000.0).to_fixed(3))
  order = 1 + Int(seed % 3)
  with_tool(() => {
    ran = run_command("--order {order} --means a:b", input: table_of(found, rows))
    if ran.exit_code == 1 {
      expect ran.stderr.contains("is confounded") or ran.stderr.contains("the runs have only")
      return
    }

    first = Int(shape.blocks is not none)
    means = section(ran.stdout, "Adjusted means").map(row => {
      levels = row[..2].map(word => word.to_int() else panic("levels are numbered"))
      weights = plain.weights_of_mean(found, terms_up_to(found, order), [first, first + 1], levels)
      (levels, number(row[3]), plain.dot(weights, found.runs.map(run => run.response)) / 1000.0)
    })

    expect means.size == shape.a * shape.b
    for index, (levels, printed, mean) in means {
      for (later_levels, later_printed, later_mean) in means[index + 1..] {
        expect printed >= later_printed and mean > later_mean - 1e-13 * F64(offset) - 1e-12
        if printed == later_printed and mean.is_near(later_mean, 1e-12) {
          expect levels < later_levels
        }
      }
    }
  })
}
