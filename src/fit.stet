// Fits the model by least squares.
part whole_plots

import math
import ./cholesky { Cholesky }
import ./design { Cell, Design, Entry, apply, cells_of, mean_of, squares_about_mean, written_out }
import ./experiment { Experiment }
import ./model { Model, Refusal, Term }

// Residuals within this fraction of the results' range may be no more than the fit's rounding.
const fit_precision = 1e-13

// A column is confounded if earlier ones explain all but this fraction of its sum of squares.
const confounded_fraction = 1e-9

// Degrees of freedom that end in a half are rounded up, even if they fall short by this much.
const df_precision = 1e-9

// The coefficients that fit some cells best. `products` is XᵀX.
data Solution { design: Design, products: Cholesky, coefficients: List<F64> }

pub data TermSquares {
  sequential: F64,  // What the term adds to those before it.
  adjusted: F64,    // What it adds to all the others.
}

// A measure of chance variation.
pub data Chance { variance: F64, df: Int }

// What tests are made against: Error, and Plot error if there are whole plots.
pub data Errors { runs: Chance, plots: Chance? = none }

pub type Fit {
  pub readonly term_squares: List<TermSquares>,
  pub readonly plot_squares: TermSquares?,
  pub readonly error_squares: F64,
  pub readonly total_squares: F64,

  // This is none if there's no chance variation to measure, since the model fits every run.
  pub readonly error_variance: F64?,

  // This is none if either error has no such variation, and then nothing is tested.
  pub readonly errors: Errors?,
  pub readonly rounding: F64,  // A fitted value may be off by this much.

  origin: F64,  // The coefficients measure the results from here.
  solution: Solution,
  whole_plots: WholePlots?,
}

// An adjusted mean. Its covariance with another is Error's variance times the dot product of their
// `loadings`, plus Plot error's times that of their `plot_loadings`. Each of those is the total
// weight of a whole plot's runs, over the root of their number.
pub type Estimate {
  origin: F64,
  pub readonly above_origin: F64,
  plot_loadings: List<F64>,
  loadings: List<F64>,
}

pub data Uncertainty { standard_error: F64, df: Int }

fn full_design(experiment: Experiment, model: Model) -> Design {
  plots = experiment.plots else return Design(model.terms)
  Design { leading: :plots, leading_width: plots.count, terms: model.terms[model.whole_count..] }
}

// Factors XᵀX. Its entries are whole numbers, so they're exact. Each cell's row has a single 1 in
// the first `leading` columns.
fn factor_design(design: Design, cells: [Cell]) -> Cholesky {
  (leading, width) = (design.leading_width, design.width())
  var counts = List.filled(leading, 0.0)
  var products = List.filled_by(width - leading, row => List.filled(leading + row + 1, 0.0))
  for cell in cells {
    counts[cell.row[0].column] += cell.count
    for index in 1..cell.row.size {
      entry = cell.row[index]
      edit sums = products[entry.column - leading]
      weight = cell.count * entry.value
      for other in cell.row[..index + 1] { sums[other.column] += weight * other.value }
    }
  }

  Cholesky(products, confounded_fraction, diagonal: counts) catch dependent {
    fail Refusal.confounded(design.term_of_column(dependent.row).factors)
  }
}

// Returns Xᵀr, where r is what these coefficients leave unexplained.
fn residual_totals(cells: [Cell], coefficients: [F64]) -> List<F64> {
  var totals = List.filled(coefficients.size, 0.0)
  for cell in cells {
    residual = cell.count * (cell.mean - apply(cell.row, coefficients))
    for entry in cell.row { totals[entry.column] += entry.value * residual }
  }

  totals
}

fn Solution.new(design: Design, cells: [Cell]) -> Solution {
  products = factor_design(design, cells)

  // The second solve fits what the first left over, which removes most of its rounding error.
  var coefficients = List.filled(design.width(), 0.0)
  for _ in 0..2 {
    for column, change in products.solve(residual_totals(cells, coefficients)) {
      coefficients[column] += change
    }
  }

  Solution { design, products, coefficients }
}

fn Solution.value(self, row: [Entry]) -> F64 { apply(row, @coefficients) }

fn Solution.loadings(self, row: [Entry]) -> List<F64> {
  @products.whiten(written_out(row, @coefficients.size))
}

fn Solution.unexplained(self, cells: [Cell]) -> F64 {
  math.sum_of(
    cells,
    cell => cell.squares_within + cell.count * (cell.mean - @value(cell.row)).powi(2),
  )
}

// What the error would gain if these contrasts of the coefficients had to be 0. That's bᵀV⁻¹b,
// where b is their values, and V is their covariance. The contrasts are in order of their first
// columns.
fn Solution.contrast_squares(self, contrasts: [List<Entry>]) -> F64 {
  var loadings = List<List<F64>>(), covariance = cholesky.Triangle()
  for contrast in contrasts {
    start = contrast[0].column
    whitened = @loadings(contrast)
    loadings.push(whitened)
    covariance.push(loadings.map(other => math.dot(other[start..], whitened[start..])))
  }

  factored = Cholesky(covariance) catch _ { panic("the inverse of XᵀX is positive definite too") }
  scores = factored.whiten(contrasts.map(contrast => @value(contrast)))
  math.dot(scores, scores)
}

// What the error would gain with a smaller design, in which the same cells have the rows of
// `pooled`.
fn Solution.squares_beyond(self, cells: [Cell], smaller: Design, pooled: [Cell]) -> F64 {
  without = Solution(smaller, pooled)
  math.exact_sum(List.filled_by(cells.size, i => {
    cells[i].count * (@value(cells[i].row) - without.value(pooled[i].row)).powi(2)
  }))
}

// The variation between the plain means of the first term's levels.
fn first_sequential(design: Design, cells: [Cell]) -> F64 {
  var levels = List.filled(design.leading_width, (0.0, 0.0))
  for cell in cells {
    (count, total) = levels[cell.row[0].column]
    levels[cell.row[0].column] = (count + cell.count, total + cell.count * cell.mean)
  }

  mean = math.sum_of(levels, ((_, total)) => total) / math.sum_of(levels, ((count, _)) => count)
  math.sum_of(levels, ((count, total)) => count * (total / count - mean).powi(2))
}

// Each term's sequential sum of squares, beginning with the leading one's.
fn Solution.sequential_squares(self, cells: [Cell]) -> List<F64> {
  scores = @products.whiten(residual_totals(cells, List.filled(@coefficients.size, 0.0)))
  var squares: List<F64> = [first_sequential(@design, cells)], first = @design.leading_width
  for term in @design.terms {
    end = first + term.df
    squares.push(math.dot(scores[first..end], scores[first..end]))
    first = end
  }

  squares
}

// Contrasts cost the cube of their number. So if the first term has most of the columns, this fits
// the model again with one column of ones in their place, and sees how far the fit moves.
fn Solution.first_adjusted(self, cells: [Cell]) -> F64 {
  df = @design.leading_width - 1
  if df < @coefficients.size - df { return @contrast_squares(@design.leading_contrasts()) }

  pooled = cells.map(cell => Cell {
    ..cell,
    row: cell.row.map(entry => Entry { ..entry, column: max(entry.column - df, 0) }),
  })

  @squares_beyond(cells, Design { ..@design, leading_width: 1 }, pooled)
}

// The adjusted sum of squares of each term after the leading one.
fn Solution.later_adjusted(self) -> List<F64> {
  @design.term_contrasts().map(contrasts => @contrast_squares(contrasts))
}

fn paired(sequential: [F64], adjusted: [F64]) -> List<TermSquares> {
  List.filled_by(adjusted.size, k => TermSquares {
    sequential: sequential[k],
    adjusted: adjusted[k],
  })
}

fn errors_of(model: Model, error_variance: F64?, plot_squares: TermSquares?) -> Errors? {
  runs = Chance { variance: try error_variance, df: model.error_df }
  df = model.plot_df else return Errors { runs }
  squares = plot_squares else panic("the model has Plot error")
  if squares.adjusted == 0.0 { return none }
  Errors { runs, plots: Chance { variance: squares.adjusted / F64(df), df } }
}

pub fn Fit.new(experiment: Experiment, model: Model) -> Fit {
  claim if succeeds and result.errors is some(errors) {
    errors.runs.df == model.error_df and errors.plots?.df == model.plot_df
  }

  // Measuring from the lowest result keeps the digits that differ, when all share a large offset.
  results = experiment.runs.map(run => run.response)
  (some(lowest), some(highest)) = (results.min(), results.max()) else panic("there are runs")
  rounding = F64.epsilon() * max(lowest.abs(), highest.abs()) + fit_precision * (highest - lowest)
  rounding_squares = F64(results.size) * rounding * rounding

  // Whole-plot terms come first in the model, so they're the first to be refused as confounded.
  var whole_plots: WholePlots? = none
  if experiment.plots is some(plots) {
    whole_plots = WholePlots(experiment, plots.count, model.terms[..model.whole_count], lowest)
  }

  design = full_design(experiment, model)
  cells = cells_of(experiment, design, lowest)
  solution = Solution(design, cells)
  sequential = solution.sequential_squares(cells)
  var term_squares = List<TermSquares>(), plot_squares: TermSquares? = none
  if whole_plots is some(whole) {
    term_squares = whole.term_squares(solution)
    without = Design(model.terms)
    adjusted = solution.squares_beyond(cells, without, cells_of(experiment, without, lowest))
    plot_squares = TermSquares {
      sequential: whole.unexplained(),
      adjusted: if adjusted <= rounding_squares { 0.0 } else { adjusted },
    }
  } else {
    term_squares = paired(sequential[..1], [solution.first_adjusted(cells)])
  }

  error_squares = solution.unexplained(cells)
  is_exact = model.error_df == 0 or error_squares <= rounding_squares
  error_variance: F64? = if is_exact { none } else { error_squares / F64(model.error_df) }
  Fit {
    term_squares: term_squares + paired(sequential[1..], solution.later_adjusted()),
    plot_squares,
    error_squares: if is_exact { 0.0 } else { error_squares },
    total_squares: squares_about_mean(results.map(value => value - lowest)),
    error_variance,
    errors: errors_of(model, error_variance, plot_squares),
    rounding,
    origin: lowest,
    solution,
    whole_plots,
  }
}

// A size for the variation, by which to choose how many digits to show.
pub fn Fit.typical_variance(self) -> F64 { @error_variance else @total_squares / 100.0 }

// The fitted value at these levels, averaged over the blocks and over every other factor's levels.
pub fn Fit.estimate(self, experiment: Experiment, factors: [Int], levels: [Int]) -> Estimate {
  point =
    List.filled_by(experiment.factors.size, factor => factors.find(factor).map(k => levels[k]))
  var row = @solution.design.row(experiment, point), plot_count = 0
  if @whole_plots is some(whole) {
    // That row weighs all the plots alike. The whole-plot terms say what each really weighs.
    plot_count = whole.cells.size
    row = whole.over_plots(whole.by_runs.design.row(experiment, point)) + row[plot_count..]
  }

  loadings = @solution.loadings(row)
  Estimate {
    origin: @origin,
    above_origin: @solution.value(row),
    plot_loadings: loadings[..plot_count],
    loadings: loadings[plot_count..],
  }
}

pub fn Estimate.value(self) -> F64 { @origin + @above_origin }

// The sum of the squares of the weights that the results have in this mean.
pub fn Estimate.squared_weights(self) -> F64 {
  math.dot(@plot_loadings, @plot_loadings) + math.dot(@loadings, @loadings)
}

pub fn Errors.total_df(self) -> Int { @runs.df + (@plots?.df else 0) }

// For a weighted sum of the results, whose squared weights come to this much between whole plots
// and within them. The degrees of freedom are Satterthwaite's.
fn Errors.uncertainty(self, between: F64, within: F64) -> Uncertainty {
  of_runs = @runs.variance * within
  plots = @plots else return Uncertainty { standard_error: of_runs.sqrt(), df: @runs.df }
  of_plots = plots.variance * between
  variance = of_plots + of_runs

  // It goes by shares, since the square of a variance could overflow or vanish.
  df = 1.0
    / ((of_plots / variance).powi(2) / F64(plots.df) + (of_runs / variance).powi(2) / F64(@runs.df))
  Uncertainty {
    standard_error: variance.sqrt(),
    df: (df + df_precision).round().to_int() else panic("the variance isn't zero"),
  }
}

pub fn Estimate.standard_error(self, errors: Errors) -> F64 {
  between = math.dot(@plot_loadings, @plot_loadings)
  errors.uncertainty(between, math.dot(@loadings, @loadings)).standard_error
}

fn squared_distance(first: [F64], second: [F64]) -> F64 {
  math.sum_of_pairs(first, second, (a, b) => (a - b) * (a - b))
}

pub fn Estimate.error_of_difference(self, other: Estimate, errors: Errors) -> Uncertainty {
  between = squared_distance(@plot_loadings, other.plot_loadings)
  errors.uncertainty(between, squared_distance(@loadings, other.loadings))
}
