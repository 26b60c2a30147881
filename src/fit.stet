// Fits the model by least squares.
//
// The design matrix X has a column of ones and zeros for each level of the first term. That's the
// blocks, if there are any, and it makes their part of XᵀX diagonal, so there can be very many.
//
// Then X has a column for each degree of freedom of each other term. That coding is sum-to-zero: a
// factor's last level is minus the sum of the others. That's what makes the adjusted sums of
// squares Type III, and what makes leaving a factor out of a row the same as averaging over its
// levels.
import math
import ./cholesky { Cholesky }
import ./experiment { Experiment }
import ./model { Model, Refusal, Term }

// Residuals within this fraction of the results' range may be no more than the fit's rounding.
const fit_precision = 1e-13

// A column is confounded if earlier ones explain all but this fraction of its sum of squares.
const confounded_fraction = 1e-9

// An entry of a row of X that isn't zero.
data Entry { column: Int, value: F64 }

// The runs that have the same level of every factor and block.
data Cell { row: List<Entry>, count: F64, mean: F64, squares_within: F64 }

pub data TermSquares {
  sequential: F64,  // What the term adds to those before it.
  adjusted: F64,    // What it adds to all the others.
}

pub type Fit {
  pub readonly term_squares: List<TermSquares>,
  pub readonly error_squares: F64,
  pub readonly total_squares: F64,

  // This is none if there's no chance variation to measure, since the model fits every run.
  pub readonly error_variance: F64?,
  pub readonly rounding: F64,  // A fitted value may be off by this much.

  origin: F64,  // The coefficients measure the results from here.
  coefficients: List<F64>,
  design: Cholesky,
}

// An adjusted mean. Its covariance with another is the error variance times the dot product of
// their loadings.
pub type Estimate { origin: F64, pub readonly above_origin: F64, loadings: List<F64> }

// Returns the term's part of a row, with columns that count from the term's first. Averaged over
// any one of its factors, that part is all zeros.
fn term_entries(experiment: Experiment, term: Term, levels: [Int?]) -> List<Entry> {
  var entries: List<Entry> = [Entry { column: 0, value: 1.0 }]
  for factor in term.factors {
    level = levels[factor] else return []
    last = experiment.factors[factor].levels.size - 1
    var crossed = List<Entry>()
    for entry in entries {
      if level < last {
        crossed.push(Entry { column: entry.column * last + level, value: entry.value })
      } else {
        for other in 0..last {
          crossed.push(Entry { column: entry.column * last + other, value: -entry.value })
        }
      }
    }

    entries = crossed
  }

  entries
}

// The number of columns that the first term has.
fn first_width(model: Model) -> Int { model.terms[0].df + 1 }

// The row is averaged over each factor whose level is none. Its entries are in order of column.
fn design_row(experiment: Experiment, model: Model, levels: [Int?]) -> List<Entry> {
  count = first_width(model)
  var row: List<Entry> = match levels[model.terms[0].factors[0]] {
    some(level) => [Entry { column: level, value: 1.0 }]
    none => List.filled_by(count, level => Entry { column: level, value: 1.0 / F64(count) })
  }

  var first_column = count
  for term in model.terms[1..] {
    for entry in term_entries(experiment, term, levels) {
      row.push(Entry { ..entry, column: first_column + entry.column })
    }

    first_column += term.df
  }

  row
}

fn apply(row: [Entry], coefficients: [F64]) -> F64 {
  math.sum_of(row, entry => entry.value * coefficients[entry.column])
}

fn written_out(row: [Entry], width: Int) -> List<F64> {
  var values = List.filled(width, 0.0)
  for entry in row { values[entry.column] = entry.value }
  values
}

fn mean_of(values: [F64]) -> F64 { math.exact_sum(values) / F64(values.size) }

fn squares_about_mean(values: [F64]) -> F64 {
  mean = mean_of(values)
  math.exact_sum(values.map(value => (value - mean).powi(2)))
}

// The cells are sorted and their sums exact, so that the order of the runs can't change one bit.
fn cells_of(experiment: Experiment, model: Model, origin: F64) -> List<Cell> {
  var results = Map<List<Int>, List<F64>>()
  for run in experiment.runs {
    results.get_or_insert(run.levels, []).push(run.response - origin)
  }

  results.entry_list().sorted_by(cell => cell.key).map(cell => Cell {
    row: design_row(experiment, model, cell.key.map(level => some(level))),
    count: F64(cell.value.size),
    mean: mean_of(cell.value),
    squares_within: squares_about_mean(cell.value),
  })
}

// Factors XᵀX. Its entries are whole numbers, so they're exact. Each cell's row has a single 1 in
// the first `leading` columns.
fn factor_design(cells: [Cell], leading: Int, width: Int) -> Cholesky {
  var counts = List.filled(leading, 0.0)
  var products = List.filled_by(width - leading, row => List.filled(leading + row + 1, 0.0))
  for cell in cells {
    counts[cell.row[0].column] += cell.count
    for index in 1..cell.row.size {
      entry = cell.row[index]
      edit sums = products[entry.column - leading]
      weight = cell.count * entry.value
      for other in cell.row[..index + 1] { sums[other.column] += weight * other.value }
    }
  }

  Cholesky(products, confounded_fraction, diagonal: counts)
}

fn term_of_column(model: Model, column: Int) -> Term {
  var end = 1
  for term in model.terms {
    end += term.df
    if column < end { return term }
  }

  panic("every column belongs to a term")
}

// Returns Xᵀr, where r is what these coefficients leave unexplained.
fn residual_totals(cells: [Cell], coefficients: [F64]) -> List<F64> {
  var totals = List.filled(coefficients.size, 0.0)
  for cell in cells {
    residual = cell.count * (cell.mean - apply(cell.row, coefficients))
    for entry in cell.row { totals[entry.column] += entry.value * residual }
  }

  totals
}

// The second solve fits what the first left over, which removes most of its rounding error.
fn best_coefficients(design: Cholesky, cells: [Cell], width: Int) -> List<F64> {
  var coefficients = List.filled(width, 0.0)
  for _ in 0..2 {
    for column, change in design.solve(residual_totals(cells, coefficients)) {
      coefficients[column] += change
    }
  }

  coefficients
}

// What the error would gain if these contrasts of the coefficients had to be 0. That's bᵀV⁻¹b,
// where b is their values, and V is their covariance. The contrasts are in order of their first
// columns.
fn contrast_squares(design: Cholesky, coefficients: [F64], contrasts: [List<Entry>]) -> F64 {
  var loadings = List<List<F64>>(), covariance = cholesky.Triangle()
  for contrast in contrasts {
    start = contrast[0].column
    whitened = design.whiten(written_out(contrast, coefficients.size))
    loadings.push(whitened)
    covariance.push(loadings.map(other => math.dot(other[start..], whitened[start..])))
  }

  factored = Cholesky(covariance) catch _ { panic("the inverse of XᵀX is positive definite too") }
  scores = factored.whiten(contrasts.map(contrast => apply(contrast, coefficients)))
  math.dot(scores, scores)
}

// The variation between the plain means of the first term's levels.
fn first_sequential(model: Model, cells: [Cell]) -> F64 {
  var levels = List.filled(first_width(model), (0.0, 0.0))
  for cell in cells {
    (count, total) = levels[cell.row[0].column]
    levels[cell.row[0].column] = (count + cell.count, total + cell.count * cell.mean)
  }

  mean = math.sum_of(levels, ((_, total)) => total) / math.sum_of(levels, ((count, _)) => count)
  math.sum_of(levels, ((count, total)) => count * (total / count - mean).powi(2))
}

// Contrasts cost the cube of their number. So if the first term has most of the columns, this fits
// the model again with one column of ones in their place, and sees how far the fit moves.
fn first_adjusted(model: Model, cells: [Cell], design: Cholesky, coefficients: [F64]) -> F64 {
  df = model.terms[0].df
  width_without = coefficients.size - df
  if df < width_without {
    steps: List<List<Entry>> = List.filled_by(df, column => {
      [Entry { column, value: 1.0 }, Entry { column: column + 1, value: -1.0 }]
    })

    return contrast_squares(design, coefficients, steps)
  }

  pooled = cells.map(cell => Cell {
    ..cell,
    row: cell.row.map(entry => Entry { ..entry, column: max(entry.column - df, 0) }),
  })

  smaller = factor_design(pooled, 1, width_without) catch _ { panic("fewer terms confound none") }
  without = best_coefficients(smaller, pooled, width_without)
  math.exact_sum(List.filled_by(cells.size, i => {
    cells[i].count * (apply(cells[i].row, coefficients) - apply(pooled[i].row, without)).powi(2)
  }))
}

pub fn Fit.new(experiment: Experiment, model: Model) -> Fit {
  // Measuring from the lowest result keeps the digits that differ, when all share a large offset.
  results = experiment.runs.map(run => run.response)
  (some(lowest), some(highest)) = (results.min(), results.max()) else panic("there are runs")
  cells = cells_of(experiment, model, lowest)
  width = 1 + model.terms.sum(term => term.df)
  design = factor_design(cells, first_width(model), width) catch dependent {
    fail Refusal.confounded(term_of_column(model, dependent.row).factors)
  }

  coefficients = best_coefficients(design, cells, width)
  var term_squares: List<TermSquares> = [
    TermSquares {
      sequential: first_sequential(model, cells),
      adjusted: first_adjusted(model, cells, design, coefficients),
    },
  ]

  scores = design.whiten(residual_totals(cells, List.filled(width, 0.0)))
  var first = first_width(model)
  for term in model.terms[1..] {
    end = first + term.df
    own: List<List<Entry>> = List.filled_by(term.df, k => [Entry { column: first + k, value: 1.0 }])
    term_squares.push(TermSquares {
      sequential: math.dot(scores[first..end], scores[first..end]),
      adjusted: contrast_squares(design, coefficients, own),
    })

    first = end
  }

  error_squares = math.sum_of(cells, cell => {
    cell.squares_within + cell.count * (cell.mean - apply(cell.row, coefficients)).powi(2)
  })

  rounding = F64.epsilon() * max(lowest.abs(), highest.abs()) + fit_precision * (highest - lowest)
  is_exact = model.error_df == 0 or error_squares <= F64(results.size) * rounding * rounding
  Fit {
    term_squares,
    error_squares: if is_exact { 0.0 } else { error_squares },
    total_squares: squares_about_mean(results.map(value => value - lowest)),
    error_variance: if is_exact { none } else { error_squares / F64(model.error_df) },
    rounding,
    origin: lowest,
    coefficients,
    design,
  }
}

// A size for the variation, by which to choose how many digits to show.
pub fn Fit.typical_variance(self) -> F64 { @error_variance else @total_squares / 100.0 }

// The fitted value at these levels, averaged over the blocks and over every other factor's levels.
pub fn Fit.estimate(
  self,
  experiment: Experiment,
  model: Model,
  factors: [Int],
  levels: [Int],
) -> Estimate {
  point =
    List.filled_by(experiment.factors.size, factor => factors.find(factor).map(k => levels[k]))
  row = design_row(experiment, model, point)
  Estimate {
    origin: @origin,
    above_origin: apply(row, @coefficients),
    loadings: @design.whiten(written_out(row, @coefficients.size)),
  }
}

pub fn Estimate.value(self) -> F64 { @origin + @above_origin }

pub fn Estimate.standard_error(self, error_variance: F64) -> F64 {
  (error_variance * math.dot(@loadings, @loadings)).sqrt()
}

pub fn Estimate.error_of_difference(self, other: Estimate, error_variance: F64) -> F64 {
  (
    error_variance * math.sum_of_pairs(@loadings, other.loadings, (a, b) => (a - b) * (a - b))
  ).sqrt()
}
