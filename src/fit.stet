// Fits the model by least squares.
//
// The design matrix X has a column of ones, and then a column for each degree of freedom of each
// term. The coding is sum-to-zero: a factor's last level is minus the sum of the others. That's
// what makes the adjusted sums of squares Type III, and what makes leaving a factor out of a row
// the same as averaging over its levels.
import math
import ./cholesky { Cholesky }
import ./experiment { Experiment }
import ./model { Model, Refusal, Term }

// Residuals within this fraction of the results' range may be no more than the fit's rounding.
const fit_precision = 1e-13

// A column is confounded if earlier ones explain all but this fraction of its sum of squares.
const confounded_fraction = 1e-9

// An entry of a row of X that isn't zero.
data Entry { column: Int, value: F64 }

// The runs that have the same level of every factor and block.
data Cell { row: List<Entry>, count: F64, mean: F64, squares_within: F64 }

pub data TermSquares {
  sequential: F64,  // What the term adds to those before it.
  adjusted: F64,    // What it adds to all the others.
}

pub type Fit {
  pub readonly term_squares: List<TermSquares>,
  pub readonly error_squares: F64,
  pub readonly total_squares: F64,

  // This is none if there's no chance variation to measure, since the model fits every run.
  pub readonly error_variance: F64?,
  pub readonly rounding: F64,  // A fitted value may be off by this much.

  origin: F64,  // The coefficients measure the results from here.
  coefficients: List<F64>,
  design: Cholesky,
}

// An adjusted mean. Its covariance with another is the error variance times the dot product of
// their loadings.
pub type Estimate { origin: F64, pub readonly above_origin: F64, loadings: List<F64> }

// Returns the term's part of a row, with columns that count from the term's first. Averaged over
// any one of its factors, that part is all zeros.
fn term_entries(experiment: Experiment, term: Term, levels: [Int?]) -> List<Entry> {
  var entries: List<Entry> = [Entry { column: 0, value: 1.0 }]
  for factor in term.factors {
    level = levels[factor] else return []
    last = experiment.factors[factor].levels.size - 1
    var crossed = List<Entry>()
    for entry in entries {
      if level < last {
        crossed.push(Entry { column: entry.column * last + level, value: entry.value })
      } else {
        for other in 0..last {
          crossed.push(Entry { column: entry.column * last + other, value: -entry.value })
        }
      }
    }

    entries = crossed
  }

  entries
}

// The row is averaged over each factor whose level is none. Its entries are in order of column.
fn design_row(experiment: Experiment, model: Model, levels: [Int?]) -> List<Entry> {
  var row: List<Entry> = [Entry { column: 0, value: 1.0 }], first_column = 1
  for term in model.terms {
    for entry in term_entries(experiment, term, levels) {
      row.push(Entry { ..entry, column: first_column + entry.column })
    }

    first_column += term.df
  }

  row
}

fn apply(row: [Entry], coefficients: [F64]) -> F64 {
  math.sum_of(row, entry => entry.value * coefficients[entry.column])
}

fn mean_of(values: [F64]) -> F64 { math.exact_sum(values) / F64(values.size) }

fn squares_about_mean(values: [F64]) -> F64 {
  mean = mean_of(values)
  math.exact_sum(values.map(value => (value - mean).powi(2)))
}

// The cells are sorted and their sums exact, so that the order of the runs can't change one bit.
fn cells_of(experiment: Experiment, model: Model, origin: F64) -> List<Cell> {
  var results = Map<List<Int>, List<F64>>()
  for run in experiment.runs {
    results.get_or_insert(run.levels, []).push(run.response - origin)
  }

  results.entry_list().sorted_by(cell => cell.key).map(cell => Cell {
    row: design_row(experiment, model, cell.key.map(level => some(level))),
    count: F64(cell.value.size),
    mean: mean_of(cell.value),
    squares_within: squares_about_mean(cell.value),
  })
}

// Factors XᵀX. Its entries are whole numbers, so they're exact.
fn factor_design(model: Model, cells: [Cell], width: Int) -> Cholesky {
  var products = cholesky.zeros(width)
  for cell in cells {
    for index, entry in cell.row {
      edit sums = products[entry.column]
      weight = cell.count * entry.value
      for other in cell.row[..index + 1] { sums[other.column] += weight * other.value }
    }
  }

  Cholesky(products, confounded_fraction) catch dependent {
    var end = 1
    for term in model.terms {
      end += term.df
      if dependent.row < end { fail Refusal.confounded(term.factors) }
    }

    panic("every column but the first belongs to a term")
  }
}

// Returns Xᵀr, where r is what these coefficients leave unexplained.
fn residual_totals(cells: [Cell], coefficients: [F64]) -> List<F64> {
  var totals = List.filled(coefficients.size, 0.0)
  for cell in cells {
    residual = cell.count * (cell.mean - apply(cell.row, coefficients))
    for entry in cell.row { totals[entry.column] += entry.value * residual }
  }

  totals
}

// Returns bᵀV⁻¹b, where b is the term's coefficients, and V is their block of the inverse of XᵀX.
fn adjusted_squares(design: Cholesky, coefficients: [F64], first: Int, end: Int) -> F64 {
  var columns = List<List<F64>>(), covariance = cholesky.Triangle()
  for column in first..end {
    whitened =
      design.whiten(List.filled_by(coefficients.size, i => if i == column { 1.0 } else { 0.0 }))
    columns.push(whitened)
    covariance.push(columns.map(other => math.dot(other[column..], whitened[column..])))
  }

  factored = Cholesky(covariance) catch _ { panic("the inverse of XᵀX is positive definite too") }
  scores = factored.whiten(copy coefficients[first..end])
  math.dot(scores, scores)
}

pub fn Fit.new(experiment: Experiment, model: Model) -> Fit {
  // Measuring from the lowest result keeps the digits that differ, when all share a large offset.
  results = experiment.runs.map(run => run.response)
  (some(lowest), some(highest)) = (results.min(), results.max()) else panic("there are runs")
  cells = cells_of(experiment, model, lowest)
  width = 1 + model.terms.sum(term => term.df)
  design = factor_design(model, cells, width)

  // The second solve fits what the first left over, which removes most of its rounding error.
  totals = residual_totals(cells, List.filled(width, 0.0))
  var coefficients = design.solve(totals)
  for column, change in design.solve(residual_totals(cells, coefficients)) {
    coefficients[column] += change
  }

  scores = design.whiten(totals)
  var term_squares = List<TermSquares>(), first = 1
  for term in model.terms {
    end = first + term.df
    term_squares.push(TermSquares {
      sequential: math.dot(scores[first..end], scores[first..end]),
      adjusted: adjusted_squares(design, coefficients, first, end),
    })

    first = end
  }

  error_squares = math.sum_of(cells, cell => {
    cell.squares_within + cell.count * (cell.mean - apply(cell.row, coefficients)).powi(2)
  })

  rounding = F64.epsilon() * max(lowest.abs(), highest.abs()) + fit_precision * (highest - lowest)
  is_exact = model.error_df == 0 or error_squares <= F64(results.size) * rounding * rounding
  Fit {
    term_squares,
    error_squares: if is_exact { 0.0 } else { error_squares },
    total_squares: squares_about_mean(results.map(value => value - lowest)),
    error_variance: if is_exact { none } else { error_squares / F64(model.error_df) },
    rounding,
    origin: lowest,
    coefficients,
    design,
  }
}

// A size for the variation, by which to choose how many digits to show.
pub fn Fit.typical_variance(self) -> F64 { @error_variance else @total_squares / 100.0 }

// The fitted value at these levels, averaged over the blocks and over every other factor's levels.
pub fn Fit.estimate(
  self,
  experiment: Experiment,
  model: Model,
  factors: [Int],
  levels: [Int],
) -> Estimate {
  point =
    List.filled_by(experiment.factors.size, factor => factors.find(factor).map(k => levels[k]))
  row = design_row(experiment, model, point)
  var dense = List.filled(@coefficients.size, 0.0)
  for entry in row { dense[entry.column] = entry.value }
  Estimate {
    origin: @origin,
    above_origin: apply(row, @coefficients),
    loadings: @design.whiten(dense),
  }
}

pub fn Estimate.value(self) -> F64 { @origin + @above_origin }

pub fn Estimate.standard_error(self, error_variance: F64) -> F64 {
  (error_variance * math.dot(@loadings, @loadings)).sqrt()
}

pub fn Estimate.error_of_difference(self, other: Estimate, error_variance: F64) -> F64 {
  (
    error_variance * math.sum_of_pairs(@loadings, other.loadings, (a, b) => (a - b) * (a - b))
  ).sqrt()
}
