// Solves a design by least squares, and finds its terms' sums of squares.
import math
import ./cholesky { Cholesky }
import ./design { Cell, Design, Entry, apply, cells_of, written_out }
import ./estimate { Estimate }
import ./experiment { Experiment }
import ./refusal { Refusal }

// A column is confounded if earlier ones explain all but this fraction of its sum of squares.
const confounded_fraction = 1e-9

// The coefficients that fit these cells best.
pub type Solution {
  pub readonly design: Design,
  pub readonly cells: List<Cell>,
  products: Cholesky,  // XᵀX
  coefficients: List<F64>,
}

pub data TermSquares {
  sequential: F64,  // What the term adds to those before it.
  adjusted: F64,    // What it adds to all the others.
}

// Factors XᵀX. Its entries are whole numbers, so they're exact. Each cell's row has a single 1 in
// the first `leading` columns.
pub fn factor_design(design: Design, cells: [Cell]) -> Cholesky {
  (leading, width) = (design.leading_width, design.width())
  var counts = List.filled(leading, 0.0)
  var products = List.filled_by(width - leading, row => List.filled(leading + row + 1, 0.0))
  for cell in cells {
    counts[cell.row[0].column] += cell.count
    for index in 1..cell.row.size {
      entry = cell.row[index]
      edit sums = products[entry.column - leading]
      weight = cell.count * entry.value
      for other in cell.row[..index + 1] { sums[other.column] += weight * other.value }
    }
  }

  Cholesky(products, confounded_fraction, diagonal: counts) catch dependent {
    fail Refusal.confounded(design.term_of_column(dependent.row).factors)
  }
}

// Returns Xᵀr, where r is what these coefficients leave unexplained.
fn residual_totals(cells: [Cell], coefficients: [F64]) -> List<F64> {
  var totals = List.filled(coefficients.size, 0.0)
  for cell in cells {
    residual = cell.count * (cell.mean - apply(cell.row, coefficients))
    for entry in cell.row { totals[entry.column] += entry.value * residual }
  }

  totals
}

pub fn Solution.new(take design: Design, take cells: List<Cell>) -> Solution {
  products = factor_design(design, cells)

  // The second solve fits what the first left over, which removes most of its rounding error.
  var coefficients = List.filled(design.width(), 0.0)
  for _ in 0..2 {
    for column, change in products.solve(residual_totals(cells, coefficients)) {
      coefficients[column] += change
    }
  }

  Solution { design, cells, products, coefficients }
}

// Fits the experiment's results, as they're measured from `origin`.
pub fn Solution.of_runs(experiment: Experiment, design: Design, origin: F64) -> Solution {
  Solution(design, cells_of(experiment, design, origin))
}

pub fn Solution.value(self, row: [Entry]) -> F64 { apply(row, @coefficients) }

pub fn Solution.loadings(self, row: [Entry]) -> List<F64> {
  @products.whiten(written_out(row, @coefficients.size))
}

pub fn Solution.unexplained(self) -> F64 {
  math.sum_of(
    @cells,
    cell => cell.squares_within + cell.count * (cell.mean - @value(cell.row)).powi(2),
  )
}

// What the error would gain if these contrasts of the coefficients had to be 0. That's bᵀV⁻¹b,
// where b is their values, and V is their covariance. The contrasts are in order of their first
// columns.
pub fn Solution.contrast_squares(self, contrasts: [List<Entry>]) -> F64 {
  var loadings = List<List<F64>>(), covariance = cholesky.Triangle()
  for contrast in contrasts {
    start = contrast[0].column
    whitened = @loadings(contrast)
    loadings.push(whitened)
    covariance.push(loadings.map(other => math.dot(other[start..], whitened[start..])))
  }

  factored = Cholesky(covariance) catch _ { panic("the inverse of XᵀX is positive definite too") }
  scores = factored.whiten(contrasts.map(contrast => @value(contrast)))
  math.dot(scores, scores)
}

// What the error would gain with a smaller design. `smaller` has the same cells in the same order.
pub fn Solution.squares_beyond(self, smaller: Solution) -> F64 {
  math.exact_sum(List.filled_by(@cells.size, i => {
    @cells[i].count * (@value(@cells[i].row) - smaller.value(smaller.cells[i].row)).powi(2)
  }))
}

// The variation between the plain means of the first term's levels.
fn first_sequential(design: Design, cells: [Cell]) -> F64 {
  var levels = List.filled(design.leading_width, (0.0, 0.0))
  for cell in cells {
    (count, total) = levels[cell.row[0].column]
    levels[cell.row[0].column] = (count + cell.count, total + cell.count * cell.mean)
  }

  mean = math.sum_of(levels, ((_, total)) => total) / math.sum_of(levels, ((count, _)) => count)
  math.sum_of(levels, ((count, total)) => count * (total / count - mean).powi(2))
}

// Each term's sequential sum of squares.
pub fn Solution.sequential_squares(self) -> List<F64> {
  scores = @products.whiten(residual_totals(@cells, List.filled(@coefficients.size, 0.0)))
  var squares = List<F64>(), first = @design.leading_width
  if @design.leading is :factor(_) { squares.push(first_sequential(@design, @cells)) }
  for term in @design.terms {
    end = first + term.df
    squares.push(math.dot(scores[first..end], scores[first..end]))
    first = end
  }

  squares
}

// Fits the model again with one column of ones in place of the leading ones, and sees how far the
// fit moves.
fn Solution.squares_beyond_overall(self) -> F64 {
  df = @design.leading_width - 1
  pooled = @cells.map(cell => Cell {
    ..cell,
    row: cell.row.map(entry => Entry { ..entry, column: max(entry.column - df, 0) }),
  })

  @squares_beyond(Solution(Design { ..@design, leading: :overall, leading_width: 1 }, pooled))
}

// Each term's adjusted sum of squares. Contrasts cost the cube of their number, so a leading term
// that has most of the columns is left out and the model fitted again instead.
fn Solution.adjusted_squares(self) -> List<F64> {
  contrasts = @design.contrasts()
  List.filled_by(contrasts.size, term => {
    is_leading = term == 0 and @design.leading is :factor(_)
    if is_leading and 2 * contrasts[term].size >= @coefficients.size {
      @squares_beyond_overall()
    } else {
      @contrast_squares(contrasts[term])
    }
  })
}

pub fn paired(sequential: [F64], adjusted: [F64]) -> List<TermSquares> {
  List.filled_by(adjusted.size, k => TermSquares {
    sequential: sequential[k],
    adjusted: adjusted[k],
  })
}

pub fn Solution.term_squares(self) -> List<TermSquares> {
  paired(@sequential_squares(), @adjusted_squares())
}

// The fitted value at these levels, averaged over each factor whose level is none.
pub fn Solution.estimate(self, experiment: Experiment, point: [Int?], origin: F64) -> Estimate {
  row = @design.row(experiment, point)
  Estimate(origin, @value(row), @loadings(row), plot_count: 0)
}
