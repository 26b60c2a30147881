// A slow and obvious least squares, to compare the real one with. It projects whole columns by
// Gram-Schmidt, and shares neither code nor its coding of the levels with the real one.
import ./experiment { Experiment, Run }

pub type Column = List<F64>

pub fn dot(a: [F64], b: [F64]) -> F64 {
  var total = 0.0
  for i, x in a { total += x * b[i] }
  total
}

// What's left of a column once its parts along these orthonormal ones are taken out.
pub fn remainder(basis: [Column], column: [F64]) -> Column {
  var left = copy column
  for direction in basis {
    along = dot(left, direction)
    for i, x in direction { left[i] -= along * x }
  }

  left
}

pub fn basis_of(columns: [Column]) -> List<Column> {
  var basis = List<Column>()
  for column in columns {
    left = remainder(basis, column)
    length = dot(left, left).sqrt()
    if length > 1e-7 { basis.push(left.map(x => x / length)) }
  }

  basis
}

pub fn unexplained(found: Experiment, columns: [Column]) -> F64 {
  left = remainder(basis_of(columns), found.runs.map(run => run.response))
  dot(left, left)
}

// A term's columns, with more of them than it needs: one for each combination of levels, which is
// the product over the factors of "is at that level" less the average of that over the levels.
pub fn columns_of(found: Experiment, factors: [Int], runs: [Run]) -> List<Column> {
  var columns: List<Column> = [runs.map(_ => 1.0)]
  for factor in factors {
    count = found.factors[factor].levels.size
    columns = columns.flat_map(
      column => List.filled_by(
        count,
        level => List.filled_by(
          runs.size,
          i => column[i]
            * ((if runs[i].levels[factor] == level { 1.0 } else { 0.0 }) - 1.0 / F64(count)),
        ),
      )
    )
  }

  columns
}

// The columns of the mean and of these terms.
pub fn design(found: Experiment, terms: [List<Int>], runs: [Run]) -> List<Column> {
  columns_of(found, [], runs) + terms.flat_map(factors => columns_of(found, factors, runs))
}

// Plot error's columns: each plot's own effect, less what makes it sum to zero at every level of
// the whole-plot terms, counting each plot once.
pub fn plot_error_columns(found: Experiment, whole_terms: [List<Int>]) -> List<Column> {
  var once = found.runs.sorted_by(run => run.plot)
  once.dedup_by(run => run.plot)
  basis = basis_of(design(found, whole_terms, once))
  once.map(own => {
    effects = remainder(basis, once.map(run => if run.plot == own.plot { 1.0 } else { 0.0 }))
    found.runs.map(run => effects[run.plot])
  })
}

// Every block, every factor and every interaction up to this order, in the order of the report.
pub fn terms_up_to(found: Experiment, order: Int) -> List<List<Int>> {
  var sets: List<List<Int>> = [[]]
  for position in 0..found.factors.size { sets += sets.map(set => set + [position]) }
  sets
    .filter(set => {
      set.size == 1 or 2 <= set.size <= order and not set.any(each => found.factors[each].is_block)
    })
    .sorted_by(set => set.size)
}

// A run for each combination of the levels of all the blocks and factors.
pub fn every_run(found: Experiment) -> List<Run> {
  var grid: List<List<Int>> = [[]]
  for factor in found.factors {
    grid = grid.flat_map(start => List.filled_by(factor.levels.size, level => start + [level]))
  }

  grid.map(levels => Run { levels, response: 0.0 })
}

// An adjusted mean is a weighted sum of the results. This finds each run's weight, by asking what
// the model predicts, on average over every possible run at these levels, if that run's result is
// 1 and the others' are 0. Plot error's effects average 0.
pub fn weights_of_mean(
  found: Experiment,
  terms: [List<Int>],
  factors: [Int],
  levels: [Int],
  plot_error: [Column] = [],
) -> Column {
  grid = every_run(found).filter(run => factors.map(factor => run.levels[factor]) == levels)

  // Each column carries its average over the grid as one more entry, which Gram-Schmidt changes
  // along with the rest, but doesn't measure.
  averages = design(found, terms, grid).map(column => column.sum() / F64(grid.size))
    + plot_error.map(_ => 0.0)
  count = found.runs.size
  var basis = List<Column>(), weights = List.filled(count, 0.0)
  for index, column in design(found, terms, found.runs) + plot_error {
    var left = column + [averages[index]]
    for direction in basis {
      along = dot(left[..count], direction)
      for i, x in direction { left[i] -= along * x }
    }

    length = dot(left[..count], left).sqrt()
    if length < 1e-7 { continue }
    basis.push(left.map(x => x / length))
    for i in 0..count { weights[i] += left[i] * left[count] / (length * length) }
  }

  weights
}
