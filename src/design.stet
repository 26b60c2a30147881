// Builds the design matrix X, which says how each run's fitted value depends on the coefficients.
//
// X has a column of ones and zeros for each level of the first term. That's the blocks, if there
// are any, and it makes their part of XᵀX diagonal, so there can be very many.
//
// Then X has a column for each degree of freedom of each other term. That coding is sum-to-zero: a
// factor's last level is minus the sum of the others. That's what makes the adjusted sums of
// squares Type III, and what makes leaving a factor out of a row the same as averaging over its
// levels.
//
// With whole plots, X's first columns are one for each plot. Together those stand for the
// whole-plot terms and Plot error, which plot_fit.stet then tells apart.
import math
import ./experiment { Experiment }
import ./model { Term }

// An entry of a row of X that isn't zero.
pub data Entry { column: Int, value: F64 }

// What X's first columns are for. `overall` is a single column of ones. Only a factor is a term.
pub type Leading = factor(Int) | plots | overall

// The columns of X. Those of `terms` follow the leading ones.
pub data Design { leading: Leading, leading_width: Int, terms: List<Term> }

// The runs that have the same level of every factor and block, and are in one whole plot.
pub data Cell { row: List<Entry>, count: F64, mean: F64, squares_within: F64 }

// Returns the term's part of a row, with columns that count from the term's first. Averaged over
// any one of its factors, that part is all zeros.
fn term_entries(experiment: Experiment, term: Term, levels: [Int?]) -> List<Entry> {
  var entries: List<Entry> = [Entry { column: 0, value: 1.0 }]
  for factor in term.factors {
    level = levels[factor] else return []
    last = experiment.factors[factor].levels.size - 1
    var crossed = List<Entry>()
    for entry in entries {
      if level < last {
        crossed.push(Entry { column: entry.column * last + level, value: entry.value })
      } else {
        for other in 0..last {
          crossed.push(Entry { column: entry.column * last + other, value: -entry.value })
        }
      }
    }

    entries = crossed
  }

  entries
}

pub fn Design.new(terms: [Term]) -> Design {
  first = terms.first() else return Design { leading: :overall, leading_width: 1, terms: [] }
  Design { leading: :factor(first.factors[0]), leading_width: first.df + 1, terms: terms[1..] }
}

pub fn Design.width(self) -> Int { @leading_width + @terms.sum(term => term.df) }

pub fn Design.term_of_column(self, column: Int) -> Term {
  var end = @leading_width
  for term in @terms {
    end += term.df
    if column < end { return term }
  }

  panic("every column belongs to a term")
}

// The row is averaged over each factor whose level is none. Its entries are in order of column.
pub fn Design.row(self, experiment: Experiment, levels: [Int?], plot: Int? = none) -> List<Entry> {
  leading_level: Int? = match @leading {
    :factor(factor) => levels[factor]
    :plots => plot
    :overall => 0
  }

  count = @leading_width
  var row: List<Entry> = match leading_level {
    some(level) => [Entry { column: level, value: 1.0 }]
    none => List.filled_by(count, level => Entry { column: level, value: 1.0 / F64(count) })
  }

  var first_column = count
  for term in @terms {
    for entry in term_entries(experiment, term, levels) {
      row.push(Entry { ..entry, column: first_column + entry.column })
    }

    first_column += term.df
  }

  row
}

// For each term, the contrasts of the coefficients that are all 0 if it has no effect.
pub fn Design.contrasts(self) -> List<List<List<Entry>>> {
  var contrasts = List<List<List<Entry>>>(), first = @leading_width
  if @leading is :factor(_) {
    contrasts.push(List.filled_by(@leading_width - 1, column => {
      [Entry { column, value: 1.0 }, Entry { column: column + 1, value: -1.0 }]
    }))
  }

  for term in @terms {
    contrasts.push(List.filled_by(term.df, k => [Entry { column: first + k, value: 1.0 }]))
    first += term.df
  }

  contrasts
}

pub fn apply(row: [Entry], coefficients: [F64]) -> F64 {
  math.sum_of(row, entry => entry.value * coefficients[entry.column])
}

pub fn written_out(row: [Entry], width: Int) -> List<F64> {
  var values = List.filled(width, 0.0)
  for entry in row { values[entry.column] = entry.value }
  values
}

pub fn mean_of(values: [F64]) -> F64 { math.exact_sum(values) / F64(values.size) }

pub fn squares_about_mean(values: [F64]) -> F64 {
  mean = mean_of(values)
  math.exact_sum(values.map(value => (value - mean).powi(2)))
}

// The cells are sorted and their sums exact, so that the order of the runs can't change one bit.
pub fn cells_of(experiment: Experiment, design: Design, origin: F64) -> List<Cell> {
  var results = Map<(Int, [Int]), List<F64>>()
  for run in experiment.runs {
    results.get_or_insert((run.plot, run.levels[..]), []).push(run.response - origin)
  }

  results.entry_list().sorted_by(cell => cell.key).map(cell => Cell {
    row: design.row(experiment, cell.key.1.map(level => some(level)), plot: cell.key.0),
    count: F64(cell.value.size),
    mean: mean_of(cell.value),
    squares_within: squares_about_mean(cell.value),
  })
}
