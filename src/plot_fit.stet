// Fits a model that has whole plots, and tells the whole-plot terms from Plot error.
//
// The fit gives each plot one coefficient. Plot error's effects sum to zero at each level of each
// whole-plot term, counting each plot once. So they're just what's left when those terms are fitted
// to the plots' coefficients with equal weights, and that second fit gives the terms' own effects.
import ./cholesky { Cholesky }
import ./design { Cell, Design, Entry, apply, mean_of, written_out }
import ./estimate { Estimate }
import ./experiment { Experiment }
import ./model { Model }
import ./solution { Solution, TermSquares, factor_design, paired }

pub type PlotFit {
  pub readonly full: Solution,  // It has a coefficient for each plot, and then the other terms'.
  by_runs: Solution,            // The whole-plot terms alone, with a cell for each plot.
  equally: Cholesky,            // Their XᵀX, when each plot counts once.

  // These two are Plot error's.
  pub readonly df: Int,
  pub readonly squares: TermSquares,
}

// A cell for each plot, with its plain mean and its row of the whole-plot terms' design.
fn plot_cells(experiment: Experiment, design: Design, count: Int, origin: F64) -> List<Cell> {
  var rows = List.filled(count, List<Entry>()), results = List.filled(count, List<F64>())
  for run in experiment.runs {
    if results[run.plot].is_empty() {
      rows[run.plot] = design.row(experiment, run.levels.map(level => some(level)))
    }

    results[run.plot].push(run.response - origin)
  }

  List.filled_by(count, plot => Cell {
    row: rows[plot],
    count: F64(results[plot].size),
    mean: mean_of(results[plot]),
    squares_within: 0.0,  // What varies within a plot belongs to the later terms and to Error.
  })
}

// `df` is what the model gives Plot error. The results are measured from `origin`.
pub fn PlotFit.new(experiment: Experiment, model: Model, df: Int, origin: F64) -> PlotFit {
  // The plots' degrees of freedom are those of the mean, the whole-plot terms and Plot error.
  whole = Design(model.terms[..model.whole_count])
  count = whole.width() + df

  // Whole-plot terms come first in the model, so they're the first to be refused as confounded.
  by_runs = Solution(whole, plot_cells(experiment, whole, count, origin))
  equally = factor_design(whole, by_runs.cells.map(cell => Cell { ..cell, count: 1.0 }))
  design = Design { leading: :plots, leading_width: count, terms: model.terms[model.whole_count..] }
  full = Solution.of_runs(experiment, design, origin)
  squares = TermSquares {
    sequential: by_runs.unexplained(),
    adjusted: full.squares_beyond(Solution.of_runs(experiment, Design(model.terms), origin)),
  }

  PlotFit { full, by_runs, equally, df, squares }
}

// Turns a weighted sum of the whole-plot terms' coefficients into the same sum of the plots'.
fn PlotFit.over_plots(self, row: [Entry]) -> List<Entry> {
  solved = @equally.solve(written_out(row, @by_runs.design.width()))
  List.filled_by(@by_runs.cells.size, plot => Entry {
    column: plot,
    value: apply(@by_runs.cells[plot].row, solved),
  })
}

// The sums of squares of each of the model's terms.
pub fn PlotFit.term_squares(self) -> List<TermSquares> {
  contrasts = @by_runs.design.contrasts().map(own => own.map(contrast => @over_plots(contrast)))
    + @full.design.contrasts()
  paired(
    @by_runs.sequential_squares() + @full.sequential_squares(),
    contrasts.map(own => @full.contrast_squares(own)),
  )
}

// The fitted value at these levels, averaged over each factor whose level is none.
pub fn PlotFit.estimate(self, experiment: Experiment, point: [Int?], origin: F64) -> Estimate {
  // The full design's row weighs all the plots alike. The whole-plot terms say what each really
  // weighs.
  count = @full.design.leading_width
  row = @over_plots(@by_runs.design.row(experiment, point))
    + @full.design.row(experiment, point)[count..]
  Estimate(origin, @full.value(row), @full.loadings(row), plot_count: count)
}
