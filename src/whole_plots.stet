// Tells the whole-plot terms from Plot error.
//
// The fit gives each plot one coefficient. Plot error's effects sum to zero at each level of each
// whole-plot term, counting each plot once. So they're just what's left when those terms are fitted
// to the plots' coefficients with equal weights, and that second fit gives the terms' own effects.
part of fit

data WholePlots {
  // The whole-plot terms alone, fitted to the runs. It has a cell for each plot.
  by_runs: Solution,
  equally: Cholesky,  // Their XᵀX, when each plot counts once.
}

fn WholePlots.new(experiment: Experiment, count: Int, terms: [Term], origin: F64) -> WholePlots {
  design = Design(terms)
  var rows = List.filled(count, List<Entry>()), results = List.filled(count, List<F64>())
  for run in experiment.runs {
    if results[run.plot].is_empty() {
      rows[run.plot] = design.row(experiment, run.levels.map(level => some(level)))
    }

    results[run.plot].push(run.response - origin)
  }

  cells = List.filled_by(count, plot => Cell {
    row: rows[plot],
    count: F64(results[plot].size),
    mean: mean_of(results[plot]),
    squares_within: 0.0,  // What varies within a plot belongs to the later terms and to Error.
  })

  WholePlots {
    by_runs: Solution(design, cells),
    equally: factor_design(design, cells.map(cell => Cell { ..cell, count: 1.0 })),
  }
}

// Turns a weighted sum of the whole-plot terms' coefficients into the same sum of the plots'.
fn WholePlots.over_plots(self, row: [Entry]) -> List<Entry> {
  solved = @equally.solve(written_out(row, @by_runs.design.width()))
  List.filled_by(@by_runs.cells.size, plot => Entry {
    column: plot,
    value: apply(@by_runs.cells[plot].row, solved),
  })
}

// `full` is the fit of the whole model.
fn WholePlots.term_squares(self, full: Solution) -> List<TermSquares> {
  design = @by_runs.design
  if design.leading is :overall { return [] }

  adjusted = ([design.leading_contrasts()] + design.term_contrasts()).map(contrasts => {
    full.contrast_squares(contrasts.map(contrast => @over_plots(contrast)))
  })

  paired(@by_runs.sequential_squares(), adjusted)
}

// The variation between plots that the whole-plot terms leave, which Plot error adds to them.
fn WholePlots.unexplained(self) -> F64 { @by_runs.unexplained() }
