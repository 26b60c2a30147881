// Fits the model by least squares, and tells chance variation from the fit's own rounding.
import ./chance { Errors, Residual, Testing }
import ./design { Design, squares_about_mean }
import ./estimate { Estimate }
import ./experiment { Experiment }
import ./model { Model }
import ./plot_fit { PlotFit }
import ./solution { Solution, TermSquares }

// Residuals within this fraction of the results' range may be no more than the fit's rounding.
const fit_precision = 1e-13

// The least squares, in the form that the model calls for.
type Solved = without_plots(Solution) | with_plots(PlotFit)

// The residual is what Plot error adds to all the terms, and `sequential` what it adds to the
// whole-plot ones.
pub data PlotError { residual: Residual, sequential: F64 }

pub type Fit {
  pub readonly term_squares: List<TermSquares>,
  pub readonly plot_error: PlotError?,
  pub readonly error: Residual,
  pub readonly total_squares: F64,
  pub readonly testing: Testing,
  pub readonly rounding: F64,  // A fitted value may be off by this much.

  origin: F64,  // The coefficients measure the results from here.
  solved: Solved,
}

fn Solved.new(experiment: Experiment, model: Model, origin: F64) -> Solved {
  match model.plot_df {
    none => :without_plots(Solution.of_runs(experiment, Design(model.terms), origin))
    some(df) => :with_plots(PlotFit(experiment, model, df, origin))
  }
}

fn Solved.term_squares(self) -> List<TermSquares> {
  match self {
    :without_plots(solution) => solution.term_squares()
    :with_plots(plots) => plots.term_squares()
  }
}

fn Solved.unexplained(self) -> F64 {
  match self {
    :without_plots(solution) => solution.unexplained()
    :with_plots(plots) => plots.full.unexplained()
  }
}

fn Solved.plot_error(self, rounding_squares: F64) -> PlotError? {
  :with_plots(plots) = self else return none
  PlotError {
    residual: Residual(plots.squares.adjusted, plots.df, rounding_squares),
    sequential: plots.squares.sequential,
  }
}

// The fit has Plot error exactly when the model does, with the same degrees of freedom.
pub spec fn is_fit_of(fit: Fit, model: Model) -> Bool {
  fit.plot_error?.residual.df == model.plot_df
}

pub fn Fit.new(experiment: Experiment, model: Model) -> Fit {
  claim if succeeds { is_fit_of(result, model) }
  claim if succeeds and result.testing is :against(errors) {
    errors.runs.df == model.error_df and errors.plots?.df == model.plot_df
  }

  // Measuring from the lowest result keeps the digits that differ, when all share a large offset.
  results = experiment.runs.map(run => run.response)
  (some(lowest), some(highest)) = (results.min(), results.max()) else panic("there are runs")
  rounding = F64.epsilon() * max(lowest.abs(), highest.abs()) + fit_precision * (highest - lowest)
  rounding_squares = F64(results.size) * rounding * rounding

  solved = Solved(experiment, model, lowest)
  plot_error = solved.plot_error(rounding_squares)
  error = Residual(solved.unexplained(), model.error_df, rounding_squares)
  Fit {
    term_squares: solved.term_squares(),
    plot_error,
    error,
    total_squares: squares_about_mean(results.map(value => value - lowest)),
    testing: Testing(error, plot_error?.residual),
    rounding,
    origin: lowest,
    solved,
  }
}

// This is none if nothing can be tested.
pub fn Fit.errors(self) -> Errors? {
  if @testing is :against(errors) { errors } else { none }
}

// A size for the variation, by which to choose how many digits to show.
pub fn Fit.typical_variance(self) -> F64 { @error.variance else @total_squares / 100.0 }

// The fitted value at these levels, averaged over the blocks and over every other factor's levels.
pub fn Fit.estimate(self, experiment: Experiment, factors: [Int], levels: [Int]) -> Estimate {
  point =
    List.filled_by(experiment.factors.size, factor => factors.find(factor).map(k => levels[k]))
  match @solved {
    :without_plots(solution) => solution.estimate(experiment, point, @origin)
    :with_plots(plots) => plots.estimate(experiment, point, @origin)
  }
}
