// Fits the model by least squares.
part whole_plots

import ./chance { Chance, Errors }
import ./cholesky { Cholesky }
import ./design { Cell, Design, Entry, apply, cells_of, mean_of, squares_about_mean, written_out }
import ./estimate { Estimate }
import ./experiment { Experiment }
import ./model { Model, Term }
import ./solution { Solution, TermSquares, factor_design, paired }

// Residuals within this fraction of the results' range may be no more than the fit's rounding.
const fit_precision = 1e-13

pub type Fit {
  pub readonly term_squares: List<TermSquares>,
  pub readonly plot_squares: TermSquares?,
  pub readonly error_squares: F64,
  pub readonly total_squares: F64,

  // This is none if there's no chance variation to measure, since the model fits every run.
  pub readonly error_variance: F64?,

  // This is none if either error has no such variation, and then nothing is tested.
  pub readonly errors: Errors?,
  pub readonly rounding: F64,  // A fitted value may be off by this much.

  origin: F64,  // The coefficients measure the results from here.
  solution: Solution,
  whole_plots: WholePlots?,
}

fn full_design(experiment: Experiment, model: Model) -> Design {
  plots = experiment.plots else return Design(model.terms)
  Design { leading: :plots, leading_width: plots.count, terms: model.terms[model.whole_count..] }
}

fn errors_of(model: Model, error_variance: F64?, plot_squares: TermSquares?) -> Errors? {
  runs = Chance { variance: try error_variance, df: model.error_df }
  df = model.plot_df else return Errors { runs }
  squares = plot_squares else panic("the model has Plot error")
  if squares.adjusted == 0.0 { return none }
  Errors { runs, plots: Chance { variance: squares.adjusted / F64(df), df } }
}

pub fn Fit.new(experiment: Experiment, model: Model) -> Fit {
  claim if succeeds and result.errors is some(errors) {
    errors.runs.df == model.error_df and errors.plots?.df == model.plot_df
  }

  // Measuring from the lowest result keeps the digits that differ, when all share a large offset.
  results = experiment.runs.map(run => run.response)
  (some(lowest), some(highest)) = (results.min(), results.max()) else panic("there are runs")
  rounding = F64.epsilon() * max(lowest.abs(), highest.abs()) + fit_precision * (highest - lowest)
  rounding_squares = F64(results.size) * rounding * rounding

  // Whole-plot terms come first in the model, so they're the first to be refused as confounded.
  var whole_plots: WholePlots? = none
  if experiment.plots is some(plots) {
    whole_plots = WholePlots(experiment, plots.count, model.terms[..model.whole_count], lowest)
  }

  design = full_design(experiment, model)
  cells = cells_of(experiment, design, lowest)
  solution = Solution(design, cells)
  sequential = solution.sequential_squares()
  var term_squares = List<TermSquares>(), plot_squares: TermSquares? = none
  if whole_plots is some(whole) {
    term_squares = whole.term_squares(solution)
    without = Design(model.terms)
    adjusted = solution.squares_beyond(Solution(without, cells_of(experiment, without, lowest)))
    plot_squares = TermSquares {
      sequential: whole.unexplained(),
      adjusted: if adjusted <= rounding_squares { 0.0 } else { adjusted },
    }
  } else {
    term_squares = paired(sequential[..1], [solution.first_adjusted()])
  }

  error_squares = solution.unexplained()
  is_exact = model.error_df == 0 or error_squares <= rounding_squares
  error_variance: F64? = if is_exact { none } else { error_squares / F64(model.error_df) }
  Fit {
    term_squares: term_squares + paired(sequential[1..], solution.later_adjusted()),
    plot_squares,
    error_squares: if is_exact { 0.0 } else { error_squares },
    total_squares: squares_about_mean(results.map(value => value - lowest)),
    error_variance,
    errors: errors_of(model, error_variance, plot_squares),
    rounding,
    origin: lowest,
    solution,
    whole_plots,
  }
}

// A size for the variation, by which to choose how many digits to show.
pub fn Fit.typical_variance(self) -> F64 { @error_variance else @total_squares / 100.0 }

// The fitted value at these levels, averaged over the blocks and over every other factor's levels.
pub fn Fit.estimate(self, experiment: Experiment, factors: [Int], levels: [Int]) -> Estimate {
  point =
    List.filled_by(experiment.factors.size, factor => factors.find(factor).map(k => levels[k]))
  var row = @solution.design.row(experiment, point), plot_count = 0
  if @whole_plots is some(whole) {
    // That row weighs all the plots alike. The whole-plot terms say what each really weighs.
    plot_count = whole.by_runs.cells.size
    row = whole.over_plots(whole.by_runs.design.row(experiment, point)) + row[plot_count..]
  }

  Estimate(@origin, @solution.value(row), @solution.loadings(row), plot_count)
}
