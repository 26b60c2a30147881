// Measures chance variation, and the uncertainty that it gives a weighted sum of the results.

// Degrees of freedom that end in a half are rounded up, even if they fall short by this much.
const df_precision = 1e-9

// A measure of chance variation.
pub data Chance { variance: F64, df: Int }

// What tests are made against: Error, and Plot error if there are whole plots.
pub data Errors { runs: Chance, plots: Chance? = none }

pub data Uncertainty { standard_error: F64, df: Int }

pub fn Errors.total_df(self) -> Int { @runs.df + (@plots?.df else 0) }

// For a weighted sum of the results, whose squared weights come to this much between whole plots
// and within them. The degrees of freedom are Satterthwaite's.
pub fn Errors.uncertainty(self, between: F64, within: F64) -> Uncertainty {
  of_runs = @runs.variance * within
  plots = @plots else return Uncertainty { standard_error: of_runs.sqrt(), df: @runs.df }
  of_plots = plots.variance * between
  variance = of_plots + of_runs

  // It goes by shares, since the square of a variance could overflow or vanish.
  df = 1.0
    / ((of_plots / variance).powi(2) / F64(plots.df) + (of_runs / variance).powi(2) / F64(@runs.df))
  Uncertainty {
    standard_error: variance.sqrt(),
    df: (df + df_precision).round().to_int() else panic("the variance isn't zero"),
  }
}
