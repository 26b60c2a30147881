// An adjusted mean, and the standard errors of it and of its difference from another.
import math
import ./chance { Errors, Uncertainty }

// Two means' covariance is Error's variance times the dot product of their `loadings`, plus Plot
// error's times that of their `plot_loadings`. Each of those is the total weight of a whole plot's
// runs, over the root of their number.
pub type Estimate {
  origin: F64,
  pub readonly above_origin: F64,
  plot_loadings: List<F64>,
  loadings: List<F64>,
}

// The first `plot_count` of the loadings are those of the whole plots.
pub fn Estimate.new(origin: F64, above_origin: F64, loadings: [F64], plot_count: Int) -> Estimate {
  Estimate {
    origin,
    above_origin,
    plot_loadings: loadings[..plot_count],
    loadings: loadings[plot_count..],
  }
}

pub fn Estimate.value(self) -> F64 { @origin + @above_origin }

// The sum of the squares of the weights that the results have in this mean.
pub fn Estimate.squared_weights(self) -> F64 {
  math.dot(@plot_loadings, @plot_loadings) + math.dot(@loadings, @loadings)
}

pub fn Estimate.standard_error(self, errors: Errors) -> F64 {
  between = math.dot(@plot_loadings, @plot_loadings)
  errors.uncertainty(between, math.dot(@loadings, @loadings)).standard_error
}

fn squared_distance(first: [F64], second: [F64]) -> F64 {
  math.sum_of_pairs(first, second, (a, b) => (a - b) * (a - b))
}

pub fn Estimate.error_of_difference(self, other: Estimate, errors: Errors) -> Uncertainty {
  between = squared_distance(@plot_loadings, other.plot_loadings)
  errors.uncertainty(between, squared_distance(@loadings, other.loadings))
}
