// The distribution of Q = R / S, where R is the range of some standard normal values, and S is an
// independent estimate of their standard deviation.
//
// Both integrals use the trapezoid rule, which is accurate to many digits on smooth curves that die
// away at both ends. The outer one is over a fixed grid of ln R, so that the inner one's values can
// be kept from one q to the next. They don't depend on the degrees of freedom (df) of S, so one
// grid serves many df: the fewer there are, the more of its points are stepped over.
import math { tau }

const negligible_weight = 1e-20
const steps_per_unit = 16

pub type StudentizedRange {
  pub readonly groups: Int,
  most_df: Int,
  step: F64,
  range_tails: Map<Int, F64>,
}

// The step has to be small beside the spreads of both ln R and ln S.
fn step_for(df: Int) -> F64 { min(0.02, 0.5 / (2.0 * F64(df)).sqrt()) }

pub fn StudentizedRange.new(groups: Int, most_df: Int) -> StudentizedRange {
  require groups >= 2, most_df >= 1

  StudentizedRange { groups, most_df, step: step_for(most_df), range_tails: Map() }
}

fn normal_below(z: F64) -> F64 { 0.5 * (-z / F64(2).sqrt()).erfc() }

// The chance that R is above `width`: that some value is the highest, at z, and that not all of the
// others are within `width` of it. No two nearly equal numbers are subtracted.
fn range_tail(groups: Int, width: F64) -> F64 {
  others = F64(groups - 1)
  var total = 0.0
  for point in -9 * steps_per_unit..=13 * steps_per_unit {
    z = F64(point) / F64(steps_per_unit)
    below = normal_below(z)
    too_far = min(normal_below(z - width) / below, 1.0)  // Only rounding could take it past 1.
    total -= (others * below.ln() - z * z / 2.0).exp() * (others * (-too_far).log1p()).expm1()
  }

  total * F64(groups) / (tau.sqrt() * F64(steps_per_unit))
}

// The chance that Q is above q.
pub fn StudentizedRange.tail(edit self, q: F64, df: Int) -> F64 {
  require 1 <= df <= @most_df

  if q == 0.0 { return 1.0 }

  (groups, step, log_q) = (@groups, @step, q.ln())
  stride = (step_for(df) / step).floor().to_int() else panic("steps are positive")
  peak = (log_q / (F64(stride) * step)).round().to_int() else panic("q is positive and finite")
  var total = 0.0, total_weight = 0.0
  for (start, direction) in [(peak, 1), (peak - 1, -1)] {
    var point = start * stride
    loop {
      log_s = F64(point) * step - log_q
      weight = (F64(df) * (log_s - (2.0 * log_s).expm1() / 2.0)).exp()  // The density of ln S.
      if weight < negligible_weight { break }

      width = (F64(point) * step).exp()
      total += weight * @range_tails.get_or_insert_by(point, () => range_tail(groups, width))
      total_weight += weight
      point += direction * stride
    }
  }

  total / total_weight
}

// The q whose tail is alpha.
pub fn StudentizedRange.critical_value(edit self, alpha: F64, df: Int) -> F64 {
  require 0.0 < alpha < 1.0

  var low = 0.0, high = 1.0
  while @tail(high, df) >= alpha { (low, high) = (high, 2.0 * high) }
  for _ in 0..60 {
    middle = (low + high) / 2.0
    if @tail(middle, df) >= alpha { low = middle } else { high = middle }
  }

  low
}
