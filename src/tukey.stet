// Tukey-Kramer comparisons of every pair in one table of means.
import ./letters { codes_share_a_letter, symbols_in }
import ./means { Treatment }
import ./studentized_range { StudentizedRange }

// Below this, the tail of the studentized range hasn't been checked.
pub type Alpha = F64 where 1e-9 <= it < 1.0, "has to be at least 1e-9, and less than 1"

// `margin` is half the width of the difference's simultaneous confidence interval.
pub data Comparison { difference: F64, standard_error: F64, df: Int, margin: F64 }

pub fn Comparison.is_significant(self) -> Bool {
  // The claims about letters rest on this function, so they can't say what it means.
  claim result == (@difference > @margin or -@difference > @margin)

  @difference.abs() > @margin
}

pub fn Comparison.p_value(self, edit range: StudentizedRange) -> F64 {
  range.tail(F64(2).sqrt() * @difference.abs() / @standard_error, @df)
}

pub type Tukey {
  pub readonly range: StudentizedRange,
  pub readonly critical: F64,  // The studentized range that's just significant.

  // `comparisons[later][earlier]` is the earlier treatment's mean less the later one's.
  pub readonly comparisons: List<List<Comparison>>,
  pub readonly codes: List<Text>,  // Each treatment's letters, as they're printed.
}
  claim @codes.size == @comparisons.size
  claim every later, row in @comparisons { row.size == later }

  // Two treatments share a letter exactly when their comparison finds no significant difference.
  claim every later in 0..@codes.size {
    every earlier in 0..later {
      codes_share_a_letter(@codes[earlier], @codes[later])
        == not @comparisons[later][earlier].is_significant()
    }
  }

  // No treatment is left without a letter, even if it differs from all the others.
  claim every code in @codes { symbols_in(code).size > 0 }

// The standard error has to be that of the difference, since adjusted means are correlated.
spec fn is_comparison_of(
  comparison: Comparison,
  first: Treatment,
  second: Treatment,
  error_variance: F64,
  critical: F64,
) -> Bool {
  identical(comparison.difference, first.estimate.above_origin - second.estimate.above_origin)
    and identical(
      comparison.standard_error,
      first.estimate.error_of_difference(second.estimate, error_variance),
    )
    and identical(comparison.margin, critical * comparison.standard_error / F64(2).sqrt())
}

// These treatments are the family, and each comparison is of the two at its positions.
pub spec fn compares(tukey: Tukey, treatments: [Treatment], error_variance: F64) -> Bool {
  tukey.range.groups == treatments.size
    and tukey.comparisons.size == treatments.size
    and every later, row in tukey.comparisons {
      row.size == later and every earlier in 0..later {
        is_comparison_of(
          row[earlier],
          treatments[earlier],
          treatments[later],
          error_variance,
          tukey.critical,
        )
      }
    }
}

fn compare(
  first: Treatment,
  second: Treatment,
  error_variance: F64,
  df: Int,
  critical: F64,
) -> Comparison {
  standard_error = first.estimate.error_of_difference(second.estimate, error_variance)
  Comparison {
    difference: first.estimate.above_origin - second.estimate.above_origin,
    standard_error,
    df,
    margin: critical * standard_error / F64(2).sqrt(),
  }
}

fn are_alike(comparisons: [List<Comparison>], a: Int, b: Int) -> Bool {
  a == b or not comparisons[max(a, b)][min(a, b)].is_significant()
}

pub fn Tukey.new(
  treatments: [Treatment],
  error_variance: F64,
  error_df: Int,
  alpha: Alpha,
) -> Tukey {
  claim result.codes.size == treatments.size
  claim compares(result, treatments, error_variance)
  claim before StudentizedRange.critical_value(used, _, df) {
    used.groups == treatments.size and df == error_df
  }

  claim last StudentizedRange.critical_value(_, level, _) returned q
    and identical(level, alpha)
    and identical(q, result.critical)

  count = treatments.size
  var range = StudentizedRange(count, error_df)
  critical = range.critical_value(alpha, error_df)
  comparisons = List.filled_by(count, later => {
    treatments[..later].map(
      earlier => compare(earlier, treatments[later], error_variance, error_df, critical)
    )
  })

  alike = List.filled_by(count, a => List.filled_by(count, b => are_alike(comparisons, a, b)))
  Tukey { range, critical, comparisons, codes: letters.codes(letters.assign(alike)) }
}
