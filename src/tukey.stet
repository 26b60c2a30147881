// Tukey-Kramer comparisons of every pair in one table of means.
import ./chance { Errors, Uncertainty }
import ./codes { codes_share_a_letter, symbols_in }
import ./letters
import ./means { Treatment }
import ./studentized_range { StudentizedRange }

// Below this, the tail of the studentized range hasn't been checked.
pub type Alpha = F64 where 1e-9 <= it < 1.0, "has to be at least 1e-9, and less than 1"

// `margin` is half the width of the difference's simultaneous confidence interval.
pub data Comparison { difference: F64, standard_error: F64, df: Int, margin: F64 }

pub fn Comparison.is_significant(self) -> Bool {
  // The claims about letters rest on this function, so they can't say what it means.
  claim result == (@difference > @margin or -@difference > @margin)

  @difference.abs() > @margin
}

pub fn Comparison.p_value(self, edit range: StudentizedRange) -> F64 {
  range.tail(F64(2).sqrt() * @difference.abs() / @standard_error, @df)
}

pub type Tukey {
  pub readonly range: StudentizedRange,
  pub readonly criticals: Map<Int, F64>,  // For each df, the range that's just significant.

  // `comparisons[later][earlier]` is the earlier treatment's mean less the later one's.
  pub readonly comparisons: List<List<Comparison>>,
  pub readonly codes: List<Text>,  // Each treatment's letters, as they're printed.
}
  claim @codes.size == @comparisons.size
  claim every later, row in @comparisons { row.size == later }

  // Two treatments share a letter exactly when their comparison finds no significant difference.
  claim every later in 0..@codes.size {
    every earlier in 0..later {
      codes_share_a_letter(@codes[earlier], @codes[later])
        == not @comparisons[later][earlier].is_significant()
    }
  }

  // No treatment is left without a letter, even if it differs from all the others.
  claim every code in @codes { symbols_in(code).size > 0 }

// The standard error has to be that of the difference, since adjusted means are correlated. The
// critical value has to be that for the difference's own degrees of freedom.
spec fn is_comparison_of(
  comparison: Comparison,
  first: Treatment,
  second: Treatment,
  errors: Errors,
  criticals: Map<Int, F64>,
) -> Bool {
  uncertainty = first.estimate.error_of_difference(second.estimate, errors)
  identical(comparison.difference, first.estimate.above_origin - second.estimate.above_origin)
    and identical(comparison.standard_error, uncertainty.standard_error)
    and comparison.df == uncertainty.df
    and criticals.get(comparison.df) is some(critical)
    and identical(comparison.margin, critical * comparison.standard_error / F64(2).sqrt())
}

// These treatments are the family, and each comparison is of the two at its positions.
pub spec fn compares(tukey: Tukey, treatments: [Treatment], errors: Errors) -> Bool {
  tukey.range.groups == treatments.size
    and tukey.comparisons.size == treatments.size
    and every later, row in tukey.comparisons {
      row.size == later and every earlier in 0..later {
        is_comparison_of(
          row[earlier],
          treatments[earlier],
          treatments[later],
          errors,
          tukey.criticals,
        )
      }
    }
}

fn critical_values(
  edit range: StudentizedRange,
  uncertainties: [List<Uncertainty>],
  alpha: Alpha,
) -> Map<Int, F64> {
  var criticals = Map<Int, F64>()
  for row in uncertainties {
    for uncertainty in row {
      df = uncertainty.df
      if not criticals.has(df) { criticals[df] = range.critical_value(alpha, df) }
    }
  }

  criticals
}

fn compare(
  first: Treatment,
  second: Treatment,
  uncertainty: Uncertainty,
  criticals: Map<Int, F64>,
) -> Comparison {
  Uncertainty { standard_error, df } = uncertainty
  critical = criticals.get(df) else panic("each df has its critical value")
  Comparison {
    difference: first.estimate.above_origin - second.estimate.above_origin,
    standard_error,
    df,
    margin: critical * standard_error / F64(2).sqrt(),
  }
}

fn are_alike(comparisons: [List<Comparison>], a: Int, b: Int) -> Bool {
  a == b or not comparisons[max(a, b)][min(a, b)].is_significant()
}

pub fn Tukey.new(treatments: [Treatment], errors: Errors, alpha: Alpha) -> Tukey {
  claim result.codes.size == treatments.size
  claim compares(result, treatments, errors)
  claim before StudentizedRange.critical_value(used, level, _) {
    used.groups == treatments.size and identical(level, alpha)
  }

  claim every df, critical in result.criticals {
    any StudentizedRange.critical_value(_, _, asked) returned q {
      asked == df and identical(q, critical)
    }
  }

  count = treatments.size
  uncertainties = List.filled_by(count, later => {
    List.filled_by(later, earlier => {
      treatments[earlier].estimate.error_of_difference(treatments[later].estimate, errors)
    })
  })

  var range = StudentizedRange(count, errors.total_df())
  criticals = critical_values(edit range, uncertainties, alpha)
  comparisons = List.filled_by(count, later => {
    List.filled_by(later, earlier => {
      compare(treatments[earlier], treatments[later], uncertainties[later][earlier], criticals)
    })
  })

  alike = List.filled_by(count, a => List.filled_by(count, b => are_alike(comparisons, a, b)))
  Tukey { range, criticals, comparisons, codes: codes.write(letters.assign(alike)) }
}
