// Adjusted (least squares) means, for each combination of the levels of some factors.
import ./combinations { levels_at }
import ./experiment { Experiment, Run }
import ./fit { Estimate, Fit }
import ./model { Model, Refusal }

// Means that agree to this fraction of the results' spread are tied, whatever their rounding.
const tie_precision = 1e-10

// But they also have to agree to this fraction of the least standard error that a mean could have,
// which is finer than the last digit that's printed.
const unprinted_fraction = 1e-4

pub data Treatment { levels: List<Int>, run_count: Int, estimate: Estimate }

// The treatments are in order from the highest mean to the lowest, and tied ones by their levels.
pub data Means { factors: List<Int>, treatments: List<Treatment> }

// The tables to print if the user names none: each factor, and then all of them together. If that
// has an empty combination, the model's highest interactions stand in for it.
pub fn usual_tables(experiment: Experiment, model: Model) -> List<List<Int>> {
  terms = model.terms
    .map(term => term.factors)
    .filter(factors => not experiment.factors[factors[0]].is_block)
    .sorted_by(factors => (factors.size, factors.reversed()))  // Whole-plot terms don't go first.
  singles = terms.filter(factors => factors.size == 1)
  if singles.size == 1 { return singles }

  together = singles.flat_map(factors => factors)
  if combinations.find_empty(experiment, together) is none { return singles + [together] }
  singles + terms.filter(factors => factors.size > 1 and not is_inside_another(factors, terms))
}

fn is_inside_another(factors: [Int], terms: [List<Int>]) -> Bool {
  terms.any(other => other.size > factors.size and factors.all(factor => other.has(factor)))
}

// The step to which means are rounded before they're put in order.
fn tie_grain(fit: Fit, run_count: Int) -> F64 {
  if fit.total_squares == 0.0 { return 1.0 }
  grain = tie_precision * fit.total_squares.sqrt()
  errors = fit.errors else return grain
  least_variance = min(errors.runs.variance, (errors.plots else errors.runs).variance)
  min(grain, unprinted_fraction * (least_variance / F64(run_count)).sqrt())
}

spec fn runs_at(runs: [Run], factors: [Int], levels: [Int]) -> Int {
  runs.count(run => levels_at(run, factors) == levels)
}

pub fn Means.new(experiment: Experiment, fit: Fit, factors: [Int]) -> Means {
  claim if succeeds { combinations.is_complete(experiment, factors) }
  claim if fails :untried_treatment(named, levels) {
    named == factors and combinations.is_empty_combination(experiment, factors, levels)
  }

  claim succeeds or fails :untried_treatment(_, _)

  // Each run's treatment is in the table once, with its own count of runs and its own mean.
  claim if succeeds {
    result.factors == factors and every run in experiment.runs {
      result.treatments.count(treatment => treatment.levels == levels_at(run, factors)) == 1
    }
  }

  claim if succeeds {
    every treatment in result.treatments {
      treatment.run_count == runs_at(experiment.runs, factors, treatment.levels)
        and treatment.run_count > 0
        and identical(treatment.estimate, fit.estimate(experiment, factors, treatment.levels))
    }
  }

  if combinations.find_empty(experiment, factors) is some(levels) {
    fail Refusal.untried_treatment(factors, levels)
  }

  var run_counts = Map<List<Int>, Int>()
  for index, run in experiment.runs {
    invariant every levels: [Int] {
      (run_counts.get(levels) else 0) == runs_at(experiment.runs[..index], factors, levels)
    }

    invariant every _, count in run_counts { count > 0 }

    run_counts.increment(combinations.of_run(run, factors))
  }

  var treatments = List<Treatment>()
  for levels, run_count in run_counts {
    invariant every other: [Int] {
      treatments.count(treatment => treatment.levels == other)
        == if run_counts.has(other) and not _rest.has(other) { 1 } else { 0 }
    }

    estimate = fit.estimate(experiment, factors, levels)
    treatments.push(Treatment { levels, run_count, estimate })
  }

  grain = tie_grain(fit, experiment.runs.size)
  treatments.sort_by(treatment => treatment.levels)
  treatments.sort_by(treatment => 0.0 - (treatment.estimate.above_origin / grain).round())
  Means { factors, treatments }
}
