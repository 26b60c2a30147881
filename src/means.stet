// Adjusted (least squares) means, for each combination of the levels of some factors.
import ./combinations { levels_at }
import ./estimate { Estimate }
import ./experiment { Experiment, Run }
import ./fit { Fit }
import ./model { Model }
import ./numbers { rounded }
import ./refusal { Refusal }

pub data Treatment { levels: List<Int>, run_count: Int, estimate: Estimate }

// The treatments are in order from the highest mean to the lowest, and tied ones by their levels.
// The means are printed to `places` decimal places.
pub data Means { factors: List<Int>, treatments: List<Treatment>, places: Int }

// The tables to print if the user names none: each factor, and then all of them together. If that
// has an empty combination, the model's highest interactions stand in for it.
pub fn usual_tables(experiment: Experiment, model: Model) -> List<List<Int>> {
  terms = model.terms
    .map(term => term.factors)
    .filter(factors => not experiment.factors[factors[0]].is_block)
    .sorted_by(factors => (factors.size, factors.reversed()))  // Whole-plot terms don't go first.
  singles = terms.filter(factors => factors.size == 1)
  if singles.size == 1 { return singles }

  together = singles.flat_map(factors => factors)
  if combinations.find_empty(experiment, together) is none { return singles + [together] }
  singles + terms.filter(factors => factors.size > 1 and not is_inside_another(factors, terms))
}

fn is_inside_another(factors: [Int], terms: [List<Int>]) -> Bool {
  terms.any(other => other.size > factors.size and factors.all(factor => other.has(factor)))
}

// With no error to go by, shows three digits of the variation, and of each mean that has as many
// above the fit's rounding.
fn places_of_untested(treatments: [Treatment], fit: Fit) -> Int {
  var places = numbers.places_for(fit.typical_variance().sqrt(), 3)
  for treatment in treatments {
    size = treatment.estimate.value().abs()
    if size > 1000.0 * fit.rounding { places = max(places, numbers.places_for(size, 3)) }
  }

  places
}

// Shows three digits of the smallest standard error, as more would be noise.
fn places_of_means(treatments: [Treatment], fit: Fit) -> Int {
  errors = fit.errors() else return places_of_untested(treatments, fit)
  standard_errors = treatments.map(treatment => treatment.estimate.standard_error(errors))
  numbers.places_for(standard_errors.min() else panic("a factor has levels"), 3)
}

// How far apart rounding can leave two equal means. A mean is a weighted sum of the results, which
// were rounded as they were read. The sizes of its weights add up to no more than the root of their
// number times the sum of their squares.
fn tie_tolerance(treatments: [Treatment], fit: Fit, run_count: Int) -> F64 {
  squares = treatments.map(treatment => treatment.estimate.squared_weights())
  fit.rounding * (F64(run_count) * (squares.max() else panic("a factor has levels"))).sqrt()
}

// Sorts from the highest mean down, and tied ones by their levels. A mean is tied with the one
// above it if they print alike, and rounding could account for their difference.
fn put_in_order(edit treatments: List<Treatment>, tolerance: F64, places: Int) {
  claim is_permutation(treatments, old treatments)

  treatments.sort_by(treatment => -treatment.estimate.above_origin)
  var ranks = Map<List<Int>, Int>(), rank = 0
  for index, treatment in treatments {
    if index > 0 {
      (higher, lower) = (treatments[index - 1].estimate, treatment.estimate)
      is_tied = higher.above_origin - lower.above_origin <= tolerance
        and rounded(higher.value(), places) == rounded(lower.value(), places)
      if not is_tied { rank += 1 }
    }

    ranks[treatment.levels] = rank
  }

  treatments.sort_by(treatment => {
    (ranks.get(treatment.levels) else panic("each has a rank"), treatment.levels[..])
  })
}

spec fn runs_at(runs: [Run], factors: [Int], levels: [Int]) -> Int {
  runs.count(run => levels_at(run, factors) == levels)
}

pub fn Means.new(experiment: Experiment, fit: Fit, factors: [Int]) -> Means {
  claim if succeeds { combinations.is_complete(experiment, factors) }
  claim if fails :untried_treatment(named, levels) {
    named == factors and combinations.is_empty_combination(experiment, factors, levels)
  }

  claim succeeds or fails :untried_treatment(_, _)

  // Each run's treatment is in the table once, with its own count of runs and its own mean.
  claim if succeeds {
    result.factors == factors and every run in experiment.runs {
      result.treatments.count(treatment => treatment.levels == levels_at(run, factors)) == 1
    }
  }

  claim if succeeds {
    every treatment in result.treatments {
      treatment.run_count == runs_at(experiment.runs, factors, treatment.levels)
        and treatment.run_count > 0
        and identical(treatment.estimate, fit.estimate(experiment, factors, treatment.levels))
    }
  }

  if combinations.find_empty(experiment, factors) is some(levels) {
    fail Refusal.untried_treatment(factors, levels)
  }

  var run_counts = Map<List<Int>, Int>()
  for index, run in experiment.runs {
    invariant every levels: [Int] {
      (run_counts.get(levels) else 0) == runs_at(experiment.runs[..index], factors, levels)
    }

    invariant every _, count in run_counts { count > 0 }

    run_counts.increment(combinations.of_run(run, factors))
  }

  var treatments = List<Treatment>()
  for levels, run_count in run_counts {
    invariant every other: [Int] {
      treatments.count(treatment => treatment.levels == other)
        == if run_counts.has(other) and not _rest.has(other) { 1 } else { 0 }
    }

    estimate = fit.estimate(experiment, factors, levels)
    treatments.push(Treatment { levels, run_count, estimate })
  }

  places = places_of_means(treatments, fit)
  put_in_order(edit treatments, tie_tolerance(treatments, fit, experiment.runs.size), places)
  Means { factors, treatments, places }
}
