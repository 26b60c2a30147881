// Chooses the terms that the variation is split among, and shares out the degrees of freedom (df).
import ./combinations { is_complete, is_empty_combination }
import ./experiment { Experiment, Plots, Run }
import ./refusal { Refusal }

// A block, a factor or an interaction. `factors` has rising positions in `Experiment.factors`.
pub data Term { factors: List<Int>, df: Int }

pub type Model {
  // Plot error isn't one of these, since it's made of no factors. It follows the first
  // `whole_count` of them, which are the whole-plot terms.
  pub readonly terms: List<Term>,
  pub readonly whole_count: Int,
  pub readonly plot_df: Int?,  // This is Plot error's, if there are whole plots.
  pub readonly error_df: Int,
}

// Which interactions the user wants. To drop one also drops those that contain it.
pub data Scope { highest_order: Int? = none, dropped: List<List<Int>> = [] }

// Whether the analysis has to have this term. It has each block and each factor, and each
// interaction of factors that the user didn't leave out.
pub spec fn is_wanted(experiment: Experiment, scope: Scope, factors: [Int]) -> Bool {
  is_rising_below(factors, experiment.factors.size)
    and (factors.size == 1
      or factors.size > 1 and is_wanted_interaction(experiment, scope, factors))
}

spec fn is_rising_below(factors: [Int], end: Int) -> Bool {
  (every factor in factors { 0 <= factor < end })
    and every k in 1..factors.size { factors[k - 1] < factors[k] }
}

spec fn is_wanted_interaction(experiment: Experiment, scope: Scope, factors: [Int]) -> Bool {
  (every position in factors {
    experiment.factors.get(position) is some(factor) and not factor.is_block
  })
    and factors.size <= (scope.highest_order else factors.size)
    and every dropped in scope.dropped {
      any factor in dropped { not factors.has(factor) }
    }
}

// The product, over the factors, of one less than the number of levels.
spec fn df_of(experiment: Experiment, factors: [Int]) -> Int {
  last = factors.last() else return 1
  factor = experiment.factors.get(last) else return 0
  df_of(experiment, factors[..factors.size - 1]) * (factor.levels.size - 1)
}

spec fn is_sound(experiment: Experiment, scope: Scope, term: Term) -> Bool {
  is_wanted(experiment, scope, term.factors)
    and is_complete(experiment, term.factors)
    and term.df == df_of(experiment, term.factors)
}

spec fn has_term(terms: [Term], factors: [Int]) -> Bool {
  any term in terms { term.factors == factors }
}

spec fn has_no_repeat(terms: [Term]) -> Bool {
  every later in 0..terms.size {
    every earlier in 0..later { terms[earlier].factors != terms[later].factors }
  }
}

// Every wanted term is here once, with its own degrees of freedom and no empty combination, and no
// other term is.
pub spec fn are_the_terms(experiment: Experiment, scope: Scope, terms: [Term]) -> Bool {
  (every term in terms { is_sound(experiment, scope, term) })
    and has_no_repeat(terms)
    and every factors: [Int] {
      if is_wanted(experiment, scope, factors) { has_term(terms, factors) }
    }
}

fn Scope.allows(self, factors: [Int]) -> Bool {
  if @highest_order is some(order) and factors.size > order { return false }
  not @dropped.any(dropped => dropped.all(factor => factors.has(factor)))
}

fn checked_term(experiment: Experiment, factors: [Int]) -> Term {
  claim if succeeds {
    result.factors == factors
      and result.df == df_of(experiment, factors)
      and is_complete(experiment, factors)
  } else {
    fails :empty_combination(named, levels)
      and named == factors
      and is_empty_combination(experiment, factors, levels)
  }

  if combinations.find_empty(experiment, factors) is some(levels) {
    fail Refusal.empty_combination(factors, levels)
  }

  var df = 1
  for factor in factors { df *= experiment.factors[factor].levels.size - 1 }

  Term { factors, df }
}

// A wanted interaction is a smaller wanted term, crossed with its last factor.
proof fn is_built_from_its_start(experiment: Experiment, scope: Scope, factors: [Int]) {
  require is_wanted(experiment, scope, factors), factors.size > 1
  claim is_wanted(experiment, scope, factors[..factors.size - 1])
  claim factors == factors[..factors.size - 1] + [factors[factors.size - 1]]
}

spec fn last_of(factors: [Int]) -> Int { factors.last() else -1 }

// Goes in Yates's order: A, B, AB, C, AC, BC, ABC. A term comes after all of its parts, so the one
// that's refused has no smaller one inside it that would be. And with many factors, the refusal
// comes long before the terms get too many to list.
fn crossed_terms(experiment: Experiment, scope: Scope) -> List<Term> {
  claim if succeeds {
    are_the_terms(experiment, scope, result)
  } else {
    fails :empty_combination(factors, levels)
      and is_wanted(experiment, scope, factors)
      and is_empty_combination(experiment, factors, levels)
  }

  var terms = List<Term>()
  for position, factor in experiment.factors {
    invariant every term in terms {
      is_sound(experiment, scope, term) and last_of(term.factors) < position
    }

    invariant every factors: [Int] {
      if is_wanted(experiment, scope, factors) and last_of(factors) < position {
        has_term(terms, factors)
      }
    }

    spec before = terms
    earlier_count = terms.size
    terms.push(checked_term(experiment, [position]))
    if factor.is_block { continue }
    for earlier in 0..earlier_count {
      // Each new interaction comes from an earlier term of its own, so none is repeated.
      invariant every k in earlier_count + 1..terms.size {
        any j in 0..earlier { terms[k].factors == before[j].factors + [position] }
      }

      invariant every j in 0..earlier {
        if is_wanted(experiment, scope, before[j].factors + [position]) {
          has_term(terms, before[j].factors + [position])
        }
      }

      factors = terms[earlier].factors + [position]
      if factors.all(each => not experiment.factors[each].is_block) and scope.allows(factors) {
        terms.push(checked_term(experiment, factors))
      }
    }

    prove every factors: [Int] {
      if is_wanted(experiment, scope, factors)
          and last_of(factors) == position
          and factors.size > 1 {
        has_term(terms, factors)
      }
    } by {
      is_built_from_its_start(experiment, scope, factors)

      // The smaller term was listed in an earlier round, so this round crossed it.
      prove has_term(before, factors[..factors.size - 1])
    }
  }

  terms
}

// The degrees of freedom of the terms and of both errors add up to one less than the runs.
pub spec fn adds_up(experiment: Experiment, model: Model) -> Bool {
  model.terms.sum(term => term.df) + (model.plot_df else 0) + model.error_df
    == experiment.runs.size - 1
}

// A factor that --whole doesn't name, though it varies within no whole plot.
spec fn is_unnamed_whole(experiment: Experiment, factor: Int) -> Bool {
  experiment.plots is some(plots)
    and 0 <= factor < experiment.factors.size
    and not plots.factors.has(factor)
    and is_same_within_plots(experiment.runs, factor)
}

spec fn is_same_within_plots(runs: [Run], factor: Int) -> Bool {
  every one in runs {
    every other in runs {
      if one.plot == other.plot { one.levels.get(factor) == other.levels.get(factor) }
    }
  }
}

spec fn is_whole_term(experiment: Experiment, term: Term) -> Bool {
  experiment.plots is some(plots) and every factor in term.factors { plots.factors.has(factor) }
}

// The degrees of freedom that the whole-plot terms among these leave for Plot error.
spec fn left_of_plots(experiment: Experiment, terms: [Term]) -> Int {
  plots = experiment.plots else return 0
  plots.count - 1 - terms.sum(term => if is_whole_term(experiment, term) { term.df } else { 0 })
}

// The whole-plot terms are just the first `count`.
spec fn has_whole_first(experiment: Experiment, terms: [Term], count: Int) -> Bool {
  0 <= count <= terms.size
    and every index, term in terms { (index < count) == is_whole_term(experiment, term) }
}

fn is_whole(experiment: Experiment, term: Term) -> Bool {
  experiment.plots is some(plots) and term.factors.all(factor => plots.factors.has(factor))
}

fn varies_within_a_plot(runs: [Run], factor: Int) -> Bool {
  claim result == not is_same_within_plots(runs, factor)

  var level_in = Map<Int, Int>()
  for index, run in runs {
    invariant every earlier in runs[..index] {
      level_in.has(earlier.plot) and level_in.get(earlier.plot) == earlier.levels.get(factor)
    }

    invariant every plot, seen in level_in {
      any earlier in runs[..index] { earlier.plot == plot and earlier.levels.get(factor) == seen }
    }

    level = run.levels[factor]
    if level_in.get_or_insert(run.plot, level) != level { return true }
  }

  false
}

fn checked_plot_df(experiment: Experiment, plots: Plots, terms: [Term]) -> Int {
  proved require experiment.plots == plots
  claim if succeeds { result == left_of_plots(experiment, terms) }
  claim if fails :unreplicated_plots { left_of_plots(experiment, terms) <= 0 }

  for factor in 0..experiment.factors.size {
    if not plots.factors.has(factor) and not varies_within_a_plot(experiment.runs, factor) {
      fail Refusal.unnamed_whole(factor)
    }
  }

  df = plots.count - 1 - terms.sum(term => if is_whole(experiment, term) { term.df } else { 0 })
  if df <= 0 { fail Refusal.unreplicated_plots }
  df
}

pub fn Model.new(experiment: Experiment, scope: Scope = Scope {}) -> Model {
  claim if succeeds { are_the_terms(experiment, scope, result.terms) }
  claim if succeeds { adds_up(experiment, result) }
  claim if succeeds { result.error_df >= 0 }

  // Plot error has what the whole-plot terms leave of the plots, however many runs those have.
  claim if succeeds {
    has_whole_first(experiment, result.terms, result.whole_count) and match result.plot_df {
      some(df) => df > 0 and df == left_of_plots(experiment, result.terms)
      none => experiment.plots is none
    }
  }

  // No factor is tested within plots if it only varies between them.
  claim if succeeds {
    every factor: Int { not is_unnamed_whole(experiment, factor) }
  }

  // A wanted term with an empty combination is refused as that, and is never quietly left out.
  claim every factors: [Int] {
    if is_wanted(experiment, scope, factors) and not is_complete(experiment, factors) {
      fails :empty_combination(_, _)
    }
  }

  // It refuses for just these reasons, and only when they're true.
  claim succeeds
    or fails :empty_combination(_, _)
    or fails :unnamed_whole(_)
    or fails :unreplicated_plots
    or fails :too_few_runs(_)
  claim if fails :empty_combination(factors, levels) {
    is_wanted(experiment, scope, factors) and is_empty_combination(experiment, factors, levels)
  }

  claim if fails :unnamed_whole(factor) { is_unnamed_whole(experiment, factor) }
  claim if fails :unreplicated_plots {
    experiment.plots is not none and any terms: [Term] {
      are_the_terms(experiment, scope, terms) and left_of_plots(experiment, terms) <= 0
    }
  }

  claim if fails :too_few_runs(needed_df) {
    needed_df > experiment.runs.size - 1 and any terms: [Term] {
      are_the_terms(experiment, scope, terms)
        and terms.sum(term => term.df) + left_of_plots(experiment, terms) == needed_df
    }
  }

  // Whole-plot terms go above Plot error. On each side of it, a term's sequential sum of squares
  // has to come after those of its parts, so the smaller terms go first.
  var terms = crossed_terms(experiment, scope)
  terms.sort_by(term => (not is_whole(experiment, term), term.factors.size))
  whole_count = terms.find_where(term => not is_whole(experiment, term)) else terms.size
  prove are_the_terms(experiment, scope, terms)
  var plot_df: Int? = none
  if experiment.plots is some(plots) { plot_df = checked_plot_df(experiment, plots, terms) }

  prove (plot_df else 0) == left_of_plots(experiment, terms)
  needed_df = terms.sum(term => term.df) + (plot_df else 0)
  error_df = experiment.runs.size - 1 - needed_df
  if error_df < 0 { fail Refusal.too_few_runs(needed_df) }
  Model { terms, whole_count, plot_df, error_df }
}
