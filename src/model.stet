// Chooses the terms that the variation is split among, and shares out the degrees of freedom (df).
import ./combinations { is_complete, is_empty_combination }
import ./experiment { BadTable, Experiment }

// A block, a factor or an interaction. `factors` has rising positions in `Experiment.factors`.
pub data Term { factors: List<Int>, df: Int }

pub type Model { pub readonly terms: List<Term>, pub readonly error_df: Int }

// Which interactions the user wants. To drop one also drops those that contain it.
pub data Scope { highest_order: Int? = none, dropped: List<List<Int>> = [] }

pub type Refusal =
  | empty_combination(factors: List<Int>, levels: List<Int>)
  | too_few_runs(needed_df: Int)
  | confounded(factors: List<Int>)
  | untried_treatment(factors: List<Int>, levels: List<Int>)

fn Scope.allows(self, factors: [Int]) -> Bool {
  if @highest_order is some(order) and factors.size > order { return false }
  not @dropped.any(dropped => dropped.all(factor => factors.has(factor)))
}

fn checked_term(experiment: Experiment, factors: [Int]) -> Term {
  if combinations.find_empty(experiment, factors) is some(levels) {
    fail Refusal.empty_combination(factors, levels)
  }

  var df = 1
  for factor in factors { df *= experiment.factors[factor].levels.size - 1 }
  Term { factors, df }
}

// Goes in Yates's order: A, B, AB, C, AC, BC, ABC. A term comes after all of its parts, so the one
// that's refused has no smaller one inside it that would be. And with many factors, the refusal
// comes long before the terms get too many to list.
fn crossed_terms(experiment: Experiment, scope: Scope) -> List<Term> {
  var terms = List<Term>()
  for position, factor in experiment.factors {
    earlier_count = terms.size
    terms.push(checked_term(experiment, [position]))
    if factor.is_block { continue }
    for earlier in 0..earlier_count {
      factors = terms[earlier].factors + [position]
      if factors.all(each => not experiment.factors[each].is_block) and scope.allows(factors) {
        terms.push(checked_term(experiment, factors))
      }
    }
  }

  terms
}

pub fn Model.new(experiment: Experiment, scope: Scope = Scope {}) -> Model {
  claim if succeeds {
    result.terms.sum(term => term.df) + result.error_df == experiment.runs.size - 1
  }

  claim if succeeds { result.error_df >= 0 }
  claim if succeeds {
    every term in result.terms { is_complete(experiment, term.factors) }
  }

  claim if fails :empty_combination(factors, levels) {
    is_empty_combination(experiment, factors, levels)
  }

  var terms = crossed_terms(experiment, scope)
  terms.sort_by(term => term.factors.size)
  needed_df = terms.sum(term => term.df)
  error_df = experiment.runs.size - 1 - needed_df
  if error_df < 0 { fail Refusal.too_few_runs(needed_df) }
  Model { terms, error_df }
}

// Reads a name such as "dose:variety", in which the factors may come in any order.
pub fn parse_factors(experiment: Experiment, text: Str) -> List<Int> {
  is_one_name = experiment.factors.any(factor => factor.name == text)
  names: List<Str> = if is_one_name { [text] } else { text.split(':').list() }
  var factors = List<Int>()
  for name in names {
    position = experiment.factors.find_where(factor => factor.name == name and not factor.is_block)
      else fail BadTable { message: "\"{name}\" isn't one of the factors" }
    if factors.has(position) { fail BadTable { message: "{text} names {name} twice" } }
    factors.push(position)
  }

  factors.sorted()
}

pub fn parse_interaction(experiment: Experiment, text: Str) -> List<Int> {
  factors = parse_factors(experiment, text)
  if factors.size == 1 {
    fail BadTable { message: "{text} isn't an interaction. To leave out a factor, use --ignore" }
  }

  factors
}

pub fn Refusal.explain(self, experiment: Experiment) -> Text {
  match self {
    :empty_combination(factors, levels) => {
      name = combinations.name(experiment, factors)
      empty = combinations.describe(experiment, factors, levels)
      if factors.size == 1 {
        return "every run at {empty} was lost. Take its rows out to analyze the other levels"
      }

      "the interaction {name} has an empty combination: there's no result for {empty}. "
        + "To leave the interaction out, use --drop {name}"
    }
    :too_few_runs(needed_df) => {
      "the terms need {needed_df} degrees of freedom, but the runs have only "
        + "{experiment.runs.size - 1}. Leave some out with --order, --drop or --ignore"
    }
    :confounded(factors) => {
      name = combinations.name(experiment, factors)
      option = if factors.size == 1 { "--ignore" } else { "--drop" }
      "{name} is confounded: these runs can't tell its effect from those of the blocks and other "
        + "terms. To leave it out, use {option} {name}"
    }
    :untried_treatment(factors, levels) => {
      "the means of {combinations.name(experiment, factors)} have an empty combination: there's no "
        + "result for {combinations.describe(experiment, factors, levels)}"
    }
  }
}
