// The reasons for refusing to analyze an experiment, and their words.
import shlex
import ./combinations
import ./experiment { Experiment }

// The model raises the first four, the fit `confounded`, and a table of means `untried_treatment`.
pub type Refusal =
  | empty_combination(factors: List<Int>, levels: List<Int>)
  | unnamed_whole(factor: Int)
  | unreplicated_plots
  | too_few_runs(needed_df: Int)
  | confounded(factors: List<Int>)
  | untried_treatment(factors: List<Int>, levels: List<Int>)

// An option as it has to be typed in a shell.
fn typed(option: Str, value: Str) -> Text {
  "{option}{if value.starts_with("-") { "=" } else { " " }}{shlex.quote(value)}"
}

fn is_named_whole(experiment: Experiment, factor: Int) -> Bool {
  experiment.plots is some(plots)
    and plots.factors.has(factor)
    and not experiment.factors[factor].is_block
}

pub fn Refusal.explain(self, experiment: Experiment) -> Text {
  match self {
    :empty_combination(factors, levels) => {
      name = combinations.name(experiment, factors)
      empty = combinations.describe(experiment, factors, levels)
      if factors.size == 1 {
        return "every run at {empty} was lost. Take its rows out to analyze the other levels"
      }

      "the interaction {name} has an empty combination: there's no result for {empty}. "
        + "To leave the interaction out, use {typed("--drop", name)}"
    }
    :unnamed_whole(factor) => {
      name = experiment.factors[factor].name
      "{name} varies within no whole plot. If it was applied to whole plots, use "
        + typed("--whole", name)
    }
    :unreplicated_plots => {
      "the whole plots aren't replicated, so no degrees of freedom are left for Plot error. If some "
        + "were treated alike, --unit names a column that tells them apart"
    }
    :too_few_runs(needed_df) => {
      "the terms need {needed_df} degrees of freedom, but the runs have only "
        + "{experiment.runs.size - 1}. Leave some out with --order, --drop or --ignore"
    }
    :confounded(factors) => {
      name = combinations.name(experiment, factors)
      option = if factors.size == 1 { "--ignore" } else { "--drop" }
      var advice = typed(option, name)
      if factors is [factor] and is_named_whole(experiment, factor) {
        advice.add(" in place of {typed("--whole", name)}")
      }

      "{name} is confounded: these runs can't tell its effect from those of the blocks and other "
        + "terms. To leave it out, use {advice}"
    }
    :untried_treatment(factors, levels) => {
      "the means of {combinations.name(experiment, factors)} have an empty combination: there's no "
        + "result for {combinations.describe(experiment, factors, levels)}"
    }
  }
}
