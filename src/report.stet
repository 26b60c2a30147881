// Turns the results into text.
import unicode
import ./combinations
import ./experiment { Experiment }
import ./model { Model }

const most_listed = 12

// Lists the items, or just the first and last few if there are many.
fn listed(items: [Text]) -> Text {
  if items.size <= most_listed { return items.join(", ") }
  "{items[..3].join(", ")}, ..., {items[items.size - 3..].join(", ")}"
}

pub fn layout(experiment: Experiment) -> Text {
  var rows: List<List<Text>> = [["Response", experiment.response]]
  for factor in experiment.factors {
    levels = "{factor.levels.size.with_noun("level")}: {listed(factor.levels)}"
    rows.push([if factor.is_block { "Block" } else { "Factor" }, "{factor.name} ({levels})"])
  }

  for (name, why) in experiment.unused { rows.push(["Not used", "{name} ({why.reason})"]) }
  rows.push(["Runs", "{experiment.runs.size.with_commas()} with a result"])
  lost = experiment.lost_lines
  if not lost.is_empty() {
    lines = "{if lost.size == 1 { "line" } else { "lines" }} {listed(lost.map(line => "{line}"))}"
    rows.push(["Lost", "{lost.size.with_commas()} ({lines})"])
  }

  unicode.format_table(rows, [])
}

pub fn variance(experiment: Experiment, model: Model) -> Text {
  var rows: List<List<Text>> = [["Source", "DF"]]
  for term in model.terms {
    rows.push([combinations.name(experiment, term.factors), "{term.df}"])
  }

  rows.push(["Error", "{model.error_df}"])
  rows.push(["Total", "{experiment.runs.size - 1}"])
  "Analysis of variance\n" + unicode.format_table(rows, [:left, :right])
}
