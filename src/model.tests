import ./roles { Roles }
import ./samples { Shape, Trial, as_table }
import ./term_names { parse_interaction }

// Two blocks of a 2 x 3 x 2 experiment, without the rows that end in `lost`.
pub fn trial(lost: Str = "none") -> Experiment {
  var text = "y,block,a,b,c\n"
  for n in 0..24 {
    row = "{n},{n / 12},a{n / 6 % 2},b{n / 2 % 3},c{n % 2}"
    if not row.ends_with(lost) { text.add("{row}\n") }
  }

  experiment.read(text, Roles { response: "y" })
}

fn outline(found: Experiment, scope: Scope = Scope {}) -> Text {
  model = Model(found, scope) catch refusal { return refusal.explain(found) }
  var terms = model.terms.map(term => "{combinations.name(found, term.factors)} {term.df}")
  if model.plot_df is some(df) { terms.insert(model.whole_count, "plots {df}") }
  "{terms.join(", ")}, error {model.error_df}"
}

test "factors are crossed with each other, and not with blocks" {
  expect outline(trial()) == "block 1, a 1, b 2, c 1, a:b 2, a:c 1, b:c 2, a:b:c 2, error 11"
}

test "the degrees of freedom of an interaction that's left out go to the error" {
  expect outline(trial(), Scope { highest_order: 1 }) == "block 1, a 1, b 2, c 1, error 18"
  expect outline(trial(), Scope { highest_order: 2 })
    == "block 1, a 1, b 2, c 1, a:b 2, a:c 1, b:c 2, error 13"
  expect outline(trial(), Scope { dropped: [parse_interaction(trial(), "c:a")] })
    == "block 1, a 1, b 2, c 1, a:b 2, b:c 2, error 14"
}

test "the smallest interaction with an empty combination is refused" {
  expect outline(trial(lost: "a1,b2,c0"))
    == "the interaction a:b:c has an empty combination: there's no result for a=a1, b=b2, c=c0. "
      + "To leave the interaction out, use --drop a:b:c"
  expect outline(trial(lost: "b1,c1")).contains("b:c has an empty combination")
  expect outline(trial(lost: "b1,c1")).contains("for b=b1, c=c1.")
  expect outline(trial(lost: "b1,c1"), Scope { dropped: [[2, 3]] }).ends_with("error 11")
}

test "a level that was lost whole is refused" {
  expect outline(experiment.read("a,y\np,1\np,2\nq,\nq,\n"))
    .starts_with("every run at a=q was lost")
}

test "terms can't have more degrees of freedom than the runs" {
  found = experiment.read("block,a,b,y\n1,0,0,1\n1,1,1,2\n2,0,1,3\n2,1,0,5\n")
  expect outline(found)
    .starts_with("the terms need 4 degrees of freedom, but the runs have only 3.")
}

test "an empty combination is refused exactly when a treatment has no run" (
  shape: Shape,
  trials: List<Trial>,
) {
  found = samples.scattered(shape, trials)
  first = if shape.blocks is none { 0 } else { 1 }
  treatments = Set.of(found.runs.map(run => copy run.levels[first..])).size
  has_every_block =
    shape.blocks is none or Set.of(found.runs.map(run => run.levels[0])).size == shape.blocks
  is_full = has_every_block and treatments == shape.a * shape.b * (shape.c else 1)
  var is_refused = false
  _ = Model(found) catch refusal { is_refused = refusal is :empty_combination(_, _) }
  expect is_refused == not is_full
}

fn split(whole: [Text], unit: Text?, rows: Str) -> Experiment {
  experiment.read(as_table(rows), Roles { whole, unit })
}

// The trial above, with these factors on whole plots.
fn split_trial(whole: [Text]) -> Experiment {
  rows = List.filled_by(24, n => "{n / 12},{n / 6 % 2},{n / 2 % 3},{n % 2},{n}")
  split(whole, none, "block,a,b,c,y {rows.join(" ")}")
}

test "whole-plot terms come first, and Plot error has what they leave of the plots" {
  expect outline(split_trial(["c", "b"]))
    == "block 1, b 2, c 1, b:c 2, plots 5, a 1, a:b 2, a:c 1, a:b:c 2, error 6"
  expect outline(split_trial(["c", "b"]), Scope { dropped: [[2, 3]] })
    == "block 1, b 2, c 1, plots 7, a 1, a:b 2, a:c 1, error 8"
  expect outline(split([], "pen", "pen,a,y 1,p,1 1,q,2 2,p,4 2,q,3 3,p,5"))
    == "plots 2, a 1, error 1"
}

test "whole plots are refused in order, after any empty combination" {
  rows = "pen,a,b,y 1,p,u,1 1,p,u,2 2,p,v,4 3,q,u,3"
  expect outline(split(["a"], "pen", rows)).contains("a:b has an empty combination")
  expect outline(split(["a"], "pen", "{rows} 4,q,v,5"))
    == "b varies within no whole plot. If it was applied to whole plots, use --whole b"
  expect outline(split(["a"], "pen", "{rows} 4,q,v,5 4,q,u,NA")).starts_with("b varies within no")
  expect outline(split(["a", "b"], "pen", "{rows} 4,q,v,5"))
    == "the whole plots aren't replicated, so no degrees of freedom are left for Plot error. If "
      + "some were treated alike, --unit names a column that tells them apart"
  expect outline(split(["a"], "pen", "pen,a,b,y 1,p,u,1 1,p,v,2 2,q,u,4 3,q,v,3"))
    .starts_with("the terms need 4 degrees of freedom, but the runs have only 3.")
}

test "whole-plot terms that need more than the plots have are refused as unreplicated" {
  found = split(["a", "b"], none, "block,a,b,y 1,0,0,1 1,1,1,2 2,0,1,3 2,1,0,5")
  expect Model(found) fails Refusal.unreplicated_plots
}
