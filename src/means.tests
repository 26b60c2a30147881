import ./chance { Chance, Errors }
import ./model { Scope }
import ./plain
import ./roles { Roles }
import ./samples { Shape, Trial }

pub fn summary(text: Str, factors: [Int]) -> Text {
  found = experiment.read(text)
  chosen = Model(found)
  Means(found, Fit(found, chosen), factors).treatments
    .map(treatment => {
      name = combinations.describe(found, factors, treatment.levels)
      "{name} {treatment.estimate.value().to_fixed(3)} ({treatment.run_count})"
    })
    .join("; ")
}

test "a level's mean weighs the other factor's levels alike, however many runs they have" {
  expect summary("a,b,y\np,u,1\np,u,2\np,u,3\np,v,10\nq,u,3\nq,v,6\nq,v,8\n", [0])
    == "a=p 6.000 (4); a=q 5.000 (3)"
}

test "losing a run in a good block doesn't count against a treatment" {
  expect summary("block,a,y\n1,p,11\n1,q,10\n2,p,21\n2,q,20\n3,p,\n3,q,90\n", [1])
    == "a=p 41.000 (2); a=q 40.000 (3)"
}

test "the usual tables leave out one with an empty combination" {
  peas = experiment.read(samples.peas())
  expect usual_tables(peas, Model(peas, Scope { highest_order: 1 })) == [[1], [2], [3], [1, 2, 3]]

  gap = experiment.read(
    samples.peas().lines().filter(line => not line.contains(",1,1,1,")).join("\n")
  )
  chosen = Model(gap, Scope { dropped: [[1, 2], [1, 3]] })
  expect usual_tables(gap, chosen) == [[1], [2], [3], [2, 3]]
  expect usual_tables(gap, Model(gap, Scope { highest_order: 2 }))
    == [[1], [2], [3], [1, 2], [1, 3], [2, 3]]
  expect Means(gap, Fit(gap, chosen), [1, 2, 3]) fails Refusal.untried_treatment(
    [1, 2, 3],
    [1, 1, 1],
  )
}

test "only the highest interactions stand in for a table that has an empty combination" {
  var text = "a,b,c,d,y\n"
  for n in 0..15 { text.add("{n / 8},{n / 4 % 2},{n / 2 % 2},{n % 2},{n}\n") }
  found = experiment.read(text)
  chosen = Model(found, Scope { dropped: [[1, 3], [2, 3]] })
  expect usual_tables(found, chosen) == [[0], [1], [2], [3], [0, 3], [0, 1, 2]]
}

test "whole plots don't change the usual tables, or their order" {
  var text = "block,a,b,c,d,y\n"
  for n in 0..each(30, 32) {
    text.add("{n % 2},{n / 16},{n / 8 % 2},{n / 4 % 2},{n / 2 % 2},{n}\n")
  }

  (flat, split) = (experiment.read(text), experiment.read(text, Roles { whole: ["b", "d"] }))
  scope = Scope { highest_order: 2 }
  expect usual_tables(split, Model(split, scope)) == usual_tables(flat, Model(flat, scope))
}

test "means and their errors agree with plain projections" (
  shape: Shape,
  trials: List<Trial>,
  seed: u8,
) {
  found = samples.covered(shape, trials, seed)
  chosen = Model(found, Scope { highest_order: 1 + Int(seed % 3) }) catch _ { return }
  fit = Fit(found, chosen) catch _ { return }
  terms = chosen.terms.map(term => term.factors)
  tables = usual_tables(found, chosen)
  factors = tables[trials.size % tables.size]
  treatments = Means(found, fit, factors).treatments
  expect treatments.sum(treatment => treatment.run_count) == found.runs.size

  (first, last) = (treatments[0], treatments[treatments.size - 1])
  expect treatments.all(each => {
    last.estimate.value() - 1e-6 <= each.estimate.value() <= first.estimate.value() + 1e-6
  })

  weights = plain.weights_of_mean(found, terms, factors, first.levels)
  mean = plain.dot(weights, found.runs.map(run => run.response))
  expect first.estimate.value().is_near(mean, 1e-8)
  errors = Errors { runs: Chance { variance: 4.0, df: 1 } }
  expect first.estimate.standard_error(errors)
    .is_near(2.0 * plain.dot(weights, weights).sqrt(), 1e-8)

  var contrast = plain.weights_of_mean(found, terms, factors, last.levels)
  for i, weight in weights { contrast[i] -= weight }
  expect first.estimate.error_of_difference(last.estimate, errors).standard_error
    .is_near(2.0 * plain.dot(contrast, contrast).sqrt(), 1e-8)
}
