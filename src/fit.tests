import math
import random
import ./experiment { Run }
import ./model { Scope }
import ./plain
import ./refusal { Refusal }
import ./roles { Roles }
import ./samples { Count, Shape, Trial }

fn fitted(text: Str, scope: Scope = Scope {}) -> Fit {
  found = experiment.read(text)
  Fit(found, Model(found, scope))
}

fn printed(fit: Fit) -> Text {
  squares = fit.term_squares.map(term => term.sequential) + [fit.error.squares, fit.total_squares]
  squares.map(value => value.to_fixed(3)).join(" ")
}

test "gives the published sums of squares" {
  expect printed(fitted(samples.batteries())) == "10683.722 39118.722 9613.778 18230.750 77646.972"
  expect printed(fitted(samples.peas(), Scope { highest_order: 2 }))
    == "343.295 189.282 8.402 95.202 21.282 33.135 0.482 185.287 876.365"
}

test "a term that's confounded with blocks is refused" {
  expect fitted(samples.peas()) fails Refusal.confounded([1, 2, 3])
}

test "a large offset costs no digits" {
  fit = fitted("a,y\np,1000000000001\np,1000000000003\nq,1000000000005\nq,1000000000007\n")
  expect fit.term_squares[0].adjusted.is_near(16.0, 1e-12)
  expect fit.error.squares.is_near(4.0, 1e-12)
}

test "rounding isn't mistaken for chance, nor a little chance for rounding" {
  additive = Scope { highest_order: 1 }
  expect fitted("a,y\np,0.1\np,0.1\np,0.1\nq,0.1\n").error.variance is none
  expect fitted("a,b,y\np,u,0.1\np,v,0.3\nq,u,0.7\nq,v,0.9\n", additive).error.variance is none
  expect fitted(
    "a,b,y\np,u,1e9\np,v,1000000000.3\nq,u,1000000000.6\nq,v,1000000000.9\n",
    additive,
  ).error.variance is none
  expect fitted("a,b,y\np,u,0.1\np,v,0.3\nq,u,0.7\nq,v,0.9000000001\n", additive).error.variance
    is not none
}

test "one shared block is enough to tell a factor from the blocks, among many runs" {
  text = "block,a,y\n1,q,3\n" + "1,p,1\n2,q,7\n".repeat(2000)
  expect fitted(text).term_squares[1].adjusted.is_near(4.0 * 2000.0 / 2001.0, 1e-6)
}

// Rounding for the report would hide a difference in all but a few experiments.
test "the order of the runs doesn't change one bit of the fit" (seed: u8) {
  var found = experiment.read(samples.peas()), rng = random.new(u64(seed))
  found.runs += found.runs.map(run => Run { ..run, response: 100.0 * rng.float() })
  found.runs += found.runs[..30].map(run => Run { ..run, response: rng.float() })
  chosen = Model(found, Scope { highest_order: 2 })
  in_order = Fit(found, chosen)
  rng.shuffle(edit found.runs)
  expect Fit(found, chosen) == in_order
}

test "the sums of squares agree with plain projections" (
  shape: Shape,
  trials: List<Trial>,
  seed: u8,
  order: Count,
) {
  found = samples.covered(shape, trials, seed)
  chosen = Model(found, Scope { highest_order: order - Int(seed % 2) }) catch refusal {
    expect refusal is :too_few_runs(_)
    return
  }

  terms = chosen.terms.map(term => term.factors)
  rank = plain.basis_of(plain.design(found, terms, found.runs)).size
  fit = Fit(found, chosen) catch _ {
    expect found.runs.size - rank > chosen.error_df
    return
  }

  expect found.runs.size - rank == chosen.error_df
  error = plain.unexplained(found, plain.design(found, terms, found.runs))
  expect fit.error.squares.is_near(error, 1e-6)
  var left = plain.unexplained(found, plain.design(found, [], found.runs))
  expect fit.total_squares.is_near(left, 1e-6)
  for index, squares in fit.term_squares {
    after = plain.unexplained(found, plain.design(found, terms[..index + 1], found.runs))
    expect squares.sequential.is_near(left - after, 1e-6)
    left = after
    others = plain.design(found, terms[..index] + terms[index + 1..], found.runs)
    expect squares.adjusted.is_near(plain.unexplained(found, others) - error, 1e-6)
  }

  explained = math.sum_of(fit.term_squares, squares => squares.sequential)
  expect (explained + fit.error.squares).is_near(fit.total_squares, 1e-6)
}

fn fitted_in_plots(text: Str, whole: [Text], unit: Text? = none) -> Fit {
  found = experiment.read(text, Roles { whole, unit })
  Fit(found, Model(found))
}

test "gives the published sums of squares of a split plot" {
  fit = fitted_in_plots(samples.oats(), ["variety"])
  expect printed(fit) == "15875.278 1786.361 20020.500 321.750 7968.750 51985.944"
  plots = fit.errors()?.plots else panic("the plots vary")
  expect plots.df == 10 and plots.variance.is_near(601.331, 1e-3)
}

test "a whole-plot term's adjusted squares weigh its plots alike, however many runs they have" {
  // The plots' means are 1, 5, 10 and 12. So the levels differ by 8, with a variance of 5/6.
  fit = fitted_in_plots("a,pen,y\np,1,0\np,1,1\np,1,2\np,2,5\nq,1,10\nq,2,12\n", ["a"], "pen")
  expect fit.term_squares[0].adjusted.is_near(64.0 * 6.0 / 5.0, 1e-12)
  expect (fit.plot_error else panic("there are plots")).residual.squares.is_near(14.0, 1e-12)
}

test "rounding isn't mistaken for Plot error, nor a little Plot error for rounding" {
  text = "a,pen,y\np,1,0.1\np,1,0.5\np,2,0.3\nq,1,0.7\nq,2,0.7"
  expect fitted_in_plots(text, ["a"], "pen").testing is :untested(:plots_fit_exactly)
  expect fitted_in_plots("{text}000000001", ["a"], "pen").errors() is not none
}

test "a term that's confounded with the blocks or the plots is named" {
  between_blocks = "block,a,pen,y\n1,p,1,1\n1,p,1,3\n1,p,2,2\n2,q,1,4\n2,q,2,7\n"
  expect fitted_in_plots(between_blocks, ["a"], "pen") fails Refusal.confounded([1])
  expect fitted_in_plots(samples.peas(), [], "block") fails Refusal.confounded([0, 1, 2])
}
