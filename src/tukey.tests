import ./experiment
import ./fit { Fit }
import ./model { Model }
import ./roles { Roles }
import ./samples

// Compares the levels of a table's only factor.
fn compared(groups: [List<F64>], alpha: Alpha = 0.05) -> Tukey {
  var text = "group,y\n"
  for group, results in groups {
    for value in results { text.add("{group},{value}\n") }
  }

  found = experiment.read(text)
  chosen = Model(found)
  fit = Fit(found, chosen)
  errors = fit.errors() else panic("the results vary")
  Tukey(means.Means(found, fit, [0]).treatments, errors, alpha)
}

const plant_growth: List<List<F64>> = [
  [4.17, 5.58, 5.18, 6.11, 4.50, 4.61, 5.17, 4.53, 5.33, 5.14],
  [4.81, 4.17, 4.41, 3.59, 5.87, 3.83, 6.03, 4.89, 4.32, 4.69],
  [6.31, 5.12, 5.54, 5.50, 5.37, 5.29, 4.92, 6.15, 5.80, 5.26],
]

test "agrees with R's TukeyHSD on its PlantGrowth data" {
  tukey = compared(plant_growth)
  var range = copy tukey.range
  (later, earlier, difference, p) =
    each((1, 0, 0.494, 0.1979960), (2, 0, 0.865, 0.0120064), (2, 1, 0.371, 0.3908711))
  comparison = tukey.comparisons[later][earlier]
  expect comparison.difference.is_near(difference, 1e-12)
  expect comparison.margin.is_near(0.6912161, 1e-7)
  expect comparison.p_value(edit range).is_near(p, 1e-7)
}

test "a difference is significant once alpha passes its p-value" {
  expect compared(plant_growth, 0.0120).codes == ["a", "a", "a"]
  expect compared(plant_growth, 0.0121).codes == ["a", "ab", "b"]
  expect compared(plant_growth, 0.198).codes == ["a", "b", "b"]
}

test "a treatment with one run left can be like two that differ" {
  tukey = compared([[11.0], [9.0, 11.0, 9.0, 11.0, 9.0, 11.0], [7.0, 9.0, 7.0, 9.0, 7.0, 9.0]])
  expect tukey.codes == ["ab", "a", "b"]
}

test "in a split plot, a comparison's error depends on whether it's within the whole plots" {
  found = experiment.read(samples.oats(), Roles { whole: ["variety"] })
  fit = Fit(found, Model(found))
  errors = fit.errors() else panic("the results vary")
  treatments = means.Means(found, fit, [1, 2]).treatments
  for later, row in Tukey(treatments, errors, 0.05).comparisons {
    for earlier, comparison in row {
      is_within = treatments[earlier].levels[0] == treatments[later].levels[0]
      expect "{comparison.standard_error.to_fixed(2)} on {comparison.df}"
        == if is_within { "7.68 on 45" } else { "9.72 on 30" }
    }
  }
}
