import ./model { trial }

test "names of interactions are checked" {
  expect parse_interaction(trial(), "a:x") fails BadTable {
    message: "\"x\" isn't one of the factors",
  }

  expect parse_interaction(trial(), "a:block") fails BadTable { .. }
  expect parse_interaction(trial(), "a:a") fails BadTable { message: "a:a names a twice" }
  expect parse_interaction(trial(), "a") fails BadTable { .. }
  expect parse_factors(experiment.read("N:P,y\np,1\np,2\nq,3\n"), "N:P") == [0]
}
