// Reads the names that --drop and --means are given, as positions in `Experiment.factors`.
import ./experiment { Experiment }
import ./sheet { BadTable }

// Splits at each colon that isn't part of a factor's name. The longest name that fits is taken.
fn split_names(experiment: Experiment, text: Str) -> List<Text> {
  parts = text.split(':').list()
  var names = List<Text>(), start = 0
  while start < parts.size {
    var end = start + 1
    for longer in start + 2..=parts.size {
      name = parts[start..longer].join(":")
      if experiment.factors.any(factor => factor.name == name) { end = longer }
    }

    names.push(parts[start..end].join(":"))
    start = end
  }

  names
}

// Reads a name such as "dose:variety", in which the factors may come in any order.
pub fn parse_factors(experiment: Experiment, text: Str) -> List<Int> {
  var factors = List<Int>()
  for name in split_names(experiment, text) {
    position = experiment.factors.find_where(factor => factor.name == name and not factor.is_block)
      else fail BadTable { message: "\"{name}\" isn't one of the factors" }
    if factors.has(position) { fail BadTable { message: "{text} names {name} twice" } }
    factors.push(position)
  }

  factors.sorted()
}

pub fn parse_interaction(experiment: Experiment, text: Str) -> List<Int> {
  factors = parse_factors(experiment, text)
  if factors.size == 1 {
    fail BadTable { message: "{text} isn't an interaction. To leave out a factor, use --ignore" }
  }

  factors
}
