// Combinations of levels. `factors` lists positions in `Experiment.factors`, and a combination has
// one level for each of those.
import ./experiment { Experiment, Run }

pub spec fn is_combination(experiment: Experiment, factors: [Int], levels: [Int]) -> Bool {
  levels.size == factors.size and every k in 0..factors.size {
    experiment.factors.get(factors[k]) is some(factor) and 0 <= levels[k] < factor.levels.size
  }
}

// A factor that the run lacks counts as a level that's in no combination.
pub spec fn levels_at(run: Run, factors: [Int]) -> [Int] {
  factors.map(factor => run.levels.get(factor) else -1)
}

pub spec fn is_empty_combination(experiment: Experiment, factors: [Int], levels: [Int]) -> Bool {
  is_combination(experiment, factors, levels)
    and every run in experiment.runs { levels_at(run, factors) != levels }
}

pub spec fn is_complete(experiment: Experiment, factors: [Int]) -> Bool {
  every levels: [Int] { not is_empty_combination(experiment, factors, levels) }
}

spec fn is_within(levels: [Int], counts: [Int]) -> Bool {
  levels.size == counts.size and every k in 0..counts.size { 0 <= levels[k] < counts[k] }
}

pub fn of_run(run: Run, factors: [Int]) -> List<Int> {
  claim result == levels_at(run, factors)

  factors.map(factor => run.levels[factor])
}

// Searches the combinations that begin with `start`. It stops at the first gap, so it takes no
// longer than the number of runs allows, however many combinations there are.
fn first_unseen(seen: Set<List<Int>>, counts: [Int], start: [Int]) -> List<Int>? {
  proved require start.size <= counts.size and is_within(start, counts[..start.size])
  claim if result is some(levels) { is_within(levels, counts) and not seen.has(levels) }
  claim if result is none {
    every levels: [Int] {
      if is_within(levels, counts) and start.is_prefix_of(levels) { seen.has(levels) }
    }
  }

  if start.size == counts.size {
    return if seen.has(start) { none } else { copy start }
  }

  for level in 0..counts[start.size] {
    invariant every levels: [Int] {
      if is_within(levels, counts) and start.is_prefix_of(levels) and levels[start.size] < level {
        seen.has(levels)
      }
    }

    if first_unseen(seen, counts, start + [level]) is some(levels) { return levels }
  }

  none
}

pub fn find_empty(experiment: Experiment, factors: [Int]) -> List<Int>? {
  claim if result is some(levels) { is_empty_combination(experiment, factors, levels) }
  claim if result is none { is_complete(experiment, factors) }

  var seen = Set<List<Int>>()
  for index, run in experiment.runs {
    invariant every levels in seen {
      any earlier in experiment.runs[..index] { levels_at(earlier, factors) == levels }
    }

    seen.add(of_run(run, factors))
  }

  counts: List<Int> = factors.map(factor => experiment.factors[factor].levels.size)

  first_unseen(seen, counts, [])
}

// Such as "dose:variety".
pub fn name(experiment: Experiment, factors: [Int]) -> Text {
  factors.map(factor => experiment.factors[factor].name).join(":")
}

pub fn level_names(experiment: Experiment, factors: [Int], levels: [Int]) -> List<Text> {
  List.filled_by(factors.size, k => experiment.factors[factors[k]].levels[levels[k]])
}

// Such as "dose=5, variety=B".
pub fn describe(experiment: Experiment, factors: [Int], levels: [Int]) -> Text {
  var parts = List<Text>()
  for k, position in factors {
    factor = experiment.factors[position]
    parts.push("{factor.name}={factor.levels[levels[k]]}")
  }

  parts.join(", ")
}
