// These tests check every printed number against the model in reference.tests.
import random
import server/scenarios
import ./command { with_tool }
import ./experiment { Experiment, Factor, Run }
import ./plain
import ./reference { check_numbers, check_split_numbers }
import ./samples { Shape, Trial }
import ./split_samples { drawn_split }

// It's in blocks, with runs lost, that the two sums of squares part ways, that the means get
// unequal errors, and that they're correlated.
test "every number is right when runs are lost from full blocks" with scenarios {
  shape = each(Shape { blocks: 3, a: 2, b: 3, c: none }, Shape { blocks: 2, a: 3, b: 2, c: 2 })
  var planned = samples.scattered(shape, []), rng = random.new(1)
  planned.runs = plain.every_run(planned).map(run => {
    Run { ..run, response: F64(9 * run.levels.sum() + rng.below(30)) }
  })

  order = each(1, 3)
  with_tool(() => {
    expect check_numbers(planned, lost: [0, 2, 7, 9, 17], order: order) > 0
  })
}

test "every number is right, or the model is rightly refused" (
  shape: Shape,
  trials: List<Trial>,
  seed: u8,
) with scenarios {
  // Only extra runs are lost, so that no combination is empty.
  lost = List.filled_by(min(trials.size, 30) / 4, n => 4 * n)
  with_tool(() => {
    _ = check_numbers(samples.covered(shape, trials, seed), lost, order: 1 + Int(seed % 3))
  })
}

// The blocks' adjusted sum of squares is found another way once they outnumber the other columns.
test "every number is right for few blocks or many, with repeats and runs lost" with scenarios {
  var planned = samples.scattered(Shape { blocks: 2, a: 2, b: 2, c: none }, []), rng = random.new(3)
  planned.factors[0].levels = List.filled_by(each(4, 5, 9), level => "{level}")
  grid = plain.every_run(planned)
  planned.runs = (grid + grid[..6]).map(run => {
    Run { ..run, response: F64(9 * run.levels.sum() + rng.below(30)) }
  })

  with_tool(() => {
    expect check_numbers(planned, lost: [0, 7, 9, 10], order: 2) > 0
  })
}

test "every number is right for a Latin square with runs lost" with scenarios {
  levels: List<Text> = ["0", "1", "2", "3", "4"]
  var planned = Experiment { response: "y", factors: [], runs: [], lost_lines: [], unused: [] }
  for name in ["block", "rep", "a"] {
    planned.factors.push(Factor { name, levels, is_block: name != "a" })
  }

  var rng = random.new(2)
  for n in 0..25 {
    (row, column, a) = (n / 5, n % 5, (n / 5 + 2 * n) % 5)
    planned.runs.push(Run {
      levels: [row, column, a],
      response: F64(20 * row - 7 * column + 6 * a + rng.below(15)),
    })
  }

  with_tool(() => {
    expect 0 < check_numbers(planned, lost: [1, 8, 9, 22], order: 1) < 10
  })
}

test "with whole plots, every number is right, or the model is rightly refused" (
  shape: Shape,
  seed: u16,
) with scenarios {
  with_tool(() => { _ = check_split_numbers(drawn_split(shape, seed)) })
}

test "every number is right for whole plots in which some pairs differ" with scenarios {
  shape = each(Shape { blocks: 3, a: 2, b: 3, c: none }, Shape { blocks: none, a: 3, b: 2, c: 2 })
  with_tool(() => {
    differing = List.filled_by(8, seed => check_split_numbers(drawn_split(shape, u16(seed))))
    expect differing.count(n => n > 0) >= 5
  })
}
