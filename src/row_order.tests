// The order of the rows changes nothing.
import random
import server/scenarios { run_command }
import ./command { with_tool }
import ./samples { Shape, Trial, rows_of, table_of }
import ./split_samples { drawn_split }

test "the order of the rows changes nothing" (shape: Shape, trials: List<Trial>, seed: u8)
    with scenarios {
  found = samples.covered(shape, trials, seed)
  rows = rows_of(found, (_, value) => "{value}e-1")
  var shuffled = copy rows, rng = random.new(u64(seed))
  rng.shuffle(edit shuffled)
  with_tool(() => {
    expect run_command("--order 2", input: table_of(found, rows))
      == run_command("--order 2", input: table_of(found, shuffled))
  })
}

test "the order of the rows changes nothing with whole plots" (shape: Shape, seed: u16)
    with scenarios {
  // Levels are so far apart that the report has more digits than the fit, and any rounding shows.
  var split = drawn_split(shape, seed), rng = random.new(u64(seed))
  for edit run in split.found.runs { run.response += 1e9 * F64(run.levels.sum()) }
  var shuffled = split.rows()
  rng.shuffle(edit shuffled)
  with_tool(() => {
    expect split.analyze(shuffled) == split.analyze(split.rows())
  })
}
