// Generated experiments that have whole plots.
import random
import server/scenarios { CommandResult, run_command }
import ./experiment { Experiment, Run }
import ./plain
import ./samples { Shape, rows_of }

// `whole` has the positions of the blocks and whole-plot factors, and `units` has each run's label.
pub data Split { found: Experiment, whole: List<Int>, units: List<Int>, order: Int }

// Has up to three plots for each whole-plot treatment in each block, and loses some plots and runs.
pub fn drawn_split(shape: Shape, seed: u16) -> Split {
  var found = samples.scattered(shape, []), rng = random.new(u64(seed))
  var whole = List<Int>(), units = List<Int>(), sizes = Map<List<Int>, Int>()
  for position, factor in found.factors {
    if factor.is_block or rng.below(2) == 0 { whole.push(position) }
  }

  grid = plain.every_run(found)
  is_subsampled = whole.size == found.factors.size
  for run in grid {
    // Each treatment keeps a run in one block, so that no combination is empty.
    is_needed = shape.blocks.map(count => run.levels.sum() % count == 0) else true
    size = sizes.get_or_insert(
      whole.map(k => run.levels[k]),
      rng.below(if grid.size > 18 { 3 } else { 4 }),
    )
    for unit in 0..max(size, if is_needed { 1 } else { 0 }) {
      for _ in 0..if is_subsampled { 1 + rng.below(2) } else { 1 } {
        if rng.below(6) == 0 and not (is_needed and unit == 0) { continue }
        found.runs.push(Run {
          ..run,
          response: F64(9 * run.levels.sum() + 8 * unit + rng.below(30)),
        })

        units.push(unit)
      }
    }
  }

  Split { found, whole, units, order: 1 + rng.below(3) }
}

pub fn Split.rows(self) -> List<Text> {
  rows_of(@found, (index, value) => "{value},{@units[index]}")
}

pub fn Split.analyze(self, rows: [Text], options: Str = "") -> CommandResult {
  names = @found.factors.map(factor => factor.name)
  whole = @whole.map(k => if @found.factors[k].is_block { "" } else { "-w {names[k]} " }).join("")
  run_command(
    "{whole}-u unit --order {@order} {options}",
    input: "{names.join(",")},y,unit\n{rows.join("\n")}\n",
  )
}
