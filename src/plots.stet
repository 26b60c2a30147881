// Finds which whole plot each run is in.
part of experiment

// These are the positions of the blocks, and of the factors that were applied to whole plots.
spec fn are_whole_positions(positions: [Int], factors: [Factor], whole: [Text]) -> Bool {
  every k: Int {
    positions.has(k)
      == (factors.get(k) is some(factor) and (factor.is_block or whole.has(factor.name)))
  }
}

// Two runs are in one whole plot exactly when they agree in these factors, and in any unit column.
spec fn are_in_plots(runs: [Run], whole: [Int], rows: [Row], unit: Int?) -> Bool {
  runs.size == rows.size and every i, one in runs {
    every j, other in runs {
      (one.plot == other.plot)
        == ((every k in whole { one.levels.get(k) == other.levels.get(k) })
          and if unit is some(column) {
            rows[i].cells.get(column) == rows[j].cells.get(column)
          } else {
            true
          })
    }
  }
}

// The plots that are counted are just those that have a run.
spec fn has_plot_count(runs: [Run], count: Int) -> Bool {
  (every run in runs { 0 <= run.plot < count }) and every plot in 0..count {
    any run in runs { run.plot == plot }
  }
}

fn whole_plot_factors(factors: [Factor], whole: [Text]) -> List<Int> {
  claim if succeeds { are_whole_positions(result, factors, whole) }

  for name in whole {
    if not factors.any(factor => factor.name == name and not factor.is_block) {
      fail refuse("\"{name}\" isn't one of the factors, so --whole can't name it")
    }
  }

  var positions = List<Int>()
  for position, factor in factors {
    if factor.is_block or whole.has(factor.name) { positions.push(position) }
  }

  positions
}

// A run's levels of the blocks and whole-plot factors, and its unit label.
type PlotKey = (List<Int>, Text)

// Returns each key's number, and how many different keys there are. They're numbered in sorted
// order, so that the order of the rows doesn't show.
fn numbered(keys: [PlotKey]) -> (List<Int>, Int) {
  claim result.0.size == keys.size and every i in 0..keys.size {
    every j in 0..keys.size { (result.0[i] == result.0[j]) == (keys[i] == keys[j]) }
  }

  claim every number in result.0 { 0 <= number < result.1 }
  claim every number in 0..result.1 { result.0.has(number) }

  different = Set.of(keys).keys().sorted()
  prove every i in 0..different.size {
    every j in 0..i { different[i] != different[j] }
  }

  prove every key in different { keys.has(key) }
  (positions_in(different, keys), different.size)
}

fn find_plots(
  sheet: Sheet,
  roles: Roles,
  completed: [Row],
  factors: [Factor],
  edit runs: List<Run>,
) -> Plots {
  proved require runs.size == completed.size
  claim runs.size == old runs.size
    and every index, run in runs { identical(run, Run { ..(old runs)[index], plot: run.plot }) }
  claim if succeeds { are_whole_positions(result.factors, factors, roles.whole) }
  claim if succeeds {
    are_in_plots(runs, result.factors, completed, roles.unit_column(sheet.names))
  }

  claim if succeeds { has_plot_count(runs, result.count) }

  whole = whole_plot_factors(factors, roles.whole)
  unit = roles.unit_column(sheet.names)
  if unit is some(column)
      and completed.first_where(row => row.cells[column].is_empty()) is some(row) {
    fail refuse("line {row.line}: {sheet.names[column]} is blank. Fill in its whole plot's label")
  }

  keys: List<PlotKey> = List.filled_by(runs.size, index => {
    label: Text = if unit is some(column) { completed[index].cells[column] } else { "" }
    (whole.map(factor => runs[index].levels[factor]), label)
  })

  (positions, count) = numbered(keys)
  for index, edit run in runs { run.plot = positions[index] }

  prove every index, run in runs { run.plot == positions[index] }
  Plots { factors: whole, unit: roles.unit, count }
}
