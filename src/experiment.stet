// Works out an experiment's layout from its run table.
part blocks, columns, plots

import ./roles { Roles }
import ./sheet { Row, Sheet, is_lost_mark, read_result, refuse }

// A block is a factor that takes part in no interaction, and whose levels aren't compared.
pub data Factor { name: Text, levels: List<Text>, is_block: Bool }

// `levels` has a position in `Factor.levels` for each of the experiment's factors. If there are
// whole plots, `plot` says which the run is in, counting from 0.
pub data Run { levels: List<Int>, response: F64, plot: Int = 0 }

// A whole plot is the runs that agree in these columns. One that's wholly lost isn't counted.
pub data Plots {
  factors: List<Int>,  // The blocks and whole-plot factors, as positions in `Experiment.factors`.
  unit: Text?,
  count: Int,
}

pub table Unused | reason: Str {
  ignored        | "as asked"
  constant       | "it has one value"
  label          | "no value repeats"
  outer_block    | "it only groups other blocks"
}

pub data Experiment {
  response: Text,
  factors: List<Factor>,  // Blocks come first.
  runs: List<Run>,        // These are the runs that have a result.
  lost_lines: List<Int>,
  unused: List<(Text, Unused)>,
  plots: Plots? = none,
}

// Returns the blocks and then the factors, as the analysis takes them, and the columns left out.
fn layout_columns(
  sheet: Sheet,
  roles: Roles,
  response: Int,
  completed: [Row],
) -> (List<Column>, List<(Text, Unused)>) {
  claim if succeeds {
    every column in result.0 { column.positions.size == completed.size }
  }

  // When blocks are within replicates, two runs are in one block exactly when both their replicate
  // and their label agree.
  claim if succeeds and last nested_blocks(replicate, label, _) returned some(_) {
    every column in result.0 {
      if column.index == label.index {
        groups_by_both(column.positions, completed, replicate.index, label.index)
      }
    }
  }

  var (columns, unused) = classify_columns(sheet, roles, response, completed)
  nest_blocks(edit columns, sheet.names, roles, response, completed)

  spec nested = columns
  for name in remove_outer_blocks(edit columns) { unused.push((name, :outer_block)) }
  columns.sort_by(column => not column.factor.is_block)

  // No column was changed by leaving others out, or by the sort.
  prove every column in columns { nested.has(column) }
  (columns, unused)
}

pub fn read(input: [u8], roles: Roles = Roles {}) -> Experiment {
  // Every row is either analyzed or listed as lost.
  claim if succeeds {
    last Sheet.new returned sheet and result.runs.size + result.lost_lines.size == sheet.rows.size
  }

  // The runs are grouped just as their columns were.
  claim if succeeds {
    last layout_columns returned found and every k, column in found.0 {
      result.factors.get(k) == column.factor
        and every index, run in result.runs { run.levels.get(k) == column.positions.get(index) }
    }
  }

  // With either option, two runs are in one whole plot exactly when their blocks, whole-plot
  // factors and unit label all agree.
  claim if succeeds {
    (result.plots is none) == (roles.whole.is_empty() and roles.unit is none)
  }

  claim if succeeds and result.plots is some(plots) {
    last layout_columns(given, _, _, completed) returned _
      and are_whole_positions(plots.factors, result.factors, roles.whole)
      and are_in_plots(result.runs, plots.factors, completed, roles.unit_column(given.names))
      and has_plot_count(result.runs, plots.count)
  }

  sheet = Sheet(input)
  roles.check_names(sheet.names)
  response_column = roles.response_column(sheet.names)
  response = sheet.names[response_column]

  var completed = List<Row>(), runs = List<Run>(), lost_lines = List<Int>()
  for row in sheet.rows {
    if read_result(row, response_column, response) is some(value) {
      completed.push(row)
      runs.push(Run { levels: [], response: value })
    } else {
      lost_lines.push(row.line)
    }
  }

  if runs.is_empty() {
    fail refuse("no run has a result for the response, {response}")
  }

  (columns, unused) = layout_columns(sheet, roles, response_column, completed)
  if columns.all(column => column.factor.is_block) {
    fail refuse("no column is a factor, which needs two or more levels that repeat")
  }

  for index, edit run in runs { run.levels = columns.map(column => column.positions[index]) }

  prove every index, run in runs {
    every k, column in columns { run.levels.get(k) == column.positions.get(index) }
  }

  factors = columns.map(column => column.factor)
  var plots: Plots? = none
  if not roles.whole.is_empty() or roles.unit is not none {
    plots = find_plots(sheet, roles, completed, factors, edit runs)
  }

  Experiment { response, factors, runs, lost_lines, unused, plots }
}
