// Works out an experiment's layout from its run table.
part plots

import ./roles { Roles }
import ./sheet { Row, Sheet, is_lost_mark, read_result, refuse }

// A block is a factor that takes part in no interaction, and whose levels aren't compared.
pub data Factor { name: Text, levels: List<Text>, is_block: Bool }

// `levels` has a position in `Factor.levels` for each of the experiment's factors. If there are
// whole plots, `plot` says which the run is in, counting from 0.
pub data Run { levels: List<Int>, response: F64, plot: Int = 0 }

// A whole plot is the runs that agree in these columns. One that's wholly lost isn't counted.
pub data Plots {
  factors: List<Int>,  // The blocks and whole-plot factors, as positions in `Experiment.factors`.
  unit: Text?,
  count: Int,
}

pub table Unused | reason: Str {
  ignored        | "as asked"
  constant       | "it has one value"
  label          | "no value repeats"
  outer_block    | "it only groups other blocks"
}

pub data Experiment {
  response: Text,
  factors: List<Factor>,  // Blocks come first.
  runs: List<Run>,        // These are the runs that have a result.
  lost_lines: List<Int>,
  unused: List<(Text, Unused)>,
  plots: Plots? = none,
}

// A column that's used. `positions` has one in `factor.levels` for each run that has a result.
data Column { index: Int, factor: Factor, positions: List<Int> }

// Levels are sorted, as numbers if they all are, so that the order of the rows doesn't show.
pub fn sorted_levels(levels: [Text]) -> List<Text> {
  sorted = levels.sorted()
  if sorted.any(level => level.to_float() is none) { return sorted }
  sorted.sorted_by(level => level.to_float() else panic("every level is a number"))
}

fn levels_in(rows: [Row], column: Int) -> List<Text> {
  sorted_levels(Set.of(rows.map(row => row.cells[column])).keys())
}

fn positions_in<K: Key + Copy>(levels: [K], values: [K]) -> List<Int> {
  claim result.size == values.size
  claim every i, at in result { 0 <= at < levels.size and levels[at] == values[i] }
  claim every i in 0..values.size {
    every j in 0..values.size { (result[i] == result[j]) == (values[i] == values[j]) }
  }

  var positions = Map<K, Int>()
  for position, level in levels {
    invariant every seen, at in positions { 0 <= at < levels.size and levels[at] == seen }

    positions[level] = position
  }

  values.map(value => positions.get(value) else panic("a level is listed"))
}

// Whether each level of the inner column occurs with just one level of the outer one.
fn is_nested(inner: Column, outer: Column) -> Bool {
  var outer_of = Map<Int, Int>()
  for run, level in outer.positions {
    if outer_of.get_or_insert(inner.positions[run], level) != level { return false }
  }

  true
}

// A replicate and a label. Their joined name won't do, since 1-1 and 1 read like 1 and 1-1.
type Block = (Text, Text)

// Lists the block of each run that has a result. It's none if the labels stand as they're written.
fn nested_blocks(replicate: Column, label: Column, completed: [Row]) -> List<Block>? {
  if is_nested(label, replicate) or is_nested(replicate, label) { return none }

  blocks: List<Block> = completed.map(row => (row.cells[replicate.index], row.cells[label.index]))
  is_like_latin_square = Set.of(blocks).size == blocks.size
  if is_like_latin_square { none } else { blocks }
}

// The order of the blocks decides how the fit rounds. So that their labels can't change one digit,
// it goes by what their runs have in these other columns.
fn sorted_by_runs(blocks: [Block], completed: [Row], others: [Int]) -> List<Block> {
  var runs = Map<Block, List<List<Text>>>()
  for index, row in completed {
    runs.get_or_insert(blocks[index], []).push(others.map(column => row.cells[column]))
  }

  runs.entry_list().sorted_by(entry => (entry.value.sorted(), entry.key)).map(entry => entry.key)
}

fn Column.relabel(edit self, blocks: [Block], order: [Block]) {
  @factor.levels = order.map(((replicate, label)) => "{replicate}-{label}")
  @positions = positions_in(order, blocks)
}

// Lost runs count here, or blocks that are each down to one run would pass for labels. But a mark
// that only lost runs have isn't a value, since such a run lacks its other measurements too.
fn repeats_any(sheet: Sheet, column: Int, levels: [Text], completed: [Row]) -> Bool {
  values = Set.of(levels.filter(level => {
    not is_lost_mark(level) or completed.any(row => row.cells[column] == level)
  }))

  sheet.rows.count(row => values.has(row.cells[column])) > values.size
}

// Two runs have one position exactly when they agree in both of these columns.
spec fn groups_by_both(positions: [Int], rows: [Row], first: Int, second: Int) -> Bool {
  positions.size == rows.size and every i, one in rows {
    every j, other in rows {
      (positions[i] == positions[j])
        == (one.cells.get(first) == other.cells.get(first)
          and one.cells.get(second) == other.cells.get(second))
    }
  }
}

// Sorts the columns other than the response into factors and unused ones.
fn find_factors(
  sheet: Sheet,
  roles: Roles,
  response: Int,
  completed: [Row],
) -> (List<Column>, List<(Text, Unused)>) {
  claim if succeeds {
    every column in result.0 { column.positions.size == completed.size }
  }

  // When blocks are within replicates, two runs are in one block exactly when both their replicate
  // and their label agree.
  claim if succeeds and last nested_blocks(replicate, label, _) returned some(_) {
    every column in result.0 {
      if column.index == label.index {
        groups_by_both(column.positions, completed, replicate.index, label.index)
      }
    }
  }

  var columns = List<Column>(), unused = List<(Text, Unused)>()
  for column, name in sheet.names {
    invariant every earlier in columns {
      earlier.index < column and earlier.positions.size == completed.size
    }

    invariant every i in 0..columns.size {
      every j in 0..i { columns[j].index < columns[i].index }
    }

    role = roles.intended_role(name)
    if column == response or role is :unit { continue }
    if role is :ignored {
      unused.push((name, :ignored))
      continue
    }

    // Nothing needs to be known about a block that was lost whole, but a lost level must be named.
    is_block = role is :block
    rows: [Row] = if is_block { completed } else { sheet.rows }
    levels = levels_in(rows, column)
    if levels.size == 1 {
      unused.push((name, :constant))
    } else if not roles.asks_for(name) and not repeats_any(sheet, column, levels, completed) {
      unused.push((name, :label))
    } else if rows.first_where(row => row.cells[column].is_empty()) is some(row) {
      fail refuse("line {row.line}: {name} is blank. Fill it in, or use --ignore")
    } else {
      cells: List<Str> = completed.map(row => row.cells[column][..])
      positions = positions_in(levels.map(level => level[..]), cells)
      columns.push(Column { index: column, factor: Factor { name, levels, is_block }, positions })
    }
  }

  if roles.replicate_and_label(sheet.names) is some((replicate_index, label_index))
      and columns.find_where(column => column.index == replicate_index) is some(replicate)
      and columns.find_where(column => column.index == label_index) is some(label)
      and nested_blocks(columns[replicate], columns[label], completed) is some(blocks) {
    var others = columns.map(column => column.index).filter(index => index != columns[label].index)
    if roles.unit_column(sheet.names) is some(unit) { others.push(unit) }
    columns[label].relabel(blocks, sorted_by_runs(blocks, completed, others + [response]))
    prove every column in columns {
      if column.index == columns[label].index {
        groups_by_both(column.positions, completed, columns[replicate].index, columns[label].index)
      }
    }
  }

  // Replicates that are made of whole blocks explain nothing that those blocks don't.
  spec before = columns
  for index in reverse 0..columns.size {
    outer = columns[index]
    is_outer = outer.factor.is_block and columns.any(inner => {
      inner.factor.is_block and inner.index != outer.index and is_nested(inner, outer)
    })

    if is_outer {
      unused.push((columns.remove(index).factor.name, :outer_block))
    }
  }

  columns.sort_by(column => not column.factor.is_block)

  // No column was changed by leaving others out, or by the sort.
  prove every column in columns { before.has(column) }
  (columns, unused)
}

pub fn read(input: [u8], roles: Roles = Roles {}) -> Experiment {
  // Every row is either analyzed or listed as lost.
  claim if succeeds {
    last Sheet.new returned sheet and result.runs.size + result.lost_lines.size == sheet.rows.size
  }

  // The runs are grouped just as their columns were.
  claim if succeeds {
    last find_factors returned found and every k, column in found.0 {
      result.factors.get(k) == column.factor
        and every index, run in result.runs { run.levels.get(k) == column.positions.get(index) }
    }
  }

  // With either option, two runs are in one whole plot exactly when their blocks, whole-plot
  // factors and unit label all agree.
  claim if succeeds {
    (result.plots is none) == (roles.whole.is_empty() and roles.unit is none)
  }

  claim if succeeds and result.plots is some(plots) {
    last find_factors(given, _, _, completed) returned _
      and are_whole_positions(plots.factors, result.factors, roles.whole)
      and are_in_plots(result.runs, plots.factors, completed, roles.unit_column(given.names))
      and has_plot_count(result.runs, plots.count)
  }

  sheet = Sheet(input)
  roles.check_names(sheet.names)
  response_column = roles.response_column(sheet.names)
  response = sheet.names[response_column]

  var completed = List<Row>(), runs = List<Run>(), lost_lines = List<Int>()
  for row in sheet.rows {
    if read_result(row, response_column, response) is some(value) {
      completed.push(row)
      runs.push(Run { levels: [], response: value })
    } else {
      lost_lines.push(row.line)
    }
  }

  if runs.is_empty() {
    fail refuse("no run has a result for the response, {response}")
  }

  (columns, unused) = find_factors(sheet, roles, response_column, completed)
  if columns.all(column => column.factor.is_block) {
    fail refuse("no column is a factor, which needs two or more levels that repeat")
  }

  for index, edit run in runs { run.levels = columns.map(column => column.positions[index]) }

  prove every index, run in runs {
    every k, column in columns { run.levels.get(k) == column.positions.get(index) }
  }

  factors = columns.map(column => column.factor)
  var plots: Plots? = none
  if not roles.whole.is_empty() or roles.unit is not none {
    plots = find_plots(sheet, roles, completed, factors, edit runs)
  }

  Experiment { response, factors, runs, lost_lines, unused, plots }
}
