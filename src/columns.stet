// Decides which columns are used, and finds their levels.
part of experiment

// A column that's used. `positions` has one in `factor.levels` for each run that has a result.
data Column { index: Int, factor: Factor, positions: List<Int> }

// Each comes from a different column of the table, and they're in the table's order.
spec fn are_in_order(columns: [Column]) -> Bool {
  every i in 0..columns.size {
    every j in 0..i { columns[j].index < columns[i].index }
  }
}

// Levels are sorted, as numbers if they all are, so that the order of the rows doesn't show.
pub fn sorted_levels(levels: [Text]) -> List<Text> {
  sorted = levels.sorted()
  if sorted.any(level => level.to_float() is none) { return sorted }
  sorted.sorted_by(level => level.to_float() else panic("every level is a number"))
}

fn levels_in(rows: [Row], column: Int) -> List<Text> {
  sorted_levels(Set.of(rows.map(row => row.cells[column])).keys())
}

fn positions_in<K: Key + Copy>(levels: [K], values: [K]) -> List<Int> {
  claim result.size == values.size
  claim every i, at in result { 0 <= at < levels.size and levels[at] == values[i] }
  claim every i in 0..values.size {
    every j in 0..values.size { (result[i] == result[j]) == (values[i] == values[j]) }
  }

  var positions = Map<K, Int>()
  for position, level in levels {
    invariant every seen, at in positions { 0 <= at < levels.size and levels[at] == seen }

    positions[level] = position
  }

  values.map(value => positions.get(value) else panic("a level is listed"))
}

// Lost runs count here, or blocks that are each down to one run would pass for labels. But a mark
// that only lost runs have isn't a value, since such a run lacks its other measurements too.
fn repeats_any(sheet: Sheet, column: Int, levels: [Text], completed: [Row]) -> Bool {
  values = Set.of(levels.filter(level => {
    not is_lost_mark(level) or completed.any(row => row.cells[column] == level)
  }))

  sheet.rows.count(row => values.has(row.cells[column])) > values.size
}

// Sorts the columns other than the response and the unit into used and unused ones, in their order.
fn classify_columns(
  sheet: Sheet,
  roles: Roles,
  response: Int,
  completed: [Row],
) -> (List<Column>, List<(Text, Unused)>) {
  var columns = List<Column>(), unused = List<(Text, Unused)>()
  for column, name in sheet.names {
    role = roles.intended_role(name)
    if column == response or role is :unit { continue }
    if role is :ignored {
      unused.push((name, :ignored))
      continue
    }

    // Nothing needs to be known about a block that was lost whole, but a lost level must be named.
    is_block = role is :block
    rows: [Row] = if is_block { completed } else { sheet.rows }
    levels = levels_in(rows, column)
    if levels.size == 1 {
      unused.push((name, :constant))
    } else if not roles.asks_for(name) and not repeats_any(sheet, column, levels, completed) {
      unused.push((name, :label))
    } else if rows.first_where(row => row.cells[column].is_empty()) is some(row) {
      fail refuse("line {row.line}: {name} is blank. Fill it in, or use --ignore")
    } else {
      cells: List<Str> = completed.map(row => row.cells[column][..])
      positions = positions_in(levels.map(level => level[..]), cells)
      columns.push(Column { index: column, factor: Factor { name, levels, is_block }, positions })
    }
  }

  (columns, unused)
}
