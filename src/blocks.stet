// Nests blocks within their replicates, and leaves out a column that only groups other blocks.
part of experiment

// Whether each level of the inner column occurs with just one level of the outer one.
fn is_nested(inner: Column, outer: Column) -> Bool {
  var outer_of = Map<Int, Int>()
  for run, level in outer.positions {
    if outer_of.get_or_insert(inner.positions[run], level) != level { return false }
  }

  true
}

// A replicate and a label. Their joined name won't do, since 1-1 and 1 read like 1 and 1-1.
type Block = (Text, Text)

// Lists the block of each run that has a result. It's none if the labels stand as they're written.
fn nested_blocks(replicate: Column, label: Column, completed: [Row]) -> List<Block>? {
  if is_nested(label, replicate) or is_nested(replicate, label) { return none }

  blocks: List<Block> = completed.map(row => (row.cells[replicate.index], row.cells[label.index]))
  is_like_latin_square = Set.of(blocks).size == blocks.size
  if is_like_latin_square { none } else { blocks }
}

// The order of the blocks decides how the fit rounds. So that their labels can't change one digit,
// it goes by what their runs have in these other columns.
fn sorted_by_runs(blocks: [Block], completed: [Row], others: [Int]) -> List<Block> {
  var runs = Map<Block, List<List<Text>>>()
  for index, row in completed {
    runs.get_or_insert(blocks[index], []).push(others.map(column => row.cells[column]))
  }

  runs.entry_list().sorted_by(entry => (entry.value.sorted(), entry.key)).map(entry => entry.key)
}

fn Column.relabel(edit self, blocks: [Block], order: [Block]) {
  @factor.levels = order.map(((replicate, label)) => "{replicate}-{label}")
  @positions = positions_in(order, blocks)
}

// Two runs have one position exactly when they agree in both of these columns.
spec fn groups_by_both(positions: [Int], rows: [Row], first: Int, second: Int) -> Bool {
  positions.size == rows.size and every i, one in rows {
    every j, other in rows {
      (positions[i] == positions[j])
        == (one.cells.get(first) == other.cells.get(first)
          and one.cells.get(second) == other.cells.get(second))
    }
  }
}

// If blocks lie within replicates, gives each a label of its own. `response` is the result's
// column.
fn nest_blocks(
  edit columns: List<Column>,
  header: [Text],
  roles: Roles,
  response: Int,
  completed: [Row],
) {
  proved require are_in_order(columns)
  proved require every column in columns { column.positions.size == completed.size }
  claim every column in columns { column.positions.size == completed.size }
  claim if last nested_blocks(outer, inner, _) returned some(_) {
    every column in columns {
      if column.index == inner.index {
        groups_by_both(column.positions, completed, outer.index, inner.index)
      }
    }
  }

  (replicate_index, label_index) = roles.replicate_and_label(header) else return
  replicate = columns.find_where(column => column.index == replicate_index) else return
  label = columns.find_where(column => column.index == label_index) else return
  blocks = nested_blocks(columns[replicate], columns[label], completed) else return

  var others = columns.map(column => column.index).filter(index => index != label_index)
  if roles.unit_column(header) is some(unit) { others.push(unit) }
  columns[label].relabel(blocks, sorted_by_runs(blocks, completed, others + [response]))
  prove every column in columns {
    if column.index == label_index {
      groups_by_both(column.positions, completed, replicate_index, label_index)
    }
  }
}

// Replicates that are made of whole blocks explain nothing that those blocks don't. This takes out
// each such column, and returns their names.
fn remove_outer_blocks(edit columns: List<Column>) -> List<Text> {
  claim every column in columns { (old columns).has(column) }

  var removed = List<Text>()
  for index in reverse 0..columns.size {
    outer = columns[index]
    is_outer = outer.factor.is_block and columns.any(inner => {
      inner.factor.is_block and inner.index != outer.index and is_nested(inner, outer)
    })

    if is_outer { removed.push(columns.remove(index).factor.name) }
  }

  removed
}
