// Reads the run table's text into rows of trimmed cells, and a cell into a result.
import csv
import unicode

// Within these limits, sums of squares can neither overflow nor vanish.
const smallest_result = 1e-100
const largest_result = 1e100

const lost_marks: List<Text> = ["", "na", "n/a", "nan", ".", "*", "-"]

// Why the table, or what the options say about it, is refused.
pub data BadTable { message: Text }

pub data Row { line: Int, cells: List<Text> }
pub data Sheet { names: List<Text>, rows: List<Row> }

pub fn refuse(message: Str) -> BadTable { BadTable { message } }

// Two stray quotes, such as ditto marks, make one cell of all that's between them. If that joins
// rows, the cells hold a line break and a whole row's separators.
fn hides_a_row(cells: [Text], separator: csv.Separator) -> Bool {
  cells.any(cell => cell.has('\n'))
    and cells.sum(cell => cell.bytes.count(byte => byte == separator)) >= cells.size - 1
}

const spaces_and_tabs = ascii_set(" \t")

// Empties each line of only spaces and tabs that's outside quotes, so that the reader counts it and
// passes over it.
fn empty_blank_lines(text: Str) -> Text {
  var lines = List<Str>(), is_in_quotes = false
  for line in text.trim_prefix("\u{feff}").split('\n') {
    trimmed = line.trim_chars(spaces_and_tabs)
    lines.push(if is_blank_line(line) and not is_in_quotes { trimmed } else { line })
    if line.count("\"") % 2 == 1 { is_in_quotes = not is_in_quotes }
  }

  lines.join("\n")
}

fn is_blank_line(line: Str) -> Bool {
  line.trim_suffix("\r").trim_chars(spaces_and_tabs).is_empty()
}

fn split_into_cells(written: Str) -> Sheet {
  text = empty_blank_lines(written)

  // The guess goes by the start of the text, which blank lines mustn't use up.
  separator =
    csv.guess_separator(text.split('\n').filter(line => not is_blank_line(line)).join("\n"))
  var reader = csv.named_reader(text, separator)
  reader.rename_columns(name => unicode.trim(name))
  var rows = List<Row>()
  while reader.next() {
    if hides_a_row(reader.row, separator) {
      fail refuse(
        "line {reader.line}: a quote joins this row to the next. Take out the quote, or the line "
          + "break that's inside the cell"
      )
    }

    cells: List<Text> = reader.row.map(cell => copy unicode.trim(cell))
    if cells.any(cell => not cell.is_empty()) { rows.push(Row { line: reader.line, cells }) }
  }

  // Spreadsheets leave blank columns at the right, which mustn't be taken for the response.
  var names = copy reader.names
  while names.last() == "" and rows.all(row => row.cells[names.size - 1].is_empty()) {
    _ = names.pop()
  }

  for column, edit name in names {
    if name.is_empty() { name = "column {column + 1}" }
  }

  Sheet { names, rows }
}

pub fn Sheet.new(input: [u8]) -> Sheet {
  text = input.utf8() else fail refuse("the table isn't UTF-8 text")
  sheet = split_into_cells(text) catch csv.ParseError(e) {
    fail refuse("line {e.line}: {e.kind.message()}")
  }

  if sheet.rows.is_empty() {
    fail refuse("the table needs a header, and then a row for each run")
  }

  sheet
}

// This goes by the digits, since a number as small as 1e-400 is read as 0 too.
fn is_written_as_zero(number: Str) -> Bool {
  digits = number.cut('e').0.cut('E').0
  not digits.bytes.any(digit => digit is '1'..='9')
}

pub fn is_lost_mark(cell: Str) -> Bool { lost_marks.has(cell.lower_ascii()) }

// Returns none if the run was lost.
pub fn read_result(row: Row, column: Int, name: Str) -> F64? {
  cell = row.cells[column]
  if is_lost_mark(cell) { return none }

  value = cell.to_float()
    else fail refuse("line {row.line}: the response, {name}, is \"{cell}\", which isn't a number")
  if not is_written_as_zero(cell) and not (smallest_result <= value.abs() <= largest_result) {
    fail refuse(
      "line {row.line}: {cell} is out of range: a result is 0, or 1e-100 to 1e100 in size"
    )
  }

  value
}
