// Reads a printed table as a user would, with no help from the code that writes it.

pub type Words = List<Text>

// Columns are at least two spaces apart, and a code may have single ones.
fn cells_of(line: Str) -> Words {
  line.split_text("  ").filter(cell => not cell.is_empty()).map(cell => copy cell.trim())
}

// The rows of the last table whose title starts this way, without its header.
pub fn section(output: Str, title: Str) -> List<Words> {
  text = output.split_text("\n\n").list().last_where(part => part.starts_with(title)) else return []
  text.lines()[2..].map(line => cells_of(line))
}

pub fn number(word: Str) -> F64 { word.trim_suffix("%").to_float() else panic("not a number") }
