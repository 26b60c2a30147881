// Reads a printed code as a user would, with no help from the code that writes it.

// A letter's place in the order a to z, A to Z, a1, b1 and so on.
fn place_of(letter: Str) -> Int {
  round = if letter.size == 1 { 0 } else { letter[1..].to_int() else panic("not a letter") }
  52 * round + if letter[0] >= 'a' { Int(letter[0] - 'a') } else { 26 + Int(letter[0] - 'A') }
}

pub fn letters_in(code: Str) -> List<Int> {
  if code.cut('-') is (first, some(last)) {
    return List.filled_by(place_of(last) - place_of(first) + 1, step => place_of(first) + step)
  }

  if code.bytes.all(c => c.is_letter()) {
    List.filled_by(code.size, at => place_of(code[at..at + 1]))
  } else {
    code.words().map(word => place_of(word))
  }
}

pub fn shared_letters(first: Str, second: Str) -> List<Int> {
  others = letters_in(second)
  letters_in(first).filter(letter => others.has(letter))
}
