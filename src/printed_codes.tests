// Reads a printed code as a user would, with no help from the code that writes it.

// A letter's place in the order a to z, A to Z, a1, b1 and so on.
fn place_of(letter: Str) -> Int {
  round = if letter.size == 1 { 0 } else { letter[1..].to_int() else panic("not a letter") }
  52 * round + if letter[0] >= 'a' { Int(letter[0] - 'a') } else { 26 + Int(letter[0] - 'A') }
}

// The places of the first and last letters of each range in a code. A single letter is both.
pub fn spans_in(code: Str) -> List<(Int, Int)> {
  words: List<Str> = if code.bytes.all(c => c.is_letter()) {
    List.filled_by(code.size, at => code[at..at + 1])
  } else {
    code.split(' ').list()
  }

  words.map(word => {
    (first, last) = word.cut('-')
    (place_of(first), place_of(last else first))
  })
}

pub fn letters_in(code: Str) -> List<Int> {
  spans_in(code).flat_map(((first, last)) => List.filled_by(last - first + 1, step => first + step))
}

pub fn shared_letters(first: Str, second: Str) -> List<Int> {
  others = letters_in(second)
  letters_in(first).filter(letter => others.has(letter))
}
