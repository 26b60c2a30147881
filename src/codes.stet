// Writes each treatment's letters as the code that's printed, such as "ab", "a-d f" or "Z a1".
part proofs/codes

import ./letters { share_a_letter }

const alphabet = "abcdefghijklmnopqrstuvwxyzABCDEFGHIJKLMNOPQRSTUVWXYZ"
const shortest_range = 4

// How a user reads a code. If it has a space, a dash or a digit, it's made of words, and otherwise
// each character is a letter.
pub spec fn symbols_in(code: [u8]) -> [[u8]] {
  if not has_words(code) { return code.map(c => [c]) }
  code.parts(' ').flat_map(word => symbols_in_word(word))
}

spec fn has_words(code: [u8]) -> Bool {
  any c in code { c == ' ' or c == '-' or '0' <= c <= '9' }
}

// A word is one letter, or a range, which stands for every letter from its first to its last.
spec fn symbols_in_word(word: [u8]) -> [[u8]] {
  ends = word.parts('-')
  if ends.size != 2 { return [word] }
  range_list(number_of(ends[0]), number_of(ends[1]) + 1).map(letter => spelled(letter))
}

pub spec fn codes_share_a_letter(first: [u8], second: [u8]) -> Bool {
  any letter in symbols_in(first) { symbols_in(second).has(letter) }
}

// The bytes that stand for a letter's number.
spec fn spelled(letter: Int) -> [u8] {
  [alphabet.bytes[letter.floor_mod(52)]]
    + if letter < 52 { [] } else { signed_decimal(letter / 52) }
}

// A written letter's place in the order of the letters.
spec fn number_of(word: [u8]) -> Int {
  first = word.first() else return 0
  position = if first >= 'a' { first - 'a' } else { first - 'A' + 26 }
  52 * (parsed_int(word[1..]) else 0) + position
}

// After a to z and A to Z come a1, b1 and so on.
fn symbol(letter: Int) -> Text {
  claim if letter >= 0 { result.bytes == spelled(letter) }

  (round, position) = (letter / alphabet.size, letter % alphabet.size)
  "{alphabet[position..position + 1]}{if round == 0 { "" } else { "{round}" }}"
}

spec fn starts_four_in_a_row(own: [Int], at: Int) -> Bool {
  0 <= at < own.size - 3
    and own[at + 1] == own[at] + 1
    and own[at + 2] == own[at] + 2
    and own[at + 3] == own[at] + 3
}

spec fn has_four_in_a_row(own: [Int]) -> Bool {
  any at in 0..own.size { starts_four_in_a_row(own, at) }
}

// How many of the letters from `start` on go in one word. A range mustn't pass over a gap, since
// it would take in the letters that were skipped, and so could hide a significant difference.
fn word_length(own: [Int], start: Int) -> Int {
  proved require 0 <= start < own.size
  claim 1 <= result <= own.size - start
  claim every at in start..start + result { own[at] == own[start] + at - start }
  claim (result > 1) == starts_four_in_a_row(own, start)

  var end = start + 1
  while end < own.size and own[end] == own[end - 1] + 1 { end += 1 }

  if end - start >= shortest_range { end - start } else { 1 }
}

// Writes a letter, or a range.
fn word_of(first: Int, last: Int) -> Text {
  proved require 0 <= first <= last
  claim symbols_in_word(result) == range_list(first, last + 1).map(letter => spelled(letter))
  claim result.bytes.has('-') == (first < last) and not result.bytes.has(' ')
  claim if first == last and last < 52 { is_plain(result) } else { has_words(result) }

  proof word_reads_back(first, last)
  if first == last { symbol(first) } else { "{symbol(first)}-{symbol(last)}" }
}

fn words_of(own: [Int]) -> List<Text> {
  proved require every letter in own { letter >= 0 }
  claim result.flat_map(word => symbols_in_word(word)) == own.map(letter => spelled(letter))
  claim (any word in result { word.bytes.has('-') }) == has_four_in_a_row(own)
  claim every word in result { is_word_of(word, own) }
  claim if own.size > 0 { result.size > 0 }

  var words = List<Text>(), start = 0
  while start < own.size {
    // The words so far read back as the letters so far.
    invariant words.flat_map(word => symbols_in_word(word))
      == own[..start].map(letter => spelled(letter))
    invariant (any word in words { word.bytes.has('-') })
      == any at in 0..start { starts_four_in_a_row(own, at) }

    end = start + word_length(own, start)
    prove own[start..end] == range_list(own[start], own[end - 1] + 1)
    words.push(word_of(own[start], own[end - 1]))
    start = end
  }

  words
}

fn is_range(word: Str) -> Bool { word.has('-') }

// `table_has_numbers` says whether any letter in the whole table has a number, as a1 does.
fn code_of(own: [Int], table_has_numbers: Bool) -> Text {
  proved require own.size > 0,
    every letter in own { letter >= 0 and (letter < 52 or table_has_numbers) }
  claim symbols_in(result) == own.map(letter => spelled(letter))
  claim result.bytes.has('-') == has_four_in_a_row(own)

  words = words_of(own)
  is_spaced = table_has_numbers or words.any(word => is_range(word))
  proof code_reads_back(words.map(word => word.bytes), is_spaced)
  words.join(if is_spaced { " " } else { "" })
}

pub fn any_has_range(codes: [Text]) -> Bool { codes.any(code => code.has('-')) }

// Writes each treatment's code. If any letter needs a number, spaces keep the letters apart.
pub fn write(letters: [List<Int>]) -> List<Text> {
  proved require every own in letters {
    own.size > 0 and every letter in own { letter >= 0 }
  }

  claim result.size == letters.size
  claim every a in 0..letters.size {
    every b in 0..letters.size {
      codes_share_a_letter(result[a], result[b]) == share_a_letter(letters[a], letters[b])
    }
  }

  has_numbers = letters.any(own => own.any(letter => letter >= alphabet.size))
  written = letters.map(own => code_of(own, has_numbers))
  prove every a in 0..letters.size {
    every b in 0..letters.size {
      codes_share_a_letter(written[a], written[b]) == share_a_letter(letters[a], letters[b])
    }
  } by {
    sharing_survives_spelling(letters[a], letters[b], written[a], written[b])
  }

  written
}
