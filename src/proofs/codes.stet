// Lemmas which show that a written code reads back as the letters that it was made from.
part of codes

proof fn spellings_differ(a: Int, b: Int) {
  require a >= 0, b >= 0
  claim (spelled(a) == spelled(b)) == (a == b)

  prove if spelled(a) == spelled(b) { a % 52 == b % 52 }
}

proof fn spelling_is_a_word(letter: Int) {
  require letter >= 0
  claim not spelled(letter).has(' ') and not ('0' <= spelled(letter)[0] <= '9')
  claim not spelled(letter).has('-')
  claim (spelled(letter).size == 1) == (letter < 52)
  claim if letter >= 52 { '0' <= spelled(letter)[1] <= '9' }
}

proof fn characters_split(words: [[u8]]) {
  require every word in words { word.size == 1 }
  claim words.join("") == words.map(word => word[0])
}

// A single letter with no number, which needs no space beside it.
spec fn is_plain(word: [u8]) -> Bool { word.size == 1 and not has_words(word) }

// A word is plain unless it's a range, or the code has a letter with a number.
spec fn is_word_of(word: [u8], own: [Int]) -> Bool {
  not word.has(' ')
    and (is_plain(word) or word.has('-') or has_words(word) and any letter in own { letter >= 52 })
}

proof fn joining_keeps_dashes(words: [[u8]], separator: [u8]) {
  require not separator.has('-')
  claim words.join(separator).has('-') == any word in words { word.has('-') }

  if words.size > 1 { joining_keeps_dashes(words[..words.size - 1], separator) }
}

proof fn code_reads_back(words: [[u8]], is_spaced: Bool) {
  require words.size > 0,
    every word in words {
      is_plain(word) or is_spaced and has_words(word) and not word.has(' ')
    }

  claim symbols_in(words.join(if is_spaced { " " } else { "" }))
    == words.flat_map(word => symbols_in_word(word))
  claim words.join(if is_spaced { " " } else { "" }).has('-') == any word in words { word.has('-') }

  joining_keeps_dashes(words, if is_spaced { " " } else { "" })
  if not is_spaced { characters_split(words) }
}

proof fn spelling_reads_back(letter: Int) {
  require letter >= 0
  claim number_of(spelled(letter)) == letter
}

spec fn word_for(first: Int, last: Int) -> [u8] {
  if first == last { spelled(first) } else { spelled(first) + ['-'] + spelled(last) }
}

proof fn word_reads_back(first: Int, last: Int) {
  require 0 <= first <= last
  claim symbols_in_word(word_for(first, last))
    == range_list(first, last + 1).map(letter => spelled(letter))
  claim word_for(first, last).has('-') == (first < last) and not word_for(first, last).has(' ')
  claim if first == last and last < 52 {
    is_plain(word_for(first, last))
  } else {
    has_words(word_for(first, last))
  }

  spelling_is_a_word(first)
  spelling_is_a_word(last)
  spelling_reads_back(first)
  spelling_reads_back(last)  // Both ends read back, so the letters between them do too.
}

proof fn sharing_survives_spelling(
  first: [Int],
  second: [Int],
  first_code: [u8],
  second_code: [u8],
) {
  require every letter in first { letter >= 0 }, every letter in second { letter >= 0 }
  require symbols_in(first_code) == first.map(letter => spelled(letter))
  require symbols_in(second_code) == second.map(letter => spelled(letter))
  claim codes_share_a_letter(first_code, second_code) == share_a_letter(first, second)

  prove every a in first {
    every b in second { (spelled(a) == spelled(b)) == (a == b) }
  } by {
    spellings_differ(a, b)
  }
}
