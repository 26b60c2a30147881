// Lemmas which show that a written code reads back as the letters that it was made from.
part of letters

proof fn spellings_differ(a: Int, b: Int) {
  require a >= 0, b >= 0
  claim (spelled(a) == spelled(b)) == (a == b)

  prove if spelled(a) == spelled(b) { a % 52 == b % 52 }
}

proof fn spelling_is_a_word(letter: Int) {
  require letter >= 0
  claim not spelled(letter).has(' ') and not ('0' <= spelled(letter)[0] <= '9')
  claim not spelled(letter).has('-')
  claim (spelled(letter).size == 1) == (letter < 52)
  claim if letter >= 52 { '0' <= spelled(letter)[1] <= '9' }
}

proof fn characters_split(words: [[u8]]) {
  require every word in words { word.size == 1 }
  claim words.join("") == words.map(word => word[0])
}

proof fn code_reads_back(own: [Int], is_short: Bool) {
  require own.size > 0, every letter in own { letter >= 0 and (letter < 52 or not is_short) }
  claim symbols_in(own.map(letter => spelled(letter)).join(if is_short { "" } else { " " }))
    == own.map(letter => spelled(letter))

  claim not own.map(letter => spelled(letter)).join(if is_short { "" } else { " " }).has('-')

  words = own.map(letter => spelled(letter))
  prove every letter in own {
    not spelled(letter).has(' ')
      and not spelled(letter).has('-')
      and not ('0' <= spelled(letter)[0] <= '9')
      and (spelled(letter).size == 1) == (letter < 52)
  }

  if is_short { characters_split(words) } else { spelling_is_a_word(own[0]) }
}

proof fn spelling_reads_back(letter: Int) {
  require letter >= 0
  claim number_of(spelled(letter)) == letter

  prove spelled(letter)[1..] == if letter < 52 { [] } else { signed_decimal(letter / 52) }
}

proof fn range_reads_back(own: [Int]) {
  require own.size > 0, own[0] >= 0, skips_none(own)
  claim symbols_in(spelled(own[0]) + ['-'] + spelled(own[own.size - 1]))
    == own.map(letter => spelled(letter))

  (first, last) = (own[0], own[own.size - 1])
  spelling_reads_back(first)
  spelling_reads_back(last)  // Both ends read back, so the letters between them do too.
  prove own == range_list(first, last + 1)
}

proof fn sharing_survives_spelling(
  first: [Int],
  second: [Int],
  first_code: [u8],
  second_code: [u8],
) {
  require every letter in first { letter >= 0 }, every letter in second { letter >= 0 }
  require symbols_in(first_code) == first.map(letter => spelled(letter))
  require symbols_in(second_code) == second.map(letter => spelled(letter))
  claim codes_share_a_letter(first_code, second_code) == share_a_letter(first, second)

  prove every a in first {
    every b in second { (spelled(a) == spelled(b)) == (a == b) }
  } by {
    spellings_differ(a, b)
  }
}
