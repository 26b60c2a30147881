import random
import ./printed_codes { letters_in, shared_letters, spans_in }

fn codes_for(size: Size, is_alike: fn(Int, Int) -> Bool) -> List<Text> {
  codes(assign(List.filled_by(size, a => List.filled_by(size, b => {
    a == b or is_alike(min(a, b), max(a, b))
  }))))
}

test "evenly spread means get the usual overlapping runs of letters" {
  expect codes_for(5, (a, b) => b - a <= 2) == ["a", "ab", "abc", "bc", "c"]
  expect codes_for(3, (_, _) => true) == ["a", "a", "a"]
  expect codes_for(3, (_, _) => false) == ["a", "b", "c"]
  expect codes_for(0, (_, _) => false) == []
}

test "a poorly measured mean can be like one that its neighbor differs from" {
  expect codes_for(3, (a, _) => a == 0) == ["ab", "a", "b"]
  expect codes_for(3, (_, b) => b == 2) == ["a", "b", "ab"]
}

test "letters don't run out" {
  expect codes_for(52, (_, _) => false)[51] == "Z"
  expect codes_for(54, (a, b) => b - a == 1)[51..] == ["Y Z", "Z a1", "a1"]
  expect Set.of(List.filled_by(20_000, letter => symbol(letter))).size == 20_000
}

test "four or more letters in a row are written as a range" {
  expect codes([[0], [0, 1], [0, 1, 2], [0, 1, 2, 3]]) == ["a", "ab", "abc", "a-d"]
  expect codes([[23, 24, 25, 26], List.filled_by(22, step => 5 + step)]) == ["x-A", "f-A"]
  expect codes([[50, 51, 52, 53], [52, 53, 54]]) == ["Y-b1", "a1 b1 c1"]
}

test "a short code keeps its spaces if the only letters with numbers are in ranges" {
  expect codes([[0, 1], [50, 51, 52, 53]]) == ["a b", "Y-b1"]
}

test "a code with no four letters in a row is written in full" {
  expect codes([[0, 1, 3, 4], [0, 1, 2, 4, 5, 6]]) == ["abde", "abcefg"]
  expect codes([[50, 51, 53, 54], [0, 1, 2, 55]]) == ["Y Z b1 c1", "a b c d1"]
}

test "each stretch of four or more is a range, with spaces around it" {
  expect codes([[0, 1, 2, 3, 5], [0, 2, 3, 4, 5], [0, 1]]) == ["a-d f", "a c-f", "ab"]
  expect codes([[0, 1, 2, 3, 6, 7, 8, 9], [3, 4, 6, 7, 8, 9]]) == ["a-d g-j", "d e g-j"]
  expect codes([[49, 50, 51, 52, 54]]) == ["X-a1 c1"]
}

test "any code reads back as its letters" (first: u16, steps: u8, skip_after: u8?) {
  own = List.filled_by(Int(steps) + 1, step => {
    Int(first) + step + if skip_after is some(last) and step > last { 1 } else { 0 }
  })

  expect letters_in(codes([own])[0]) == own
}

test "in any code, the ranges are just its stretches of four or more" (
  first: u8,
  lengths: List<u8>,
) {
  var own = List<Int>(), expected = List<(Int, Int)>(), next = Int(first % 64)
  for drawn in [first] + lengths {
    stretch = List.filled_by(1 + Int(drawn % 7), step => next + step)
    last = next + stretch.size - 1
    if stretch.size >= 4 {
      expected.push((next, last))
    } else {
      expected += stretch.map(n => (n, n))
    }

    own += stretch
    next = last + 2 + Int(drawn % 2)
  }

  code = codes([own])[0]
  expect spans_in(code) == expected
  has_spaces = expected.size < own.size or own.any(letter => letter >= 52)
  expect code.count(" ") == if has_spaces { expected.size - 1 } else { 0 }
}

test "for any comparisons, the codes are right and no letter could be spared" (pattern: u64) {
  size = 8
  alike = List.filled_by(size, a => List.filled_by(size, b => {
    a == b or ((pattern *% 0x9e37_79b9_7f4a_7c15) >> (min(a, b) * size + max(a, b))) & 1 == 1
  }))

  written = codes(assign(alike))
  var needed = Set<Int>()
  for a in 0..size {
    for b in 0..size {
      common = shared_letters(written[a], written[b])
      expect not common.is_empty() == alike[a][b]
      if common is [only] { needed.add(only) }
    }
  }

  expect written.all(code => letters_in(code).all(letter => needed.has(letter)))

  // Each letter goes to every treatment that could have it, and earlier ones to earlier treatments.
  // Where no code skips a letter, that leaves just one way to letter the table.
  groups = List.filled_by(needed.size, letter => written.map(code => letters_in(code).has(letter)))
  expect groups.reversed().is_sorted()
  for group in groups {
    for a, row in alike {
      expect group[a] == List.filled_by(size, b => row[b] or not group[b]).all(fits => fits)
    }
  }
}

// The treatments cross two factors, and a pair's margin depends on which level they share, if any.
// That's so of any table whose interaction is pooled, or that crosses whole plots with a factor.
test "a table of two factors needs no more letters than it has treatments" (seed: u8) {
  var rng = random.new(u64(seed))
  columns = 3 + rng.below(3)
  row_effects = List.filled_by(50, _ => rng.below(100))
  column_effects = List.filled_by(columns, _ => rng.below(50))
  (in_row, in_column) = (5 + rng.below(20), 70 + rng.below(40))
  across = in_column + rng.below(5)
  cells = List
    .filled_by(50 * columns, n => {
      (row_effects[n / columns] + column_effects[n % columns], n / columns, n % columns)
    })
    .sorted()

  alike = cells.map(((mean, row, column)) => cells.map(other => {
    margin = if other.1 == row { in_row } else if other.2 == column { in_column } else { across }
    (mean - other.0).abs() <= margin
  }))

  expect Set.of(assign(alike).flat_map(own => own)).size <= cells.size
}
