import random
import ./codes
import ./printed_codes { letters_in, shared_letters }

fn codes_for(size: Size, is_alike: fn(Int, Int) -> Bool) -> List<Text> {
  codes.write(assign(List.filled_by(size, a => List.filled_by(size, b => {
    a == b or is_alike(min(a, b), max(a, b))
  }))))
}

test "evenly spread means get the usual overlapping runs of letters" {
  expect codes_for(5, (a, b) => b - a <= 2) == ["a", "ab", "abc", "bc", "c"]
  expect codes_for(3, (_, _) => true) == ["a", "a", "a"]
  expect codes_for(3, (_, _) => false) == ["a", "b", "c"]
  expect codes_for(0, (_, _) => false) == []
}

test "a poorly measured mean can be like one that its neighbor differs from" {
  expect codes_for(3, (a, _) => a == 0) == ["ab", "a", "b"]
  expect codes_for(3, (_, b) => b == 2) == ["a", "b", "ab"]
}

test "letters don't run out" {
  expect codes_for(52, (_, _) => false)[51] == "Z"
  expect codes_for(54, (a, b) => b - a == 1)[51..] == ["Y Z", "Z a1", "a1"]
}

test "for any comparisons, the codes are right and no letter could be spared" (pattern: u64) {
  size = 8
  alike = List.filled_by(size, a => List.filled_by(size, b => {
    a == b or ((pattern *% 0x9e37_79b9_7f4a_7c15) >> (min(a, b) * size + max(a, b))) & 1 == 1
  }))

  written = codes.write(assign(alike))
  var needed = Set<Int>()
  for a in 0..size {
    for b in 0..size {
      common = shared_letters(written[a], written[b])
      expect not common.is_empty() == alike[a][b]
      if common is [only] { needed.add(only) }
    }
  }

  expect written.all(code => letters_in(code).all(letter => needed.has(letter)))

  // Each letter goes to every treatment that could have it, and earlier ones to earlier treatments.
  // Where no code skips a letter, that leaves just one way to letter the table.
  groups = List.filled_by(needed.size, letter => written.map(code => letters_in(code).has(letter)))
  expect groups.reversed().is_sorted()
  for group in groups {
    for a, row in alike {
      expect group[a] == List.filled_by(size, b => row[b] or not group[b]).all(fits => fits)
    }
  }
}

// The treatments cross two factors, and a pair's margin depends on which level they share, if any.
// That's so of any table whose interaction is pooled, or that crosses whole plots with a factor.
test "a table of two factors needs no more letters than it has treatments" (seed: u8) {
  var rng = random.new(u64(seed))
  columns = 3 + rng.below(3)
  row_effects = List.filled_by(50, _ => rng.below(100))
  column_effects = List.filled_by(columns, _ => rng.below(50))
  (in_row, in_column) = (5 + rng.below(20), 70 + rng.below(40))
  across = in_column + rng.below(5)
  cells = List
    .filled_by(50 * columns, n => {
      (row_effects[n / columns] + column_effects[n % columns], n / columns, n % columns)
    })
    .sorted()

  alike = cells.map(((mean, row, column)) => cells.map(other => {
    margin = if other.1 == row { in_row } else if other.2 == column { in_column } else { across }
    (mean - other.0).abs() <= margin
  }))

  expect Set.of(assign(alike).flat_map(own => own)).size <= cells.size
}
