import ./printed_codes { letters_in, spans_in }

test "no two letters are written alike" {
  expect Set.of(List.filled_by(20_000, letter => symbol(letter))).size == 20_000
}

test "four or more letters in a row are written as a range" {
  expect write([[0], [0, 1], [0, 1, 2], [0, 1, 2, 3]]) == ["a", "ab", "abc", "a-d"]
  expect write([[23, 24, 25, 26], List.filled_by(22, step => 5 + step)]) == ["x-A", "f-A"]
  expect write([[50, 51, 52, 53], [52, 53, 54]]) == ["Y-b1", "a1 b1 c1"]
}

test "a short code keeps its spaces if the only letters with numbers are in ranges" {
  expect write([[0, 1], [50, 51, 52, 53]]) == ["a b", "Y-b1"]
}

test "a code with no four letters in a row is written in full" {
  expect write([[0, 1, 3, 4], [0, 1, 2, 4, 5, 6]]) == ["abde", "abcefg"]
  expect write([[50, 51, 53, 54], [0, 1, 2, 55]]) == ["Y Z b1 c1", "a b c d1"]
}

test "each stretch of four or more is a range, with spaces around it" {
  expect write([[0, 1, 2, 3, 5], [0, 2, 3, 4, 5], [0, 1]]) == ["a-d f", "a c-f", "ab"]
  expect write([[0, 1, 2, 3, 6, 7, 8, 9], [3, 4, 6, 7, 8, 9]]) == ["a-d g-j", "d e g-j"]
  expect write([[49, 50, 51, 52, 54]]) == ["X-a1 c1"]
}

test "any code reads back as its letters" (first: u16, steps: u8, skip_after: u8?) {
  own = List.filled_by(Int(steps) + 1, step => {
    Int(first) + step + if skip_after is some(last) and step > last { 1 } else { 0 }
  })

  expect letters_in(write([own])[0]) == own
}

test "in any code, the ranges are just its stretches of four or more" (
  first: u8,
  lengths: List<u8>,
) {
  var own = List<Int>(), expected = List<(Int, Int)>(), next = Int(first % 64)
  for drawn in [first] + lengths {
    stretch = List.filled_by(1 + Int(drawn % 7), step => next + step)
    last = next + stretch.size - 1
    if stretch.size >= 4 {
      expected.push((next, last))
    } else {
      expected += stretch.map(n => (n, n))
    }

    own += stretch
    next = last + 2 + Int(drawn % 2)
  }

  code = write([own])[0]
  expect spans_in(code) == expected
  has_spaces = expected.size < own.size or own.any(letter => letter >= 52)
  expect code.count(" ") == if has_spaces { expected.size - 1 } else { 0 }
}
