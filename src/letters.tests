fn codes_for(size: Size, is_alike: fn(Int, Int) -> Bool) -> List<Text> {
  codes(assign(List.filled_by(size, a => List.filled_by(size, b => {
    a == b or is_alike(min(a, b), max(a, b))
  }))))
}

test "evenly spread means get the usual overlapping runs of letters" {
  expect codes_for(5, (a, b) => b - a <= 2) == ["a", "ab", "abc", "bc", "c"]
  expect codes_for(3, (_, _) => true) == ["a", "a", "a"]
  expect codes_for(3, (_, _) => false) == ["a", "b", "c"]
  expect codes_for(0, (_, _) => false) == []
}

test "a poorly measured mean can be like one that its neighbor differs from" {
  expect codes_for(3, (a, _) => a == 0) == ["ab", "a", "b"]
  expect codes_for(3, (_, b) => b == 2) == ["a", "b", "ab"]
}

test "letters don't run out" {
  expect codes_for(52, (_, _) => false)[51] == "Z"
  expect codes_for(54, (a, b) => b - a == 1)[51..] == ["Y Z", "Z a1", "a1"]
  expect Set.of(List.filled_by(20_000, letter => symbol(letter))).size == 20_000
}

test "for any comparisons, the codes are right and no letter could be spared" (pattern: u64) {
  size = 8
  alike = List.filled_by(size, a => List.filled_by(size, b => {
    a == b or ((pattern *% 0x9e37_79b9_7f4a_7c15) >> (min(a, b) * size + max(a, b))) & 1 == 1
  }))

  written = codes(assign(alike))
  var needed = Set<u8>()
  for a in 0..size {
    for b in 0..size {
      common = written[a].bytes.filter(letter => written[b].has(letter))
      expect not common.is_empty() == alike[a][b]
      if common is [only] { needed.add(only) }
    }
  }

  expect written.all(code => code.bytes.all(letter => needed.has(letter)))
}
