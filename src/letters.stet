// Condenses comparisons between pairs into letters. Each letter stands for a group of treatments
// that are all alike, and every pair that's alike is in some group. Here a letter is only a number,
// and codes.stet writes it.

// Says of each treatment whether it's a member.
type Group = List<Bool>

spec fn is_square<T: Exact>(rows: [List<T>], size: Int) -> Bool {
  rows.size == size and every row in rows { row.size == size }
}

pub spec fn is_likeness(alike: [List<Bool>]) -> Bool {
  is_square(alike, alike.size) and every a in 0..alike.size {
    alike[a][a] and every b in 0..alike.size { alike[a][b] == alike[b][a] }
  }
}

pub spec fn share_a_letter(first: [Int], second: [Int]) -> Bool {
  any letter in first { second.has(letter) }
}

spec fn holds_both(group: [Bool], a: Int, b: Int) -> Bool {
  0 <= a < group.size and 0 <= b < group.size and group[a] and group[b]
}

spec fn is_all_alike(alike: [List<Bool>], group: [Bool]) -> Bool {
  group.size == alike.size and every a in 0..alike.size {
    every b in 0..alike.size {
      if group[a] and group[b] { alike[a][b] }
    }
  }
}

// `shared[a][b]` is how many of the groups hold both a and b.
spec fn is_tally(shared: [List<Int>], groups: [Group], size: Int) -> Bool {
  is_square(shared, size) and every a in 0..size {
    every b in 0..size {
      shared[a][b] == groups.count(group => holds_both(group, a, b))
    }
  }
}

spec fn covers(alike: [List<Bool>], shared: [List<Int>]) -> Bool {
  every a in 0..alike.size {
    every b in 0..alike.size {
      if alike[a][b] { shared[a][b] > 0 }
    }
  }
}

// Grows a group from a pair, until no more can join. The next to join is the one that has yet to
// share a letter with the most members. If they joined in a fixed order, the same treatments would
// fill group after group, and a large table could need tens of thousands of letters.
fn group_around(alike: [List<Bool>], shared: [List<Int>], first: Int, second: Int) -> Group {
  proved require is_likeness(alike), is_square(shared, alike.size)
  proved require 0 <= first < alike.size, 0 <= second < alike.size, alike[first][second]
  claim is_all_alike(alike, result) and result[first] and result[second]

  size = alike.size
  var group = List.filled_by(size, other => other == first or other == second)
  var new_pairs =
    List.filled_by(size, other => Int(shared[first][other] == 0) + Int(shared[second][other] == 0))
  var candidates = List.filled_by(size, other => other)
  candidates.retain(other => not group[other] and alike[first][other] and alike[second][other])
  while candidates.find_max_by(other => new_pairs[other]) is some(best) {
    // The members are all alike, and each candidate is like every one of them.
    invariant is_all_alike(alike, group) and group[first] and group[second]
    invariant every other in candidates {
      0 <= other < size and every member in 0..size {
        if group[member] { alike[member][other] }
      }
    }

    member = candidates.remove(best)
    group[member] = true
    (likes, counts) = (alike[member][..], shared[member][..])
    candidates.retain(other => likes[other])
    for other in candidates { new_pairs[other] += Int(counts[other] == 0) }
  }

  group
}

fn tally(edit shared: List<List<Int>>, group: [Bool], change: Int) {
  proved require is_square(shared, group.size)
  claim is_square(shared, group.size)
  claim every a in 0..group.size {
    every b in 0..group.size {
      shared[a][b] == (old shared)[a][b] + if holds_both(group, a, b) { change } else { 0 }
    }
  }

  for member in 0..group.size {
    if group[member] {
      row = shared[member]
      shared[member] = List.filled_by(group.size, b => row[b] + if group[b] { change } else { 0 })
    }
  }
}

// Adds a group for each pair that's alike and has none yet. The furthest pairs go first, as their
// groups take in most of the nearer ones.
fn covering_groups(alike: [List<Bool>]) -> (List<Group>, List<List<Int>>) {
  proved require is_likeness(alike)
  claim every group in result.0 { is_all_alike(alike, group) }
  claim is_tally(result.1, result.0, alike.size) and covers(alike, result.1)

  size = alike.size
  var groups = List<Group>(), shared = List.filled(size, List.filled(size, 0))
  for first in 0..size {
    invariant every group in groups { is_all_alike(alike, group) }
    invariant is_tally(shared, groups, size)
    invariant every a in 0..first {
      every b in 0..size {
        if alike[a][b] { shared[a][b] > 0 }
      }
    }

    for second in reverse 0..size {
      invariant every group in groups { is_all_alike(alike, group) }
      invariant is_tally(shared, groups, size)
      invariant every a in 0..first {
        every b in 0..size {
          if alike[a][b] { shared[a][b] > 0 }
        }
      }

      invariant every b in second..size {
        if alike[first][b] { shared[first][b] > 0 }
      }

      if alike[first][second] and shared[first][second] == 0 {
        group = group_around(alike, shared, first, second)
        tally(edit shared, group, 1)
        groups.push(group)
      }
    }
  }

  (groups, shared)
}

// Whether each of the group's pairs is in another group too.
fn is_spare(group: [Bool], shared: [List<Int>]) -> Bool {
  proved require is_square(shared, group.size)
  claim if result {
    every a in 0..group.size {
      every b in 0..group.size {
        if holds_both(group, a, b) { shared[a][b] > 1 }
      }
    }
  }

  for a in 0..group.size {
    if not group[a] { continue }
    for b in 0..group.size {
      if group[b] and shared[a][b] <= 1 { return false }
    }
  }

  true
}

fn needed_groups(alike: [List<Bool>]) -> List<Group> {
  proved require is_likeness(alike)
  claim every group in result { is_all_alike(alike, group) }
  claim every a in 0..alike.size {
    every b in 0..alike.size {
      if alike[a][b] {
        any group in result { holds_both(group, a, b) }
      }
    }
  }

  var (groups, shared) = covering_groups(alike)
  for index in reverse 0..groups.size {
    invariant index <= groups.size
    invariant every group in groups { is_all_alike(alike, group) }
    invariant is_tally(shared, groups, alike.size) and covers(alike, shared)

    if is_spare(groups[index], shared) { tally(edit shared, groups.remove(index), -1) }
  }

  groups
}

// Returns each treatment's letters, as numbers from 0. The first letters go to the first
// treatments.
pub fn assign(alike: [List<Bool>]) -> List<List<Int>> {
  proved require is_likeness(alike)
  claim result.size == alike.size
  claim every own in result {
    own.size > 0 and every letter in own { letter >= 0 }
  }

  claim every a in 0..alike.size {
    every b in 0..alike.size { share_a_letter(result[a], result[b]) == alike[a][b] }
  }

  var groups = needed_groups(alike)
  groups.sort_with((left, right) => left > right)
  List.filled_by(alike.size, treatment => letters_of(groups, treatment))
}

fn letters_of(groups: [Group], treatment: Int) -> List<Int> {
  claim every letter in result { 0 <= letter < groups.size and groups[letter][treatment] }
  claim every letter in 0..groups.size {
    if groups[letter][treatment] { result.has(letter) }
  }

  var letters = List<Int>()
  for letter, group in groups {
    if group[treatment] { letters.push(letter) }
  }

  letters
}
