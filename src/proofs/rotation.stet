// Lemmas for the claims in rotation.stet.
part of rotation

// An index that has gone round the outline at most once.
spec fn wrapped(at: Int, size: Int) -> Int {
  if at < size { at } else { at - size }
}

proof fn rotations_add(outline: [Int], first: Int, second: Int) {
  require 0 <= first <= outline.size, 0 <= second <= outline.size
  claim rotated(rotated(outline, first), second)
    == rotated(outline, wrapped(first + second, outline.size))
}

proof fn rotates_back(a: [Int], b: [Int]) {
  require is_rotation(a, b)
  claim is_rotation(b, a) and a.size == b.size

  prove every start in 0..=a.size {
    if rotated(a, start) == b { rotated(b, a.size - start) == a and is_rotation(b, a) }
  }
}

proof fn rotates_further(a: [Int], b: [Int], c: [Int]) {
  require is_rotation(a, b), is_rotation(b, c)
  claim is_rotation(a, c)

  prove every first in 0..=a.size {
    every second in 0..=a.size {
      if rotated(a, first) == b and rotated(b, second) == c { is_rotation(a, c) }
    }
  } by {
    rotations_add(a, first, second)
  }
}

proof fn one_precedes(a: [Int], b: [Int], matched: Int) {
  require a.size == b.size, 0 <= matched <= a.size, every at in 0..matched { a[at] == b[at] }
  decreases a.size - matched
  claim a == b or precedes(a, b) or precedes(b, a)

  if matched < a.size and a[matched] == b[matched] { one_precedes(a, b, matched + 1) }
}

// Of the starts up to `last`, none gives a lower rotation than `start`, and no earlier one the
// same.
spec fn is_least_start(outline: [Int], start: Int, last: Int) -> Bool {
  0 <= start <= last and every other in 0..=last {
    not precedes(rotated(outline, other), rotated(outline, start))
      and (other >= start or rotated(outline, other) != rotated(outline, start))
  }
}

spec fn least_start(outline: [Int], last: Int) -> Int {
  opaque
  if last <= 0 { return 0 }
  best = least_start(outline, last - 1)
  if precedes(rotated(outline, last), rotated(outline, best)) { last } else { best }
}

proof fn finds_least_start(outline: [Int], last: Int) {
  require last >= 0
  claim is_least_start(outline, least_start(outline, last), last)

  newest = rotated(outline, last)
  if last > 0 { finds_least_start(outline, last - 1) }
  prove not precedes(newest, newest)
}

proof fn losers_are_not_least(outline: [Int], winner: Int, loser: Int, matched: Int, goal: Int) {
  spec twice = outline + outline

  require 0 <= winner < outline.size, 0 <= loser < outline.size, 0 <= matched < outline.size
  require every at in 0..matched { twice[winner + at] == twice[loser + at] }
  require twice[winner + matched] < twice[loser + matched]
  require is_least_start(outline, goal, outline.size)

  claim not (loser <= goal <= loser + matched)

  skipped = goal - loser
  if 0 <= skipped <= matched {
    (lower, higher) =
      (rotated(outline, wrapped(winner + skipped, outline.size)), rotated(outline, goal))
    prove every at in 0..=matched - skipped {
      lower[at] == twice[winner + (skipped + at)] and higher[at] == twice[loser + (skipped + at)]
    }
  }
}

// If two starts give the same rotation, every later start repeats an earlier one.
proof fn repeats_are_not_first(outline: [Int], first: Int, second: Int, goal: Int) {
  require 0 <= first < second, is_least_start(outline, goal, outline.size)
  claim goal < second or rotated(outline, first) != rotated(outline, second)

  if goal >= second { rotations_add(outline, first, goal - second) }
}
