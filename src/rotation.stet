// Recognizes an outline, whichever corner it starts at.
part proofs/rotation

pub spec fn rotated<T: Exact>(outline: [T], start: Int) -> [T] {
  if 0 <= start <= outline.size { outline[start..] + outline[..start] } else { outline }
}

pub spec fn is_rotation<T: Exact + Equal>(outline: [T], other: [T]) -> Bool {
  opaque
  any start in 0..=outline.size { rotated(outline, start) == other }
}

// Where the two first differ, `a` has the lower number.
spec fn precedes(a: [Int], b: [Int]) -> Bool {
  opaque
  any at in 0..min(a.size, b.size) {
    a[at] < b[at] and every same in 0..at { a[same] == b[same] }
  }
}

pub spec fn is_least(outline: [Int], other: [Int]) -> Bool {
  opaque
  is_rotation(outline, other)
    and every start in 0..=outline.size { not precedes(rotated(outline, start), other) }
}

// Returns the rotation that sorts first. It takes linear time, however the numbers repeat.
pub fn least(outline: [Int]) -> List<Int> {
  claim is_least(outline, result)

  twice = outline + outline
  spec goal = least_start(outline, outline.size)
  proof finds_least_start(outline, outline.size)
  var best = 0, rival = 1, matched = 0
  while rival < outline.size and matched < outline.size {
    invariant 0 <= best < rival and 0 <= matched <= outline.size
    invariant every at in 0..matched { twice[best + at] == twice[rival + at] }
    invariant matched == 0 or rival < outline.size

    // Every start before `rival` has lost, except `best`.
    invariant goal == best or goal >= rival

    // When a start loses, so do the `matched` starts after it, each to one after the winner.
    if twice[best + matched] == twice[rival + matched] {
      matched += 1
    } else if twice[best + matched] < twice[rival + matched] {
      proof losers_are_not_least(outline, best, rival, matched, goal)
      rival += matched + 1
      matched = 0
    } else {
      proof losers_are_not_least(outline, rival, best, matched, goal)
      best = max(best + matched + 1, rival)
      rival = best + 1
      matched = 0
    }
  }

  proof repeats_are_not_first(outline, best, rival, goal)
  copy twice[best..best + outline.size]
}

pub proof fn same_least(a: [Int], least_of_a: [Int], b: [Int], least_of_b: [Int]) {
  require is_least(a, least_of_a), is_least(b, least_of_b)
  claim (least_of_a == least_of_b) == is_rotation(a, b)

  if least_of_a == least_of_b {
    rotates_back(b, least_of_b)
  } else if is_rotation(a, b) {
    rotates_further(a, b, least_of_b)
    rotates_further(b, a, least_of_a)
    one_precedes(least_of_a, least_of_b, 0)
  }
}
