// Invariants and lemmas for the claims in movement.stet.
part of movement

spec fn moves_within_root(from: Position, square: Number, step: Step?) -> Bool {
  opaque
  every to: Position {
    if grid.is_snapped(from, to, step) { geometry.is_within_root(from, to, square) }
  }
}

spec fn has_measured(model: Mesh, seen: [Bool], square: Number, step: Step?) -> Bool {
  seen.size == model.points.size and every at, point in model.points {
    if seen[at] { moves_within_root(point.position, square, step) }
  }
}

spec fn all_seen(corners: [Corner], seen: [Bool]) -> Bool {
  every corner in corners { corner.point < seen.size and seen[corner.point] }
}

proof fn one_within_larger_root(from: Position, square: Number, larger: Number, step: Step?) {
  require moves_within_root(from, square, step), square.is_at_most(larger)
  claim moves_within_root(from, larger, step)

  prove every to: Position {
    if grid.is_snapped(from, to, step) { geometry.is_within_root(from, to, larger) }
  } by {
    geometry.within_larger_root(from, to, square, larger)
  }
}

proof fn larger_square_covers_more(square: Number, larger: Number, step: Step?) {
  claim every from: Position {
    if square.is_at_most(larger) and moves_within_root(from, square, step) {
      moves_within_root(from, larger, step)
    }
  } by {
    one_within_larger_root(from, square, larger, step)
  }
}

proof fn one_is_covered(from: Position, square: Number, reported: Movement?, step: Step?) {
  require moves_within_root(from, square, step), is_root_of(reported, square)
  claim covers(reported, from, step)

  if reported is some(movement) {
    prove every to: Position {
      if grid.is_snapped(from, to, step) { geometry.is_within(from, to, movement.distance) }
    } by {
      geometry.within_rounded_root(from, to, square, movement.distance)
    }
  } else {
    prove every to: Position {
      if grid.is_snapped(from, to, step) { to == from }
    } by {
      geometry.within_zero_is_equal(from, to)
    }
  }
}

spec fn is_root_of(reported: Movement?, square: Number) -> Bool {
  if reported is some(movement) {
    movement.distance.is_at_least_root_of(square)
  } else {
    square == number.zero
  }
}

proof fn root_covers_the_same(square: Number, reported: Movement?, step: Step?) {
  require is_root_of(reported, square)
  claim every from: Position {
    if moves_within_root(from, square, step) { covers(reported, from, step) }
  } by {
    one_is_covered(from, square, reported, step)
  }
}
