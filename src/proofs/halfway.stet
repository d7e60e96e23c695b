// Invariants and lemmas for the claims in halfway.stet.
part of halfway

spec fn all_fit(outline: [Position], places: Int) -> Bool {
  every position in outline { fits_in(position, places) }
}

spec fn have_equal_offsets(a: [Position], b: [Position], places: Int) -> Bool {
  opaque
  a.size == b.size
    and all_fit(a, places)
    and all_fit(b, places)
    and every at, position in a { arrow(a[0], position, places) == arrow(b[0], b[at], places) }
}

// A step of 10^-`places`. An `any` over a bare Int would stop at 64 bits.
spec data Unit { places: Int }

// One outline is the other, moved without being turned.
spec fn is_shifted(a: [Position], b: [Position]) -> Bool {
  any unit: Unit { have_equal_offsets(a, b, unit.places) }
}

spec fn is_form_of(form: [Vector], outline: [Position], places: Int) -> Bool {
  form.size == outline.size
    and every at, offset in form { offset.value() == arrow(outline[0], outline[at], places) }
}

spec fn are_forms_of(forms: [Form], outlines: [List<Position>], places: Int) -> Bool {
  forms.size == outlines.size and every at, outline in outlines {
    all_fit(outline, places) and is_form_of(forms[at], outline, places)
  }
}

spec fn runs_along(form: [Vector], along: Arrow) -> Bool {
  every offset in form { along.is_parallel_to(offset.value()) }
}

spec fn has_spacing(form: [Vector], stops: [Integer], far: Size) -> Bool {
  every at, offset in form {
    max(at, far) < min(form.size, stops.size)
      and offset.value().times(stops[far].value()) == form[far].value().times(stops[at].value())
  }
}

spec fn all_run_along(forms: [Form], along: Arrow) -> Bool {
  not along.is_zero() and every form in forms { runs_along(form, along) }
}

spec fn all_have_spacing(forms: [Form], stops: [Integer], far: Size) -> Bool {
  far < stops.size
    and stops[far].value() > 0
    and every form in forms { has_spacing(form, stops, far) }
}

spec fn are_alike(forms: [Form]) -> Bool {
  (any along: Arrow { all_run_along(forms, along) }) or any stops: List<Integer> {
    any far: Size { all_have_spacing(forms, stops, far) }
  }
}

// The mean of two arrows, in units that are a tenth of theirs.
spec fn blended(a: Arrow, b: Arrow) -> Arrow {
  Arrow { x: 5 * (a.x + b.x), y: 5 * (a.y + b.y), z: 5 * (a.z + b.z) }
}

proof fn midpoint_in_any_units(middle: Position, a: Position, b: Position, places: Int) {
  require is_midpoint(middle, a, b), fits_in(a, places), fits_in(b, places)
  claim fits_in(middle, places + 1)
  claim middle.x.scaled(places + 1) == 5 * (a.x.scaled(places) + b.x.scaled(places))
    and middle.y.scaled(places + 1) == 5 * (a.y.scaled(places) + b.y.scaled(places))
    and middle.z.scaled(places + 1) == 5 * (a.z.scaled(places) + b.z.scaled(places))

  middle.x.mean_in_any_units(a.x, b.x, places)
  middle.y.mean_in_any_units(a.y, b.y, places)  // The same step for the second axis.
  middle.z.mean_in_any_units(a.z, b.z, places)  // And for the third.
}

pub proof fn has_one_midpoint(middle: Position, other: Position, a: Position, b: Position) {
  require is_midpoint(middle, a, b), is_midpoint(other, a, b)
  claim middle == other

  places = max(geometry.places_in(a), geometry.places_in(b))
  midpoint_in_any_units(middle, a, b, places)
  midpoint_in_any_units(other, a, b, places)
  geometry.zero_arrow_has_one_end(middle, other, places + 1)
}

proof fn halfway_back(middle: [Position], a: [Position], b: [Position]) {
  require is_halfway(middle, a, b)
  claim is_halfway(middle, b, a)
}

proof fn halfway_to_itself(middle: [Position], outline: [Position]) {
  require is_halfway(middle, outline, outline)
  claim middle == outline

  prove every at, position in outline { middle[at] == position } by {
    has_one_midpoint(middle[at], position, position, position)
  }
}

proof fn offsets_blend(middle: [Position], a: [Position], b: [Position], places: Int) {
  require is_halfway(middle, a, b), all_fit(a, places), all_fit(b, places)
  claim every at, position in middle {
    fits_in(position, places + 1)
      and arrow(middle[0], position, places + 1)
        == blended(arrow(a[0], a[at], places), arrow(b[0], b[at], places))
  } by {
    midpoint_in_any_units(middle[0], a[0], b[0], places)
    midpoint_in_any_units(position, a[at], b[at], places)
  }
}

proof fn three_along_a_line(
  along: Arrow,
  start: Position,
  a: Position,
  b: Position,
  c: Position,
  places: Int,
) {
  require not along.is_zero(), fits_in(a, places), fits_in(b, places), fits_in(c, places)
  require along.is_parallel_to(arrow(start, a, places))
  require along.is_parallel_to(arrow(start, b, places))
  require along.is_parallel_to(arrow(start, c, places))
  claim geometry.are_in_line(a, b, c)

  geometry.parallel_is_transitive(along, arrow(a, b, places), arrow(a, c, places))
  geometry.in_line_in_any_units(a, b, c, places)
}

spec fn blend_runs_along(a: [Vector], b: [Vector], along: Arrow) -> Bool {
  opaque
  not along.is_zero()
    and a.size == b.size
    and every at, offset in a { along.is_parallel_to(blended(offset.value(), b[at].value())) }
}

// An outline that's all in one place runs along any line.
spec fn or_any_way(along: Arrow) -> Arrow {
  if along.is_zero() { Arrow { x: 1, y: 0, z: 0 } } else { along }
}

proof fn spaced_arrows_blend(
  a: Arrow,
  far_a: Arrow,
  b: Arrow,
  far_b: Arrow,
  stop: Int,
  far_stop: Int,
) {
  require far_stop > 0,
    a.times(far_stop) == far_a.times(stop),
    b.times(far_stop) == far_b.times(stop)
  claim or_any_way(blended(far_a, far_b)).is_parallel_to(blended(a, b))

  // The blend is spaced as both ends are.
  prove blended(a, b).times(far_stop) == blended(far_a, far_b).times(stop)

  multiple_is_parallel(blended(a, b), blended(far_a, far_b), stop, far_stop)
}

proof fn multiple_is_parallel(offset: Arrow, far: Arrow, stop: Int, far_stop: Int) {
  require far_stop > 0, offset.times(far_stop) == far.times(stop)
  claim or_any_way(far).is_parallel_to(offset)
}

proof fn like_forms_blend_along_a_line(forms: [Form], a: Form, b: Form) {
  require are_alike(forms), forms.has(a), forms.has(b), a.size == b.size, a.size > 0
  claim any along: Arrow { blend_runs_along(a, b, along) }

  prove every stops: List<Integer> {
    every far: Size {
      if all_have_spacing(forms, stops, far) {
        any along: Arrow { blend_runs_along(a, b, along) }
      }
    }
  } by {
    spaced_forms_blend(a, b, stops, far)
  }
}

proof fn spaced_forms_blend(a: Form, b: Form, stops: [Integer], far: Size) {
  require far < stops.size, stops[far].value() > 0, far < a.size, a.size == b.size
  require has_spacing(a, stops, far), has_spacing(b, stops, far)

  spec along = or_any_way(blended(a[far].value(), b[far].value()))
  claim blend_runs_along(a, b, along)

  prove every at, offset in a { along.is_parallel_to(blended(offset.value(), b[at].value())) } by {
    spaced_arrows_blend(
      offset.value(),
      a[far].value(),
      b[at].value(),
      b[far].value(),
      stops[at].value(),
      stops[far].value(),
    )
  }
}

proof fn blend_is_on_one_line(
  middle: [Position],
  a: [Position],
  b: [Position],
  a_form: Form,
  b_form: Form,
  along: Arrow,
  places: Int,
) {
  require is_halfway(middle, a, b), all_fit(a, places), all_fit(b, places)
  require is_form_of(a_form, a, places), is_form_of(b_form, b, places)
  require blend_runs_along(a_form, b_form, along)
  claim lie_on_one_line(middle)

  offsets_blend(middle, a, b, places)
  prove every at, position in middle {
    arrow(middle[0], position, places + 1) == blended(a_form[at].value(), b_form[at].value())
  }

  prove every p in middle {
    every q in middle {
      every r in middle { geometry.are_in_line(p, q, r) }
    }
  } by {
    three_along_a_line(along, middle[0], p, q, r, places + 1)
  }
}

proof fn like_pair_blends_to_a_line(
  middle: [Position],
  a: [Position],
  b: [Position],
  a_form: Form,
  b_form: Form,
  forms: [Form],
  places: Int,
) {
  require is_halfway(middle, a, b), all_fit(a, places), all_fit(b, places)
  require is_form_of(a_form, a, places), is_form_of(b_form, b, places)
  require are_alike(forms), forms.has(a_form), forms.has(b_form)
  claim lie_on_one_line(middle)

  if middle.size > 0 {
    like_forms_blend_along_a_line(forms, a_form, b_form)
    prove every along: Arrow {
      if blend_runs_along(a_form, b_form, along) { lie_on_one_line(middle) }
    } by {
      blend_is_on_one_line(middle, a, b, a_form, b_form, along, places)
    }
  }
}

proof fn like_forms_blend_to_lines(outlines: [List<Position>], forms: [Form], places: Int) {
  require are_forms_of(forms, outlines, places)
  claim every first, a in outlines {
    every second, b in outlines {
      every middle: List<Position> {
        if are_alike(forms) and is_halfway(middle, a, b) { lie_on_one_line(middle) }
      }
    }
  } by {
    like_pair_blends_to_a_line(middle, a, b, forms[first], forms[second], forms, places)
  }
}

proof fn equal_offsets_are_shifted(a: [Position], b: [Position], unit: Unit) {
  require have_equal_offsets(a, b, unit.places)
  claim is_shifted(a, b)
}

proof fn equal_forms_are_shifted(outlines: [List<Position>], forms: [Form], places: Int) {
  require are_forms_of(forms, outlines, places)
  claim every first, a in outlines {
    every second, b in outlines {
      if forms[first] == forms[second] { is_shifted(a, b) }
    }
  }
}

proof fn equal_in_finer_units(a: [Position], b: [Position], coarse: Int, fine: Int) {
  require have_equal_offsets(a, b, coarse), coarse <= fine
  claim have_equal_offsets(a, b, fine)

  prove every at, position in a { arrow(a[0], position, fine) == arrow(b[0], b[at], fine) } by {
    geometry.arrow_in_finer_units(a[0], position, coarse, fine)
    geometry.arrow_in_finer_units(b[0], b[at], coarse, fine)
  }
}

proof fn shifted_ends_shift_the_blend(
  middle: [Position],
  a: [Position],
  b: [Position],
  new_middle: [Position],
  new_a: [Position],
  new_b: [Position],
) {
  require is_halfway(middle, a, b), is_halfway(new_middle, new_a, new_b)
  require is_shifted(a, new_a), is_shifted(b, new_b)
  claim is_shifted(middle, new_middle)

  prove every a_unit: Unit {
    every b_unit: Unit {
      if have_equal_offsets(a, new_a, a_unit.places)
          and have_equal_offsets(b, new_b, b_unit.places) {
        is_shifted(middle, new_middle)
      }
    }
  } by {
    places = max(a_unit.places, b_unit.places)
    equal_in_finer_units(a, new_a, a_unit.places, places)
    equal_in_finer_units(b, new_b, b_unit.places, places)
    offsets_blend(middle, a, b, places)
    offsets_blend(new_middle, new_a, new_b, places)
    equal_offsets_are_shifted(middle, new_middle, Unit { places: places + 1 })
  }
}

// The same corners meet in both outlines, and the line through any two has the same direction.
spec fn have_like_sides(a: [Position], b: [Position]) -> Bool {
  a.size == b.size and every from in 0..a.size {
    every to in 0..a.size {
      (a[from] == a[to]) == (b[from] == b[to]) and every way: Direction {
        way.runs_along(a[from], a[to]) == way.runs_along(b[from], b[to])
      }
    }
  }
}

proof fn equal_offsets_keep_lines(a: [Position], b: [Position], places: Int) {
  require have_equal_offsets(a, b, places)
  claim have_like_sides(a, b)
  claim if lie_on_one_line(a) { lie_on_one_line(b) }

  prove every from in 0..a.size {
    every to in 0..a.size {
      arrow(a[from], a[to], places) == arrow(b[from], b[to], places)
    }
  }

  prove every from in 0..a.size {
    every to in 0..a.size {
      (a[from] == a[to]) == (b[from] == b[to]) and every way: Direction {
        way.runs_along(a[from], a[to]) == way.runs_along(b[from], b[to])
      }
    }
  } by {
    geometry.equal_arrows_run_alike(a[from], a[to], b[from], b[to], places)
  }

  prove every i, p in b {
    every j, q in b {
      every k, r in b {
        geometry.are_in_line(p, q, r) == geometry.are_in_line(a[i], a[j], a[k])
      }
    }
  } by {
    geometry.in_line_in_any_units(p, q, r, places)
    geometry.in_line_in_any_units(a[i], a[j], a[k], places)
  }
}

proof fn shifting_keeps_lines(a: [Position], b: [Position]) {
  require is_shifted(a, b)
  claim have_like_sides(a, b)
  claim if lie_on_one_line(a) { lie_on_one_line(b) }

  prove every unit: Unit {
    if have_equal_offsets(a, b, unit.places) {
      have_like_sides(a, b) and (not lie_on_one_line(a) or lie_on_one_line(b))
    }
  } by {
    equal_offsets_keep_lines(a, b, unit.places)
  }
}

pub proof fn blend_with_itself(outline: [Position]) {
  claim if has_collapsed(:face, outline) { not is_visible_between(outline, outline) }

  prove every middle: List<Position> {
    if is_halfway(middle, outline, outline) { middle == outline }
  } by {
    halfway_to_itself(middle, outline)
  }
}

// Nothing is visible between these outlines, wherever either is moved to.
spec fn stays_invisible(a: [Position], b: [Position]) -> Bool {
  every new_a: List<Position> {
    every new_b: List<Position> {
      if is_shifted(a, new_a) and is_shifted(b, new_b) { not is_visible_between(new_a, new_b) }
    }
  }
}

proof fn like_sides_depart_alike(
  a: [Position],
  b: [Position],
  at: Int,
  direction: Direction,
  count: Int,
) {
  require have_like_sides(a, b), 0 <= at < a.size, 0 <= count <= a.size
  decreases count
  claim net_departures(sides(a)[..count], a[at], direction)
    == net_departures(sides(b)[..count], b[at], direction)

  if count > 0 {
    like_sides_depart_alike(a, b, at, direction, count - 1)
    next = following(count - 1, a.size)
    prove sides(a)[count - 1] == (a[count - 1], a[next])
    prove sides(b)[count - 1] == (b[count - 1], b[next])
  }
}

proof fn like_sides_retrace_alike(a: [Position], b: [Position]) {
  require have_like_sides(a, b), only_retraces(a)
  claim only_retraces(b)

  prove every way: (Position, Direction) { net_departures(sides(b), way.0, way.1) == 0 } by {
    prove every at, position in b { net_departures(sides(b), position, way.1) == 0 } by {
      like_sides_depart_alike(a, b, at, way.1, a.size)
    }
  }
}

proof fn shifted_outline_has_collapsed(a: [Position], b: [Position]) {
  require is_shifted(a, b), has_collapsed(:face, a)
  claim has_collapsed(:face, b)

  shifting_keeps_lines(a, b)
  if only_retraces(a) { like_sides_retrace_alike(a, b) }
}

proof fn collapsed_blend_stays_invisible(middle: [Position], a: [Position], b: [Position]) {
  require is_halfway(middle, a, b), has_collapsed(:face, middle)
  claim stays_invisible(a, b)

  prove every new_a: List<Position> {
    every new_b: List<Position> {
      every new_middle: List<Position> {
        if is_shifted(a, new_a) and is_shifted(b, new_b) and is_halfway(new_middle, new_a, new_b) {
          has_collapsed(:face, new_middle)
        }
      }
    }
  } by {
    shifted_ends_shift_the_blend(middle, a, b, new_middle, new_a, new_b)
    shifted_outline_has_collapsed(middle, new_middle)
  }
}

proof fn one_blend_stands_for_shifted_ones(middle: [Position], a: [Position], b: [Position]) {
  require is_halfway(middle, a, b)
  claim if has_collapsed(:face, middle) { stays_invisible(a, b) and stays_invisible(b, a) } by {
    collapsed_blend_stays_invisible(middle, a, b)
    halfway_back(middle, a, b)
  }
}

spec fn meet_in(outline: [Position], a: Int, b: Int) -> Bool {
  0 <= a < outline.size and 0 <= b < outline.size and outline[a] == outline[b]
}

spec fn meet_in_all(outlines: [List<Position>], a: Int, b: Int) -> Bool {
  every outline in outlines { meet_in(outline, a, b) }
}

// The corners that meet in all the outlines meet in `middle` too.
spec fn folds_with(middle: [Position], outlines: [List<Position>], count: Int) -> Bool {
  opaque
  middle.size == count and count > 2 and every a in 0..count {
    every b in 0..count {
      if meet_in_all(outlines, a, b) { meet_in(middle, a, b) }
    }
  }
}

spec fn side_departures(outline: [Position], a: Int, b: Int, way: (Position, Direction)) -> Int {
  from = outline.get(a) else return 0
  to = outline.get(b) else return 0
  if way.1.runs_along(from, to) { Int(from == way.0) - Int(to == way.0) } else { 0 }
}

spec fn path_departures(outline: [Position], path: [Int], way: (Position, Direction)) -> Int {
  decreases path.size

  if path.size < 2 { return 0 }
  path_departures(outline, path[..path.size - 1], way)
    + side_departures(outline, path[path.size - 2], path[path.size - 1], way)
}

// The path ends where the first `done` sides do, and has their departures. It's only shorter than
// they are if the outline has come back to a corner.
spec fn stands_for(path: [Int], outline: [Position], done: Int) -> Bool {
  opaque
  path.size > 0
    and 0 <= done <= outline.size
    and (every corner in path { 0 <= corner <= done and corner < outline.size })
    and meet_in(outline, path[path.size - 1], following(done - 1, outline.size))
    and (path.size == done + 1
      or not outline.all_distinct(position => position)
      or done == outline.size and path.size >= done - 1)
    and every way: (Position, Direction) {
      path_departures(outline, path, way) == net_departures(sides(outline)[..done], way.0, way.1)
    }
}

spec fn always_stands_for(path: [Int], outlines: [List<Position>], count: Int, done: Int) -> Bool {
  every middle: List<Position> {
    if folds_with(middle, outlines, count) { stands_for(path, middle, done) }
  }
}

proof fn one_more_side(outline: [Position], done: Int, way: (Position, Direction)) {
  require 0 <= done < outline.size
  claim net_departures(sides(outline)[..done + 1], way.0, way.1)
    == net_departures(sides(outline)[..done], way.0, way.1)
      + side_departures(outline, done, following(done, outline.size), way)
}

proof fn path_keeps_up(before: [Int], after: [Int], outline: [Position], done: Int) {
  require 0 <= done < outline.size, stands_for(before, outline, done), before.size > 0

  spec next = following(done, outline.size)
  spec last = before.size - 1

  require after == before + [next]
    or after == before and meet_in(outline, before[last], next)
    or last > 0 and after == before[..last] and meet_in(outline, before[last - 1], next)

  claim stands_for(after, outline, done + 1)

  prove every way: (Position, Direction) {
    path_departures(outline, after, way)
      == path_departures(outline, before, way) + side_departures(outline, done, next, way)
  } by {
    way.1.runs_both_ways(outline[done], outline[next])
  }

  prove every way: (Position, Direction) {
    path_departures(outline, after, way) == net_departures(sides(outline)[..done + 1], way.0, way.1)
  } by {
    one_more_side(outline, done, way)
  }
}

proof fn path_always_keeps_up(
  before: [Int],
  after: [Int],
  outlines: [List<Position>],
  count: Int,
  done: Int,
) {
  require 0 <= done < count, always_stands_for(before, outlines, count, done), before.size > 0

  spec next = following(done, count)
  spec last = before.size - 1

  require after == before + [next]
    or after == before and meet_in_all(outlines, before[last], next)
    or last > 0 and after == before[..last] and meet_in_all(outlines, before[last - 1], next)

  claim every middle: List<Position> {
    if folds_with(middle, outlines, count) { stands_for(after, middle, done + 1) }
  } by {
    path_keeps_up(before, after, middle, done)
  }
}

proof fn blend_folds_too(
  middle: [Position],
  a: List<Position>,
  b: List<Position>,
  outlines: [List<Position>],
) {
  require outlines.has(a), outlines.has(b), is_halfway(middle, a, b), middle.size > 2
  claim folds_with(middle, outlines, middle.size)

  prove every i in 0..middle.size {
    every j in 0..middle.size {
      if meet_in_all(outlines, i, j) { middle[i] == middle[j] }
    }
  } by {
    has_one_midpoint(middle[i], middle[j], a[i], b[i])
  }
}

proof fn folded_outline_has_collapsed(path: [Int], outline: [Position]) {
  require path.size == 1, outline.size <= 2 or stands_for(path, outline, outline.size)
  claim has_collapsed(:face, outline)
}

proof fn folded_outlines_stay_invisible(path: [Int], outlines: [List<Position>], count: Int) {
  require always_stands_for(path, outlines, count, count)
  require every outline in outlines { outline.size == count }
  claim every a in outlines {
    every b in outlines {
      if path.size == 1 { not is_visible_between(a, b) }
    }
  } by {
    prove every middle: List<Position> {
      if is_halfway(middle, a, b) { has_collapsed(:face, middle) }
    } by {
      if count > 2 { blend_folds_too(middle, a, b, outlines) }
      folded_outline_has_collapsed(path, middle)
    }
  }
}
