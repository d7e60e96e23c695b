// Invariants and lemmas for the claims in blend.stet.
part of blend

spec fn is_form_of(form: [Vector], outline: [Position], places: Int) -> Bool {
  form.size == outline.size
    and every at, offset in form { offset.value() == arrow(outline[0], outline[at], places) }
}

spec fn are_forms_of(forms: [Form], outlines: [List<Position>], places: Int) -> Bool {
  forms.size == outlines.size and every at, outline in outlines {
    all_fit(outline, places) and is_form_of(forms[at], outline, places)
  }
}

spec fn runs_along(form: [Vector], along: Arrow) -> Bool {
  every offset in form { along.is_parallel_to(offset.value()) }
}

spec fn has_spacing(form: [Vector], stops: [Integer], far: Size) -> Bool {
  every at, offset in form {
    max(at, far) < min(form.size, stops.size)
      and offset.value().times(stops[far].value()) == form[far].value().times(stops[at].value())
  }
}

spec fn all_run_along(forms: [Form], along: Arrow) -> Bool {
  not along.is_zero() and every form in forms { runs_along(form, along) }
}

spec fn all_have_spacing(forms: [Form], stops: [Integer], far: Size) -> Bool {
  far < stops.size
    and stops[far].value() > 0
    and every form in forms { has_spacing(form, stops, far) }
}

spec fn are_alike(forms: [Form]) -> Bool {
  (any along: Arrow { all_run_along(forms, along) }) or any stops: List<Integer> {
    any far: Size { all_have_spacing(forms, stops, far) }
  }
}

// The mean of two arrows, in units that are a tenth of theirs.
spec fn blended(a: Arrow, b: Arrow) -> Arrow {
  Arrow { x: 5 * (a.x + b.x), y: 5 * (a.y + b.y), z: 5 * (a.z + b.z) }
}

proof fn midpoint_in_any_units(middle: Position, a: Position, b: Position, places: Int) {
  require is_midpoint(middle, a, b), fits_in(a, places), fits_in(b, places)
  claim fits_in(middle, places + 1)
  claim middle.x.scaled(places + 1) == 5 * (a.x.scaled(places) + b.x.scaled(places))
    and middle.y.scaled(places + 1) == 5 * (a.y.scaled(places) + b.y.scaled(places))
    and middle.z.scaled(places + 1) == 5 * (a.z.scaled(places) + b.z.scaled(places))

  middle.x.mean_in_any_units(a.x, b.x, places)
  middle.y.mean_in_any_units(a.y, b.y, places)  // The same step for the second axis.
  middle.z.mean_in_any_units(a.z, b.z, places)  // And for the third.
}

pub proof fn has_one_midpoint(middle: Position, other: Position, a: Position, b: Position) {
  require is_midpoint(middle, a, b), is_midpoint(other, a, b)
  claim middle == other

  places = max(geometry.places_in(a), geometry.places_in(b))
  midpoint_in_any_units(middle, a, b, places)
  midpoint_in_any_units(other, a, b, places)
  geometry.zero_arrow_has_one_end(middle, other, places + 1)
}

pub proof fn halfway_back(middle: [Position], a: [Position], b: [Position]) {
  require is_halfway(middle, a, b)
  claim is_halfway(middle, b, a)
}

pub proof fn halfway_to_itself(middle: [Position], outline: [Position]) {
  require is_halfway(middle, outline, outline)
  claim middle == outline

  prove every at, position in outline { middle[at] == position } by {
    has_one_midpoint(middle[at], position, position, position)
  }
}

proof fn offsets_blend(middle: [Position], a: [Position], b: [Position], places: Int) {
  require is_halfway(middle, a, b), all_fit(a, places), all_fit(b, places)
  claim every at, position in middle {
    fits_in(position, places + 1)
      and arrow(middle[0], position, places + 1)
        == blended(arrow(a[0], a[at], places), arrow(b[0], b[at], places))
  } by {
    midpoint_in_any_units(middle[0], a[0], b[0], places)
    midpoint_in_any_units(position, a[at], b[at], places)
  }
}

proof fn three_along_a_line(
  along: Arrow,
  start: Position,
  a: Position,
  b: Position,
  c: Position,
  places: Int,
) {
  require not along.is_zero(), fits_in(a, places), fits_in(b, places), fits_in(c, places)
  require along.is_parallel_to(arrow(start, a, places))
  require along.is_parallel_to(arrow(start, b, places))
  require along.is_parallel_to(arrow(start, c, places))
  claim geometry.are_in_line(a, b, c)

  geometry.parallel_is_transitive(along, arrow(a, b, places), arrow(a, c, places))
  geometry.in_line_in_any_units(a, b, c, places)
}

spec fn blend_runs_along(a: [Vector], b: [Vector], along: Arrow) -> Bool {
  opaque
  not along.is_zero()
    and a.size == b.size
    and every at, offset in a { along.is_parallel_to(blended(offset.value(), b[at].value())) }
}

// An outline that's all in one place runs along any line.
spec fn or_any_way(along: Arrow) -> Arrow {
  if along.is_zero() { Arrow { x: 1, y: 0, z: 0 } } else { along }
}

proof fn spaced_arrows_blend(
  a: Arrow,
  far_a: Arrow,
  b: Arrow,
  far_b: Arrow,
  stop: Int,
  far_stop: Int,
) {
  require far_stop > 0,
    a.times(far_stop) == far_a.times(stop),
    b.times(far_stop) == far_b.times(stop)
  claim or_any_way(blended(far_a, far_b)).is_parallel_to(blended(a, b))

  // The blend is spaced as both ends are.
  prove blended(a, b).times(far_stop) == blended(far_a, far_b).times(stop)

  multiple_is_parallel(blended(a, b), blended(far_a, far_b), stop, far_stop)
}

proof fn multiple_is_parallel(offset: Arrow, far: Arrow, stop: Int, far_stop: Int) {
  require far_stop > 0, offset.times(far_stop) == far.times(stop)
  claim or_any_way(far).is_parallel_to(offset)
}

proof fn like_forms_blend_along_a_line(forms: [Form], a: Form, b: Form) {
  require are_alike(forms), forms.has(a), forms.has(b), a.size == b.size, a.size > 0
  claim any along: Arrow { blend_runs_along(a, b, along) }

  prove every stops: List<Integer> {
    every far: Size {
      if all_have_spacing(forms, stops, far) {
        any along: Arrow { blend_runs_along(a, b, along) }
      }
    }
  } by {
    spaced_forms_blend(a, b, stops, far)
  }
}

proof fn spaced_forms_blend(a: Form, b: Form, stops: [Integer], far: Size) {
  require far < stops.size, stops[far].value() > 0, far < a.size, a.size == b.size
  require has_spacing(a, stops, far), has_spacing(b, stops, far)

  spec along = or_any_way(blended(a[far].value(), b[far].value()))
  claim blend_runs_along(a, b, along)

  prove every at, offset in a { along.is_parallel_to(blended(offset.value(), b[at].value())) } by {
    spaced_arrows_blend(
      offset.value(),
      a[far].value(),
      b[at].value(),
      b[far].value(),
      stops[at].value(),
      stops[far].value(),
    )
  }
}

proof fn blend_is_on_one_line(
  middle: [Position],
  a: [Position],
  b: [Position],
  a_form: Form,
  b_form: Form,
  along: Arrow,
  places: Int,
) {
  require is_halfway(middle, a, b), all_fit(a, places), all_fit(b, places)
  require is_form_of(a_form, a, places), is_form_of(b_form, b, places)
  require blend_runs_along(a_form, b_form, along)
  claim lie_on_one_line(middle)

  offsets_blend(middle, a, b, places)
  prove every at, position in middle {
    arrow(middle[0], position, places + 1) == blended(a_form[at].value(), b_form[at].value())
  }

  prove every p in middle {
    every q in middle {
      every r in middle { geometry.are_in_line(p, q, r) }
    }
  } by {
    three_along_a_line(along, middle[0], p, q, r, places + 1)
  }
}

proof fn like_pair_blends_to_a_line(
  middle: [Position],
  a: [Position],
  b: [Position],
  a_form: Form,
  b_form: Form,
  forms: [Form],
  places: Int,
) {
  require is_halfway(middle, a, b), all_fit(a, places), all_fit(b, places)
  require is_form_of(a_form, a, places), is_form_of(b_form, b, places)
  require are_alike(forms), forms.has(a_form), forms.has(b_form)
  claim lie_on_one_line(middle)

  if middle.size > 0 {
    like_forms_blend_along_a_line(forms, a_form, b_form)
    prove every along: Arrow {
      if blend_runs_along(a_form, b_form, along) { lie_on_one_line(middle) }
    } by {
      blend_is_on_one_line(middle, a, b, a_form, b_form, along, places)
    }
  }
}

proof fn like_forms_blend_to_lines(outlines: [List<Position>], forms: [Form], places: Int) {
  require are_forms_of(forms, outlines, places)
  claim every first, a in outlines {
    every second, b in outlines {
      every middle: List<Position> {
        if are_alike(forms) and is_halfway(middle, a, b) { lie_on_one_line(middle) }
      }
    }
  } by {
    like_pair_blends_to_a_line(middle, a, b, forms[first], forms[second], forms, places)
  }
}

proof fn equal_offsets_are_shifted(a: [Position], b: [Position], unit: Unit) {
  require have_equal_offsets(a, b, unit.places)
  claim is_shifted(a, b)
}

proof fn equal_forms_are_shifted(outlines: [List<Position>], forms: [Form], places: Int) {
  require are_forms_of(forms, outlines, places)
  claim every first, a in outlines {
    every second, b in outlines {
      if forms[first] == forms[second] { is_shifted(a, b) }
    }
  }
}

proof fn equal_in_finer_units(a: [Position], b: [Position], coarse: Int, fine: Int) {
  require have_equal_offsets(a, b, coarse), coarse <= fine
  claim have_equal_offsets(a, b, fine)

  prove every at, position in a { arrow(a[0], position, fine) == arrow(b[0], b[at], fine) } by {
    geometry.arrow_in_finer_units(a[0], position, coarse, fine)
    geometry.arrow_in_finer_units(b[0], b[at], coarse, fine)
  }
}

pub proof fn shifted_ends_shift_the_blend(
  middle: [Position],
  a: [Position],
  b: [Position],
  new_middle: [Position],
  new_a: [Position],
  new_b: [Position],
) {
  require is_halfway(middle, a, b), is_halfway(new_middle, new_a, new_b)
  require is_shifted(a, new_a), is_shifted(b, new_b)
  claim is_shifted(middle, new_middle)

  prove every a_unit: Unit {
    every b_unit: Unit {
      if have_equal_offsets(a, new_a, a_unit.places)
          and have_equal_offsets(b, new_b, b_unit.places) {
        is_shifted(middle, new_middle)
      }
    }
  } by {
    places = max(a_unit.places, b_unit.places)
    equal_in_finer_units(a, new_a, a_unit.places, places)
    equal_in_finer_units(b, new_b, b_unit.places, places)
    offsets_blend(middle, a, b, places)
    offsets_blend(new_middle, new_a, new_b, places)
    equal_offsets_are_shifted(middle, new_middle, Unit { places: places + 1 })
  }
}

// The same corners meet in both outlines, and the line through any two has the same direction.
pub spec fn have_like_sides(a: [Position], b: [Position]) -> Bool {
  a.size == b.size and every from in 0..a.size {
    every to in 0..a.size {
      (a[from] == a[to]) == (b[from] == b[to]) and every way: Direction {
        way.runs_along(a[from], a[to]) == way.runs_along(b[from], b[to])
      }
    }
  }
}

proof fn equal_offsets_keep_lines(a: [Position], b: [Position], places: Int) {
  require have_equal_offsets(a, b, places)
  claim have_like_sides(a, b)
  claim if lie_on_one_line(a) { lie_on_one_line(b) }

  prove every from in 0..a.size {
    every to in 0..a.size {
      arrow(a[from], a[to], places) == arrow(b[from], b[to], places)
    }
  }

  prove every from in 0..a.size {
    every to in 0..a.size {
      (a[from] == a[to]) == (b[from] == b[to]) and every way: Direction {
        way.runs_along(a[from], a[to]) == way.runs_along(b[from], b[to])
      }
    }
  } by {
    geometry.equal_arrows_run_alike(a[from], a[to], b[from], b[to], places)
  }

  prove every i, p in b {
    every j, q in b {
      every k, r in b {
        geometry.are_in_line(p, q, r) == geometry.are_in_line(a[i], a[j], a[k])
      }
    }
  } by {
    geometry.in_line_in_any_units(p, q, r, places)
    geometry.in_line_in_any_units(a[i], a[j], a[k], places)
  }
}

pub proof fn shifting_keeps_lines(a: [Position], b: [Position]) {
  require is_shifted(a, b)
  claim have_like_sides(a, b)
  claim if lie_on_one_line(a) { lie_on_one_line(b) }

  prove every unit: Unit {
    if have_equal_offsets(a, b, unit.places) {
      have_like_sides(a, b) and (not lie_on_one_line(a) or lie_on_one_line(b))
    }
  } by {
    equal_offsets_keep_lines(a, b, unit.places)
  }
}
