// Finds where a face's outline is halfway between two frames, and which frames are worth blending.
part proofs/blend

import big { Integer }
import ./geometry { Arrow, Direction, Vector, arrow, fits_in, lie_on_one_line }
import ./mesh { Position }
import ./number { mean }

pub spec fn is_midpoint(middle: Position, a: Position, b: Position) -> Bool {
  opaque
  middle.x.is_mean_of(a.x, b.x) and middle.y.is_mean_of(a.y, b.y) and middle.z.is_mean_of(a.z, b.z)
}

pub spec fn is_halfway(middle: [Position], a: [Position], b: [Position]) -> Bool {
  a.size == middle.size
    and b.size == middle.size
    and every at, position in middle { is_midpoint(position, a[at], b[at]) }
}

fn midpoint(a: Position, b: Position) -> Position {
  claim is_midpoint(result, a, b)

  Position { x: mean(a.x, b.x), y: mean(a.y, b.y), z: mean(a.z, b.z) }
}

pub fn halfway(a: [Position], b: [Position]) -> List<Position> {
  require a.size == b.size
  claim is_halfway(result, a, b)

  List.filled_by(a.size, at => midpoint(a[at], b[at]))
}

spec fn all_fit(outline: [Position], places: Int) -> Bool {
  every position in outline { fits_in(position, places) }
}

spec fn have_equal_offsets(a: [Position], b: [Position], places: Int) -> Bool {
  opaque
  a.size == b.size
    and all_fit(a, places)
    and all_fit(b, places)
    and every at, position in a { arrow(a[0], position, places) == arrow(b[0], b[at], places) }
}

// A step of 10^-`places`. An `any` over a bare Int would stop at 64 bits.
spec data Unit { places: Int }

// One outline is the other, moved without being turned.
pub spec fn is_shifted(a: [Position], b: [Position]) -> Bool {
  any unit: Unit { have_equal_offsets(a, b, unit.places) }
}

pub spec fn is_flat_between(a: [Position], b: [Position]) -> Bool {
  every middle: List<Position> {
    if is_halfway(middle, a, b) { lie_on_one_line(middle) }
  }
}

// The offset from an outline's first corner to each, which doesn't depend on where the outline is.
type Form = List<Vector>

// Takes one face's outline in each frame, and returns the indexes of those that need blending with
// each other. Any other blend is on one line, or looks like one of theirs.
pub fn worth_blending(outlines: [List<Position>]) -> List<Size> {
  claim every at in result { at < outlines.size }
  claim if result.is_empty() {
    every a in outlines {
      every b in outlines { is_flat_between(a, b) }
    }
  } else {
    every outline in outlines {
      any at in result { is_shifted(outlines[at], outline) }
    }
  }

  places = finest_places(outlines)
  forms = outlines.map(outline => form_of(outline, places))
  proof like_forms_blend_to_lines(outlines, forms, places)
  proof equal_forms_are_shifted(outlines, forms, places)
  likeliest = unlike_forms(forms) else return []
  var one_of_each = Map<Form, Size>()
  for at, form in forms {
    invariant every known, index in one_of_each { index < at and forms[index] == known }

    one_of_each[form] = at
  }

  prove every form in forms {
    any index in one_of_each.values() { forms[index] == form }
  }

  likeliest + one_of_each.values()
}

fn finest_places(outlines: [List<Position>]) -> Size {
  claim every outline in outlines { all_fit(outline, result) }

  var places: Size = 0
  for outline in outlines {
    for position in outline { places = max(places, geometry.places_in(position)) }
  }

  places
}

fn form_of(outline: [Position], places: Size) -> Form {
  claim is_form_of(result, outline, places)

  outline.map(position => geometry.offset(outline[0], position, places))
}

// Every blend is on one line if all the forms run along parallel lines, or if all space their
// corners along a line in the same proportions. Then this returns none. Otherwise it returns a
// form, one that isn't parallel to it and one that's spaced differently. If those are each on a
// line, some two have a blend that isn't, so a triangle never needs more than these three.
fn unlike_forms(forms: [Form]) -> List<Size>? {
  claim if result is some(found) {
    not found.is_empty() and every at in found { at < forms.size }
  } else {
    are_alike(forms)
  }

  prove if every form in forms {
    every offset in form { offset.value().is_zero() }
  } {
    all_run_along(forms, Arrow { x: 1, y: 0, z: 0 })
  }

  first = try forms.find_where(form => form.any(offset => not offset.is_zero()))
  far = forms[first].find_where(offset => not offset.is_zero()) else panic("it was just found")
  along = forms[first][far]
  turned = forms.find_where(form => not is_along(form, along)) else return none

  stops = forms[first].map(offset => offset.dot(along))
  respaced = forms.find_where(form => not is_spaced_as(form, stops, far)) else {
    prove all_have_spacing(forms, stops, far)
    return none
  }

  [first, turned, respaced]
}

fn is_along(form: Form, along: Vector) -> Bool {
  claim result == runs_along(form, along.value())

  form.all(offset => geometry.are_parallel(along, offset))
}

// Each offset is to the one at `far` as its stop is to that one's.
fn is_spaced_as(form: Form, stops: [Integer], far: Size) -> Bool {
  claim if result { has_spacing(form, stops, far) }

  for at, offset in form {
    if offset.times(stops[far]) != form[far].times(stops[at]) { return false }
  }

  true
}
