// The halfway rule: a face that has collapsed in every frame stays if it's visible halfway between
// any two of them, neighbors or not. Its outline there is called a blend.
part proofs/halfway

import big { Integer }
import ./geometry { Arrow, Direction, Vector, arrow, fits_in, lie_on_one_line }
import ./mesh { Mesh, Position, following, sides }
import ./number { mean }
import ./outline { has_collapsed, is_collapsed, net_departures, only_retraces }

spec fn is_midpoint(middle: Position, a: Position, b: Position) -> Bool {
  opaque
  middle.x.is_mean_of(a.x, b.x) and middle.y.is_mean_of(a.y, b.y) and middle.z.is_mean_of(a.z, b.z)
}

pub spec fn is_halfway(middle: [Position], a: [Position], b: [Position]) -> Bool {
  a.size == middle.size
    and b.size == middle.size
    and every at, position in middle { is_midpoint(position, a[at], b[at]) }
}

// A face with these outlines in two frames hasn't collapsed halfway between them.
pub spec fn is_visible_between(a: [Position], b: [Position]) -> Bool {
  opaque
  any middle: List<Position> {
    is_halfway(middle, a, b) and not has_collapsed(:face, middle)
  }
}

// A line that's in one place in two frames is in one place between them, so only faces count.
pub spec fn is_visible_halfway(frames: [Mesh], at: Int) -> Bool {
  opaque
  any first in frames {
    any second in frames {
      first.elements.get(at) is some(a)
        and second.elements.get(at) is some(b)
        and a.shape == :face
        and is_visible_between(first.outline(a), second.outline(b))
    }
  }
}

pub spec fn is_flat_between(a: [Position], b: [Position]) -> Bool {
  every middle: List<Position> {
    if is_halfway(middle, a, b) { lie_on_one_line(middle) }
  }
}

// Takes one face's outline in each frame.
//
// Blending every pair would give the same answer, but that's 4,950 blends of each collapsed face in
// a hundred frames. `stays_folded` and `worth_blending` are only there to avoid it, and they leave
// few pairs or none for nearly every face.
pub fn has_visible_blend(outlines: [List<Position>]) -> Bool {
  proved require every outline in outlines { outline.size == outlines[0].size }
  claim result == any a in outlines {
    any b in outlines { is_visible_between(a, b) }
  }

  if stays_folded(outlines) { return false }

  picked = worth_blending(outlines)
  for done, second in picked {
    invariant every a in picked[..done] {
      every b in picked[..done] { stays_invisible(outlines[a], outlines[b]) }
    }

    if picked[..done + 1].any(first => blend_is_visible(outlines[first], outlines[second])) {
      return true
    }
  }

  false
}

// The answer would be the same if either outline were moved, so one blend can stand for many.
fn blend_is_visible(a: [Position], b: [Position]) -> Bool {
  claim if result {
    is_visible_between(a, b)
  } else {
    stays_invisible(a, b) and stays_invisible(b, a)
  }

  middle = blend(a, b)
  proof one_blend_stands_for_shifted_ones(middle, a, b)
  not is_collapsed(:face, middle)
}

fn blend(a: [Position], b: [Position]) -> List<Position> {
  require a.size == b.size
  claim is_halfway(result, a, b)

  List.filled_by(a.size, at => midpoint(a[at], b[at]))
}

fn midpoint(a: Position, b: Position) -> Position {
  claim is_midpoint(result, a, b)

  Position { x: mean(a.x, b.x), y: mean(a.y, b.y), z: mean(a.z, b.z) }
}

// The outline comes back the way it went, through corners that meet in every frame, and so in every
// blend. A triangle does if the same two of its corners always meet.
fn stays_folded(outlines: [List<Position>]) -> Bool {
  proved require every outline in outlines { outline.size == outlines[0].size }
  claim if result {
    every a in outlines {
      every b in outlines { not is_visible_between(a, b) }
    }
  }

  // The corners that lead from the first to the current one, less any stretch that was retraced.
  var path: List<Int> = [0]
  count = outlines[0].size
  for done in 0..count {
    // In any blend, walking the path comes to the same as walking the sides so far.
    invariant always_stands_for(path, outlines, count, done)

    spec before = path
    next = (done + 1) % count
    if path.size > 1 and always_meet(outlines, path[path.size - 2], next) {
      _ = path.pop()
    } else if not always_meet(outlines, path[path.size - 1], next) {
      path.push(next)
    }

    proof path_always_keeps_up(before, path, outlines, count, done)
  }

  proof folded_outlines_stay_invisible(path, outlines, count)
  path.size == 1
}

fn always_meet(outlines: [List<Position>], a: Int, b: Int) -> Bool {
  claim result == meet_in_all(outlines, a, b)

  outlines.all(outline => outline[a] == outline[b])
}

// The offset from an outline's first corner to each, which doesn't depend on where the outline is.
type Form = List<Vector>

// Takes one face's outline in each frame, and returns the indexes of those that need blending with
// each other, one for each form. Any other blend is on one line, or looks like one of theirs. The
// likeliest to have a visible blend come first, so that the search can stop early.
fn worth_blending(outlines: [List<Position>]) -> List<Size> {
  claim every at in result { at < outlines.size }
  claim result.all_distinct(at => at)
  claim if result.is_empty() {
    every a in outlines {
      every b in outlines { is_flat_between(a, b) }
    }
  } else {
    every outline in outlines {
      any at in result { is_shifted(outlines[at], outline) }
    }
  }

  places = finest_places(outlines)
  forms = outlines.map(outline => form_of(outline, places))
  proof like_forms_blend_to_lines(outlines, forms, places)
  proof equal_forms_are_shifted(outlines, forms, places)
  likeliest = unlike_forms(forms) else return []
  var one_of_each = Map<Form, Size>()
  for at in likeliest { one_of_each[forms[at]] = at }
  for at, form in forms {
    invariant every known, index in one_of_each { index < forms.size and forms[index] == known }

    _ = one_of_each.get_or_insert(form, at)
  }

  prove every form in forms {
    any index in one_of_each.values() { forms[index] == form }
  }

  one_of_each.values()
}

fn finest_places(outlines: [List<Position>]) -> Size {
  claim every outline in outlines { all_fit(outline, result) }

  var places: Size = 0
  for outline in outlines {
    for position in outline { places = max(places, geometry.places_in(position)) }
  }

  places
}

fn form_of(outline: [Position], places: Size) -> Form {
  claim is_form_of(result, outline, places)

  outline.map(position => geometry.offset(outline[0], position, places))
}

// Every blend is on one line if all the forms run along parallel lines, or if all space their
// corners along a line in the same proportions. Then this returns none. Otherwise it returns a
// form, one that isn't parallel to it and one that's spaced differently. If those are each on a
// line, some two have a blend that isn't, so a triangle never needs more than these three.
fn unlike_forms(forms: [Form]) -> List<Size>? {
  claim if result is some(found) {
    not found.is_empty() and every at in found { at < forms.size }
  } else {
    are_alike(forms)
  }

  prove if every form in forms {
    every offset in form { offset.value().is_zero() }
  } {
    all_run_along(forms, Arrow { x: 1, y: 0, z: 0 })
  }

  first = try forms.find_where(form => form.any(offset => not offset.is_zero()))
  far = forms[first].find_where(offset => not offset.is_zero()) else panic("it was just found")
  along = forms[first][far]
  turned = forms.find_where(form => not is_along(form, along)) else return none

  stops = forms[first].map(offset => offset.dot(along))
  respaced = forms.find_where(form => not is_spaced_as(form, stops, far)) else {
    prove all_have_spacing(forms, stops, far)
    return none
  }

  [first, turned, respaced]
}

fn is_along(form: Form, along: Vector) -> Bool {
  claim result == runs_along(form, along.value())

  form.all(offset => geometry.are_parallel(along, offset))
}

// Each offset is to the one at `far` as its stop is to that one's.
fn is_spaced_as(form: Form, stops: [Integer], far: Size) -> Bool {
  claim if result { has_spacing(form, stops, far) }

  for at, offset in form {
    if offset.times(stops[far]) != form[far].times(stops[at]) { return false }
  }

  true
}
