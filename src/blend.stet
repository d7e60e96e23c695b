// Finds where a face's outline is halfway between two frames, and which frames are worth blending.
import big { Integer }
import ./geometry { Vector }
import ./mesh { Position }
import ./number { mean }

spec fn is_midpoint(middle: Position, a: Position, b: Position) -> Bool {
  opaque
  middle.x.is_mean_of(a.x, b.x) and middle.y.is_mean_of(a.y, b.y) and middle.z.is_mean_of(a.z, b.z)
}

pub spec fn is_halfway(middle: [Position], a: [Position], b: [Position]) -> Bool {
  a.size == middle.size
    and b.size == middle.size
    and every at, position in middle { is_midpoint(position, a[at], b[at]) }
}

fn midpoint(a: Position, b: Position) -> Position {
  claim is_midpoint(result, a, b)

  Position { x: mean(a.x, b.x), y: mean(a.y, b.y), z: mean(a.z, b.z) }
}

pub fn halfway(a: [Position], b: [Position]) -> List<Position> {
  require a.size == b.size
  claim is_halfway(result, a, b)

  List.filled_by(a.size, at => midpoint(a[at], b[at]))
}

// The offset from an outline's first corner to each, which doesn't depend on where the outline is.
type Form = List<Vector>

// Takes one face's outline in each frame, and returns the indexes of those that need blending with
// each other. Any other blend is on one line, or looks like one of theirs.
pub fn worth_blending(outlines: [List<Position>]) -> List<Size> {
  places = finest_places(outlines)
  forms = outlines.map(outline => form_of(outline, places))
  likeliest = unlike_forms(forms) else return []
  var one_of_each = Map<Form, Size>()
  for at, form in forms { one_of_each[form] = at }
  likeliest + one_of_each.values()
}

fn finest_places(outlines: [List<Position>]) -> Size {
  var places: Size = 0
  for outline in outlines {
    for position in outline { places = max(places, geometry.places_in(position)) }
  }

  places
}

fn form_of(outline: [Position], places: Size) -> Form {
  outline.map(position => geometry.offset(outline[0], position, places))
}

// Every blend is on one line if all the forms run along parallel lines, or if all space their
// corners along a line in the same proportions. Then this returns none. Otherwise it returns a
// form, one that isn't parallel to it and one that's spaced differently. If those are each on a
// line, some two have a blend that isn't, so a triangle never needs more than these three.
fn unlike_forms(forms: [Form]) -> List<Size>? {
  first = try forms.find_where(form => form.any(offset => not offset.is_zero()))
  far = forms[first].find_where(offset => not offset.is_zero()) else panic("it was just found")
  along = forms[first][far]
  turned =
    try forms.find_where(form => not form.all(offset => geometry.are_parallel(along, offset)))
  stops = forms[first].map(offset => offset.dot(along))
  respaced = try forms.find_where(form => not is_spaced_as(form, stops, far))
  [first, turned, respaced]
}

fn is_spaced_as(form: Form, stops: [Integer], far: Size) -> Bool {
  for at, offset in form {
    if offset.times(stops[far]) != form[far].times(stops[at]) { return false }
  }

  true
}
