// Finds twins, which are faces of the input that go round the same positions. They count as one
// face, so one of them stands for the rest, which are said to be redrawn.
part proofs/twins

import ./mesh { Element, Mesh, Position }
import ./numbering { Numbering, id_outline, is_numbering }
import ./rotation { is_rotation }

// Some faces, known by their lines in the input, which they keep when they're trimmed.
pub type LineNumbers = Set<Int>

// The outlines have the same corners in the same order or the reverse, starting at any one.
spec fn go_round_alike<T: Exact + Equal>(a: [T], b: [T]) -> Bool {
  is_rotation(a, b) or is_rotation(a, b.reversed())
}

spec fn are_twins(model: Mesh, a: Element, b: Element) -> Bool {
  opaque
  a.shape == :face and b.shape == :face and go_round_alike(model.outline(a), model.outline(b))
}

// The first of some twins stands for them all. In an animation it may be removed while another is
// kept, since they needn't be twins in every frame. So the kept elements count as coming first.
pub spec fn kept_first(original: Mesh, trimmed: Mesh) -> [Element] {
  original.elements.filter(element => is_kept(trimmed, element))
    + original.elements.filter(element => not is_kept(trimmed, element))
}

spec fn is_kept(trimmed: Mesh, element: Element) -> Bool {
  any survivor in trimmed.elements { survivor.line_number == element.line_number }
}

spec fn has_twin_above(model: Mesh, elements: [Element], at: Int) -> Bool {
  0 <= at < elements.size and any above in 0..at { are_twins(model, elements[above], elements[at]) }
}

pub spec fn is_redrawn(model: Mesh, elements: [Element], line_number: Int) -> Bool {
  any at, face in elements {
    face.line_number == line_number and has_twin_above(model, elements, at)
  }
}

pub fn redrawn_faces(original: Mesh, trimmed: Mesh, numbering: Numbering<Position>) -> LineNumbers {
  proved require original.is_sound() and is_numbering(original, numbering.distinct, numbering.ids)
  claim every line_number: Int {
    result.has(line_number) == is_redrawn(original, kept_first(original, trimmed), line_number)
  }

  redrawn_in_order(original, kept_first_indexes(original, trimmed), numbering)
}

fn kept_first_indexes(original: Mesh, trimmed: Mesh) -> List<Size> {
  claim every at in result { at < original.elements.size }
  claim in_order(original, result) == kept_first(original, trimmed)

  kept_lines = Set.of(trimmed.elements.map(element => element.line_number))
  var kept = List<Size>(), removed = List<Size>()
  for at, element in original.elements {
    invariant in_order(original, kept)
      == original.elements[..at].filter(each => is_kept(trimmed, each))
    invariant in_order(original, removed)
      == original.elements[..at].filter(each => not is_kept(trimmed, each))

    prove kept_lines.has(element.line_number) == is_kept(trimmed, element)
    if kept_lines.has(element.line_number) { kept.push(at) } else { removed.push(at) }
  }

  kept + removed
}

// Returns the faces that come after a twin, when the elements are taken in that order.
fn redrawn_in_order(model: Mesh, order: [Size], numbering: Numbering<Position>) -> LineNumbers {
  proved require model.is_sound() and is_numbering(model, numbering.distinct, numbering.ids)
  proved require every at in order { at < model.elements.size }

  spec elements = in_order(model, order)
  claim every line_number: Int {
    result.has(line_number) == is_redrawn(model, elements, line_number)
  }

  var outlines = Set<List<Int>>(), redrawn = Set<Int>()
  for done, index in order {
    // `outlines` has the least rotation of each face so far, in the direction that it's drawn.
    invariant are_outlines_of(elements[..done], numbering.ids, outlines)
    invariant every line_number: Int {
      redrawn.has(line_number) == any at in 0..done {
        elements[at].line_number == line_number and has_twin_above(model, elements, at)
      }
    }

    face = model.elements[index]
    if face.shape != :face { continue }
    outline = face.corners.map(corner => numbering.ids[corner.point])
    (forward, backward) = (rotation.least(outline), rotation.least(outline.reversed()))
    proof twin_was_seen(model, elements, numbering, done, outlines, forward, backward)
    if outlines.has(forward) or outlines.has(backward) { redrawn.add(face.line_number) }
    outlines.put(forward)
  }

  redrawn
}
