// Drops the texture coordinates of what's drawn under a plain material, which is one that the user
// has named.
part proofs/materials

import ./animation
import ./mesh { Corner, Directive, Element, Mesh }

// These are bytes, since exporters write names in any encoding.
pub type Name = List<u8>

spec fn selects(directive: Directive, name: Name) -> Bool {
  directive.kind == :usemtl
    and directive.statement.strip_prefix("usemtl") is some(rest)
    and rest.trim() == name
}

// Returns none for any directive but `usemtl`.
fn name_in(directive: Directive) -> Name? {
  claim if result is some(name) { selects(directive, name) } else { directive.kind != :usemtl }

  if directive.kind != :usemtl { return none }
  rest = directive.statement.strip_prefix("usemtl") else panic("its keyword comes first")
  rest.trim()
}

pub spec fn is_known(frames: [Mesh], name: Name) -> Bool {
  any frame in frames {
    any directive in frame.directives { selects(directive, name) }
  }
}

// Returns the index of the first name that no frame has a `usemtl` for.
pub fn first_unknown(frames: [Mesh], names: [Name]) -> Size? {
  claim if result is some(at) { at < names.size and not is_known(frames, names[at]) }
  claim every at in 0..(result else names.size) { is_known(frames, names[at]) }

  if names.is_empty() { return none }
  known = Set.of(frames.flat_map(frame => frame.directives.filter_map(name_in)))
  names.find_where(name => not known.has(name))
}

// The last `usemtl` among the first `count` directives has one of the names.
spec fn ends_plain(directives: [Directive], count: Int, plain: [Name]) -> Bool {
  decreases count

  last = directives.get(count - 1) else return false
  if last.kind != :usemtl { return ends_plain(directives, count - 1, plain) }
  any name in plain { selects(last, name) }
}

// The frame draws the element at that index under a plain material.
spec fn draws_plain(frame: Mesh, at: Int, plain: [Name]) -> Bool {
  frame.elements.get(at) is some(element)
    and ends_plain(frame.directives, element.directives_before, plain)
}

spec fn is_always_plain(frames: [Mesh], at: Int, plain: [Name]) -> Bool {
  every frame in frames { draws_plain(frame, at, plain) }
}

spec fn has_lost_textures(before: Element, after: Element) -> Bool {
  after == Element { ..before, corners: after.corners }
    and after.corners.size == before.corners.size
    and every at, corner in before.corners {
      after.corners[at] == Corner { ..corner, texture: none }
    }
}

// `before` is one of the frames. Just the elements that are plain in all of those have changed.
pub spec fn is_stripped(frames: [Mesh], before: Mesh, after: Mesh, plain: [Name]) -> Bool {
  after == Mesh { ..before, elements: after.elements }
    and after.elements.size == before.elements.size
    and every at, element in before.elements {
      if is_always_plain(frames, at, plain) {
        has_lost_textures(element, after.elements[at])
      } else {
        after.elements[at] == element
      }
    }
}

// Whatever the other frames do, what this one draws under any other material, or none, is
// untouched.
pub spec fn spares_other_materials(before: Mesh, after: Mesh, plain: [Name]) -> Bool {
  after.textures == before.textures and every at, element in before.elements {
    draws_plain(before, at, plain) or after.elements.get(at) == element
  }
}

// Frames may draw an element under different materials, and have to stay alike. So it keeps its
// texture coordinates in all of them if any needs those. The records are left for welding to
// remove.
pub fn drop_textures(take frames: List<Mesh>, plain: [Name]) -> List<Mesh> {
  proved require animation.is_valid(frames)
  claim result.size == (old frames).size and animation.is_valid(result)
  claim every at, frame in old frames { is_stripped(old frames, frame, result[at], plain) }
  claim every at, frame in old frames { spares_other_materials(frame, result[at], plain) }
  claim every at, frame in old frames { result[at].has_outlines_of(frame) } by {
    outlines_are_kept(old frames, frame, result[at], plain)
  }

  claim if plain.is_empty() { result == old frames }

  if plain.is_empty() { return frames }
  is_plain = plain_in_every_frame(frames, plain)
  for edit frame in frames { drop_where(edit frame, is_plain) }

  proof stripped_frames_are_valid(old frames, frames, plain)
  frames
}

// Returns an answer for each element.
fn plain_in_every_frame(frames: [Mesh], plain: [Name]) -> List<Bool> {
  proved require animation.is_valid(frames)
  claim result.size == frames[0].elements.size
  claim every at, is_plain in result { is_plain == is_always_plain(frames, at, plain) }

  by_frame = frames.map(frame => plain_elements(frame, plain))
  List.filled_by(frames[0].elements.size, at => by_frame.all(is_plain => is_plain[at]))
}

fn plain_elements(frame: Mesh, plain: [Name]) -> List<Bool> {
  claim result.size == frame.elements.size
  claim every at, is_plain in result { is_plain == draws_plain(frame, at, plain) }

  names = Set.of(plain)

  // For each count of directives, whether a plain material is in force after that many.
  var is_plain_after: List<Bool> = [false]
  for at, directive in frame.directives {
    invariant is_plain_after.size == at + 1
    invariant every count, known in is_plain_after {
      known == ends_plain(frame.directives, count, plain)
    }

    is_plain = if name_in(directive) is some(name) { names.has(name) } else { is_plain_after[at] }
    is_plain_after.push(is_plain)
  }

  frame.elements.map(element => is_plain_after[element.directives_before])
}

fn drop_where(edit frame: Mesh, is_plain: [Bool]) {
  proved require is_plain.size == frame.elements.size
  claim frame == Mesh { ..old frame, elements: frame.elements }
  claim frame.elements.size == is_plain.size and every at, element in (old frame).elements {
    if is_plain[at] {
      has_lost_textures(element, frame.elements[at])
    } else {
      frame.elements[at] == element
    }
  }

  for at, edit element in frame.elements {
    if not is_plain[at] { continue }
    for edit corner in element.corners { corner.texture = none }
  }
}
