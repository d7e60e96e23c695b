// The stage that removes the elements that aren't visible, and the corners that aren't needed.
part proofs/collapse

import ./animation
import ./geometry
import ./halfway
import ./mesh { Element, Mesh, Position, Shape, following }
import ./outline { has_collapsed, is_collapsed }
import ./repeats { is_needed, is_repeated, needed_indexes, run_has_an_end, without_repeats }

// The element at that index is visible in some frame, or halfway between any two.
pub spec fn is_visible(frames: [Mesh], at: Int) -> Bool {
  is_visible_in_a_frame(frames, at) or halfway.is_visible_halfway(frames, at)
}

spec fn is_visible_in_a_frame(frames: [Mesh], at: Int) -> Bool {
  any frame in frames {
    frame.elements.get(at) is some(element)
      and not has_collapsed(element.shape, frame.outline(element))
  }
}

spec fn visible_indexes(frames: [Mesh], frame: Mesh) -> [Int] {
  range_list(0, frame.elements.size).filter(at => is_visible(frames, at))
}

// `before` is one of the frames. Just the elements that aren't visible are gone, with the corners
// that repeat in every frame. The rest are in their old order, under the same directives, and with
// the same values, however the records are numbered.
pub spec fn draws_what_is_visible(frames: [Mesh], before: Mesh, after: Mesh) -> Bool {
  visible = visible_indexes(frames, before)
  after.directives == before.directives
    and after.elements.size == visible.size
    and every to, from in visible {
      after.elements[to] == Element { ..before.elements[from], corners: after.elements[to].corners }
        and after.vertices(after.elements[to])
          == without_repeats(frames, from, before.vertices(before.elements[from]))
    }
}

// Each vertex of the element in `before` is still one of the survivor's in `after`.
spec fn is_whole(before: Mesh, element: Element, after: Mesh, survivor: Element) -> Bool {
  every vertex in before.vertices(element) { after.vertices(survivor).has(vertex) }
}

// Dropping repeated corners mustn't lose any of a survivor's values, even in a frame where it has
// collapsed.
pub spec fn keeps_every_vertex(frames: [Mesh], before: Mesh, after: Mesh) -> Bool {
  every to, from in visible_indexes(frames, before) {
    after.elements.get(to) is some(survivor)
      and is_whole(before, before.elements[from], after, survivor)
  }
}

// Nor may it leave a face or a line that a loader would refuse, or that isn't visible.
pub spec fn is_drawable(model: Mesh, element: Element) -> Bool {
  outline = model.outline(element)
  match element.shape {
    :face => element.corners.size >= 3 and not geometry.lie_on_one_line(outline)
    :line => element.corners.size >= 2 and any position in outline { position != outline[0] }
    :dots => true
  }
}

// Whatever the other frames do, this one still draws all that's visible in it. This doesn't go by
// `visible_indexes`, so that it would catch a mistake there.
pub spec fn loses_nothing_visible(before: Mesh, after: Mesh) -> Bool {
  every element in before.elements {
    has_collapsed(element.shape, before.outline(element)) or any survivor in after.elements {
      survivor == Element { ..element, corners: survivor.corners }
        and is_drawable(after, survivor)
        and is_whole(before, element, after, survivor)
    }
  }
}

// Halfway between two of the frames, the face at that index has three corners that make a triangle.
spec fn is_drawable_halfway(frames: [Mesh], at: Int) -> Bool {
  opaque
  any first in frames {
    any second in frames {
      first.elements.get(at) is some(a)
        and second.elements.get(at) is some(b)
        and a.shape == :face
        and a.corners.size >= 3
        and not halfway.is_flat_between(first.outline(a), second.outline(b))
    }
  }
}

pub spec fn are_drawable_somewhere(frames: [Mesh]) -> Bool {
  every model in frames {
    every at in 0..model.elements.size {
      is_drawable_halfway(frames, at) or any frame in frames {
        frame.elements.get(at) is some(element) and is_drawable(frame, element)
      }
    }
  }
}

pub fn remove_collapsed(take frames: List<Mesh>) -> List<Mesh> {
  proved require animation.is_valid(frames)
  claim result.size == (old frames).size and animation.is_valid(result)
  claim every at, frame in old frames { draws_what_is_visible(old frames, frame, result[at]) }

  // The records and directives are left alone.
  claim every at, frame in old frames {
    result[at] == Mesh { ..frame, elements: result[at].elements }
  }

  survivors =
    visible_elements(frames).map(at => Survivor { at, corners: repeats.needed_corners(frames, at) })
  for edit frame in frames {
    frame.elements = survivors.map(survivor => survivor.among(frame.elements))
  }

  proof survivors_are_what_is_visible(old frames, survivors, frames)
  frames
}

fn visible_elements(frames: [Mesh]) -> List<Int> {
  proved require animation.is_valid(frames)
  claim result == visible_indexes(frames, frames[0])

  var visible = List<Int>()
  for at in 0..frames[0].elements.size {
    if has_visible_outline(frames, at) { visible.push(at) }
  }

  visible
}

// The index of an element, and those of the corners that it keeps.
data Survivor { at: Int, corners: List<Int> }

fn Survivor.among(self, elements: [Element]) -> Element {
  claim @picks(elements, result)

  element = elements[@at]
  Element { ..element, corners: @corners.map(index => element.corners[index]) }
}

fn has_visible_outline(frames: [Mesh], at: Size) -> Bool {
  proved require animation.is_valid(frames)
  claim result == is_visible(frames, at)

  shape = frames[0].elements[at].shape
  var outlines = List<List<Position>>()
  for done, frame in frames {
    invariant are_collapsed_outlines(outlines, frames[..done], at, shape)

    outline = frame.elements[at].corners.map(corner => frame.points[corner.point].position)
    if not is_collapsed(shape, outline) { return true }
    outlines.push(outline)
  }

  proof only_blends_can_be_visible(outlines, frames, at, shape)
  shape == :face and frames.size > 1 and halfway.has_visible_blend(outlines)
}
