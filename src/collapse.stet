// The stage that removes the elements that aren't visible, and the corners that aren't needed.
part proofs/collapse, proofs/halfway

import ./animation
import ./blend
import ./geometry { Direction }
import ./mesh { Element, Mesh, Position, Shape, Vertex, following, sides }
import ./outline { has_collapsed, is_collapsed, net_departures, only_retraces }
import ./repeats { is_needed, is_repeated, needed_indexes, run_has_an_end, without_repeats }

// A face with these outlines in two frames hasn't collapsed halfway between them.
spec fn shows_between(a: [Position], b: [Position]) -> Bool {
  opaque
  any middle: List<Position> {
    blend.is_halfway(middle, a, b) and not has_collapsed(:face, middle)
  }
}

// The element at that index can be seen in some frame, or halfway between any two.
pub spec fn is_visible(frames: [Mesh], at: Int) -> Bool {
  shows_in_a_frame(frames, at) or shows_halfway(frames, at)
}

// A line that's in one place in two frames is in one place between them, so only faces count.
spec fn shows_halfway(frames: [Mesh], at: Int) -> Bool {
  opaque
  any first in frames {
    any second in frames {
      first.elements.get(at) is some(a)
        and second.elements.get(at) is some(b)
        and a.shape == :face
        and shows_between(first.outline(a), second.outline(b))
    }
  }
}

spec fn shows_in_a_frame(frames: [Mesh], at: Int) -> Bool {
  any frame in frames {
    frame.elements.get(at) is some(element)
      and not has_collapsed(element.shape, frame.outline(element))
  }
}

spec fn visible_indexes(frames: [Mesh], frame: Mesh) -> [Int] {
  range_list(0, frame.elements.size).filter(at => is_visible(frames, at))
}

// `before` is one of the frames. Just the elements that aren't visible are gone, with the corners
// that repeat in every frame. The rest are in their old order, under the same directives, and with
// the same values, however the records are numbered.
pub spec fn draws_what_is_visible(frames: [Mesh], before: Mesh, after: Mesh) -> Bool {
  visible = visible_indexes(frames, before)
  after.directives == before.directives
    and after.elements.size == visible.size
    and every to, from in visible {
      after.elements[to] == Element { ..before.elements[from], corners: after.elements[to].corners }
        and after.vertices(after.elements[to])
          == without_repeats(frames, from, before.vertices(before.elements[from]))
    }
}

// Dropping repeated corners mustn't lose any of a survivor's values.
pub spec fn keeps_every_vertex(frames: [Mesh], before: Mesh, after: Mesh) -> Bool {
  every to, from in visible_indexes(frames, before) {
    to < after.elements.size and every vertex in before.vertices(before.elements[from]) {
      after.vertices(after.elements[to]).has(vertex)
    }
  }
}

// Nor may it leave a face or a line that a loader would refuse, or that can't be seen.
pub spec fn is_drawable(model: Mesh, element: Element) -> Bool {
  outline = model.outline(element)
  match element.shape {
    :face => element.corners.size >= 3 and not geometry.lie_on_one_line(outline)
    :line => element.corners.size >= 2 and any position in outline { position != outline[0] }
    :dots => true
  }
}

// Whatever the other frames do, this one still draws all that it can see.
pub spec fn loses_nothing_visible(before: Mesh, after: Mesh) -> Bool {
  every element in before.elements {
    has_collapsed(element.shape, before.outline(element)) or any survivor in after.elements {
      survivor == Element { ..element, corners: survivor.corners }
        and is_drawable(after, survivor)
        and every vertex in before.vertices(element) { after.vertices(survivor).has(vertex) }
    }
  }
}

// Halfway between two of the frames, the face at that index has three corners that make a triangle.
spec fn is_drawable_halfway(frames: [Mesh], at: Int) -> Bool {
  opaque
  any first in frames {
    any second in frames {
      first.elements.get(at) is some(a)
        and second.elements.get(at) is some(b)
        and a.shape == :face
        and a.corners.size >= 3
        and not blend.is_flat_between(first.outline(a), second.outline(b))
    }
  }
}

pub spec fn are_drawable_somewhere(frames: [Mesh]) -> Bool {
  every model in frames {
    every at in 0..model.elements.size {
      is_drawable_halfway(frames, at) or any frame in frames {
        frame.elements.get(at) is some(element) and is_drawable(frame, element)
      }
    }
  }
}

pub fn remove_collapsed(take frames: List<Mesh>) -> List<Mesh> {
  proved require animation.is_valid(frames)
  claim result.size == (old frames).size and animation.is_valid(result)
  claim every at, frame in old frames { draws_what_is_visible(old frames, frame, result[at]) }

  // The records and directives are left alone.
  claim every at, frame in old frames {
    result[at] == Mesh { ..frame, elements: result[at].elements }
  }

  survivors =
    visible_elements(frames).map(at => Survivor { at, corners: repeats.needed_corners(frames, at) })
  for edit frame in frames {
    frame.elements = survivors.map(survivor => survivor.among(frame.elements))
  }

  proof survivors_are_what_is_visible(old frames, survivors, frames)
  frames
}

fn visible_elements(frames: [Mesh]) -> List<Int> {
  proved require animation.is_valid(frames)
  claim result == visible_indexes(frames, frames[0])

  var visible = List<Int>()
  for at in 0..frames[0].elements.size {
    if can_be_seen(frames, at) { visible.push(at) }
  }

  visible
}

// The index of an element, and those of the corners that it keeps.
data Survivor { at: Int, corners: List<Int> }

fn Survivor.among(self, elements: [Element]) -> Element {
  claim @picks(elements, result)

  element = elements[@at]
  Element { ..element, corners: @corners.map(index => element.corners[index]) }
}

fn can_be_seen(frames: [Mesh], at: Size) -> Bool {
  proved require animation.is_valid(frames)
  claim result == is_visible(frames, at)

  shape = frames[0].elements[at].shape
  var outlines = List<List<Position>>()
  for done, frame in frames {
    invariant are_collapsed_outlines(outlines, frames[..done], at, shape)

    outline = frame.elements[at].corners.map(corner => frame.points[corner.point].position)
    if not is_collapsed(shape, outline) { return true }
    outlines.push(outline)
  }

  proof only_blends_can_show(outlines, frames, at, shape)
  shape == :face and frames.size > 1 and opens_halfway(outlines)
}

// Takes one face's outline in each frame.
fn opens_halfway(outlines: [List<Position>]) -> Bool {
  proved require every outline in outlines { outline.size == outlines[0].size }
  claim result == any a in outlines {
    any b in outlines { shows_between(a, b) }
  }

  if stays_folded(outlines) { return false }

  picked = blend.worth_blending(outlines)
  for done, second in picked {
    invariant every a in picked[..done] {
      every b in picked[..done] { stays_shut(outlines[a], outlines[b]) }
    }

    if picked[..done + 1].any(first => opens_between(outlines[first], outlines[second])) {
      return true
    }
  }

  false
}

fn opens_between(a: [Position], b: [Position]) -> Bool {
  claim if result { shows_between(a, b) } else { stays_shut(a, b) and stays_shut(b, a) }

  middle = blend.halfway(a, b)
  proof one_blend_stands_for_shifted_ones(middle, a, b)
  not is_collapsed(:face, middle)
}

// The outline comes back the way it went, through corners that meet in every frame, and so in every
// blend. A triangle does if the same two of its corners always meet.
fn stays_folded(outlines: [List<Position>]) -> Bool {
  proved require every outline in outlines { outline.size == outlines[0].size }
  claim if result {
    every a in outlines {
      every b in outlines { not shows_between(a, b) }
    }
  }

  // The corners that lead from the first to the current one, less any stretch that was retraced.
  var path: List<Int> = [0]
  count = outlines[0].size
  for done in 0..count {
    // In any blend, walking the path comes to the same as walking the sides so far.
    invariant always_stands_for(path, outlines, count, done)

    spec before = path
    next = (done + 1) % count
    if path.size > 1 and always_meet(outlines, path[path.size - 2], next) {
      _ = path.pop()
    } else if not always_meet(outlines, path[path.size - 1], next) {
      path.push(next)
    }

    proof path_always_keeps_up(before, path, outlines, count, done)
  }

  proof folded_outlines_stay_shut(path, outlines, count)
  path.size == 1
}

fn always_meet(outlines: [List<Position>], a: Int, b: Int) -> Bool {
  claim result == meet_in_all(outlines, a, b)

  outlines.all(outline => outline[a] == outline[b])
}
