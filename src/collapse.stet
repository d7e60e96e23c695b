// Removes the elements that have nothing left to draw in any frame, or halfway between any two, and
// the corners that only repeat another in every frame.
part proofs/collapse, proofs/halfway

import ./animation
import ./blend
import ./geometry { Direction }
import ./mesh { Element, Mesh, Position, Shape, Vertex, following, sides }

// The spec functions here share no code with the functions that they judge.
spec fn has_collapsed(shape: Shape, outline: [Position]) -> Bool {
  match shape {
    :face => geometry.lie_on_one_line(outline) or only_retraces(outline)
    :line => every position in outline { position == outline[0] }
    :dots => false
  }
}

// The outline comes back to a corner, and walks every stretch of every line as often backward as
// forward, wherever its corners are along the way.
spec fn only_retraces(outline: [Position]) -> Bool {
  not outline.all_distinct(position => position)
    and every way: (Position, Direction) { net_departures(sides(outline), way.0, way.1) == 0 }
}

// Of the sides in that direction, how many more start at the position than end there.
spec fn net_departures(walked: [(Position, Position)], at: Position, direction: Direction) -> Int {
  walked.sum(((from, to)) => if direction.runs_along(from, to) {
    Int(from == at) - Int(to == at)
  } else {
    0
  })
}

// The next corner has the same position, color, texture coordinates and normal.
spec fn is_repeated<T: Exact + Equal>(shape: Shape, vertices: [T], at: Int) -> Bool {
  0 <= at < vertices.size
    and (shape == :face or at < vertices.size - 1)
    and vertices[at] == vertices[following(at, vertices.size)]
}

// A face with these outlines in two frames hasn't collapsed halfway between them.
spec fn shows_between(a: [Position], b: [Position]) -> Bool {
  opaque
  any middle: List<Position> {
    blend.is_halfway(middle, a, b) and not has_collapsed(:face, middle)
  }
}

// The element at that index can be seen in some frame, or halfway between any two.
pub spec fn is_visible(frames: [Mesh], at: Int) -> Bool {
  shows_in_a_frame(frames, at) or shows_halfway(frames, at)
}

// A line that's in one place in two frames is in one place between them, so only faces count.
spec fn shows_halfway(frames: [Mesh], at: Int) -> Bool {
  opaque
  any first in frames {
    any second in frames {
      first.elements.get(at) is some(a)
        and second.elements.get(at) is some(b)
        and a.shape == :face
        and shows_between(first.outline(a), second.outline(b))
    }
  }
}

spec fn shows_in_a_frame(frames: [Mesh], at: Int) -> Bool {
  any frame in frames {
    frame.elements.get(at) is some(element)
      and not has_collapsed(element.shape, frame.outline(element))
  }
}

// In some frame, that corner of the element differs from the next.
spec fn is_needed(frames: [Mesh], at: Int, corner: Int) -> Bool {
  any frame in frames {
    frame.elements.get(at) is some(element)
      and not is_repeated(element.shape, frame.vertices(element), corner)
  }
}

spec fn without_repeats<T: Exact>(frames: [Mesh], at: Int, vertices: [T]) -> [T] {
  range_list(0, vertices.size)
    .filter(corner => is_needed(frames, at, corner))
    .map(corner => vertices[corner])
}

spec fn visible_indexes(frames: [Mesh], frame: Mesh) -> [Int] {
  range_list(0, frame.elements.size).filter(at => is_visible(frames, at))
}

// `before` is one of the frames. Just the elements that aren't visible are gone, with the corners
// that repeat in every frame. The rest are in their old order, under the same directives, and with
// the same values, however the records are numbered.
pub spec fn draws_what_is_visible(frames: [Mesh], before: Mesh, after: Mesh) -> Bool {
  visible = visible_indexes(frames, before)
  after.directives == before.directives
    and after.elements.size == visible.size
    and every to, from in visible {
      after.elements[to] == Element { ..before.elements[from], corners: after.elements[to].corners }
        and after.vertices(after.elements[to])
          == without_repeats(frames, from, before.vertices(before.elements[from]))
    }
}

// Dropping repeated corners mustn't lose any of a survivor's values.
pub spec fn keeps_every_vertex(frames: [Mesh], before: Mesh, after: Mesh) -> Bool {
  every to, from in visible_indexes(frames, before) {
    to < after.elements.size and every vertex in before.vertices(before.elements[from]) {
      after.vertices(after.elements[to]).has(vertex)
    }
  }
}

// Nor may it leave a face or a line that a loader would refuse, or that can't be seen.
pub spec fn is_drawable(model: Mesh, element: Element) -> Bool {
  outline = model.outline(element)
  match element.shape {
    :face => element.corners.size >= 3 and not geometry.lie_on_one_line(outline)
    :line => element.corners.size >= 2 and any position in outline { position != outline[0] }
    :dots => true
  }
}

// Whatever the other frames do, this one still draws all that it can see.
pub spec fn loses_nothing_visible(before: Mesh, after: Mesh) -> Bool {
  every element in before.elements {
    has_collapsed(element.shape, before.outline(element)) or any survivor in after.elements {
      survivor == Element { ..element, corners: survivor.corners }
        and is_drawable(after, survivor)
        and every vertex in before.vertices(element) { after.vertices(survivor).has(vertex) }
    }
  }
}

// Halfway between two of the frames, the face at that index has three corners that make a triangle.
spec fn is_drawable_halfway(frames: [Mesh], at: Int) -> Bool {
  opaque
  any first in frames {
    any second in frames {
      first.elements.get(at) is some(a)
        and second.elements.get(at) is some(b)
        and a.shape == :face
        and a.corners.size >= 3
        and not blend.is_flat_between(first.outline(a), second.outline(b))
    }
  }
}

pub spec fn are_drawable_somewhere(frames: [Mesh]) -> Bool {
  every model in frames {
    every at in 0..model.elements.size {
      is_drawable_halfway(frames, at) or any frame in frames {
        frame.elements.get(at) is some(element) and is_drawable(frame, element)
      }
    }
  }
}

pub fn remove_collapsed(take frames: List<Mesh>) -> List<Mesh> {
  proved require animation.is_valid(frames)
  claim result.size == (old frames).size and animation.is_valid(result)
  claim every at, frame in old frames { draws_what_is_visible(old frames, frame, result[at]) }

  // The records and directives are left alone.
  claim every at, frame in old frames {
    result[at] == Mesh { ..frame, elements: result[at].elements }
  }

  survivors =
    visible_elements(frames).map(at => Survivor { at, corners: needed_corners(frames, at) })
  for edit frame in frames {
    frame.elements = survivors.map(survivor => survivor.among(frame.elements))
  }

  proof survivors_are_what_is_visible(old frames, survivors, frames)
  frames
}

fn visible_elements(frames: [Mesh]) -> List<Int> {
  proved require animation.is_valid(frames)
  claim result == visible_indexes(frames, frames[0])

  var visible = List<Int>()
  for at in 0..frames[0].elements.size {
    if can_be_seen(frames, at) { visible.push(at) }
  }

  visible
}

// The index of an element, and those of the corners that it keeps.
data Survivor { at: Int, corners: List<Int> }

fn Survivor.among(self, elements: [Element]) -> Element {
  claim @picks(elements, result)

  element = elements[@at]
  Element { ..element, corners: @corners.map(index => element.corners[index]) }
}

fn can_be_seen(frames: [Mesh], at: Size) -> Bool {
  proved require animation.is_valid(frames)
  claim result == is_visible(frames, at)

  shape = frames[0].elements[at].shape
  var outlines = List<List<Position>>()
  for done, frame in frames {
    invariant are_collapsed_outlines(outlines, frames[..done], at, shape)

    outline = frame.elements[at].corners.map(corner => frame.points[corner.point].position)
    if not is_collapsed(shape, outline) { return true }
    outlines.push(outline)
  }

  proof only_blends_can_show(outlines, frames, at, shape)
  shape == :face and frames.size > 1 and opens_halfway(outlines)
}

// Takes one face's outline in each frame.
fn opens_halfway(outlines: [List<Position>]) -> Bool {
  proved require every outline in outlines { outline.size == outlines[0].size }
  claim result == any a in outlines {
    any b in outlines { shows_between(a, b) }
  }

  if stays_folded(outlines) { return false }

  picked = blend.worth_blending(outlines)
  for done, second in picked {
    invariant every a in picked[..done] {
      every b in picked[..done] { stays_shut(outlines[a], outlines[b]) }
    }

    if picked[..done + 1].any(first => opens_between(outlines[first], outlines[second])) {
      return true
    }
  }

  false
}

fn opens_between(a: [Position], b: [Position]) -> Bool {
  claim if result { shows_between(a, b) } else { stays_shut(a, b) and stays_shut(b, a) }

  middle = blend.halfway(a, b)
  proof one_blend_stands_for_shifted_ones(middle, a, b)
  not is_collapsed(:face, middle)
}

// The outline comes back the way it went, through corners that meet in every frame, and so in every
// blend. A triangle does if the same two of its corners always meet.
fn stays_folded(outlines: [List<Position>]) -> Bool {
  proved require every outline in outlines { outline.size == outlines[0].size }
  claim if result {
    every a in outlines {
      every b in outlines { not shows_between(a, b) }
    }
  }

  // The corners that lead from the first to the current one, less any stretch that was retraced.
  var path: List<Int> = [0]
  count = outlines[0].size
  for done in 0..count {
    // In any blend, walking the path comes to the same as walking the sides so far.
    invariant always_stands_for(path, outlines, count, done)

    spec before = path
    next = (done + 1) % count
    if path.size > 1 and always_meet(outlines, path[path.size - 2], next) {
      _ = path.pop()
    } else if not always_meet(outlines, path[path.size - 1], next) {
      path.push(next)
    }

    proof path_always_keeps_up(before, path, outlines, count, done)
  }

  proof folded_outlines_stay_shut(path, outlines, count)
  path.size == 1
}

fn always_meet(outlines: [List<Position>], a: Int, b: Int) -> Bool {
  claim result == meet_in_all(outlines, a, b)

  outlines.all(outline => outline[a] == outline[b])
}

fn is_collapsed(shape: Shape, outline: [Position]) -> Bool {
  claim result == has_collapsed(shape, outline)

  match shape {
    :face => geometry.are_collinear(outline) or retraces_itself(outline)
    :line => outline.all(position => position == outline[0])
    :dots => false
  }
}

// As when a quad's opposite corners meet, or a letter's strokes lose their width. A test for zero
// signed area would be shorter, but would also remove a twisted quad, which can be seen.
fn retraces_itself(outline: [Position]) -> Bool {
  claim result == only_retraces(outline)

  if not has_repeat(outline) { return false }

  var departures = Map<(Position, Direction), Int>()
  for index, from in outline {
    invariant every way: (Position, Direction) {
      (departures.get(way) else 0) == net_departures(sides(outline)[..index], way.0, way.1)
    }

    to = outline[(index + 1) % outline.size]
    prove sides(outline)[index] == (from, to)
    if from == to { continue }
    direction = geometry.direction(from, to)
    departures.get_or_insert((from, direction), 0) += 1
    departures.get_or_insert((copy to, direction), 0) -= 1
  }

  prove every way: (Position, Direction) {
    (departures.get(way) else 0) == net_departures(sides(outline), way.0, way.1)
  }

  departures.all((_, net) => net == 0)
}

fn has_repeat(outline: [Position]) -> Bool {
  claim result == not outline.all_distinct(position => position)

  Set.of(outline).size < outline.size
}

fn needed_corners(frames: [Mesh], at: Int) -> List<Int> {
  claim result == needed_indexes(frames, at)

  var needed = List<Int>()
  for index in 0..frames[0].elements[at].corners.size {
    invariant needed == range_list(0, index).filter(corner => is_needed(frames, at, corner))

    if frames.any(frame => not repeats_next(frame, frame.elements[at], index)) {
      needed.push(index)
    }
  }

  needed
}

// Only a face goes on from its last corner to its first.
fn repeats_next(model: Mesh, element: Element, index: Size) -> Bool {
  claim result == is_repeated(element.shape, model.vertices(element), index)

  is_last = index == element.corners.size - 1
  if is_last and element.shape != :face { return false }

  corner = element.corners[index]
  next = element.corners[if is_last { 0 } else { index + 1 }]
  model.points[corner.point] == model.points[next.point]
    and model.texture_at(corner) == model.texture_at(next)
    and model.normal_at(corner) == model.normal_at(next)
}
