// Finds the corners that an element needs, which are all but those that only repeat the next one in
// every frame.
part proofs/repeats

import ./mesh { Element, Mesh, Shape, following }

// The next corner has the same position, color, texture coordinates and normal.
pub spec fn is_repeated<T: Exact + Equal>(shape: Shape, vertices: [T], at: Int) -> Bool {
  0 <= at < vertices.size
    and (shape == :face or at < vertices.size - 1)
    and vertices[at] == vertices[following(at, vertices.size)]
}

// In some frame, that corner of the element differs from the next.
pub spec fn is_needed(frames: [Mesh], at: Int, corner: Int) -> Bool {
  any frame in frames {
    frame.elements.get(at) is some(element)
      and not is_repeated(element.shape, frame.vertices(element), corner)
  }
}

pub spec fn without_repeats<T: Exact>(frames: [Mesh], at: Int, vertices: [T]) -> [T] {
  range_list(0, vertices.size)
    .filter(corner => is_needed(frames, at, corner))
    .map(corner => vertices[corner])
}

pub spec fn needed_indexes(frames: [Mesh], at: Int) -> [Int] {
  first = frames.first() else return []
  element = first.elements.get(at) else return []
  range_list(0, element.corners.size).filter(corner => is_needed(frames, at, corner))
}

pub fn needed_corners(frames: [Mesh], at: Int) -> List<Int> {
  claim result == needed_indexes(frames, at)

  var needed = List<Int>()
  for index in 0..frames[0].elements[at].corners.size {
    invariant needed == range_list(0, index).filter(corner => is_needed(frames, at, corner))

    if frames.any(frame => not repeats_next(frame, frame.elements[at], index)) {
      needed.push(index)
    }
  }

  needed
}

// Only a face goes on from its last corner to its first.
fn repeats_next(model: Mesh, element: Element, index: Size) -> Bool {
  claim result == is_repeated(element.shape, model.vertices(element), index)

  is_last = index == element.corners.size - 1
  if is_last and element.shape != :face { return false }

  corner = element.corners[index]
  next = element.corners[if is_last { 0 } else { index + 1 }]
  model.points[corner.point] == model.points[next.point]
    and model.texture_at(corner) == model.texture_at(next)
    and model.normal_at(corner) == model.normal_at(next)
}
