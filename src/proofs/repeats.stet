// Lemmas about the corners that repeats.stet keeps.
part of repeats

// A run of dropped corners ends in one that stays, unless it goes on around the end of a face.
pub proof fn run_has_an_end<T: Exact + Equal>(
  frames: [Mesh],
  at: Int,
  shape: Shape,
  vertices: [T],
  corner: Int,
) {
  require 0 <= corner < vertices.size
  require every each in 0..vertices.size {
    is_needed(frames, at, each) or is_repeated(shape, vertices, each)
  }

  decreases vertices.size - corner
  claim without_repeats(frames, at, vertices).has(vertices[corner])
    or shape == :face and every later in corner..vertices.size {
      vertices[later] == vertices[0] and not is_needed(frames, at, later)
    }

  if is_needed(frames, at, corner) {
    prove range_list(0, vertices.size)[corner] == corner
  } else if corner + 1 < vertices.size {
    run_has_an_end(frames, at, shape, vertices, corner + 1)
  }
}
