// Lemmas for the claims in materials.stet.
part of materials

proof fn stripped_frame_is_sound(frames: [Mesh], before: Mesh, after: Mesh, plain: [Name]) {
  require before.is_sound(), is_stripped(frames, before, after, plain)
  claim after.is_sound()
}

proof fn stripped_frames_are_valid(frames: [Mesh], after: [Mesh], plain: [Name]) {
  require animation.is_valid(frames), after.size == frames.size
  require every at, frame in frames { is_stripped(frames, frame, after[at], plain) }
  claim every at, frame in after { frame.is_sound() and animation.matches(after[0], frame) } by {
    stripped_frame_is_sound(frames, frames[at], frame, plain)
  }
}

proof fn outlines_are_kept(frames: [Mesh], before: Mesh, after: Mesh, plain: [Name]) {
  require is_stripped(frames, before, after, plain)
  claim after.has_outlines_of(before)
}
