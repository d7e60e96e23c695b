// Drops the texture coordinates of what's drawn under a plain material, which is one that the user
// has named.
import ./animation
import ./mesh { Directive, Mesh }

// These are bytes, since exporters write names in any encoding.
pub type Name = List<u8>

// Returns none for any directive but `usemtl`.
fn name_in(directive: Directive) -> Name? {
  if directive.kind != :usemtl { return none }
  rest = directive.statement.strip_prefix("usemtl") else panic("its keyword comes first")
  rest.trim()
}

// Returns the index of the first name that no frame has a `usemtl` for.
pub fn first_unknown(frames: [Mesh], names: [Name]) -> Size? {
  if names.is_empty() { return none }
  known = Set.of(frames.flat_map(frame => frame.directives.filter_map(name_in)))
  names.find_where(name => not known.has(name))
}

// Frames may draw an element under different materials, and have to stay alike. So it keeps its
// texture coordinates in all of them if any needs those. The records are left for welding to
// remove.
pub fn drop_textures(take frames: List<Mesh>, plain: [Name]) -> List<Mesh> {
  proved require animation.is_valid(frames)

  if plain.is_empty() { return frames }
  is_plain = plain_in_every_frame(frames, plain)
  for edit frame in frames { drop_where(edit frame, is_plain) }
  frames
}

// Returns an answer for each element.
fn plain_in_every_frame(frames: [Mesh], plain: [Name]) -> List<Bool> {
  by_frame = frames.map(frame => plain_elements(frame, plain))
  List.filled_by(frames[0].elements.size, at => by_frame.all(is_plain => is_plain[at]))
}

fn plain_elements(frame: Mesh, plain: [Name]) -> List<Bool> {
  names = Set.of(plain)

  // For each count of directives, whether a plain material is in force after that many.
  var is_plain_after: List<Bool> = [false]
  for at, directive in frame.directives {
    is_plain = if name_in(directive) is some(name) { names.has(name) } else { is_plain_after[at] }
    is_plain_after.push(is_plain)
  }

  frame.elements.map(element => is_plain_after[element.directives_before])
}

fn drop_where(edit frame: Mesh, is_plain: [Bool]) {
  for at, edit element in frame.elements {
    if not is_plain[at] { continue }
    for edit corner in element.corners { corner.texture = none }
  }
}
