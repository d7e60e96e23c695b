// Writes a mesh as OBJ text.
import ./mesh { Corner, Directive, DirectiveKind, Element, Mesh }

pub fn write(model: Mesh) -> List<u8> {
  // Every index that's written names a record that's written.
  proved require model.is_sound()

  var out = List<u8>(), directives_done = header_size(model)
  write_directives(edit out, model.directives[..directives_done])

  for point in model.points {
    out.extend("v {point.position}")
    if not point.extras.is_empty() { out.extend(" {point.extras}") }
    out.push('\n')
  }

  for texture in model.textures { out.extend("vt {texture}\n") }
  for normal in model.normals { out.extend("vn {normal}\n") }

  for element in model.elements {
    write_directives(edit out, model.directives[directives_done..element.directives_before])
    directives_done = element.directives_before
    write_element(edit out, element)
  }

  // A setting after the last element has nothing to apply to.
  trailing = model.directives[directives_done..]
  write_directives(edit out, trailing.filter(directive => not directive.kind.is_setting))
  out
}

// Counts the directives such as `mtllib` that precede every setting and element, and so stay on
// top.
fn header_size(model: Mesh) -> Size {
  leading = model.elements.first()?.directives_before else model.directives.size
  model.directives[..leading].find_where(directive => directive.kind.is_setting) else leading
}

// Writes directives that have no element between them, apart from settings that a later one
// replaces.
fn write_directives(edit out: List<u8>, directives: [Directive]) {
  var last_of_kind = Map<DirectiveKind, Int>()
  for index, directive in directives { last_of_kind[directive.kind] = index }
  for index, directive in directives {
    if directive.kind.is_setting and index < last_of_kind[directive.kind] { continue }
    out.extend(directive.statement)
    out.push('\n')
  }
}

fn write_element(edit out: List<u8>, element: Element) {
  out.extend(element.shape.keyword)
  for corner in element.corners { out.extend(" {corner_text(corner)}") }
  out.push('\n')
}

fn corner_text(corner: Corner) -> Text {
  point = corner.point + 1
  match (corner.texture, corner.normal) {
    (none, none) => "{point}"
    (some(texture), none) => "{point}/{texture + 1}"
    (none, some(normal)) => "{point}//{normal + 1}"
    (some(texture), some(normal)) => "{point}/{texture + 1}/{normal + 1}"
  }
}
