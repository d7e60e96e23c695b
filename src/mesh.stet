// A model in memory. Its indexes are absolute, and count from 0.
import ./number { Number }

pub data Position { x: Number, y: Number, z: Number }

pub Position is Shown {
  fn text(self) -> Text { "{@x} {@y} {@z}" }
}

pub spec fn Position.coincides_with(self, other: Position) -> Bool {
  @x.has_value_of(other.x) and @y.has_value_of(other.y) and @z.has_value_of(other.z)
}

pub proof fn Position.equals_by_value(self, other: Position) {
  claim (self == other) == @coincides_with(other)

  @x.equals_by_value(other.x)
  @y.equals_by_value(other.y)
  @z.equals_by_value(other.z)
}

// Numbers that are only compared and written, with spaces between them. Each value has a single
// spelling, so two of these are equal just when their numbers are.
pub type Numbers = Text

// `extras` is the weight or the color that follows the position, and is usually empty.
pub data Point { position: Position, extras: Numbers }

pub data Corner { point: Size, texture: Size?, normal: Size? }

pub table Shape | keyword: Str | min_corners: Size {
  face          | "f"          | 3
  line          | "l"          | 2
  dots          | "p"          | 1
}

// Something that's drawn. The directives before it decide its material, group and so on.
pub data Element { shape: Shape, corners: List<Corner>, directives_before: Size, line_number: Int }

// A statement that holds no index, such as `usemtl steel`. It's kept as bytes, since exporters
// write names in any encoding.
pub data Directive { kind: DirectiveKind, statement: WholeLine }

// With a final backslash, a loader would take in whatever line is written next.
pub type WholeLine = List<u8> where not it.ends_with("\\")

// The cases are named as OBJ's keywords. A setting holds until the next one of its kind.
pub table DirectiveKind | is_setting: Bool {
  mtllib                | false
  maplib                | false
  shadow_obj            | false
  trace_obj             | false
  usemtl                | true
  usemap                | true
  o                     | true
  g                     | true
  s                     | true
  mg                    | true
  lod                   | true
  bevel                 | true
  c_interp              | true
  d_interp              | true
}

pub data Mesh {
  points: List<Point> = [],
  textures: List<Numbers> = [],
  normals: List<Numbers> = [],
  directives: List<Directive> = [],
  elements: List<Element> = [],
}

pub fn Mesh.texture_at(self, corner: Corner) -> Str? { @textures[try corner.texture] }
pub fn Mesh.normal_at(self, corner: Corner) -> Str? { @normals[try corner.normal] }

// Each of the corner's indexes names a record.
pub spec fn Mesh.resolves(self, corner: Corner) -> Bool {
  corner.point < @points.size
    and (if corner.texture is some(index) { index < @textures.size })
    and (if corner.normal is some(index) { index < @normals.size })
}

pub spec fn Mesh.is_sound(self) -> Bool {
  every element in @elements {
    every corner in element.corners { @resolves(corner) }
  }
}

// The values that a corner's indexes lead to. Renumbering the records doesn't change these.
pub spec data Vertex { point: Point, texture: Numbers?, normal: Numbers? }

const origin = Position { x: number.zero, y: number.zero, z: number.zero }

// A claim needs a value even for an index that names no record, which a sound model doesn't have.
pub spec fn Mesh.vertex(self, corner: Corner) -> Vertex {
  Vertex {
    point: @points.get(corner.point) else Point { position: origin, extras: "" },
    texture: if corner.texture is some(index) { @textures.get(index) } else { none },
    normal: if corner.normal is some(index) { @normals.get(index) } else { none },
  }
}

pub spec fn Mesh.vertices(self, element: Element) -> [Vertex] {
  element.corners.map(corner => @vertex(corner))
}

pub spec fn Mesh.outline(self, element: Element) -> [Position] {
  element.corners.map(corner => @vertex(corner).point.position)
}

pub spec fn Mesh.has_outlines_of(self, other: Mesh) -> Bool {
  @elements.size == other.elements.size and every at, element in @elements {
    element.shape == other.elements[at].shape
      and @outline(element) == other.outline(other.elements[at])
  }
}

// The index of the next corner around a face.
pub spec fn following(index: Int, corner_count: Int) -> Int {
  if index + 1 < corner_count { index + 1 } else { 0 }
}

pub spec fn sides<T: Exact>(outline: [T]) -> [(T, T)] {
  range_list(0, outline.size).map(at => (outline[at], outline[following(at, outline.size)]))
}

// A side that the outline walks as often backward as forward bounds nothing, and isn't an edge.
pub spec fn has_edge<T: Exact + Equal>(outline: [T], a: T, b: T) -> Bool {
  sides(outline).count_of((a, b)) != sides(outline).count_of((b, a))
}
