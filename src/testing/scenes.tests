// Generates scenes of closed solids, loose faces and twins.
import ./exporter { Coordinate, Few, Fraction, Line, PickedCorner, Whole, face_through }

// Faces that are drawn one by one seldom close a surface, so a scene is built from larger parts.
// A grid of 1 puts three of its spots in a line, and makes two others meet.
pub table Spot | x: Whole | y: Whole | y_fraction: Fraction? | z: Few {
  origin       | 0        | 0        | none                  | 0
  right        | 2        | 0        | none                  | 0
  back         | 0        | 2        | none                  | 0
  top          | 0        | 0        | none                  | 2
  near_edge    | 1        | 0        | :quarter              | 0
  near_origin  | 0        | 0        | :quarter              | 0
}

// Each layer has its own points. Painted ones are in the same places, and lifted ones snap to them.
pub type Layer = plain | painted | lifted

pub data Face { spots: List<Spot>, layer: Layer }

// One of the faces so far, and how to go round it.
pub data Redrawing { choice: u8, start: u8, is_reversed: Bool }

pub type Part =
  | pyramid(Layer)
  | thin_solid(Layer)
  | loose_face([Spot; 3], [Spot?; 2], Layer)
  | copied_face(Redrawing, Layer)
  | twisted_face(Redrawing)

pub fn Redrawing.among(self, faces: [Face]) -> Face {
  face = faces[Int(@choice) % faces.size]
  start = Int(@start) % face.spots.size
  spots = face.spots[start..] + face.spots[..start]
  Face { ..face, spots: if @is_reversed { spots.reversed() } else { spots } }
}

// The triangles from the tip to each side of the base.
fn cone(tip: Spot, layer: Layer) -> List<Face> {
  base: [Spot; 3] = [:origin, :right, :back]
  List.filled_by(3, at => Face { spots: [base[at], base[(at + 1) % 3], tip], layer })
}

pub fn faces_of(parts: [Part]) -> List<Face> {
  var faces = List<Face>()
  for part in parts {
    match part {
      :pyramid(layer) => faces += cone(:near_edge, layer) + cone(:top, layer)
      :thin_solid(layer) => {
        faces += cone(:near_origin, layer)
        faces.push(Face { spots: [:origin, :right, :back], layer })
      }
      :loose_face(three, more, layer) =>
        faces.push(Face { spots: three[..] + more.filter_map(spot => spot), layer })
      :copied_face(redrawing, layer) => if not faces.is_empty() {
        faces.push(Face { ..redrawing.among(faces), layer })
      }
      :twisted_face(redrawing) => if not faces.is_empty() {
        var face = redrawing.among(faces)
        face.spots.swap(0, 1)
        faces.push(face)
      }
    }
  }

  faces
}

// In a later frame, a spot may have moved back, which opens a sliver or parts some twins.
fn Spot.point(self, layer: Layer, has_moved: Bool) -> Line {
  :point(
    Coordinate { whole: @x, fraction: none },
    Coordinate { whole: Whole(@y + Int(has_moved)), fraction: @y_fraction },
    @z,
    if layer == :lifted { :quarter } else { none },
    if layer == :painted { :red } else { none },
  )
}

pub fn scene(faces: [Face], moved_spots: [(Layer, Spot)] = []) -> List<Line> {
  points = Layer.all.flat_map(
    layer => Spot.all.map(spot => spot.point(layer, moved_spots.has((layer, spot))))
  )
  points + faces.map(face => {
    face_through(face.spots.map(spot => Int(face.layer) * Spot.all.size + Int(spot)))
  })
}

// Texture coordinates go by the point, so corners that snap together only repeat once those are
// gone.
fn PickedCorner.textured(self) -> PickedCorner { PickedCorner { ..self, texture: @point } }

pub fn textured(lines: [Line], material: Few) -> List<Line> {
  header: List<Line> = [:texture(1, false), :texture(2, false), :material(material)]
  header + lines.map(line => {
    :face([a, b, c], fourth, fifth) = line else return line
    Line.face([a.textured(), b.textured(), c.textured()], fourth?.textured(), fifth?.textured())
  })
}
