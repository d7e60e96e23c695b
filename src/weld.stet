// Merges equal records, drops unused ones, and corrects the indexes. Points, texture coordinates
// and normals are each renumbered separately.
import ./mesh { Corner, Element, Mesh }

pub fn weld(model: Mesh) -> Mesh {
  proved require model.is_sound()

  corners = model.elements.flat_map(element => element.corners)
  points = compact(model.points, corners.map(corner => corner.point))
  textures = compact(model.textures, corners.filter_map(corner => corner.texture))
  normals = compact(model.normals, corners.filter_map(corner => corner.normal))

  elements = model.elements.map(element => Element {
    ..element,
    corners: element.corners.map(corner => Corner {
      point: points.new_index(corner.point),
      texture: corner.texture.map(index => textures.new_index(index)),
      normal: corner.normal.map(index => normals.new_index(index)),
    }),
  })

  Mesh {
    points: points.records,
    textures: textures.records,
    normals: normals.records,
    directives: model.directives,
    elements,
  }
}

// `new_indexes` has an item for each of the old records, which is none if it wasn't used.
type Compacted<T> { records: List<T>, new_indexes: List<Size?> }

fn Compacted.new_index(self, old_index: Size) -> Size {
  @new_indexes[old_index] else panic("a record that's used is kept")
}

// Keeps one of each record that's used, in their original order.
fn compact<T: Key + Copy>(records: [T], used: [Size]) -> Compacted<T> {
  var is_used = List.filled(records.size, false)
  for index in used { is_used[index] = true }

  var kept = Set<T>(), new_indexes = List<Size?>()
  for index, record in records {
    if is_used[index] {
      kept.add(record)
      new_indexes.push(kept.position(record) else panic("it was just added"))
    } else {
      new_indexes.push(none)
    }
  }

  Compacted { records: kept.into_list(), new_indexes }
}
