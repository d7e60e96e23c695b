// Merges equal records, drops unused ones, and corrects the indexes. Points, texture coordinates
// and normals are each renumbered separately.
import ./mesh { Corner, Element, Mesh }

pub fn weld(model: Mesh) -> Mesh {
  proved require model.is_sound()
  claim result.is_sound()

  // Only the indexes change, and each leads to the same values as before.
  claim result.directives == model.directives and result.elements.size == model.elements.size
  claim every at, element in model.elements {
    is_same_element(model, element, result, result.elements[at])
  }

  // No duplicate record is left.
  claim is_distinct(result.points) and is_distinct(result.textures) and is_distinct(result.normals)

  // Nor is an unused one.
  claim every at in 0..result.points.size {
    any element in result.elements {
      any corner in element.corners { corner.point == at }
    }
  }

  claim every at in 0..result.textures.size {
    any element in result.elements {
      any corner in element.corners { corner.texture == at }
    }
  }

  claim every at in 0..result.normals.size {
    any element in result.elements {
      any corner in element.corners { corner.normal == at }
    }
  }

  corners = model.elements.flat_map(element => element.corners)
  points = compact(model.points, corners.map(corner => corner.point))
  textures = compact(model.textures, corners.filter_map(corner => corner.texture))
  normals = compact(model.normals, corners.filter_map(corner => corner.normal))

  elements = model.elements.map(element => Element {
    ..element,
    corners: element.corners.map(corner => Corner {
      point: points.new_index(corner.point),
      texture: corner.texture.map(index => textures.new_index(index)),
      normal: corner.normal.map(index => normals.new_index(index)),
    }),
  })

  prove every corner in corners {
    if corner.texture is some(from) {
      any element in elements {
        any new in element.corners { new.texture == textures.new_indexes[from] }
      }
    }
  }

  prove every corner in corners {
    if corner.normal is some(from) {
      any element in elements {
        any new in element.corners { new.normal == normals.new_indexes[from] }
      }
    }
  }

  Mesh {
    points: points.records,
    textures: textures.records,
    normals: normals.records,
    directives: model.directives,
    elements,
  }
}

spec fn is_same_element(model: Mesh, element: Element, welded: Mesh, renumbered: Element) -> Bool {
  renumbered.shape == element.shape
    and renumbered.directives_before == element.directives_before
    and renumbered.corners.size == element.corners.size
    and every at, corner in element.corners {
      is_same_record(model.points, corner.point, welded.points, renumbered.corners[at].point)
        and is_same_record(
          model.textures,
          corner.texture,
          welded.textures,
          renumbered.corners[at].texture,
        )
        and is_same_record(
          model.normals,
          corner.normal,
          welded.normals,
          renumbered.corners[at].normal,
        )
    }
}

spec fn is_same_record<T: Exact + Equal>(before: [T], from: Size?, after: [T], to: Size?) -> Bool {
  old_index = from else return to is none
  new_index = to else return false
  old_index < before.size and new_index < after.size and after[new_index] == before[old_index]
}

spec fn is_distinct<T: Exact + Equal>(records: [T]) -> Bool {
  every later in 0..records.size {
    every earlier in 0..later { records[earlier] != records[later] }
  }
}

// `new_indexes` has an item for each of the old records, which is none if it wasn't used.
type Compacted<T> { records: List<T>, new_indexes: List<Size?> }

fn Compacted.new_index(self, old_index: Size) -> Size {
  @new_indexes[old_index] else panic("a record that's used is kept")
}

// Keeps one of each record that's used, in their original order.
fn compact<T: Key + Copy>(records: [T], used: [Size]) -> Compacted<T> {
  claim is_distinct(result.records)
  claim every at in 0..result.records.size {
    any from in used { result.new_indexes[from] == at }
  }

  claim result.new_indexes.size == records.size and every from in used { from < records.size }
  claim every from, to in result.new_indexes {
    to is none or is_same_record(records, from, result.records, to)
  }

  var is_used = List.filled(records.size, false)
  for done, index in used {
    invariant every from in used[..done] { from < records.size }
    invariant every from, is_marked in is_used {
      if is_marked { used.has(from) }
    }

    is_used[index] = true
  }

  var kept = Set<T>(), new_indexes = List<Size?>()
  for index, record in records {
    invariant new_indexes.size == index
    invariant every at in 0..kept.size {
      any from in used { from < index and new_indexes[from] == at }
    }

    invariant every from, to in new_indexes {
      if to is some(at) { at < kept.size and kept.key_at(at) == records[from] }
    }

    if is_used[index] {
      kept.add(record)
      new_indexes.push(kept.position(record) else panic("it was just added"))
    } else {
      new_indexes.push(none)
    }
  }

  Compacted { records: kept.into_list(), new_indexes }
}
