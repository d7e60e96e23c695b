// Merges equal records, drops unused ones, and corrects the indexes. Points, texture coordinates
// and normals are each renumbered separately.
import ./mesh { Corner, Element, Mesh }

pub fn weld(model: Mesh) -> Mesh {
  proved require model.is_sound()
  claim result.is_sound()

  // Only the indexes change, and each leads to the same values as before.
  claim result.directives == model.directives and result.elements.size == model.elements.size
  claim every at, element in model.elements {
    result.elements[at] == Element { ..element, corners: result.elements[at].corners }
      and result.vertices(result.elements[at]) == model.vertices(element)
  }

  claim every point in result.points { model.points.has(point) }
  claim has_no_duplicate(result)
  claim has_no_unused_record(result)

  corners = model.elements.flat_map(element => element.corners)
  points = compact(model.points, corners.map(corner => corner.point))
  textures = compact(model.textures, corners.filter_map(corner => corner.texture))
  normals = compact(model.normals, corners.filter_map(corner => corner.normal))

  elements = model.elements.map(element => Element {
    ..element,
    corners: element.corners.map(corner => Corner {
      point: points.new_index(corner.point),
      texture: corner.texture.map(index => textures.new_index(index)),
      normal: corner.normal.map(index => normals.new_index(index)),
    }),
  })

  prove every at, element in model.elements {
    every index, corner in element.corners {
      new = elements[at].corners[index]
      new.point == points.new_indexes[corner.point]
        and (if corner.texture is some(from) { new.texture == textures.new_indexes[from] })
        and (if corner.normal is some(from) { new.normal == normals.new_indexes[from] })
    }
  }

  prove every corner in corners {
    points.new_indexes[corner.point] is some(to) and names_point(elements, to)
  }

  prove every corner in corners {
    if corner.texture is some(from) {
      textures.new_indexes[from] is some(to) and names_texture(elements, to)
    }
  }

  prove every corner in corners {
    if corner.normal is some(from) {
      normals.new_indexes[from] is some(to) and names_normal(elements, to)
    }
  }

  prove every a in points.records {
    every b in points.records {
      (a.position == b.position) == a.position.coincides_with(b.position)
    }
  } by {
    a.position.equals_by_value(b.position)
  }

  Mesh {
    points: points.records,
    textures: textures.records,
    normals: normals.records,
    directives: model.directives,
    elements,
  }
}

// Positions are compared by value, so this doesn't depend on how a number is stored.
pub spec fn has_no_duplicate(model: Mesh) -> Bool {
  is_distinct(model.textures) and is_distinct(model.normals) and every at, later in model.points {
    every earlier in model.points[..at] {
      not earlier.position.coincides_with(later.position) or earlier.extras != later.extras
    }
  }
}

pub spec fn has_no_unused_record(model: Mesh) -> Bool {
  (every at in 0..model.points.size { names_point(model.elements, at) })
    and (every at in 0..model.textures.size { names_texture(model.elements, at) })
    and (every at in 0..model.normals.size { names_normal(model.elements, at) })
}

spec fn names_point(elements: [Element], at: Int) -> Bool {
  any element in elements {
    any corner in element.corners { corner.point == at }
  }
}

spec fn names_texture(elements: [Element], at: Int) -> Bool {
  any element in elements {
    any corner in element.corners { corner.texture == at }
  }
}

spec fn names_normal(elements: [Element], at: Int) -> Bool {
  any element in elements {
    any corner in element.corners { corner.normal == at }
  }
}

spec fn is_same_record<T: Exact + Equal>(before: [T], from: Size?, after: [T], to: Size?) -> Bool {
  old_index = from else return to is none
  new_index = to else return false
  old_index < before.size and new_index < after.size and after[new_index] == before[old_index]
}

spec fn is_distinct<T: Exact + Equal>(records: [T]) -> Bool {
  every later in 0..records.size {
    every earlier in 0..later { records[earlier] != records[later] }
  }
}

// `new_indexes` has an item for each of the old records, which is none if it wasn't used.
type Compacted<T> { records: List<T>, new_indexes: List<Size?> }

fn Compacted.new_index(self, old_index: Size) -> Size {
  @new_indexes[old_index] else panic("a record that's used is kept")
}

// Keeps one of each record that's used, in their original order.
fn compact<T: Key + Copy>(records: [T], used: [Size]) -> Compacted<T> {
  claim is_distinct(result.records)
  claim every at in 0..result.records.size {
    any from in used { result.new_indexes[from] == at }
  }

  claim result.new_indexes.size == records.size and every from in used { from < records.size }
  claim every from, to in result.new_indexes {
    to is none or is_same_record(records, from, result.records, to)
  }

  var is_used = List.filled(records.size, false)
  for done, index in used {
    invariant every from in used[..done] { from < records.size }
    invariant every from, is_marked in is_used {
      if is_marked { used.has(from) }
    }

    is_used[index] = true
  }

  var kept = Set<T>(), new_indexes = List<Size?>()
  for index, record in records {
    invariant new_indexes.size == index
    invariant every at in 0..kept.size {
      any from in used { from < index and new_indexes[from] == at }
    }

    invariant every from, to in new_indexes {
      if to is some(at) { at < kept.size and kept.key_at(at) == records[from] }
    }

    if is_used[index] {
      kept.add(record)
      new_indexes.push(kept.position(record) else panic("it was just added"))
    } else {
      new_indexes.push(none)
    }
  }

  Compacted { records: kept.into_list(), new_indexes }
}
