// Gives equal values the same id, so that later steps can compare small numbers.
import ./mesh { Element, Mesh, Position }

// A value's id is its index in `distinct`.
pub data Numbering<T> { distinct: List<T>, ids: List<Size> }

// Gives each item the id of its key. The ids count from 0, in the order that the keys first come.
pub fn number_by<T, K: Key + Copy>(items: [T], key: fn(T) -> read K) -> Numbering<K> {
  claim result.distinct.all_distinct(value => value)
  claim result.ids.size == items.size and every at, id in result.ids {
    id < result.distinct.size and result.distinct[id] == key(items[at])
  }

  var seen = Set<K>(), ids = List<Size>()
  for done, item in items {
    invariant ids.size == done
    invariant every at, id in ids { id < seen.size and seen.key_at(id) == key(items[at]) }

    value = key(item)
    if seen.position(value) is some(id) {
      ids.push(id)
    } else {
      ids.push(seen.size)
      seen.add(value)
    }
  }

  Numbering { distinct: seen.into_list(), ids }
}

// `positions` has no repeats, and `ids` has the index there of each point's position.
pub spec fn is_numbering(model: Mesh, positions: [Position], ids: [Size]) -> Bool {
  positions.all_distinct(position => position)
    and ids.size == model.points.size
    and every at, id in ids {
      0 <= id < positions.size and positions[id] == model.points[at].position
    }
}

pub fn number_positions(model: Mesh) -> Numbering<Position> {
  claim is_numbering(model, result.distinct, result.ids)

  number_by(model.points, point => point.position)
}

// The element's outline, with each position's id in its place.
pub spec fn id_outline(element: Element, ids: [Size]) -> [Int] {
  element.corners.map(corner => ids.get(corner.point) else 0)
}

pub proof fn outline_by_ids(model: Mesh, positions: [Position], ids: [Size], element: Element) {
  require model.is_sound(), is_numbering(model, positions, ids), model.elements.has(element)
  claim every at, id in id_outline(element, ids) {
    0 <= id < positions.size and positions[id] == model.outline(element)[at]
  }
}
