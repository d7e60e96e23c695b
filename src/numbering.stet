// Gives equal values the same id, so that later steps can compare small numbers.

// A value's id is its index in `distinct`.
pub data Numbering<T> { distinct: List<T>, ids: List<Size> }

// Gives each item the id of its key. The ids count from 0, in the order that the keys first come.
pub fn number_by<T, K: Key + Copy>(items: [T], key: fn(T) -> read K) -> Numbering<K> {
  claim result.distinct.all_distinct(value => value)
  claim result.ids.size == items.size and every at, id in result.ids {
    id < result.distinct.size and result.distinct[id] == key(items[at])
  }

  var seen = Set<K>(), ids = List<Size>()
  for done, item in items {
    invariant ids.size == done
    invariant every at, id in ids { id < seen.size and seen.key_at(id) == key(items[at]) }

    value = key(item)
    if seen.position(value) is some(id) {
      ids.push(id)
    } else {
      ids.push(seen.size)
      seen.add(value)
    }
  }

  Numbering { distinct: seen.into_list(), ids }
}
