// Renumbers one kind of record, in all of an animation's frames at once.

// One frame's records, and for each corner of the model, the one that it names.
pub data Column<T> { records: [T], indexes: List<Size?> }

// Each frame's new records, and for each corner, its new index in all of them.
pub data Compacted<T> { records: List<List<T>>, new_indexes: List<Size?> }

// Corners share a new record just when their old ones are equal in every frame.
pub fn compact<T: Key + Copy>(columns: [Column<T>]) -> Compacted<T> {
  groups = group_corners(columns)
  var firsts = first_corners(columns, groups).filter_map(corner => corner)
  firsts.sort_with((a, b) => comes_before(columns, a, b))

  var new_index_of = List<Size?>.filled(groups.count, none)
  for index, corner in firsts {
    new_index_of[groups.ids[corner] else panic("it's the first of a group")] = index
  }

  Compacted {
    records: columns.map(column => firsts.map(corner => column.records[column.index_at(corner)])),
    new_indexes: groups.ids.map(group => new_index_of[try group]),
  }
}

fn Column.index_at(self, corner: Size) -> Size {
  @indexes[corner] else panic("a corner has a record in all frames or none")
}

// Corners are ordered by their index in the first frame, then by that in the second, and so on.
fn comes_before<T>(columns: [Column<T>], a: Size, b: Size) -> Bool {
  column = columns.first_where(each => each.indexes[a] != each.indexes[b]) else return false
  column.index_at(a) < column.index_at(b)
}

// Returns the corner that comes first in each group, or none if the group has no corner.
fn first_corners<T>(columns: [Column<T>], groups: Groups) -> List<Size?> {
  var firsts = List<Size?>.filled(groups.count, none)
  for corner, id in groups.ids {
    group = id else continue
    if firsts[group] is some(first) and not comes_before(columns, corner, first) { continue }
    firsts[group] = corner
  }

  firsts
}

// An id below `count` for each corner, which is none if the corner has no record.
data Groups { ids: List<Size?>, count: Size }

// Starts with the corners that are equal in the first frame, and lets each later one part them.
fn group_corners<T: Key + Copy>(columns: [Column<T>]) -> Groups {
  var groups = by_value(columns[0])
  for column in columns[1..] { groups = groups.split_by(by_value(column)) }
  groups
}

fn by_value<T: Key + Copy>(column: Column<T>) -> Groups {
  var values = Set<T>(), record_ids = List<Size>()
  for record in column.records {
    values.add(record)
    record_ids.push(values.position(record) else panic("it was just added"))
  }

  Groups { ids: column.indexes.map(index => record_ids[try index]), count: values.size }
}

fn Groups.split_by(self, other: Groups) -> Groups {
  var pairs = Set<(Size, Size?)>(), ids = List<Size?>()
  for corner, id in @ids {
    if id is some(group) {
      pair = (group, other.ids[corner])
      pairs.add(pair)
      ids.push(pairs.position(pair) else panic("it was just added"))
    } else {
      ids.push(none)
    }
  }

  Groups { ids, count: pairs.size }
}
