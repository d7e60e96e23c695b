// Renumbers one kind of record, in all of an animation's frames at once.

// One frame's records, and for each corner of the model, the one that it names.
pub data Column<T> { records: [T], indexes: List<Size?> }

// Each frame's new records, and for each corner, its new index in all of them.
pub data Compacted<T> { records: List<List<T>>, new_indexes: List<Size?> }

// Corners share a new record just when their old ones are equal in every frame.
pub fn compact<T: Key + Copy>(columns: [Column<T>]) -> Compacted<T> {
  groups = group_corners(columns)
  var new_index_of = List<Size?>.filled(groups.count, none), firsts = List<Size>()
  for corner in in_index_order(columns) {
    group = groups.ids[corner] else continue
    if new_index_of[group] is not none { continue }
    new_index_of[group] = firsts.size
    firsts.push(corner)
  }

  Compacted {
    records: columns.map(column => firsts.map(corner => column.record_at(corner))),
    new_indexes: groups.ids.map(group => new_index_of[try group]),
  }
}

fn Column.record_at<T: Copy>(self, corner: Size) -> T {
  @records[@indexes[corner] else panic("a corner has a record in all frames or none")]
}

// Sorts the corners by their index in the first frame, then by that in the second, and so on.
fn in_index_order<T>(columns: [Column<T>]) -> List<Size> {
  var corners = List<Size>.filled_by(columns[0].indexes.size, corner => corner)
  for _, column in reverse columns { corners.sort_by_int(corner => column.indexes[corner] else 0) }
  corners
}

// An id below `count` for each corner, which is none if the corner has no record.
data Groups { ids: List<Size?>, count: Size }

// Starts with the corners that are equal in the first frame, and lets each later one part them.
fn group_corners<T: Key + Copy>(columns: [Column<T>]) -> Groups {
  var groups = by_value(columns[0])
  for column in columns[1..] { groups = groups.split_by(by_value(column)) }
  groups
}

fn by_value<T: Key + Copy>(column: Column<T>) -> Groups {
  var values = Set<T>(), record_ids = List<Size>()
  for record in column.records {
    values.add(record)
    record_ids.push(values.position(record) else panic("it was just added"))
  }

  Groups { ids: column.indexes.map(index => record_ids[try index]), count: values.size }
}

fn Groups.split_by(self, other: Groups) -> Groups {
  var pairs = Set<(Size, Size?)>(), ids = List<Size?>()
  for corner, id in @ids {
    if id is some(group) {
      pair = (group, other.ids[corner])
      pairs.add(pair)
      ids.push(pairs.position(pair) else panic("it was just added"))
    } else {
      ids.push(none)
    }
  }

  Groups { ids, count: pairs.size }
}
