// Renumbers one kind of record, in all of an animation's frames at once.
part proofs/compact

import ./numbering { number_by }

// One frame's records, and for each corner of the model, the one that it names.
pub data Column<T> { records: [T], indexes: List<Size?> }

// Each frame's new records, and for each corner, its new index in all of them.
pub data Compacted<T> { records: List<List<T>>, new_indexes: List<Size?> }

// The frames have the same corners, and each corner names a record in all of them or in none.
spec fn line_up<T: Key + Copy>(columns: [Column<T>]) -> Bool {
  columns.size > 0 and every column in columns {
    column.indexes.size == columns[0].indexes.size and every corner, index in column.indexes {
      (index is none) == (columns[0].indexes[corner] is none)
        and if index is some(at) { at < column.records.size }
    }
  }
}

pub spec fn is_same_record<T: Exact + Equal>(
  before: [T],
  from: Size?,
  after: [T],
  to: Size?,
) -> Bool {
  old_index = from else return to is none
  new_index = to else return false
  old_index < before.size and new_index < after.size and after[new_index] == before[old_index]
}

// Each frame has as many records. All are used, and any two differ in some frame.
pub spec fn has_no_waste<T: Key + Copy>(compacted: Compacted<T>) -> Bool {
  frames = compacted.records
  frames.size > 0
    and (every records in frames { records.size == frames[0].size })
    and (every at in 0..frames[0].size {
      any index in compacted.new_indexes { index == at }
    })
    and every later in 0..frames[0].size {
      every earlier in 0..later {
        any records in frames { records[earlier] != records[later] }
      }
    }
}

// Corners share a new record just when their old ones are equal in every frame.
pub fn compact<T: Key + Copy>(columns: [Column<T>]) -> Compacted<T> {
  proved require line_up(columns)
  claim result.records.size == columns.size and result.new_indexes.size == columns[0].indexes.size
  claim has_no_waste(result)
  claim every at, column in columns {
    every corner, index in column.indexes {
      is_same_record(column.records, index, result.records[at], result.new_indexes[corner])
    }
  }

  groups = group_corners(columns)
  firsts = first_corners(columns, groups)
  new_indexes = groups.numbered_by(firsts)
  records = columns.map(column => firsts.map(corner => column.records[column.index_at(corner)]))

  Compacted { records, new_indexes }
}

fn Column.index_at(self, corner: Size) -> Size {
  @indexes[corner] else panic("a corner has a record in all frames or none")
}

// Corners are ordered by their index in the first frame, then by that in the second, and so on.
fn comes_before<T>(columns: [Column<T>], a: Size, b: Size) -> Bool {
  column = columns.first_where(each => each.indexes[a] != each.indexes[b]) else return false
  column.index_at(a) < column.index_at(b)
}

// Returns the corner that comes first in each group, in order.
fn first_corners<T>(columns: [Column<T>], groups: Groups) -> List<Size> {
  claim groups.are_led_by(result)

  var first_of = List<Size?>.filled(groups.count, none)
  for corner, id in groups.ids {
    invariant every group, found in first_of {
      if found is some(first) { first < corner and groups.ids[first] == group }
    }

    invariant every seen in groups.ids[..corner] {
      if seen is some(group) { group < first_of.size and first_of[group] is not none }
    }

    group = id else continue
    if first_of[group] is some(first) and not comes_before(columns, corner, first) { continue }
    first_of[group] = corner
  }

  var firsts = first_of.filter_map(corner => corner)
  prove groups.are_led_by(firsts)
  firsts.sort_with((a, b) => comes_before(columns, a, b))
  firsts
}

// An id below `count` for each corner, which is none if the corner has no record.
data Groups { ids: List<Size?>, count: Size }

// Starts with the corners that are equal in the first frame, and lets each later one part them.
fn group_corners<T: Key + Copy>(columns: [Column<T>]) -> Groups {
  proved require line_up(columns)
  claim result.covers(columns[0].indexes) and are_grouped_by_value(columns, result.ids)

  var groups = by_value(columns[0])
  for at in 1..columns.size {
    invariant groups.covers(columns[0].indexes) and are_grouped_by_value(columns[..at], groups.ids)

    groups = groups.split_by(by_value(columns[at]))
  }

  groups
}

fn by_value<T: Key + Copy>(column: Column<T>) -> Groups {
  claim result.covers(column.indexes)
  claim every a, id in result.ids {
    every b, other in result.ids { (id == other) == have_equal_records(column, a, b) }
  }

  values = number_by(column.records, record => record)
  Groups { ids: column.indexes.map(index => values.ids[try index]), count: values.distinct.size }
}

fn Groups.split_by(self, take other: Groups) -> Groups {
  proved require other.covers(@ids)
  claim result.covers(@ids)
  claim every a in 0..@ids.size {
    every b in 0..@ids.size {
      (result.ids[a] == result.ids[b]) == (@ids[a] == @ids[b] and other.ids[a] == other.ids[b])
    }
  }

  // This is the usual case, and includes every model with no records of this kind.
  if other.ids == @ids { return other }

  pairs = List.filled_by(@ids.size, corner => (@ids[corner], other.ids[corner]))
  groups = number_by(pairs, pair => pair)
  ids = List.filled_by(@ids.size, corner => @ids[corner].map(_ => groups.ids[corner]))
  Groups { ids, count: groups.distinct.size }
}

// Gives each corner the place that its group's first corner has in `firsts`.
fn Groups.numbered_by(self, firsts: [Size]) -> List<Size?> {
  proved require @are_led_by(firsts)
  claim result.size == @ids.size and every index, first in firsts { result[first] == index }
  claim every corner, id in @ids {
    if result[corner] is some(index) {
      index < firsts.size and @ids[firsts[index]] == id
    } else {
      id is none
    }
  }

  var index_of = List<Size?>.filled(@count, none)
  for index, first in firsts {
    index_of[@ids[first] else panic("it's the first of a group")] = index
  }

  @ids.map(group => index_of[try group])
}
