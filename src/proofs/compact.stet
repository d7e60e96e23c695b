// Invariants for the claims in compact.stet.
part of compact

spec fn record_of<T: Exact>(records: [T], indexes: [Size?], corner: Int) -> T? {
  index = try indexes.get(corner)
  records.get(try index)
}

spec fn have_equal_records<T: Key + Copy>(column: Column<T>, a: Int, b: Int) -> Bool {
  record_of(column.records, column.indexes, a) == record_of(column.records, column.indexes, b)
}

spec fn are_grouped_by_value<T: Key + Copy>(columns: [Column<T>], ids: [Size?]) -> Bool {
  every a, id in ids {
    every b, other in ids {
      (id == other) == every column in columns { have_equal_records(column, a, b) }
    }
  }
}

// Just the corners that have an index have a group.
spec fn Groups.covers(self, indexes: [Size?]) -> Bool {
  @ids.size == indexes.size and every corner, id in @ids {
    (id is none) == (indexes[corner] is none) and if id is some(group) { group < @count }
  }
}

// `firsts` has one corner from each group that has any.
spec fn Groups.are_led_by(self, firsts: [Size]) -> Bool {
  (every first in firsts { first < @ids.size and @ids[first] is not none })
    and firsts.all_distinct(first => @ids.get(first))
    and every id in @ids {
      id is none or any first in firsts { @ids[first] == id }
    }
}
