// Finds the entry of one pool that each record belongs to.
//
// A record may lead to a pool in several ways, as by its street and by its owner's address. Only
// the first counts, in the order that `show` prints its fields.
import ./fitting
import ./meaning { Value, is_linked, is_sound, records_of, tables_of, value_is, value_of }
import ./tables { Registry, Table }

// The column to follow in the records, then in the pool that it refers to, and so on up to `pool`.
pub data Route { pool: Size, columns: List<Size> }

// Returns none unless the references lead from the records to a pool of this name.
pub fn find(layout: Registry, name: Str) -> Route? {
  pool = try layout.pools.find_where(each => each.name == name)
  var ways = List<List<Size>?>()
  for number, table in layout.pools {
    ways.push(if number == pool { List<Size>() } else { first_way(table, ways) })
  }

  Route { pool, columns: try first_way(layout.records, ways) }
}

// `ways` has the columns to follow from each earlier pool, or none if it leads elsewhere.
fn first_way(table: Table, ways: [List<Size>?]) -> List<Size>? {
  for i, column in table.columns {
    if ways[column.pool] is some(rest) { return [i] + rest }
  }

  none
}

// The entry that a record belongs to, for claims.
pub spec fn Route.entry_of(self, record: Value) -> Value { follow(record, @columns) }

spec fn follow(value: Value, columns: [Size]) -> Value {
  decreases columns.size

  if columns.size == 0 or columns[0] >= value.parts.size { return value }
  follow(value.parts[columns[0]], columns[1..])
}

// Whether two records have the same number in `entries` just when they belong to the same entry.
pub spec fn Route.is_numbered_by(self, records: [Value], entries: [u32]) -> Bool {
  entries.size == records.size and every a in 0..records.size {
    every b in 0..records.size {
      (entries[a] == entries[b]) == (@entry_of(records[a]) == @entry_of(records[b]))
    }
  }
}

// Returns the index of each record's entry.
pub fn Route.entries(self, registry: Registry) -> List<u32> {
  proved require is_sound(registry)
  claim @is_numbered_by(records_of(registry), result)

  (pool, entries) = entries_from(registry, registry.pools.size, @columns)
  prove every a in entries {
    every b in entries {
      if a != b {
        value_of(tables_of(registry), pool, a) != value_of(tables_of(registry), pool, b)
      }
    }
  } by {
    fitting.entries_differ(registry, pool, a, b)
  }

  entries
}

// Returns the pool where the columns end, and its entry for each row of the table with this number.
// The depth is at most the number of pools.
fn entries_from(registry: Registry, number: Size, columns: [Size]) -> (Size, List<u32>) {
  spec all = tables_of(registry)
  proved require is_linked(all) and number < all.size
  claim result.0 < number and result.1.size == all[number].size()
  claim every row, entry in result.1 {
    entry < all[result.0].size()
      and value_of(all, result.0, entry) == follow(value_of(all, number, row), columns)
  }

  table = if number == registry.pools.size { registry.records } else { registry.pools[number] }
  column = table.columns[columns[0]]
  prove every row, index in column.indexes {
    follow(value_of(all, number, row), columns)
      == follow(value_of(all, column.pool, index), columns[1..])
  }

  if columns.size == 1 { return (column.pool, column.indexes) }
  (pool, entries) = entries_from(registry, column.pool, columns[1..])
  (pool, column.indexes.map(index => entries[index]))
}

// The rows of the records, sorted by their entries.
pub type Members { rows: List<u32>, starts: List<u32> }

pub fn Members.new(entry_of: [u32], entry_count: Size) -> Members {
  var starts = List.filled(entry_count + 1, u32(0)), rows = List.filled(entry_of.size, u32(0))
  for entry in entry_of { starts[entry] += 1 }
  for entry in 0..entry_count { starts[entry + 1] += starts[entry] }

  // Each entry's rows are filled from their end, which leaves `starts` at their start.
  for row, entry in reverse entry_of {
    starts[entry] -= 1
    rows[starts[entry]] = u32(row)
  }

  Members { rows, starts }
}

pub fn Members.entry_count(self) -> Int { @starts.size - 1 }

// Returns the rows of the records that belong to an entry, in order. There may be none.
pub fn Members.of(self, entry: Int) -> [u32] { @rows[@starts[entry]..@starts[entry + 1]] }
