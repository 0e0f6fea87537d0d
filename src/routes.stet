// Finds the entry of one pool that each record belongs to.
//
// A record may lead to a pool in several ways, as by its street and by its owner's address. Only
// the first counts, in the order that `show` prints its fields.
import ./meaning { is_sound }
import ./tables { Registry, Table, is_rectangular }

// The column to follow in the records, then in the pool that it refers to, and so on up to `pool`.
pub data Route { pool: Size, columns: List<Size> }

// Returns none unless the references lead from the records to a pool of this name.
pub fn find(layout: Registry, name: Str) -> Route? {
  pool = try layout.pools.find_where(each => each.name == name)
  var ways = List<List<Size>?>()
  for number, table in layout.pools {
    ways.push(if number == pool { List<Size>() } else { first_way(table, ways) })
  }

  Route { pool, columns: try first_way(layout.records, ways) }
}

// `ways` has the columns to follow from each earlier pool, or none if it leads elsewhere.
fn first_way(table: Table, ways: [List<Size>?]) -> List<Size>? {
  for i, column in table.columns {
    if ways[column.pool] is some(rest) { return [i] + rest }
  }

  none
}

// Returns the index of each record's entry.
pub fn Route.entries(self, registry: Registry) -> List<u32> {
  proved require is_sound(registry)
  claim result.size == registry.records.size()

  entries_from(registry.records, registry.pools, @columns)
}

// The depth is at most the number of pools.
fn entries_from(table: Table, pools: [Table], columns: [Size]) -> List<u32> {
  claim if is_rectangular(table) { result.size == table.size() }

  column = table.columns[columns[0]]
  if columns.size == 1 { return column.indexes }
  entries = entries_from(pools[column.pool], pools, columns[1..])
  column.indexes.map(index => entries[index])
}

// The rows of the records, sorted by their entries.
pub type Members { rows: List<u32>, starts: List<u32> }

pub fn Members.new(entry_of: [u32], entry_count: Size) -> Members {
  var starts = List.filled(entry_count + 1, u32(0)), rows = List.filled(entry_of.size, u32(0))
  for entry in entry_of { starts[entry] += 1 }
  for entry in 0..entry_count { starts[entry + 1] += starts[entry] }

  // Each entry's rows are filled from their end, which leaves `starts` at their start.
  for row, entry in reverse entry_of {
    starts[entry] -= 1
    rows[starts[entry]] = u32(row)
  }

  Members { rows, starts }
}

pub fn Members.entry_count(self) -> Int { @starts.size - 1 }

// Returns the rows of the records that belong to an entry, in order. There may be none.
pub fn Members.of(self, entry: Int) -> [u32] { @rows[@starts[entry]..@starts[entry + 1]] }
