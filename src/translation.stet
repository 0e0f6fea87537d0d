// Rewrites references through flat translation tables.
//
// `maps` has a translation table for each pool, which gives a new index for each old one.
import ./meaning { are_alike, is_linked, is_linked_at, refers_to, value_is, value_of }
import ./tables { Row, Table, have_same_layout, is_rectangular, precedes }

pub fn translate(edit table: Table, maps: [List<u32>]) {
  claim if is_rectangular(old table) { is_translation(table, old table, maps) }

  for edit column in table.columns { translate_column(edit column.indexes, maps[column.pool]) }
}

inline fn translate_column(edit indexes: [u32], map: [u32]) {
  claim indexes.size == (old indexes).size
    and every row, index in old indexes { index < map.size and indexes[row] == map[index] }

  for edit index in indexes { index = map[index] }
}

pub spec fn is_translation(now: Table, was: Table, maps: [List<u32>]) -> Bool {
  have_same_layout(now, was)
    and is_rectangular(now)
    and now.size() == was.size()
    and every row in 0..now.size() { now.row(row) == translated(was, row, maps) }
}

pub spec fn new_index(maps: [List<u32>], pool: Int, index: Int) -> Int {
  if 0 <= pool < maps.size and 0 <= index < maps[pool].size { maps[pool][index] } else { 0 }
}

// A row, with each of its references translated.
pub spec fn translated(table: Table, row: Int, maps: [List<u32>]) -> Row {
  opaque

  claim result.text == table.texts.text(row) and result.indexes.size == table.columns.size
  claim every i, column in table.columns {
    result.indexes[i] == new_index(maps, column.pool, column.index(row))
  }

  Row {
    text: table.texts.text(row),
    indexes: table.columns.map(column => new_index(maps, column.pool, column.index(row))),
  }
}

// Whether each row of `from`, once it's translated, is in `to` at the place that `places` gives.
pub spec fn lands_in(from: Table, to: Table, places: [u32], maps: [List<u32>]) -> Bool {
  places.size == from.size() and every row, place in places {
    place < to.size() and to.row(place) == translated(from, row, maps)
  }
}

pub spec fn ascends(indexes: [u32]) -> Bool {
  every j in 0..indexes.size {
    every i in 0..j { indexes[i] < indexes[j] }
  }
}

// If each earlier pool lands where its translation table says, a translated row has its old value.
pub proof fn translating_keeps_value(
  from: [Table],
  to: [Table],
  maps: [List<u32>],
  number: Int,
  row: Int,
  place: Int,
) {
  require is_linked(from), are_alike(from, to), 0 <= number < from.size, number <= maps.size
  require every pool in 0..number { lands_in(from[pool], to[pool], maps[pool], maps) }
  require 0 <= row < from[number].size(),
    to[number].row(place) == translated(from[number], row, maps)
  decreases number
  claim value_of(to, number, place) == value_of(from, number, row)

  prove every i, column in from[number].columns {
    value_of(to, column.pool, to[number].columns[i].index(place))
      == value_of(from, column.pool, column.index(row))
  } by {
    translating_keeps_value(
      from,
      to,
      maps,
      column.pool,
      column.index(row),
      to[number].columns[i].index(place),
    )
  }

  value_is(from, number, row)
  value_is(to, number, place)
}

// Translation tables that keep the order of indexes keep the order of rows.
pub proof fn translating_keeps_order(table: Table, maps: [List<u32>], a: Int, b: Int) {
  require every column in table.columns {
    column.pool < maps.size
      and ascends(maps[column.pool])
      and column.index(a) < maps[column.pool].size
      and column.index(b) < maps[column.pool].size
  }

  claim precedes(translated(table, a, maps), translated(table, b, maps))
    == precedes(table.row(a), table.row(b))
}

// A row's translation doesn't depend on the maps of pools that it can't refer to.
pub proof fn later_maps_are_ignored(table: Table, a: [List<u32>], b: [List<u32>], count: Int) {
  require 0 <= count <= min(a.size, b.size), every pool in 0..count { a[pool] == b[pool] }
  require every column in table.columns { column.pool < count }
  claim every row in 0..table.size() { translated(table, row, a) == translated(table, row, b) }
}

// Whether each row of `from`, once it's translated, is somewhere in `to`.
pub spec fn is_within(from: Table, to: Table, maps: [List<u32>]) -> Bool {
  every row in 0..from.size() {
    any place in 0..to.size() { to.row(place) == translated(from, row, maps) }
  }
}

pub proof fn translating_keeps_use(
  from: Table,
  to: Table,
  maps: [List<u32>],
  pool: Int,
  entry: Int,
) {
  require is_rectangular(from),
    is_rectangular(to),
    have_same_layout(from, to),
    is_within(from, to, maps)
  claim if refers_to(from, pool, entry) { refers_to(to, pool, new_index(maps, pool, entry)) }
}
