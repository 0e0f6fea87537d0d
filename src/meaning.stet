// What the records of a registry mean, and the spec's rules in those terms. Only claims use this.
//
// A registry is taken here as one list of tables: its pools, and then its records.
import ./tables { Registry, Row, Table, have_same_layout, is_rectangular, precedes, rises }

pub spec fn tables_of(registry: Registry) -> [Table] { registry.pools + [registry.records] }

// What a row resolves to: its text, and the value of each entry that it refers to.
pub spec data Value { text: List<u8>, parts: List<Value> }

pub spec fn value_of(all: [Table], number: Int, row: Int) -> Value {
  opaque

  require 0 <= number < all.size
  decreases (number, all[number].columns.size + 1)

  Value {
    text: all[number].texts.text(row),
    parts: parts_of(all, number, row, all[number].columns.size),
  }
}

// The values of a row's first `count` references. One that isn't to an earlier pool has none.
spec fn parts_of(all: [Table], number: Int, row: Int, count: Int) -> [Value] {
  opaque

  require 0 <= number < all.size, 0 <= count <= all[number].columns.size
  decreases (number, count)
  claim result.size == count

  if count == 0 { return [] }
  column = all[number].columns[count - 1]
  part = if column.pool < number {
    value_of(all, column.pool, column.index(row))
  } else {
    Value { text: [], parts: [] }
  }

  parts_of(all, number, row, count - 1) + [part]
}

pub proof fn value_is(all: [Table], number: Int, row: Int) {
  require 0 <= number < all.size, every column in all[number].columns { column.pool < number }
  claim value_of(all, number, row).text == all[number].texts.text(row)
  claim value_of(all, number, row).parts.size == all[number].columns.size
  claim every i, column in all[number].columns {
    value_of(all, number, row).parts[i] == value_of(all, column.pool, column.index(row))
  }

  prove every count in 0..all[number].columns.size + 1 {
    every i in 0..count {
      parts_of(all, number, row, count)[i]
        == value_of(all, all[number].columns[i].pool, all[number].columns[i].index(row))
    }
  }
}

// What each record resolves to, in order.
pub spec fn records_of(registry: Registry) -> [Value] {
  opaque

  claim result.size == registry.records.size()
  claim every row in 0..result.size {
    result[row] == value_of(tables_of(registry), registry.pools.size, row)
  }

  range_list(0, registry.records.size())
    .map(row => value_of(tables_of(registry), registry.pools.size, row))
}

// Whether every reference of one table names an entry of an earlier one.
pub spec fn is_linked_at(all: [Table], number: Int) -> Bool {
  0 <= number < all.size and is_rectangular(all[number]) and every column in all[number].columns {
    column.pool < number and every index in column.indexes { index < all[column.pool].size() }
  }
}

pub spec fn is_linked(all: [Table]) -> Bool {
  every number in 0..all.size { is_linked_at(all, number) }
}

// Whether every reference names an entry, and each pool is sorted and has no duplicate.
pub spec fn is_sound(registry: Registry) -> Bool {
  is_linked(tables_of(registry)) and every pool in registry.pools { rises(pool) }
}

pub spec fn refers_to(table: Table, pool: Int, entry: Int) -> Bool {
  any column in table.columns {
    column.pool == pool and any index in column.indexes { index == entry }
  }
}

pub spec fn is_used(all: [Table], pool: Int, entry: Int) -> Bool {
  any number in 0..all.size { number > pool and refers_to(all[number], pool, entry) }
}

// Whether a record or a later pool refers to each entry. Then a record leads to each of them.
pub spec fn uses_every_entry(registry: Registry) -> Bool {
  every number, pool in registry.pools {
    every entry in 0..pool.size() { is_used(tables_of(registry), number, entry) }
  }
}

pub spec fn are_alike(a: [Table], b: [Table]) -> Bool {
  a.size == b.size and every number in 0..a.size { have_same_layout(a[number], b[number]) }
}

// ## Translation
//
// `maps` has a translation table for each pool, which gives a new index for each old one.

pub spec fn new_index(maps: [List<u32>], pool: Int, index: Int) -> Int {
  if 0 <= pool < maps.size and 0 <= index < maps[pool].size { maps[pool][index] } else { 0 }
}

// A row, with each of its references translated.
pub spec fn translated(table: Table, row: Int, maps: [List<u32>]) -> Row {
  opaque

  claim result.text == table.texts.text(row) and result.indexes.size == table.columns.size
  claim every i, column in table.columns {
    result.indexes[i] == new_index(maps, column.pool, column.index(row))
  }

  Row {
    text: table.texts.text(row),
    indexes: table.columns.map(column => new_index(maps, column.pool, column.index(row))),
  }
}

// Whether each row of `from`, once it's translated, is in `to` at the place that `places` gives.
pub spec fn lands_in(from: Table, to: Table, places: [u32], maps: [List<u32>]) -> Bool {
  places.size == from.size() and every row, place in places {
    place < to.size() and to.row(place) == translated(from, row, maps)
  }
}

pub spec fn ascends(indexes: [u32]) -> Bool {
  every j in 0..indexes.size {
    every i in 0..j { indexes[i] < indexes[j] }
  }
}

// If each earlier pool lands where its translation table says, a translated row has its old value.
pub proof fn translating_keeps_value(
  from: [Table],
  to: [Table],
  maps: [List<u32>],
  number: Int,
  row: Int,
  place: Int,
) {
  require is_linked(from), are_alike(from, to), 0 <= number < from.size, number <= maps.size
  require every pool in 0..number { lands_in(from[pool], to[pool], maps[pool], maps) }
  require 0 <= row < from[number].size(),
    to[number].row(place) == translated(from[number], row, maps)
  decreases number
  claim value_of(to, number, place) == value_of(from, number, row)

  prove is_linked_at(from, number)
  prove every i, column in from[number].columns {
    value_of(to, column.pool, to[number].columns[i].index(place))
      == value_of(from, column.pool, column.index(row))
  } by {
    translating_keeps_value(
      from,
      to,
      maps,
      column.pool,
      column.index(row),
      to[number].columns[i].index(place),
    )
  }

  value_is(from, number, row)
  value_is(to, number, place)
  prove value_of(to, number, place).parts == value_of(from, number, row).parts
}

// Translation tables that keep the order of indexes keep the order of rows.
pub proof fn translating_keeps_order(table: Table, maps: [List<u32>], a: Int, b: Int) {
  require every column in table.columns {
    column.pool < maps.size
      and ascends(maps[column.pool])
      and column.index(a) < maps[column.pool].size
      and column.index(b) < maps[column.pool].size
  }

  claim precedes(translated(table, a, maps), translated(table, b, maps))
    == precedes(table.row(a), table.row(b))

  prove every i in 0..table.columns.size {
    (translated(table, a, maps).indexes[i] < translated(table, b, maps).indexes[i])
        == (table.row(a).indexes[i] < table.row(b).indexes[i])
      and (translated(table, a, maps).indexes[i] == translated(table, b, maps).indexes[i])
        == (table.row(a).indexes[i] == table.row(b).indexes[i])
  }
}
