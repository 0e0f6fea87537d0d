// What the records of a registry mean, and the spec's rules in those terms. Only claims use this.
//
// A registry is taken here as one list of tables: its pools, and then its records.
import ./tables { Registry, Table, have_same_layout, is_rectangular, rises }

pub spec fn tables_of(registry: Registry) -> [Table] { registry.pools + [registry.records] }

// What a row resolves to: its text, and the value of each entry that it refers to.
pub spec data Value { text: List<u8>, parts: List<Value> }

pub spec fn value_of(all: [Table], number: Int, row: Int) -> Value {
  opaque

  require 0 <= number < all.size
  decreases (number, all[number].columns.size + 1)

  Value {
    text: all[number].texts.text(row),
    parts: parts_of(all, number, row, all[number].columns.size),
  }
}

// The values of a row's first `count` references. One that isn't to an earlier pool has none.
spec fn parts_of(all: [Table], number: Int, row: Int, count: Int) -> [Value] {
  opaque

  require 0 <= number < all.size, 0 <= count <= all[number].columns.size
  decreases (number, count)
  claim result.size == count

  if count == 0 { return [] }
  column = all[number].columns[count - 1]
  part = if column.pool < number {
    value_of(all, column.pool, column.index(row))
  } else {
    Value { text: [], parts: [] }
  }

  parts_of(all, number, row, count - 1) + [part]
}

pub proof fn value_is(all: [Table], number: Int, row: Int) {
  require 0 <= number < all.size, every column in all[number].columns { column.pool < number }
  claim value_of(all, number, row).text == all[number].texts.text(row)
  claim value_of(all, number, row).parts.size == all[number].columns.size
  claim every i, column in all[number].columns {
    value_of(all, number, row).parts[i] == value_of(all, column.pool, column.index(row))
  }
}

// What each record resolves to, in order.
pub spec fn records_of(registry: Registry) -> [Value] {
  opaque

  claim result.size == registry.records.size()
  claim every row in 0..result.size {
    result[row] == value_of(tables_of(registry), registry.pools.size, row)
  }

  range_list(0, registry.records.size())
    .map(row => value_of(tables_of(registry), registry.pools.size, row))
}

// Whether every reference of one table names an entry of an earlier one.
pub spec fn is_linked_at(all: [Table], number: Int) -> Bool {
  0 <= number < all.size and is_rectangular(all[number]) and every column in all[number].columns {
    column.pool < number and every index in column.indexes { index < all[column.pool].size() }
  }
}

pub spec fn is_linked(all: [Table]) -> Bool {
  every number in 0..all.size { is_linked_at(all, number) }
}

// Whether every reference names an entry, and each pool is sorted and has no duplicate.
pub spec fn is_sound(registry: Registry) -> Bool {
  is_linked(tables_of(registry)) and every pool in registry.pools { rises(pool) }
}

pub spec fn is_within_limit(registry: Registry, limit: Int) -> Bool {
  every pool in registry.pools { pool.size() <= limit }
}

pub spec fn refers_to(table: Table, pool: Int, entry: Int) -> Bool {
  any column in table.columns {
    column.pool == pool and any index in column.indexes { index == entry }
  }
}

pub spec fn is_used(all: [Table], pool: Int, entry: Int) -> Bool {
  any number in 0..all.size { number > pool and refers_to(all[number], pool, entry) }
}

// Whether a record or a later pool refers to each entry. Then a record leads to each of them.
pub spec fn uses_every_entry(registry: Registry) -> Bool {
  every number, pool in registry.pools {
    every entry in 0..pool.size() { is_used(tables_of(registry), number, entry) }
  }
}

pub spec fn are_alike(a: [Table], b: [Table]) -> Bool {
  a.size == b.size and every number in 0..a.size { have_same_layout(a[number], b[number]) }
}

pub proof fn alike_in_parts(a: Registry, b: Registry) {
  require are_alike(tables_of(a), tables_of(b))
  claim a.pools.size == b.pools.size and have_same_layout(a.records, b.records)
  claim every number, pool in a.pools { have_same_layout(pool, b.pools[number]) }
}

// Whether it's sound, and has nothing that its records don't need.
pub spec fn is_tidy(registry: Registry) -> Bool {
  is_sound(registry) and uses_every_entry(registry)
}

pub spec fn records_at(registry: Registry, rows: [u32]) -> [Value] {
  rows.map(row => value_of(tables_of(registry), registry.pools.size, row))
}

pub spec fn all_records(registries: [Registry]) -> [Value] { registries.flat_map(records_of) }

// A row's value depends only on that row and the tables before it.
pub proof fn equal_rows_have_equal_values(
  a: [Table],
  b: [Table],
  number: Int,
  row: Int,
  other: Int,
) {
  require 0 <= number < min(a.size, b.size),
    every earlier in 0..number { identical(a[earlier], b[earlier]) }
  require every table in 0..number + 1 {
    every column in a[table].columns { column.pool < table }
  }

  require have_same_layout(a[number], b[number]), a[number].row(row) == b[number].row(other)
  decreases number
  claim value_of(a, number, row) == value_of(b, number, other)

  prove every column in a[number].columns {
    value_of(a, column.pool, column.index(row)) == value_of(b, column.pool, column.index(row))
  } by {
    equal_rows_have_equal_values(a, b, column.pool, column.index(row), column.index(row))
  }

  value_is(a, number, row)
  value_is(b, number, other)
}
