// When some records can fit in one file. Only claims use this.
import ./meaning {
  Value, are_alike, is_linked, is_linked_at, is_sound, is_tidy, is_used, is_within_limit,
  records_of, refers_to, tables_of, value_is, value_of,
}
import ./tables { Registry, Table, have_same_layout }

// Whether this registry could be one file for these records. Its pools needn't be sorted.
pub spec fn can_hold(file: Registry, records: [Value], layout: [Table], limit: Int) -> Bool {
  is_linked(tables_of(file))
    and are_alike(tables_of(file), layout)
    and is_within_limit(file, limit)
    and every record in records { records_of(file).has(record) }
}

// Whether there's any way at all to put these records in one file.
pub spec fn fit_in_one_file(records: [Value], layout: [Table], limit: Int) -> Bool {
  opaque
  any file: Registry { can_hold(file, records, layout, limit) }
}

pub proof fn alike_layouts_fit_alike(a: [Table], b: [Table], limit: Int) {
  require are_alike(a, b)
  claim every records: List<Value> {
    fit_in_one_file(records, a, limit) == fit_in_one_file(records, b, limit)
  }
}

pub proof fn fewer_records_fit(fewer: [Value], records: [Value], layout: [Table], limit: Int) {
  require fit_in_one_file(records, layout, limit), every record in fewer { records.has(record) }
  claim fit_in_one_file(fewer, layout, limit)
}

// No other registry of the same records has a smaller pool than a tidy one.
pub proof fn tidy_is_smallest(tidy: Registry, layout: [Table], limit: Int) {
  require is_tidy(tidy), are_alike(tables_of(tidy), layout)
  claim if fit_in_one_file(records_of(tidy), layout, limit) { is_within_limit(tidy, limit) }

  prove every other: Registry {
    if can_hold(other, records_of(tidy), layout, limit) { is_within_limit(tidy, limit) }
  } by {
    prove every number, pool in tidy.pools { pool.size() <= other.pools[number].size() } by {
      needs_as_many(tidy, other, number)
    }
  }
}

spec fn has_value(all: [Table], number: Int, value: Value) -> Bool {
  0 <= number < all.size
    and any row in 0..all[number].size() { value_of(all, number, row) == value }
}

proof fn needs_as_many(tidy: Registry, other: Registry, number: Int) {
  require is_tidy(tidy), is_linked(tables_of(other)), are_alike(tables_of(tidy), tables_of(other))
  require 0 <= number < tidy.pools.size,
    every record in records_of(tidy) { records_of(other).has(record) }
  claim tidy.pools[number].size() <= other.pools[number].size()

  rows = range_list(0, tidy.pools[number].size())
  values =
    range_list(0, other.pools[number].size()).map(row => value_of(tables_of(other), number, row))

  prove every row in rows { values.has(value_of(tables_of(tidy), number, row)) } by {
    is_needed(tidy, other, number, row)
  }

  prove every a in 0..rows.size {
    every b in 0..a {
      value_of(tables_of(tidy), number, rows[a]) != value_of(tables_of(tidy), number, rows[b])
    }
  } by {
    entries_differ(tidy, number, b, a)
  }

  pigeonhole(rows, row => value_of(tables_of(tidy), number, row), values)
}

// No two entries of a sorted pool resolve to the same value.
pub proof fn entries_differ(registry: Registry, number: Int, a: Int, b: Int) {
  require is_sound(registry), 0 <= number < registry.pools.size
  require 0 <= a < registry.pools[number].size(), 0 <= b < registry.pools[number].size()
  decreases number
  claim if a != b {
    value_of(tables_of(registry), number, a) != value_of(tables_of(registry), number, b)
  }

  all = tables_of(registry)
  pool = registry.pools[number]
  if value_of(all, number, a) == value_of(all, number, b) {
    value_is(all, number, a)
    value_is(all, number, b)
    prove every i, column in pool.columns { column.index(a) == column.index(b) } by {
      entries_differ(registry, column.pool, column.index(a), column.index(b))
    }
  }
}

// Each row of a tidy registry is in every registry that has its records.
proof fn is_needed(tidy: Registry, other: Registry, number: Int, row: Int) {
  require is_tidy(tidy), is_linked(tables_of(other)), are_alike(tables_of(tidy), tables_of(other))
  require every record in records_of(tidy) { records_of(other).has(record) }
  require 0 <= number <= tidy.pools.size, 0 <= row < tables_of(tidy)[number].size()
  decreases tidy.pools.size - number
  claim has_value(tables_of(other), number, value_of(tables_of(tidy), number, row))

  all = tables_of(tidy)

  // A record is there by assumption, and an entry is a part of the row that uses it.
  if number < tidy.pools.size {
    prove is_used(all, number, row)
    prove every user in number + 1..all.size {
      every i, column in all[user].columns {
        every at, index in column.indexes {
          if column.pool == number and index == row {
            has_value(tables_of(other), number, value_of(all, number, row))
          }
        }
      }
    } by {
      is_needed(tidy, other, user, at)
      has_its_parts(all, tables_of(other), user, at, i)
    }
  }
}

proof fn has_its_parts(all: [Table], other: [Table], number: Int, row: Int, i: Int) {
  require is_linked_at(all, number),
    is_linked_at(other, number),
    have_same_layout(all[number], other[number])
  require 0 <= i < all[number].columns.size, has_value(other, number, value_of(all, number, row))

  spec column = all[number].columns[i]
  claim has_value(other, column.pool, value_of(all, column.pool, column.index(row)))

  value_is(all, number, row)
  prove every place in 0..other[number].size() {
    if value_of(other, number, place) == value_of(all, number, row) {
      has_value(other, column.pool, value_of(all, column.pool, column.index(row)))
    }
  } by {
    value_is(other, number, place)
  }
}
