// Why pruning keeps each record's value, and leaves no entry unused.
part of prune

spec fn is_selection(kept: Table, pool: Table, rows: [u32]) -> Bool {
  have_same_layout(kept, pool)
    and is_rectangular(kept)
    and kept.size() == rows.size
    and every at, row in rows { row < pool.size() and kept.row(at) == pool.row(row) }
}

// Whether `rows` has just those entries of a pool that a later table refers to, in order.
spec fn lists_used(all: [Table], pool: Int, rows: [u32]) -> Bool {
  ascends(rows) and (every row in rows { is_used(all, pool, row) }) and every entry: u32 {
    if is_used(all, pool, entry) { rows.has(entry) }
  }
}

spec fn stays_within(table: Table, all: [Table]) -> Bool {
  every column in table.columns {
    column.pool < all.size and every index in column.indexes { index < all[column.pool].size() }
  }
}

spec fn is_covered(table: Table, maps: [List<u32>]) -> Bool {
  every column in table.columns {
    column.pool < maps.size and every index in column.indexes { maps[column.pool].has(index) }
  }
}

spec fn are_positions(positions: [u32], indexes: [u32], rows: [u32]) -> Bool {
  positions.size == indexes.size
    and every at, position in positions { position < rows.size and rows[position] == indexes[at] }
}

// `maps` leads back, from each new index to the old one.
spec fn is_renumbered(now: Table, was: Table, maps: [List<u32>]) -> Bool {
  identical(now.texts, was.texts)
    and have_same_layout(now, was)
    and every i, column in now.columns {
      column.pool < maps.size
        and are_positions(column.indexes, was.columns[i].indexes, maps[column.pool])
    }
}

proof fn all_rows_are_in_place(rows: [u32], size: Int) {
  require ascends(rows), every row in rows { row < size }
  claim if rows.size == size {
    every at, row in rows { row == at }
  }

  prove every at in 0..rows.size { rows[at] >= at }
}

proof fn selection_stays_within(kept: Table, all: [Table], number: Int, rows: [u32]) {
  require is_linked_at(all, number), is_selection(kept, all[number], rows)
  claim stays_within(kept, all)
}

proof fn used_is_covered(all: [Table], maps: [List<u32>], number: Int) {
  require 0 <= number < all.size,
    number <= maps.size,
    every column in all[number].columns { column.pool < number }
  require every pool, rows in maps { lists_used(all, pool, rows) }
  claim is_covered(all[number], maps)
}

proof fn renumbered_still_refers(now: Table, was: Table, maps: [List<u32>], pool: Int, entry: Int) {
  require is_renumbered(now, was, maps),
    0 <= pool < maps.size,
    ascends(maps[pool]),
    0 <= entry < maps[pool].size
  claim if refers_to(was, pool, maps[pool][entry]) { refers_to(now, pool, entry) }
}

// `selected` has the rows of `all` that `maps` lists, and `pruned` is that with new indexes.
proof fn pruning_is_right(all: [Table], selected: [Table], pruned: [Table], maps: [List<u32>]) {
  require all.size == maps.size + 1, selected.size == all.size, pruned.size == all.size
  require is_linked(all), identical(selected[maps.size], all[maps.size])
  require every pool in 0..maps.size { rises(all[pool]) }
  require every pool in 0..maps.size { is_selection(selected[pool], all[pool], maps[pool]) }
  require every pool in 0..maps.size { lists_used(selected, pool, maps[pool]) }
  require every number in 0..all.size { is_renumbered(pruned[number], selected[number], maps) }
  claim are_alike(pruned, all) and is_linked(pruned)
  claim every pool in 0..maps.size { rises(pruned[pool]) }
  claim every pool in 0..maps.size {
    every entry in 0..pruned[pool].size() { is_used(pruned, pool, entry) }
  }

  claim pruned[maps.size].size() == all[maps.size].size()
  claim every row in 0..all[maps.size].size() {
    value_of(pruned, maps.size, row) == value_of(all, maps.size, row)
  }

  prove every pool in 0..maps.size { lands_in(pruned[pool], all[pool], maps[pool], maps) }

  prove every number in 0..all.size { is_linked_at(pruned, number) }

  prove every pool in 0..maps.size { rises(pruned[pool]) } by {
    prove every later in 0..pruned[pool].size() {
      every earlier in 0..later {
        tables.precedes(pruned[pool].row(earlier), pruned[pool].row(later))
      }
    } by {
      translation.translating_keeps_order(pruned[pool], maps, earlier, later)
    }
  }

  prove every pool in 0..maps.size {
    every entry in 0..pruned[pool].size() { is_used(pruned, pool, entry) }
  } by {
    prove every user in 0..all.size {
      if refers_to(selected[user], pool, maps[pool][entry]) { refers_to(pruned[user], pool, entry) }
    } by {
      renumbered_still_refers(pruned[user], selected[user], maps, pool, entry)
    }
  }

  prove every row in 0..all[maps.size].size() {
    value_of(pruned, maps.size, row) == value_of(all, maps.size, row)
  } by {
    translation.translating_keeps_value(pruned, all, maps, maps.size, row, row)
  }
}

proof fn selecting_keeps_values(registry: Registry, records: Table, rows: [u32]) {
  require is_sound(registry), is_selection(records, registry.records, rows)

  spec all = registry.pools + [records]
  claim is_linked(all) and are_alike(all, tables_of(registry))
  claim every at, row in rows {
    value_of(all, registry.pools.size, at) == records_of(registry)[row]
  }

  last = registry.pools.size

  prove every at, row in rows {
    value_of(all, last, at) == value_of(tables_of(registry), last, row)
  } by {
    meaning.equal_rows_have_equal_values(all, tables_of(registry), last, at, row)
  }
}
