// Makes a set of records self-contained, with exactly the pool entries that they need.
part proofs/prune

import bitset { BitSet }
import ./meaning {
  are_alike, is_linked, is_linked_at, is_sound, is_tidy, is_used, records_of, refers_to, tables_of,
  value_of,
}
import ./ranks { Ranks }
import ./tables { Registry, Table, have_same_layout, is_rectangular, rises }
import ./translation { ascends, lands_in, translated }

// Drops the entries that no record needs.
pub fn pruned(take registry: Registry) -> Registry {
  proved require is_sound(registry)
  claim is_tidy(result) and are_alike(tables_of(result), tables_of(old registry))
  claim records_of(result) == records_of(old registry)

  self_contained(registry.pools, registry.records)
}

// Returns a registry of just these records.
pub fn extract(registry: Registry, rows: [u32]) -> Registry {
  proved require is_sound(registry)
  claim is_tidy(result) and are_alike(tables_of(result), tables_of(registry))
  claim records_of(result) == meaning.records_at(registry, rows)

  records = registry.records.select(rows)
  proof selecting_keeps_values(registry, records, rows)
  self_contained(registry.pools, records)
}

// `records` refers to `pools`. In the result it refers to the entries that are kept, which stay in
// their order.
fn self_contained(pools: [Table], take records: Table) -> Registry {
  spec all = pools + [old records]
  proved require is_linked(all) and every pool in pools { rises(pool) }
  claim is_tidy(result) and are_alike(tables_of(result), all)
  claim result.records.size() == (old records).size()
  claim every row, value in records_of(result) { value == value_of(all, pools.size, row) }

  var kept = pools.map(pool => pool.emptied()), ranks = pools.map(_ => Ranks.of([]))
  kept.push(records)

  // Pools are visited last to first, so that all of a pool's users are known when it's reached.
  for number in reverse 0..pools.size {
    invariant kept.size == all.size
      and ranks.size == pools.size
      and identical(kept[pools.size], old records)

    invariant every done in number..pools.size { lists_used(kept, done, ranks[done].members) }

    prove every user in number + 1..kept.size { stays_within(kept[user], all) } by {
      if user < pools.size {
        selection_stays_within(kept[user], all, user, ranks[user].members)
      }
    }

    rows = used_entries(kept, number)
    kept[number] = kept_rows(pools[number], rows)
    ranks[number] = Ranks.of(rows)
  }

  spec selected = kept
  spec maps = ranks.map(each => each.members)

  prove every number in 0..kept.size { is_covered(kept[number], maps) } by {
    used_is_covered(kept, maps, number)
  }

  for number in 0..kept.size { renumber(edit kept[number], pools, ranks) }

  proof pruning_is_right(all, selected, kept, maps)
  spec pruned = kept
  renumbered = kept.remove(pools.size)
  prove identical(kept + [renumbered], pruned)
  Registry { pools: kept, records: renumbered }
}

fn used_entries(all: [Table], pool: Size) -> List<u32> {
  claim lists_used(all, pool, result)

  var used = BitSet.new()
  for number in pool + 1..all.size {
    invariant every entry: u32 {
      used.has(entry) == any done in 0..number {
        done > pool and done < all.size and refers_to(all[done], pool, entry)
      }
    }

    mark_used(all[number], pool, edit used)
  }

  used.list().map(index => u32(index))
}

fn mark_used(table: Table, pool: Size, edit used: BitSet) {
  claim every entry: u32 {
    used.has(entry) == ((old used).has(entry) or refers_to(table, pool, entry))
  }

  for column in table.columns {
    if column.pool != pool { continue }
    for index in column.indexes { used.add(index) }
  }
}

fn kept_rows(pool: Table, rows: [u32]) -> Table {
  proved require is_rectangular(pool) and ascends(rows) and every row in rows { row < pool.size() }
  claim is_selection(result, pool, rows)

  proof all_rows_are_in_place(rows, pool.size())
  if rows.size == pool.size() { pool } else { pool.select(rows) }
}

// An entry's new index is the number of kept entries before it.
simd fn renumber(edit table: Table, pools: [Table], ranks: [Ranks]) {
  spec maps = ranks.map(each => each.members)
  proved require is_rectangular(table) and is_covered(table, maps) and pools.size == ranks.size
  proved require every number, pool in pools {
    ascends(maps[number]) and every row in maps[number] { row < pool.size() }
  }

  claim is_renumbered(table, old table, maps)

  for i in 0..table.columns.size {
    pool = table.columns[i].pool
    renumber_column(edit table.columns[i].indexes, pools[pool].size(), ranks[pool])
  }
}

inline fn renumber_column(edit indexes: [u32], pool_size: Size, kept: Ranks) {
  proved require ascends(kept.members) and every row in kept.members { row < pool_size }
  proved require every index in indexes { kept.members.has(index) }
  claim are_positions(indexes, old indexes, kept.members)

  proof all_rows_are_in_place(kept.members, pool_size)
  if kept.members.size == pool_size { return }
  for edit index in indexes { index = kept.position_of(index) }
}
