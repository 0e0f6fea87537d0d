// Makes a set of records self-contained, with exactly the pool entries that they need.
import bitset { BitSet }
import ./tables { Registry, Table }

// `records` refers to `pools`. In the result it refers to the entries that are kept, which stay in
// their order.
pub fn self_contained(pools: [Table], take records: Table) -> Registry {
  // Pools are visited last to first, so that all of a pool's users are known when it's reached.
  var kept: List<Table> = [records]
  for number, pool in reverse pools {
    used = used_entries(kept, number)
    if used.count() == pool.size() {
      kept.push(pool)
    } else {
      renumber(edit kept, number, used.key())
      kept.push(pool.select(used.list().map(index => u32(index))))
    }
  }

  kept.reverse()
  renumbered = kept.remove(pools.size)
  Registry { pools: kept, records: renumbered }
}

fn used_entries(users: [Table], pool: Int) -> BitSet {
  var used = BitSet.new()
  for table in users {
    for column in table.columns {
      if column.pool != pool { continue }
      for index in column.indexes { used.add(index) }
    }
  }

  used
}

// An entry's new index is the number of used entries before it. That's counted from the bits, since
// a table of indexes would be as long as the merged pool, and each output file would need its own.
simd fn renumber(edit users: [Table], pool: Int, used: [u64]) {
  var used_before = List<Int>(), total = 0
  for word in used {
    used_before.push(total)
    total += word.count_ones()
  }

  for edit table in users {
    for edit column in table.columns {
      if column.pool != pool { continue }
      for edit index in column.indexes {
        lower_bits = used[index / 64] & ((u64(1) << (index % 64)) - 1)
        index = u32(used_before[index / 64] + lower_bits.count_ones())
      }
    }
  }
}
