// A last check of the output, before any of it is saved. It shares no logic with merging, pruning
// or splitting, and starts from the encoded bytes.
import parallel
import xxh
import ./format
import ./tables { Registry, Table }

// Sums up a collection of records by what they resolve to. It doesn't depend on their order, on
// their indexes or on how they're divided among files.
pub data Fingerprint { records: Int = 0, hash: u64 = 0 }

pub fn fingerprint(registries: [Registry]) -> Fingerprint {
  total(parallel.map(registries, registry => fingerprint_of(registry)))
}

fn total(prints: [Fingerprint]) -> Fingerprint {
  var sum = Fingerprint {}
  for print in prints {
    sum = Fingerprint { records: sum.records + print.records, hash: sum.hash +% print.hash }
  }

  sum
}

fn fingerprint_of(registry: Registry) -> Fingerprint {
  var pools = List<List<u64>>(), hash = u64(0)
  for pool in registry.pools {
    pools.push(List.filled_by(pool.size(), row => hash_row(pool, row, pools)))
  }

  for row in 0..registry.records.size() { hash = hash +% hash_row(registry.records, row, pools) }
  Fingerprint { records: registry.records.size(), hash }
}

// `pools` has the hash of each entry that the row may refer to.
fn hash_row(table: Table, row: Int, pools: [List<u64>]) -> u64 {
  var hash = xxh.xxh64(table.texts.at(row))
  for column in table.columns {
    hash = xxh.xxh64(pools[column.pool][column.indexes[row]].le_bytes(), seed: hash)
  }

  hash
}

// Whether the files have the expected records, and every pool is sorted, is within the limit, and
// has no duplicate or unused entry.
pub fn passes(files: [List<u8>], expected: Fingerprint, limit: Int) -> Bool {
  prints = parallel.map(files, file => check_file(file, limit)).filter_map(print => print)
  prints.size == files.size and total(prints) == expected
}

fn check_file(file: [u8], limit: Int) -> Fingerprint? {
  registry = format.decode(file) catch _ { return none }  // This checks the order of each pool.
  if registry.pools.any(pool => pool.size() > limit) or has_unused_entry(registry) { return none }
  fingerprint_of(registry)
}

// Pools can't refer to each other in a cycle. So if something refers to every entry, a record leads
// to each of them.
fn has_unused_entry(registry: Registry) -> Bool {
  var used = registry.pools.map(pool => List.filled(pool.size(), false))
  for pool in registry.pools { mark_used(pool, edit used) }
  mark_used(registry.records, edit used)
  used.any(entries => entries.has(false))
}

fn mark_used(table: Table, edit used: [List<Bool>]) {
  for column in table.columns {
    for index in column.indexes { used[column.pool][index] = true }
  }
}
