// A last check of the output, before any of it is saved. It shares no logic with packing, merging,
// pruning or splitting, and starts from the encoded bytes.
import parallel
import xxh
import ./format
import ./meaning { is_tidy, is_used, is_within_limit, refers_to, tables_of, uses_every_entry }
import ./tables { Registry, Table }

// Sums up a collection of records by what they resolve to. It doesn't depend on their order, on
// their indexes or on how they're divided among files.
pub data Fingerprint { records: Int = 0, hash: u64 = 0 }

pub fn fingerprint(registries: [Registry]) -> Fingerprint {
  total(parallel.map(registries, registry => fingerprint_of(registry)))
}

fn total(prints: [Fingerprint]) -> Fingerprint {
  claim result.records == prints.sum(print => print.records)
  claim result.hash == prints.sum(print => print.hash) % (1 << 64)

  var sum = Fingerprint {}
  for at, print in prints {
    invariant sum.records == prints[..at].sum(each => each.records)

    sum = Fingerprint { records: sum.records + print.records, hash: sum.hash +% print.hash }
  }

  sum
}

fn fingerprint_of(registry: Registry) -> Fingerprint {
  claim result.records == registry.records.size()

  var pools = List<List<u64>>(), hash = u64(0)
  for pool in registry.pools {
    seed = xxh.xxh64(pool.name)
    pools.push(List.filled_by(pool.size(), row => hash_row(pool, seed, row, pools)))
  }

  records = registry.records
  seed = xxh.xxh64(records.name)
  for row in 0..records.size() { hash = hash +% hash_row(records, seed, row, pools) }
  Fingerprint { records: records.size(), hash }
}

// `seed` is the hash of the table's name, and `pools` has that of each entry that it may refer to.
fn hash_row(table: Table, seed: u64, row: Int, pools: [List<u64>]) -> u64 {
  var hash = xxh.xxh64(table.texts.at(row), seed: seed)
  for column in table.columns { hash = chain(hash, pools[column.pool][column.indexes[row]]) }
  hash
}

inline fn chain(hash: u64, reference: u64) -> u64 { xxh.xxh64(reference.le_bytes(), seed: hash) }

// A table, as the heading of a listing declares it.
data Declared { name: [u8], seed: u64, targets: List<Int> }

// The listing has to be one that `pack` accepts. It's read again here, field by field and with no
// pools, so that a slip in packing can't change the fingerprint too.
pub fn listing_fingerprint(listing: [u8]) -> Fingerprint {
  var lines = listing.lines()
  lines.retain(line => line.first() is some(byte) and byte != '#')
  var heading = List<Declared>()
  for line in lines {
    words = line.words().list()
    targets = words[2..].map(target => {
      heading.find_where(table => table.name == target) else panic("pack knew this pool")
    })

    heading.push(Declared { name: words[1], seed: xxh.xxh64(words[1]), targets })
    if words[0] == "records" { break }
  }

  records = lines[heading.size..]
  hash = parallel.reduce(
    records,
    u64(0),
    (sum, line) => {
      var at = 0
      sum +% hash_fields(line, edit at, heading, heading.size - 1)
    },
    (a, b) => a +% b,
  )

  Fingerprint { records: records.size, hash }
}

// Hashes the row whose fields start at `at`, and moves past them. The depth is at most the number
// of pools.
fn hash_fields(line: [u8], edit at: Int, heading: [Declared], table: Int) -> u64 {
  field = line[at..].cut('\t').0
  at += field.size + 1
  seed = heading[table].seed
  var hash = if field.has('\\') {
    xxh.xxh64(unescaped(field), seed: seed)
  } else {
    xxh.xxh64(field, seed: seed)
  }

  for pool in heading[table].targets {
    hash = chain(hash, hash_fields(line, edit at, heading, pool))
  }

  hash
}

fn unescaped(field: [u8]) -> List<u8> {
  if field == `\-` { return [] }  // `pack` accepts this only as a whole line.

  var text = List<u8>(), at = 0
  while at < field.size {
    if field[at..].starts_with(`\x`) {
      text.push(u8(field[at + 2..at + 4].parse_digits(16) else panic("pack read this escape")))
      at += 4
    } else {
      text.push(field[at])
      at += if field[at] == '\\' { 2 } else { 1 }
    }
  }

  text
}

// Whether the files have the expected records, and every pool is sorted, is within the limit, and
// has no duplicate or unused entry.
pub fn passes(files: [List<u8>], expected: Fingerprint, limit: Int) -> Bool {
  claim if result {
    every file in files { reads_as_tidy(file, limit) }
  }

  claim if result {
    files.sum(file => print_of(file).records) == expected.records
  }

  claim if result {
    files.sum(file => print_of(file).hash) % (1 << 64) == expected.hash
  }

  prints = parallel.map(files, file => check_file(file, limit))
  if prints.any(print => print is none) { return false }
  total(prints.map(print => print else Fingerprint {})) == expected
}

spec fn reads_as_tidy(file: [u8], limit: Int) -> Bool {
  read_back(file) is some(registry) and is_tidy(registry) and is_within_limit(registry, limit)
}

spec fn print_of(file: [u8]) -> Fingerprint { fingerprint_if_readable(file) else Fingerprint {} }

fn read_back(file: [u8]) -> Registry? {
  format.decode(file) catch _ { return none }
}

fn fingerprint_if_readable(file: [u8]) -> Fingerprint? { fingerprint_of(try read_back(file)) }

fn check_file(file: [u8], limit: Int) -> Fingerprint? {
  claim if result is some(print) { reads_as_tidy(file, limit) and print == print_of(file) }

  registry = try read_back(file)  // This checks the order of each pool.
  if registry.pools.any(pool => pool.size() > limit) or has_unused_entry(registry) { return none }
  fingerprint_of(registry)
}

// Pools can't refer to each other in a cycle. So if something refers to every entry, a record leads
// to each of them.
fn has_unused_entry(registry: Registry) -> Bool {
  proved require meaning.is_sound(registry)
  claim result or uses_every_entry(registry)

  var used = registry.pools.map(pool => List.filled(pool.size(), false))
  for pool in registry.pools {
    invariant are_marked_rightly(used, registry)

    mark_used(pool, edit used)
  }

  mark_used(registry.records, edit used)
  used.any(entries => entries.has(false))
}

spec fn are_marked_rightly(used: [List<Bool>], registry: Registry) -> Bool {
  used.size == registry.pools.size and every pool, marks in used {
    marks.size == registry.pools[pool].size() and every entry, is_marked in marks {
      if is_marked { is_used(tables_of(registry), pool, entry) }
    }
  }
}

fn mark_used(table: Table, edit used: [List<Bool>]) {
  claim used.size == (old used).size and every pool, marks in used {
    marks.size == (old used)[pool].size and every entry, is_marked in marks {
      if is_marked { (old used)[pool][entry] or refers_to(table, pool, entry) }
    }
  }

  for column in table.columns {
    for index in column.indexes { used[column.pool][index] = true }
  }
}
