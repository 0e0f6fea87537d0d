// Says which files have the records of each entry, as `where` prints it.
//
//   Mill Lane→York→2→out/part-0002.pool
//
// A line has an entry's fields, how many records of one file belong to it, and that file's name.
import ./listing
import ./merge { can_merge }
import ./routes { Members, Route }
import ./tables { Registry, Table }

// Merging the files puts all their entries in one order, and leaves the records in theirs.
pub type Index {
  pools: List<Table>,
  pool: Size,
  members: Members,
  ends: List<Int>,  // where each file's records stop
}

pub fn Index.new(take files: List<Registry>, route: Route) -> Index {
  proved require files.size > 0 and can_merge(files, files[0])

  var ends = List<Int>()
  for file in files { ends.push((ends.last() else 0) + file.records.size()) }
  merged = merge.merge(files)
  members = Members.new(route.entries(merged), merged.pools[route.pool].size())
  Index { pools: merged.pools, pool: route.pool, members, ends }
}

// `names` has the name of each file.
pub fn Index.write<E>(self, names: [List<u8>], add: fn([u8]) fails E) {
  for entry in 0..@members.entry_count() {
    var rows = @members.of(entry)
    while rows.first() is some(first) {
      file = @ends.partition_point(end => end <= first)
      count = rows.partition_point(row => row < @ends[file])
      listing.write_row(@pools[@pool], entry, @pools, add)
      add("\t{count}\t")
      listing.write_field(names[file], add)
      add("\n")
      rows = rows[count..]
    }
  }
}
