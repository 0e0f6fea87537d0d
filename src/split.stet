// Decides which records go in which output file.
//
// A group of records that are linked by shared entries goes in one file, if it fits in one. Larger
// groups are cut first, and the others then fill the room that's left, and further files.
import ./cut { Load, Placement }
import ./graph { Graph }
import ./groups { Groups }
import ./tables { Registry }

// Returns the rows of each file's records, in order. No file needs more than `limit` entries of any
// pool. The registry mustn't have duplicate or unused entries, or it might be split needlessly.
pub fn split(registry: Registry, limit: Int) -> List<List<u32>> {
  // No record is lost or doubled.
  claim if succeeds {
    every record in 0..registry.records.size() { copies(result, record) == 1 }
  }

  // There's one file if every pool fits in one.
  claim if registry.pools.all(pool => pool.size() <= limit) { succeeds and result.size == 1 }

  records = List.filled_by(registry.records.size(), row => u32(row))
  if registry.pools.all(pool => pool.size() <= limit) { return [records] }

  graph = Graph.new(registry, limit)
  groups = Groups.new(graph)
  is_whole = List.filled_by(groups.count, group => groups.load_of(group).all(n => n <= limit))
  to_cut = records.filter(record => not is_whole[groups.group_of[record]])
  var placement = if to_cut.is_empty() {
    Placement { file_of: List.filled(records.size, cut.nowhere), loads: [] }
  } else {
    cut.cut(graph, to_cut, limit)
  }

  file_of_group = place_whole_groups(groups, is_whole, limit, edit placement.loads)
  file_of = List.filled_by(records.size, record => {
    group = groups.group_of[record]
    if is_whole[group] { file_of_group[group] } else { placement.file_of[record] }
  })

  rows_by_file(file_of, placement.loads.size)
}

spec fn copies(files: [List<u32>], record: Int) -> Int {
  files.sum(rows => rows.count(row => row == record))
}

fn rows_by_file(file_of: [cut.FileNumber], file_count: Size) -> List<List<u32>> {
  claim every record in 0..file_of.size { copies(result, record) == 1 }

  var files = List.filled(file_count, List<u32>())
  for at, file in file_of {
    invariant every record in 0..file_of.size { copies(files, record) == Int(record < at) }

    files[file - 1].push(u32(at))
  }

  files
}

// Puts each group in the first file that has room, largest first, and returns each group's file.
fn place_whole_groups(
  groups: Groups,
  is_whole: [Bool],
  limit: Int,
  edit loads: List<Load>,
) -> List<cut.FileNumber> {
  var order = List.filled_by(groups.count, group => u32(group))
  order.retain(group => is_whole[group])
  order.sort_by_int(group => -Int(groups.load_of(group).max() else panic("a graph has a pool")))

  // Files only get fuller, so the search resumes where it ended for the last group of the same
  // load.
  var first_with_room = Map<List<u32>, Int>(), file_of = List.filled(groups.count, cut.nowhere)
  for group in order {
    needed = groups.load_of(group)
    edit at = first_with_room.get_or_insert(needed, 0)
    while at < loads.size and not has_room(loads[at], needed, limit) { at += 1 }
    if at == loads.size { loads.push(List.filled(needed.size, 0)) }
    for pool, count in needed { loads[at][pool] += count }
    file_of[group] = u32(at + 1)
  }

  file_of
}

fn has_room(load: Load, needed: [u32], limit: Int) -> Bool {
  for pool, count in needed {
    if load[pool] + count > limit { return false }
  }

  true
}
