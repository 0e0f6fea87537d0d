// Decides which records go in which output file, when a pool is too large for one.
//
// A split has these steps. `assign` takes the first six, and `split` the last.
// 1. graph.stet lists the entries that each record needs, as far as they can make a file overflow.
//    A need that's reached through overflowing pools alone is a link.
// 2. groups.stet finds the groups of records that links hold together.
// 3. joining.stet joins groups that share other entries, while their loads fit in a file. The
//    largest pool goes first, so links through the smallest are the first to give way.
// 4. recount.stet keeps the groups that fit when all of their needs are counted.
// 5. cut.stet divides the records that are left in no group among the first files.
// 6. `place_groups` puts each group whole in the room that's left, or in a further file.
// 7. prune.stet gives each file just the entries that its records need.
import parallel
import ./cut { FileNumber }
import ./division { RecordTooLarge, are_parts_of, is_too_large, lists_each_once, rows_by_bin }
import ./fitting { fit_in_one_file }
import ./graph { Graph }
import ./groups
import ./joining
import ./loads { Loads, fit_together, largest_count }
import ./meaning { is_tidy, records_of, tables_of }
import ./prune
import ./recount
import ./tables { Registry }

// Returns the contents of each file. The heuristics in `assign` only propose. What they say of the
// limit is checked here, on the pools that the records really need.
pub fn split(take registry: Registry, limit: Int) -> List<Registry> fails RecordTooLarge {
  spec records = records_of(old registry)
  spec layout = tables_of(old registry)
  proved require is_tidy(registry)

  claim if succeeds { are_parts_of(result, records, layout, limit) }

  // If the records can fit in one file in any way, they get one, and keep their order.
  claim if fit_in_one_file(records, layout, limit) {
    succeeds and result.size == 1 and records_of(result[0]) == records
  }

  // It refuses only for a record that no file could hold.
  claim if fails problem { is_too_large(problem.record, records, layout, limit) }

  proof fitting.tidy_is_smallest(registry, tables_of(registry), limit)
  if registry.is_within(limit) { return [registry] }

  rows = assign(registry, limit) catch problem {
    alone = prune.extract(registry, [u32(problem.record)])
    if alone.is_within(limit) { panic("a record that fits was refused") }
    proof fitting.tidy_is_smallest(alone, tables_of(registry), limit)

    // So what doesn't fit is just the record that's refused.
    prove records_of(alone) == [records_of(registry)[problem.record]]
    fail problem
  }

  files = parallel.map(rows, some_rows => prune.extract(registry, some_rows))
  if not files.all(file => file.is_within(limit)) { panic("a file was given too many entries") }
  proof division.each_record_is_in_one_file(registry, rows, files)
  files
}

// Returns the rows of each file's records, in order. Some pool has to be over the limit.
fn assign(registry: Registry, limit: Int) -> List<List<u32>> {
  // No record is lost or doubled.
  claim if succeeds { lists_each_once(result, registry.records.size()) }

  graph = Graph.new(registry, limit)
  linked = groups.find(graph)
  joined = joining.join(linked, registry, limit)
  whole = recount.groups_that_fit(joined, graph, limit)
  var placement = cut.cut(graph, whole.records_to_cut(), limit)
  file_of_group = place_groups(whole.loads, limit, edit placement.loads)
  file_of = List.filled_by(registry.records.size(), record => match whole.group_of[record] {
    some(group) => file_of_group[group]
    none => placement.file_of[record]
  })

  rows_by_bin(file_of, placement.loads.size)
}

// Puts each group in the first file that has room, largest first, and returns each group's file.
// Loads are simply added up, so an entry that two groups need is counted twice.
fn place_groups(group_loads: Loads, limit: Int, edit files: Loads) -> List<FileNumber> {
  var order = List.filled_by(group_loads.size, group => u32(group))
  order.sort_by_int(group => -Int(largest_count(group_loads.at(group))))

  // Files only get fuller, so the search resumes where it ended for the last group of the same
  // load.
  var first_with_room = Map<List<u32>, Int>(), file_of = List.filled(order.size, cut.nowhere)
  for group in order {
    needed = group_loads.at(group)
    edit at = first_with_room.get_or_insert(needed, 0)
    while at < files.size and not fit_together(files.at(at), needed, limit) { at += 1 }
    if at == files.size { files.push(needed) } else { files.add(at, needed) }
    file_of[group] = u32(at + 1)
  }

  file_of
}
