// Divides the records like the volumes of an atlas: by their entries in one pool, in its order.
//
// A volume is a run of entries whose records fit in one file together, or a single entry whose
// records don't. Each volume is then split as if it were the whole input.
part proofs/atlas

import parallel
import ./contents { Contents }
import ./division { RecordTooLarge, are_parts_of, is_too_large, rows_by_bin }
import ./fitting { fit_in_one_file }
import ./graph { Graph }
import ./listing
import ./meaning { Value, all_records, is_sound, is_tidy, records_at, records_of, tables_of }
import ./prune
import ./routes { Members, Route }
import ./split
import ./tables { Registry, Table }

// An entry that's too large for one file, with its fields as `show` writes them. Files are numbered
// from 1.
pub data LargeEntry { fields: List<u8>, first_file: Int, last_file: Int }

pub data Atlas { files: List<Registry>, large_entries: List<LargeEntry> = [] }

// A volume has no files if one of its records is refused.
data Volume { files: List<Registry> = [], refused: Size? = none }

// If the records that belong to an entry fit in one file, no two files have any of them.
pub spec fn keeps_together(
  files: [Registry],
  route: Route,
  records: [Value],
  layout: [Table],
  limit: Int,
) -> Bool {
  every entry: Value {
    if fit_in_one_file(records.filter(record => route.entry_of(record) == entry), layout, limit) {
      files_with(entry, route, files) <= 1
    }
  }
}

spec fn files_with(entry: Value, route: Route, files: [Registry]) -> Int {
  files.count(file => any record in records_of(file) { route.entry_of(record) == entry })
}

pub fn divide(take registry: Registry, route: Route, limit: Int) -> Atlas fails RecordTooLarge {
  spec records = records_of(old registry)
  spec layout = tables_of(old registry)
  proved require is_tidy(registry)

  claim if succeeds { keeps_together(result.files, route, records, layout, limit) }

  // The rules of a plain split hold here too.
  claim if succeeds { are_parts_of(result.files, records, layout, limit) }
  claim if fit_in_one_file(records, layout, limit) {
    succeeds and result.files.size == 1 and records_of(result.files[0]) == records
  }

  claim if fails problem { is_too_large(problem.record, records, layout, limit) }

  proof fitting.tidy_is_smallest(registry, tables_of(registry), limit)
  if registry.is_within(limit) { return Atlas { files: [registry] } }

  entry_of = route.entries(registry)
  (volume_of, count) = plan(registry, entry_of, registry.pools[route.pool].size(), limit)
  rows = rows_by_bin(entry_of.map(entry => volume_of[entry]), count)
  volumes = parallel.map(rows, some_rows => split_volume(registry, some_rows, limit))

  // As without a route, it's the first in the inputs that's refused, whichever volume has it.
  if first_refused(volumes) is some(record) { fail RecordTooLarge { record } }

  if not only_lone_entries_are_split(volumes, rows, entry_of) {
    panic("a volume was given too many entries")
  }

  var large_entries = List<LargeEntry>(), last_file = 0
  for at, volume in volumes {
    first_file = last_file + 1
    last_file += volume.files.size
    if volume.files.size == 1 { continue }
    fields = fields_of(registry, route.pool, entry_of[rows[at][0]])
    large_entries.push(LargeEntry { fields, first_file, last_file })
  }

  proof volumes_have_every_record(registry, rows, volumes, limit)
  proof volumes_keep_together(registry, route, entry_of, volume_of, rows, volumes, limit)
  Atlas { files: all_files(volumes), large_entries }
}

// Returns the volume of each entry, numbered from 1, and how many there are. An entry with no
// records takes no room, and is left in the first. Some pool has to be over the limit.
fn plan(registry: Registry, entry_of: [u32], entry_count: Size, limit: Int) -> (List<u32>, Size) {
  graph = Graph.new(registry, limit)
  members = Members.new(entry_of, entry_count)
  var contents = Contents.new(graph, limit), volume_of = List.filled(entry_count, u32(1))
  var count: Size = 0, is_open = false
  for entry in 0..entry_count {
    rows = members.of(entry)
    if rows.is_empty() { continue }
    if not (is_open and contents.hold_records(rows)) {
      count += 1
      contents.release_from(0)
      is_open = contents.hold_records(rows)
    }

    volume_of[entry] = u32(count)
  }

  (volume_of, count)
}

fn split_volume(registry: Registry, rows: [u32], limit: Int) -> Volume {
  proved require is_sound(registry)
  claim match result.refused {
    some(record) => is_too_large(record, records_of(registry), tables_of(registry), limit)
    none => are_parts_of(result.files, records_at(registry, rows), tables_of(registry), limit)
  }

  claim if fit_in_one_file(records_at(registry, rows), tables_of(registry), limit) {
    result.files.size == 1
  }

  alone = prune.extract(registry, rows)
  proof fitting.alike_layouts_fit_alike(tables_of(alone), tables_of(registry), limit)
  files = split.split(alone, limit) catch problem {
    return Volume { refused: rows[problem.record] }
  }

  Volume { files }
}

fn first_refused(volumes: [Volume]) -> Size? {
  claim if result is none {
    every volume in volumes { volume.refused is none }
  }

  claim if result is not none {
    any volume in volumes { volume.refused == result }
  }

  volumes.filter_map(volume => volume.refused).min()
}

// `plan` only proposes. This checks it against the files that each volume really needed.
fn only_lone_entries_are_split(volumes: [Volume], rows: [List<u32>], entry_of: [u32]) -> Bool {
  for at, volume in volumes {
    if volume.files.size > 1 and rows[at].any(row => entry_of[row] != entry_of[rows[at][0]]) {
      return false
    }
  }

  true
}

fn fields_of(registry: Registry, pool: Size, entry: u32) -> List<u8> {
  var fields = List<u8>()
  listing.write_row(registry.pools[pool], entry, registry.pools, text => fields.extend(text))
  fields
}

fn all_files(take volumes: List<Volume>) -> List<Registry> {
  claim identical(result, (old volumes).flat_map(files_of))

  var files = List<Registry>()
  for volume in take volumes { files.append(volume.files) }

  files
}
