// Divides the records like the volumes of an atlas: by their entries in one pool, in its order.
//
// A volume is a run of entries whose records fit in one file together, or a single entry whose
// records don't. Each volume is then split as if it were the whole input.
import parallel
import ./contents { Contents }
import ./cut { RecordTooLarge }
import ./graph { Graph }
import ./listing
import ./meaning { is_sound, is_tidy }
import ./prune
import ./routes { Members, Route }
import ./split
import ./tables { Registry }

// An entry that's too large for one file, with its fields as `show` writes them. Files are numbered
// from 1.
pub data LargeEntry { fields: List<u8>, first_file: Int, last_file: Int }

pub data Atlas { files: List<Registry>, large_entries: List<LargeEntry> = [] }

type Volume = files(List<Registry>) | refused(record: Size)

pub fn divide(take registry: Registry, route: Route, limit: Int) -> Atlas fails RecordTooLarge {
  proved require is_tidy(registry)

  if registry.is_within(limit) { return Atlas { files: [registry] } }

  entry_of = route.entries(registry)
  (volume_of, count) = plan(registry, entry_of, registry.pools[route.pool].size(), limit)
  rows = split.rows_by_file(entry_of.map(entry => volume_of[entry]), count)
  volumes = parallel.map(rows, some_rows => split_volume(registry, some_rows, limit))

  // As without a route, it's the first in the inputs that's refused, whichever volume has it.
  refused = volumes.filter_map(volume => if volume is :refused(record) { record } else { none })
  if refused.min() is some(record) { fail RecordTooLarge { record } }

  var atlas = Atlas { files: [] }
  for at, volume in take volumes {
    :files(files) = take volume else panic("none was refused")
    if files.size > 1 {
      entry = entry_of[rows[at][0]]
      var fields = List<u8>()
      listing.write_row(
        registry.pools[route.pool],
        entry,
        registry.pools,
        text => fields.extend(text),
      )
      before = atlas.files.size
      atlas.large_entries.push(LargeEntry {
        fields,
        first_file: before + 1,
        last_file: before + files.size,
      })
    }

    atlas.files.append(files)
  }

  atlas
}

// Returns the volume of each entry that has records, numbered from 1, and how many there are. Some
// pool has to be over the limit.
fn plan(registry: Registry, entry_of: [u32], entry_count: Size, limit: Int) -> (List<u32>, Size) {
  graph = Graph.new(registry, limit)
  members = Members.new(entry_of, entry_count)
  var contents = Contents.new(graph, limit), volume_of = List.filled(entry_count, cut.nowhere)
  var count: Size = 0, is_open = false
  for entry in 0..entry_count {
    rows = members.of(entry)
    if rows.is_empty() { continue }
    if not (is_open and hold_records(edit contents, graph, rows)) {
      count += 1
      contents.release_from(0)
      is_open = hold_records(edit contents, graph, rows)
    }

    volume_of[entry] = u32(count)
  }

  (volume_of, count)
}

fn hold_records(edit contents: Contents, graph: Graph, rows: [u32]) -> Bool {
  for row in rows {
    if not contents.hold_needs(graph.entry_count() + row) { return false }
  }

  true
}

fn split_volume(registry: Registry, rows: [u32], limit: Int) -> Volume {
  proved require is_sound(registry)

  :files(split.split(prune.extract(registry, rows), limit) catch problem {
    return :refused(rows[problem.record])
  })
}
