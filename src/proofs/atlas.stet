// Why what holds of each volume's files holds of all the files.
part of atlas

spec fn files_of(volume: Volume) -> [Registry] { volume.files }

proof fn volumes_have_every_record(
  registry: Registry,
  rows: [List<u32>],
  volumes: [Volume],
  limit: Int,
) {
  require division.lists_each_once(rows, registry.records.size()), volumes.size == rows.size
  require every at, volume in volumes {
    are_parts_of(volume.files, records_at(registry, rows[at]), tables_of(registry), limit)
  }

  claim are_parts_of(volumes.flat_map(files_of), records_of(registry), tables_of(registry), limit)

  division.each_record_is_listed_once(registry, rows)
  parts_are_joined(registry, rows, volumes, limit)
}

proof fn parts_are_joined(registry: Registry, rows: [List<u32>], volumes: [Volume], limit: Int) {
  require volumes.size == rows.size,
    every at, volume in volumes {
      are_parts_of(volume.files, records_at(registry, rows[at]), tables_of(registry), limit)
    }

  decreases rows.size
  claim are_parts_of(
    volumes.flat_map(files_of),
    rows.flat_map(each => records_at(registry, each)),
    tables_of(registry),
    limit,
  )

  if rows.size > 0 {
    parts_are_joined(registry, rows[..rows.size - 1], volumes[..rows.size - 1], limit)
  }
}

// Whether each volume has the records of the entries that `volume_of` gives it, and is split only
// if they're all of one entry and don't fit in a file.
spec fn follows_plan(
  registry: Registry,
  entry_of: [u32],
  volume_of: [u32],
  rows: [List<u32>],
  volumes: [Volume],
  limit: Int,
) -> Bool {
  volumes.size == rows.size and every at, volume in volumes {
    (every row in rows[at] {
      row < entry_of.size and entry_of[row] < volume_of.size and volume_of[entry_of[row]] == at + 1
    })
      and is_permutation(all_records(volume.files), records_at(registry, rows[at]))
      and if volume.files.size > 1 {
        not fit_in_one_file(records_at(registry, rows[at]), tables_of(registry), limit)
          and every row in rows[at] { entry_of[row] == entry_of[rows[at][0]] }
      }
  }
}

proof fn volumes_keep_together(
  registry: Registry,
  route: Route,
  entry_of: [u32],
  volume_of: [u32],
  rows: [List<u32>],
  volumes: [Volume],
  limit: Int,
) {
  spec records = records_of(registry)
  spec files = volumes.flat_map(files_of)

  require route.is_numbered_by(records, entry_of),
    follows_plan(registry, entry_of, volume_of, rows, volumes, limit)

  claim keeps_together(files, route, records, tables_of(registry), limit)

  prove every entry: Value {
    if fit_in_one_file(
      records.filter(record => route.entry_of(record) == entry),
      tables_of(registry),
      limit,
    ) {
      files_with(entry, route, files) <= 1
    }
  } by {
    entry_is_kept_together(entry, registry, route, entry_of, volume_of, rows, volumes, limit)
  }
}

proof fn entry_is_kept_together(
  entry: Value,
  registry: Registry,
  route: Route,
  entry_of: [u32],
  volume_of: [u32],
  rows: [List<u32>],
  volumes: [Volume],
  limit: Int,
) {
  spec records = records_of(registry)
  spec own = records.filter(record => route.entry_of(record) == entry)

  require route.is_numbered_by(records, entry_of),
    follows_plan(registry, entry_of, volume_of, rows, volumes, limit)
  require fit_in_one_file(own, tables_of(registry), limit)

  claim files_with(entry, route, volumes.flat_map(files_of)) <= 1

  first = records.find_where(record => route.entry_of(record) == entry) else 0
  home = Int(volume_of.get(entry_of.get(first) else 0) else 0) - 1
  prove every at, volume in volumes {
    files_with(entry, route, volume.files) <= Int(at == home)
  } by {
    if files_with(entry, route, volume.files) > 0 {
      has_a_row(entry, route, registry, rows[at], volume.files)
      prove at == home
      if volume.files.size > 1 {
        prove every record in records_at(registry, rows[at]) { own.has(record) }
        fitting.fewer_records_fit(records_at(registry, rows[at]), own, tables_of(registry), limit)
      }
    }
  }

  only_home_counts(entry, route, volumes, home)
}

proof fn has_a_row(entry: Value, route: Route, registry: Registry, rows: [u32], files: [Registry]) {
  require is_permutation(all_records(files), records_at(registry, rows)),
    files_with(entry, route, files) > 0
  require every row in rows { row < registry.records.size() }
  claim any row in rows { route.entry_of(records_of(registry)[row]) == entry }
}

proof fn only_home_counts(entry: Value, route: Route, volumes: [Volume], home: Int) {
  require every at, volume in volumes { files_with(entry, route, volume.files) <= Int(at == home) }
  decreases volumes.size
  claim files_with(entry, route, volumes.flat_map(files_of)) <= Int(home < volumes.size)

  if volumes.size > 0 {
    only_home_counts(entry, route, volumes[..volumes.size - 1], home)
  }
}
