// Why what holds of each volume's files holds of all the files.
part of atlas

spec fn files_of(volume: Volume) -> [Registry] { volume.files }

proof fn volumes_have_every_record(
  registry: Registry,
  rows: [List<u32>],
  volumes: [Volume],
  limit: Int,
) {
  require split.lists_each_once(rows, registry.records.size()), volumes.size == rows.size
  require every at, volume in volumes {
    are_parts_of(volume.files, records_at(registry, rows[at]), tables_of(registry), limit)
  }

  claim are_parts_of(volumes.flat_map(files_of), records_of(registry), tables_of(registry), limit)

  split.each_record_is_listed_once(registry, rows)
  parts_are_joined(registry, rows, volumes, limit)
}

proof fn parts_are_joined(registry: Registry, rows: [List<u32>], volumes: [Volume], limit: Int) {
  require volumes.size == rows.size,
    every at, volume in volumes {
      are_parts_of(volume.files, records_at(registry, rows[at]), tables_of(registry), limit)
    }

  decreases rows.size
  claim are_parts_of(
    volumes.flat_map(files_of),
    rows.flat_map(each => records_at(registry, each)),
    tables_of(registry),
    limit,
  )

  if rows.size > 0 {
    parts_are_joined(registry, rows[..rows.size - 1], volumes[..rows.size - 1], limit)
  }
}
