// Why bins that list each row once have each record once.
part of division

proof fn copies_are_counted(bins: [List<u32>], record: u32) {
  claim bins.flat_map(rows => rows).count_of(record) == copies(bins, record)
}

proof fn values_are_joined(registry: Registry, rows: [List<u32>]) {
  claim rows.flat_map(each => records_at(registry, each))
    == records_at(registry, rows.flat_map(each => each))
}

spec fn rows_below(count: Int) -> [u32] {
  require 0 <= count <= 1 << 32
  claim result.size == count and every at, row in result { row == at }
  claim every row: u32 { result.count_of(row) == Int(row < count) }

  if count == 0 { [] } else { rows_below(count - 1) + [u32(count - 1)] }
}

pub proof fn each_record_is_in_one_file(registry: Registry, rows: [List<u32>], files: [Registry]) {
  require lists_each_once(rows, registry.records.size()), files.size == rows.size
  require every i, file in files { records_of(file) == records_at(registry, rows[i]) }
  claim is_permutation(all_records(files), records_of(registry))

  each_record_is_listed_once(registry, rows)
  flat_map_same(files, records_of, rows, each => records_at(registry, each))
}

pub proof fn each_record_is_listed_once(registry: Registry, rows: [List<u32>]) {
  require lists_each_once(rows, registry.records.size())
  claim is_permutation(rows.flat_map(each => records_at(registry, each)), records_of(registry))

  listed = rows.flat_map(each => each)
  in_order = rows_below(registry.records.size())
  prove every row: u32 { listed.count_of(row) == in_order.count_of(row) } by {
    copies_are_counted(rows, row)
  }

  prove is_permutation(listed, in_order)
  values_are_joined(registry, rows)
  prove records_at(registry, in_order) == records_of(registry)
}
