// What both ways of dividing records share: a plain split, and an atlas.
part proofs/division

import ./fitting { fit_in_one_file }
import ./meaning {
  Value, all_records, are_alike, is_tidy, is_within_limit, records_at, records_of, tables_of,
}
import ./tables { Registry, Table }

// The record needs more entries of one pool than a file may have.
pub data RecordTooLarge { record: Size }

// ## The rules

// Each record is in exactly one file, and resolves there to the same value as before. Each pool is
// sorted, is within the limit, and has no duplicate or unused entry.
pub spec fn are_parts_of(files: [Registry], records: [Value], layout: [Table], limit: Int) -> Bool {
  is_permutation(all_records(files), records) and every file in files {
    is_tidy(file) and is_within_limit(file, limit) and are_alike(tables_of(file), layout)
  }
}

// No file could hold this record, even alone.
pub spec fn is_too_large(record: Size, records: [Value], layout: [Table], limit: Int) -> Bool {
  record < records.size and not fit_in_one_file([records[record]], layout, limit)
}

// ## Gathering rows

// A bin is whatever the records are divided among, such as a file or a volume. Bins are numbered
// from 1. Returns the rows of each one's records, in order.
pub fn rows_by_bin(bin_of: [u32], bin_count: Size) -> List<List<u32>> {
  claim lists_each_once(result, bin_of.size)
  claim every at, rows in result {
    every row in rows { row < bin_of.size and bin_of[row] == at + 1 }
  }

  var bins = List.filled(bin_count, List<u32>())
  for at, bin in bin_of { bins[bin - 1].push(u32(at)) }

  bins
}

pub spec fn lists_each_once(bins: [List<u32>], count: Int) -> Bool {
  count <= 1 << 32 and every record: u32 { copies(bins, record) == Int(record < count) }
}

spec fn copies(bins: [List<u32>], record: Int) -> Int {
  bins.sum(rows => rows.count(row => row == record))
}
