// Makes the bytes of the output files from the inputs.
import parallel
import ./atlas { Atlas, LargeEntry, keeps_together }
import ./division { RecordTooLarge, is_too_large }
import ./fitting { fit_in_one_file }
import ./format { file_bytes, has_valid_layout, is_valid }
import ./meaning { all_records, are_alike, is_tidy, is_within_limit, records_of, tables_of }
import ./merge { can_merge }
import ./routes { Route }
import ./split
import ./tables { Registry }

pub type PoolLimit = Int where 1 <= it <= format.max_entries

// The rules of SPEC.md, for the contents of the output files.
pub spec fn keep_the_rules(files: [Registry], inputs: [Registry], limit: Int) -> Bool {
  if inputs.size == 0 { return false }
  records = all_records(inputs)
  layout = tables_of(inputs[0])

  // Every record is in exactly one file, and resolves to the same value as before.
  keep_records = is_permutation(all_records(files), records)

  // Each pool is sorted and within the limit, and has no duplicate or unused entry.
  keep_pools = every file in files {
    is_valid(file)
      and is_tidy(file)
      and is_within_limit(file, limit)
      and are_alike(tables_of(file), layout)
  }

  // The output is split only when everything can't fit in one file.
  is_whole = files.size == 1 and records_of(files[0]) == records
  keep_records and keep_pools and (is_whole or not fit_in_one_file(records, layout, limit))
}

// Whether these are the bytes of files that keep the rules, and that of `--keep-together` if
// there's a route.
pub spec fn is_output(parts: [List<u8>], inputs: [Registry], limit: Int, route: Route?) -> Bool {
  opaque
  any files: List<Registry> {
    are_written(parts, files)
      and keep_the_rules(files, inputs, limit)
      and if route is some(given) {
        keeps_together(files, given, all_records(inputs), tables_of(inputs[0]), limit)
      }
  }
}

spec fn are_written(parts: [List<u8>], files: [Registry]) -> Bool {
  parts.size == files.size and every i, file in files { parts[i] == file_bytes(file) }
}

pub spec fn are_good_inputs(inputs: [Registry]) -> Bool {
  inputs.size > 0 and can_merge(inputs, inputs[0]) and has_valid_layout(tables_of(inputs[0]))
}

// With a route, the records that belong to one entry are kept together.
pub fn make_parts(
  take inputs: List<Registry>,
  limit: PoolLimit,
  route: Route?,
) -> (List<List<u8>>, List<LargeEntry>) fails RecordTooLarge {
  spec records = all_records(old inputs)
  spec layout = tables_of((old inputs)[0])
  proved require are_good_inputs(inputs)
  claim if succeeds { is_output(result.0, old inputs, limit, route) }

  // It refuses only for a record that no file could hold.
  claim if fails problem { is_too_large(problem.record, records, layout, limit) }

  merged = merge.merge(inputs)
  proof fitting.alike_layouts_fit_alike(tables_of(merged), layout, limit)
  Atlas { files, large_entries } = match route {
    some(given) => atlas.divide(merged, given, limit)
    none => Atlas { files: split.split(merged, limit) }
  }

  prove every file in files {
    are_alike(tables_of(file), layout) and has_valid_layout(tables_of(file))
  } by {
    format.alike_layout_is_valid(tables_of(file), layout)
  }

  (parallel.map(files, file => format.encode(file)), large_entries)
}
