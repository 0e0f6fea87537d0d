// Merges registries into one, whose pools may be too large for a file.
part proofs/merge

import ./meaning {
  all_records, are_alike, is_linked, is_linked_at, is_sound, is_tidy, is_used, records_of,
  refers_to, tables_of, value_of,
}
import ./prune
import ./tables { Registry, Table, have_same_layout, is_rectangular, precedes, rises }
import ./translation { ascends, is_translation, is_within, lands_in, translate, translated }
import ./union

// Many inputs are merged in rounds, this many at a time, so that a round can use every core.
const batch_size = 16

// For each input, and each pool that has been merged, the new index of each entry.
type Maps = List<List<List<u32>>>

// Whether each of the inputs is sound, and has the layout of `first`.
pub spec fn can_merge(inputs: [Registry], first: Registry) -> Bool {
  every input in inputs {
    is_sound(input) and are_alike(tables_of(input), tables_of(first))
  }
}

pub fn merge(take inputs: List<Registry>) -> Registry {
  require not inputs.is_empty()
  spec first = (old inputs)[0]
  proved require can_merge(inputs, first)

  // The records are those of the inputs, in order, and each resolves to the same value as before.
  claim records_of(result) == all_records(old inputs)

  // The layout is the same. Each pool is sorted, and has no duplicate or unused entry.
  claim are_alike(tables_of(result), tables_of(first)) and is_tidy(result)

  prune_each(edit inputs, proof_only(first))
  while inputs.size > 1 { inputs = merge_round(inputs, proof_only(first)) }
  inputs.remove(0)
}

fn prune_each(edit inputs: [Registry], first: ProofOnly<Registry>) {
  proved require can_merge(inputs, first)
  claim are_tidy(inputs, first)
    and inputs.size == (old inputs).size
    and all_records(inputs) == all_records(old inputs)

  inputs.parallel_each((at, edit input) => {
    invariant every done in 0..at {
      is_tidy(inputs[done])
        and are_alike(tables_of(inputs[done]), tables_of(first))
        and records_of(inputs[done]) == records_of((old inputs)[done])
    }

    input = prune.pruned(input)
  })
}

fn merge_round(take inputs: List<Registry>, first: ProofOnly<Registry>) -> List<Registry> {
  proved require are_tidy(inputs, first) and inputs.size > 0
  claim are_tidy(result, first)
    and result.size > 0
    and all_records(result) == all_records(old inputs)

  var batches = in_batches(inputs, first)
  spec had = batches
  batches.parallel_each((at, edit batch) => {
    invariant every done in 0..at {
      batches[done].size == 1
        and are_tidy(batches[done], first)
        and all_records(batches[done]) == all_records(had[done])
    }

    // The batches that are still to do are untouched.
    invariant every left in at..batches.size { identical(batches[left], had[left]) }

    batch = [merge_batch(batch.take(), first)]
  })

  proof flat_map_same(batches, all_records, had, all_records)
  var merged = List<Registry>()
  for batch in take batches { merged.append(batch) }
  merged
}

fn in_batches(take inputs: List<Registry>, first: ProofOnly<Registry>) -> List<List<Registry>> {
  proved require are_tidy(inputs, first) and inputs.size > 0
  claim result.size > 0 and every batch in result { batch.size > 0 and are_tidy(batch, first) }
  claim result.flat_map(all_records) == all_records(old inputs)

  var batches = List<List<Registry>>(), batch = List<Registry>()
  for at, input in take inputs {
    invariant are_tidy(batch, first) and (at == 0 or batch.size > 0)
    invariant batches.flat_map(all_records) + all_records(batch) == all_records((old inputs)[..at])

    if batch.size == batch_size { batches.push(batch.take()) }
    batch.push(input)
  }

  batches.push(batch)
  batches
}

fn merge_batch(take inputs: List<Registry>, first: ProofOnly<Registry>) -> Registry {
  proved require are_tidy(inputs, first) and inputs.size > 0
  claim is_tidy(result) and are_alike(tables_of(result), tables_of(first))
  claim records_of(result) == all_records(old inputs)

  proof layouts_agree(inputs, first)
  var merged = inputs[0].layout()
  var maps = List.filled(inputs.size, List<List<u32>>())
  for number in 0..merged.pools.size {
    invariant are_intact_from(inputs, old inputs, number)
    invariant maps.size == inputs.size and every map in maps { map.size == number }
    invariant every done in 0..number { is_merged(old inputs, done, merged.pools[done], maps) }

    spec (had_pools, had_maps) = (merged.pools, maps)
    sources = take_pools(edit inputs, number)
    merge_pool(
      sources,
      edit merged.pools[number],
      edit maps,
      number,
      proof_only(old inputs),
      proof_only(had_pools),
    )
    prove every done in 0..number { is_merged(old inputs, done, merged.pools[done], maps) } by {
      stays_merged(old inputs, done, had_pools[done], had_maps, maps)
    }
  }

  spec rest = inputs
  var records = List<Table>()
  for at, input in take inputs {
    invariant records.size == at
      and every done in 0..at { identical(records[done], rest[done].records) }

    records.push(input.records)
  }

  add_records(edit merged, records, maps, proof_only(old inputs))
  merged
}

// Takes one pool out of each input.
fn take_pools(edit inputs: [Registry], number: Size) -> List<Table> {
  claim result.size == inputs.size and inputs.size == (old inputs).size
  claim every i, input in old inputs {
    number < input.pools.size
      and identical(result[i], input.pools[number])
      and identical(inputs[i].records, input.records)
      and inputs[i].pools.size == input.pools.size
      and every later in number + 1..input.pools.size {
        identical(inputs[i].pools[later], input.pools[later])
      }
  }

  var pools = List<Table>()
  for edit input in inputs {
    empty = input.pools[number].emptied()
    pools.push(replace(edit input.pools[number], empty))
  }

  pools
}

fn translate_each(edit sources: [Table], maps: Maps) {
  proved require maps.size == sources.size and every source in sources { is_rectangular(source) }
  claim sources.size == (old sources).size
    and every i, source in sources { is_translation(source, (old sources)[i], maps[i]) }

  sources.parallel_each((at, edit source) => translate(edit source, maps[at]))
}

// Translating keeps the order of indexes. So each source is still sorted, now by the merged indexes
// of the pools before it, and rows from different inputs can be compared.
fn merge_pool(
  take sources: List<Table>,
  edit merged: Table,
  edit maps: Maps,
  number: Size,
  inputs: ProofOnly<List<Registry>>,
  earlier: ProofOnly<List<Table>>,
) {
  proved require sources.size == inputs.size and maps.size == inputs.size and number < earlier.size
  proved require is_rectangular(merged) and merged.size() == 0
  proved require every i, input in inputs {
    is_sound(input)
      and number < input.pools.size
      and identical(sources[i], input.pools[number])
      and have_same_layout(merged, input.pools[number])
      and maps[i].size == number
  }

  proved require every done in 0..number { is_merged(inputs, done, earlier[done], maps) }
  claim maps.size == inputs.size and every i, map in maps { extends(map, (old maps)[i]) }
  claim is_merged(inputs, number, merged, maps)

  translate_each(edit sources, maps)
  prove every i, source in sources { rises(source) } by {
    still_rises(inputs[i], number, source, maps[i])
  }

  translations = union.merge_pool(sources, edit merged)
  for at, map in take translations { maps[at].push(map) }

  prove every i, input in inputs { is_mapped(input, number, merged, maps[i]) } by {
    placing_maps(input, number, sources[i], merged, (old maps)[i], maps[i])
  }
}

fn add_records(
  edit merged: Registry,
  take records: List<Table>,
  maps: Maps,
  inputs: ProofOnly<List<Registry>>,
) {
  proved require records.size == inputs.size and maps.size == inputs.size and inputs.size > 0
  proved require is_rectangular(merged.records) and merged.records.size() == 0
  proved require every i, input in inputs {
    is_tidy(input)
      and input.pools.size == merged.pools.size
      and have_same_layout(input.records, merged.records)
      and identical(records[i], input.records)
  }

  proved require every number, pool in merged.pools { is_merged(inputs, number, pool, maps) }
  claim is_tidy(merged)
    and are_alike(tables_of(merged), tables_of(inputs[0]))
    and records_of(merged) == all_records(inputs)

  translate_each(edit records, maps)
  spec sources = records
  proof starts_sound(inputs, merged, maps)
  for at, source in take records {
    // The records so far resolve as they did in their inputs.
    invariant records_of(merged) == all_records(inputs[..at])

    spec had = merged
    merged.records.append(source)
    proof appending_records(had, merged, inputs[at], sources[at], maps[at])
  }

  proof ends_tidy(inputs, merged, maps)
}
