// Why merging one pool at a time keeps each record's value.
part of merge

spec fn are_tidy(inputs: [Registry], first: Registry) -> Bool {
  every input in inputs {
    is_tidy(input) and are_alike(tables_of(input), tables_of(first))
  }
}

// Whether the records, and the pools from `number` on, are as they were.
spec fn are_intact_from(now: [Registry], was: [Registry], number: Size) -> Bool {
  now.size == was.size and every i, input in was {
    identical(now[i].records, input.records)
      and now[i].pools.size == input.pools.size
      and every later in number..input.pools.size {
        identical(now[i].pools[later], input.pools[later])
      }
  }
}

spec fn extends(now: [List<u32>], was: [List<u32>]) -> Bool {
  now.size == was.size + 1 and every pool in 0..was.size { now[pool] == was[pool] }
}

// Whether `map` says where each entry of one of an input's pools is in the merged pool.
spec fn is_mapped(input: Registry, number: Int, merged: Table, map: [List<u32>]) -> Bool {
  0 <= number < min(map.size, input.pools.size)
    and have_same_layout(merged, input.pools[number])
    and ascends(map[number])
    and lands_in(input.pools[number], merged, map[number], map)
}

spec fn comes_from_input(maps: [List<List<u32>>], number: Int, place: Int) -> Bool {
  any i in 0..maps.size {
    0 <= number < maps[i].size
      and any entry in 0..maps[i][number].size { maps[i][number][entry] == place }
  }
}

spec fn is_merged(inputs: [Registry], number: Int, merged: Table, maps: [List<List<u32>>]) -> Bool {
  opaque
  maps.size == inputs.size
    and is_rectangular(merged)
    and rises(merged)
    and (every i, input in inputs { is_mapped(input, number, merged, maps[i]) })
    and every place in 0..merged.size() { comes_from_input(maps, number, place) }
}

proof fn layouts_agree(inputs: [Registry], first: Registry) {
  require are_tidy(inputs, first), inputs.size > 0
  claim every input in inputs {
    input.pools.size == inputs[0].pools.size
      and have_same_layout(input.records, inputs[0].records)
      and every number, pool in input.pools { have_same_layout(pool, inputs[0].pools[number]) }
  } by {
    meaning.alike_in_parts(input, first)
  }
}

proof fn stays_merged(
  inputs: [Registry],
  number: Int,
  merged: Table,
  was: [List<List<u32>>],
  now: [List<List<u32>>],
) {
  require is_merged(inputs, number, merged, was), every input in inputs { is_sound(input) }
  require now.size == was.size, every i, map in now { extends(map, was[i]) }
  claim is_merged(inputs, number, merged, now)
}

proof fn still_rises(input: Registry, number: Int, source: Table, map: [List<u32>]) {
  require is_sound(input), 0 <= number < input.pools.size, map.size == number
  require every pool in 0..number {
    map[pool].size == input.pools[pool].size() and ascends(map[pool])
  }

  require is_translation(source, input.pools[number], map)
  claim rises(source)

  prove is_linked_at(tables_of(input), number)
  prove every later in 0..source.size() {
    every earlier in 0..later { precedes(source.row(earlier), source.row(later)) }
  } by {
    translation.translating_keeps_order(input.pools[number], map, earlier, later)
  }
}

proof fn placing_maps(
  input: Registry,
  number: Int,
  source: Table,
  merged: Table,
  was: [List<u32>],
  now: [List<u32>],
) {
  require is_sound(input), 0 <= number < input.pools.size, was.size == number, extends(now, was)
  require is_translation(source, input.pools[number], was),
    have_same_layout(merged, input.pools[number])
  require rises(source),
    rises(merged),
    now[number].size == source.size(),
    union.is_placed(source, merged, now[number])
  claim is_mapped(input, number, merged, now)
}

// A translated row refers only to entries that the merged pools have.
proof fn lands_within_pools(
  input: Registry,
  pools: [Table],
  map: [List<u32>],
  number: Int,
  row: Int,
) {
  require is_sound(input),
    pools.size == input.pools.size,
    every n, pool in pools { is_mapped(input, n, pool, map) }
  require 0 <= number <= pools.size, 0 <= row < tables_of(input)[number].size()
  claim every i, column in tables_of(input)[number].columns {
    column.pool < number
      and translated(tables_of(input)[number], row, map).indexes[i] < pools[column.pool].size()
  }
}

proof fn starts_sound(inputs: [Registry], merged: Registry, maps: [List<List<u32>>]) {
  require maps.size == inputs.size,
    inputs.size > 0,
    is_rectangular(merged.records),
    merged.records.size() == 0
  require every input in inputs {
    is_sound(input)
      and input.pools.size == merged.pools.size
      and have_same_layout(input.records, merged.records)
  }

  require every number, pool in merged.pools { is_merged(inputs, number, pool, maps) }
  claim is_sound(merged)

  prove every number, pool in merged.pools { is_linked_at(tables_of(merged), number) } by {
    prove is_linked_at(tables_of(inputs[0]), number) and is_mapped(inputs[0], number, pool, maps[0])
    prove every c, column in pool.columns {
      every place, index in column.indexes {
        column.pool < number and index < merged.pools[column.pool].size()
      }
    } by {
      prove every i in 0..maps.size {
        every entry in 0..maps[i][number].size {
          if maps[i][number][entry] == place { index < merged.pools[column.pool].size() }
        }
      } by {
        prove is_mapped(inputs[i], number, pool, maps[i])
        lands_within_pools(inputs[i], merged.pools, maps[i], number, entry)
      }
    }
  }
}

proof fn appending_records(
  was: Registry,
  now: Registry,
  input: Registry,
  source: Table,
  map: [List<u32>],
) {
  require is_sound(was),
    is_sound(input),
    identical(now.pools, was.pools),
    input.pools.size == now.pools.size
  require every number, pool in now.pools { is_mapped(input, number, pool, map) }
  require have_same_layout(now.records, was.records), have_same_layout(input.records, was.records)
  require is_translation(source, input.records, map), is_rectangular(now.records)
  require now.records.size() == was.records.size() + source.size()
  require every row in 0..was.records.size() { now.records.row(row) == was.records.row(row) }
  require every row in 0..source.size() {
    now.records.row(was.records.size() + row) == source.row(row)
  }

  claim is_sound(now) and is_within(input.records, now.records, map)
  claim records_of(now) == records_of(was) + records_of(input)

  last = now.pools.size
  had = was.records.size()

  prove every c, column in now.records.columns {
    every row, index in column.indexes {
      column.pool < last and index < now.pools[column.pool].size()
    }
  } by {
    prove now.records.row(row).indexes[c] == index
  }

  prove every row in 0..had {
    value_of(tables_of(now), last, row) == value_of(tables_of(was), last, row)
  } by {
    meaning.equal_rows_have_equal_values(tables_of(was), tables_of(now), last, row, row)
  }

  prove every row in 0..source.size() {
    value_of(tables_of(now), last, had + row) == value_of(tables_of(input), last, row)
  } by {
    translation.translating_keeps_value(tables_of(input), tables_of(now), map, last, row, had + row)
  }
}

proof fn stays_used(input: Registry, merged: Registry, map: [List<u32>], number: Int, entry: Int) {
  require is_tidy(input), is_sound(merged), input.pools.size == merged.pools.size
  require every n, pool in merged.pools { is_mapped(input, n, pool, map) }
  require have_same_layout(input.records, merged.records),
    is_within(input.records, merged.records, map)
  require 0 <= number < input.pools.size, 0 <= entry < input.pools[number].size()
  claim is_used(tables_of(merged), number, translation.new_index(map, number, entry))

  prove every user in 0..input.pools.size + 1 {
    if refers_to(tables_of(input)[user], number, entry) {
      refers_to(tables_of(merged)[user], number, translation.new_index(map, number, entry))
    }
  } by {
    if user < input.pools.size { prove is_within(input.pools[user], merged.pools[user], map) }

    translation.translating_keeps_use(
      tables_of(input)[user],
      tables_of(merged)[user],
      map,
      number,
      entry,
    )
  }
}

proof fn ends_tidy(inputs: [Registry], merged: Registry, maps: [List<List<u32>>]) {
  require maps.size == inputs.size, inputs.size > 0, is_sound(merged)
  require every i, input in inputs {
    is_tidy(input)
      and input.pools.size == merged.pools.size
      and have_same_layout(input.records, merged.records)
      and is_within(input.records, merged.records, maps[i])
  }

  require every number, pool in merged.pools { is_merged(inputs, number, pool, maps) }
  claim is_tidy(merged) and are_alike(tables_of(merged), tables_of(inputs[0]))

  prove every number, pool in merged.pools {
    every place in 0..pool.size() { is_used(tables_of(merged), number, place) }
  } by {
    prove every i in 0..maps.size {
      every entry in 0..maps[i][number].size {
        is_used(tables_of(merged), number, maps[i][number][entry])
      }
    } by {
      stays_used(inputs[i], merged, maps[i], number, entry)
    }
  }
}
