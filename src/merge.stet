// Merges registries into one, whose pools may be too large for a file.
import ./prune
import ./tables { Registry, Table }

// Returns all the records, in order, with pools that are sorted and have no duplicate or unused
// entry. The inputs need the same layout, and pools that are sorted and have no duplicates.
pub fn merge(take inputs: List<Registry>) -> Registry {
  require not inputs.is_empty()

  inputs.parallel_each((_, edit input) => {
    input = prune.self_contained(input.pools, input.records)
  })

  // Translating keeps the order of indexes. So by a pool's turn, every input has it sorted by the
  // merged indexes of the pools before it, and rows from different inputs can be compared.
  var merged = inputs[0].layout()
  for pool in 0..merged.pools.size {
    translations = merge_pool(inputs, pool, edit merged.pools[pool])
    inputs.parallel_each((i, edit input) => {
      input.pools[pool] = input.pools[pool].emptied()  // This frees its memory.
      input.translate(pool, translations[i])
    })
  }

  for input in take inputs { merged.records.append(input.records) }
  merged
}

// The first entry of one input's pool that hasn't been merged yet.
data Head { input: Size, row: Size }

// Fills `merged`, and returns for each input the new index of each of its entries.
fn merge_pool(inputs: [Registry], pool: Int, edit merged: Table) -> List<List<u32>> {
  var translations = List.filled(inputs.size, List<u32>()), heads = Heap<Head>()
  for input in 0..inputs.size {
    if inputs[input].pools[pool].size() == 0 { continue }
    heads.push(Head { input, row: 0 }, (a, b) => comes_first(inputs, pool, a, b))
  }

  loop {
    Head { input, row } = heads.peek() else return translations
    source = inputs[input].pools[pool]
    is_duplicate =
      merged.size() > 0 and tables.compare(merged, merged.size() - 1, source, row) is :same
    if not is_duplicate { merged.push_row(source, row) }
    translations[input].push(u32(merged.size() - 1))

    if row + 1 < source.size() {
      heads.replace_first(Head { input, row: row + 1 }, (a, b) => comes_first(inputs, pool, a, b))
    } else {
      heads.pop((a, b) => comes_first(inputs, pool, a, b))
    }
  }
}

fn comes_first(inputs: [Registry], pool: Int, a: Head, b: Head) -> Bool {
  tables.compare(inputs[a.input].pools[pool], a.row, inputs[b.input].pools[pool], b.row) is :before
}
