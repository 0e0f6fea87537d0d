// Merges registries into one, whose pools may be too large for a file.
import ./prune
import ./tables { Registry, Table }

// Many inputs are merged in rounds, this many at a time, so that a round can use every core.
const batch_size = 16

// Returns all the records, in order, with pools that are sorted and have no duplicate or unused
// entry. The inputs need the same layout, and pools that are sorted and have no duplicates.
pub fn merge(take inputs: List<Registry>) -> Registry {
  require not inputs.is_empty()

  inputs.parallel_each((_, edit input) => {
    input = prune.self_contained(input.pools, input.records)
  })

  while inputs.size > 1 {
    var batches = List<List<Registry>>()
    for i, input in take inputs {
      if i % batch_size == 0 { batches.push([]) }
      batches[batches.size - 1].push(input)
    }

    batches.parallel_each((_, edit batch) => { batch = [merge_batch(batch.take())] })
    inputs = []
    for batch in take batches { inputs.append(batch) }
  }

  inputs.remove(0)
}

fn merge_batch(take inputs: List<Registry>) -> Registry {
  // Translating keeps the order of indexes. So by a pool's turn, every input has it sorted by the
  // merged indexes of the pools before it, and rows from different inputs can be compared.
  var merged = inputs[0].layout()
  for pool in 0..merged.pools.size {
    translations = merge_pool(inputs, pool, edit merged.pools[pool])
    inputs.parallel_each((i, edit input) => {
      input.pools[pool] = input.pools[pool].emptied()  // This frees its memory.
      input.translate(pool, translations[i])
    })
  }

  for input in take inputs { merged.records.append(input.records) }
  merged
}

// The first entry of one input's pool that hasn't been merged yet. Its text is at hand, since that
// decides most comparisons.
data Head { input: Size, row: Size, text: [u8] }

// Fills `merged`, and returns for each input the new index of each of its entries.
fn merge_pool(inputs: [Registry], pool: Int, edit merged: Table) -> List<List<u32>> {
  var translations = List.filled(inputs.size, List<u32>()), heads = Heap<Head>()
  for input in 0..inputs.size {
    source = inputs[input].pools[pool]
    if source.size() == 0 { continue }
    head = Head { input, row: 0, text: source.texts.at(0) }
    heads.push(head, (a, b) => comes_first(inputs, pool, a, b))
  }

  loop {
    Head { input, row, .. } = heads.peek() else return translations
    source = inputs[input].pools[pool]
    is_duplicate =
      merged.size() > 0 and tables.compare(merged, merged.size() - 1, source, row) is :same
    if not is_duplicate { merged.push_row(source, row) }
    translations[input].push(u32(merged.size() - 1))

    if row + 1 < source.size() {
      head = Head { input, row: row + 1, text: source.texts.at(row + 1) }
      heads.replace_first(head, (a, b) => comes_first(inputs, pool, a, b))
    } else {
      heads.pop((a, b) => comes_first(inputs, pool, a, b))
    }
  }
}

fn comes_first(inputs: [Registry], pool: Int, a: Head, b: Head) -> Bool {
  if a.text != b.text { return a.text < b.text }
  tables.compare(inputs[a.input].pools[pool], a.row, inputs[b.input].pools[pool], b.row) is :before
}
