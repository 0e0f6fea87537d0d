// Merges registries into one, whose pools may be too large for a file.
import ./prune
import ./tables { Registry, Table }
import ./union

// Many inputs are merged in rounds, this many at a time, so that a round can use every core.
const batch_size = 16

// Returns all the records, in order, with pools that are sorted and have no duplicate or unused
// entry. The inputs need the same layout, and pools that are sorted and have no duplicates.
pub fn merge(take inputs: List<Registry>) -> Registry {
  require not inputs.is_empty()

  inputs.parallel_each((_, edit input) => {
    input = prune.self_contained(input.pools, input.records)
  })

  while inputs.size > 1 {
    var batches = List<List<Registry>>()
    for i, input in take inputs {
      if i % batch_size == 0 { batches.push([]) }
      batches[batches.size - 1].push(input)
    }

    batches.parallel_each((_, edit batch) => { batch = [merge_batch(batch.take())] })
    inputs = []
    for batch in take batches { inputs.append(batch) }
  }

  inputs.remove(0)
}

fn merge_batch(take inputs: List<Registry>) -> Registry {
  // Translating keeps the order of indexes. So by a pool's turn, every input has it sorted by the
  // merged indexes of the pools before it, and rows from different inputs can be compared.
  var merged = inputs[0].layout()
  for pool in 0..merged.pools.size {
    translations = union.merge_pool(inputs.map(input => input.pools[pool]), edit merged.pools[pool])
    inputs.parallel_each((i, edit input) => {
      input.pools[pool] = input.pools[pool].emptied()  // This frees its memory.
      input.translate(pool, translations[i])
    })
  }

  for input in take inputs { merged.records.append(input.records) }
  merged
}
