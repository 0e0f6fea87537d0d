// The entries of a file that's being filled. Each is counted once, however many records share it.
import bitset { BitSet }
import ./graph { Graph, Node }
import ./loads { Load }

pub type Contents {
  graph: read Graph,
  limit: Int,
  counts: List<u32>,
  pub readonly held: List<Node> = [],  // in the order they were added
  is_held: BitSet = BitSet.new(),      // This is asked most often, and bits stay in the cache.
  pub readonly steps: Int = 0,         // How many needs have been looked at.
}

pub fn Contents.new(graph: Graph, limit: Int) -> Contents {
  Contents { graph, limit, counts: List.filled(graph.pool_count(), 0) }
}

pub fn Contents.load(self) -> Load { @counts }

// Adds all that a node needs. Returns false if a pool fills up, and keeps what it added until then.
pub fn Contents.hold_needs(edit self, node: Int) -> Bool {
  for need in @graph.needs_of(node) {
    @steps += 1
    if @is_held.has(need) { continue }
    edit count = @counts[@graph.pool_of[need]]
    if count == @limit { return false }
    count += 1
    @is_held.add(need)
    @held.push(need)
    if not @hold_needs(need) { return false }
  }

  true
}

// Adds all that these records need. Returns false, and adds nothing, if that doesn't fit.
pub fn Contents.hold_records(edit self, rows: [u32]) -> Bool {
  held_before = @held.size
  for row in rows {
    if not @hold_needs(@graph.entry_count() + row) {
      @release_from(held_before)
      return false
    }
  }

  true
}

// Takes out all but the first `kept` entries.
pub fn Contents.release_from(edit self, kept: Size) {
  for entry in @held[kept..] {
    @is_held.remove(entry)
    @counts[@graph.pool_of[entry]] -= 1
  }

  @held.truncate(kept)
}
