// Who needs which entry, as far as it matters for a split.
//
// A pool that fits in a file whole can't make a file overflow, so sharing its entries is no reason
// to keep records together. The graph leaves such a pool out, unless it refers to one that's kept.
import ./tables { Registry, Table }

// The entries of the pools that are kept come first, in dependency order, and then the records.
pub type Node = u32

pub type Graph {
  pub readonly pool_count: Size,
  pub readonly pool_of: List<u8>,  // For each entry, its pool's position among those that are kept.
  starts: List<Size>,              // For each node, where its needs begin, and last where they end.
  needs: List<Node>,
}

pub fn Graph.new(registry: Registry, limit: Int) -> Graph {
  var graph = Graph { pool_count: 0, pool_of: [], starts: [0], needs: [] }
  var first_nodes = List<Size?>()  // This is none for a pool that's left out.
  for pool in registry.pools {
    if pool.size() > limit or pool.columns.any(column => first_nodes[column.pool] is not none) {
      first_nodes.push(graph.entry_count())
      graph.add_nodes(pool, first_nodes)
      graph.pool_of.grow_by(pool.size(), u8(graph.pool_count))
      graph.pool_count += 1
    } else {
      first_nodes.push(none)
    }
  }

  graph.add_nodes(registry.records, first_nodes)
  graph
}

fn Graph.add_nodes(edit self, table: Table, first_nodes: [Size?]) {
  kept = table.columns.filter_map(column => (try first_nodes[column.pool], column.indexes[..]))
  for row in 0..table.size() {
    for (first_node, indexes) in kept { @needs.push(u32(first_node + indexes[row])) }
    @starts.push(@needs.size)
  }
}

pub fn Graph.entry_count(self) -> Size { @pool_of.size }
pub fn Graph.node_count(self) -> Int { @starts.size - 1 }
pub fn Graph.record_count(self) -> Int { @node_count() - @entry_count() }

// Returns the entries that a node refers to directly.
pub fn Graph.needs_of(self, node: Int) -> [Node] { @needs[@starts[node]..@starts[node + 1]] }
