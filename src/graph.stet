// Who needs which entry, as far as it matters for what fits in a file.
//
// A pool that fits in a file whole can't make a file overflow, so its entries needn't be counted.
// The graph leaves such a pool out, unless it refers to one that's kept.
import ./tables { Registry, Table }

// The entries of the pools that are kept come first, in dependency order, and then the records.
pub type Node = u32

// The nodes of one table. Each has `width` needs, so finding them takes no lookup by node.
type Layer { first_node: Size, first_need: Size, width: Size }

pub type Graph {
  pub readonly pool_of: List<u8> = [],  // For each entry, the position of its layer.
  pub readonly node_count: Size = 0,
  layers: List<Layer> = [],  // The last is for the records.
  needs: List<Node> = [],
}

pub fn Graph.new(registry: Registry, limit: Int) -> Graph {
  var graph = Graph {}
  var first_nodes = List<Size?>()  // This is none for a pool that's left out.
  for pool in registry.pools {
    if pool.size() > limit or pool.columns.any(column => first_nodes[column.pool] is not none) {
      first_nodes.push(graph.node_count)
      graph.pool_of.grow_by(pool.size(), u8(graph.layers.size))
      graph.add_layer(pool, first_nodes)
    } else {
      first_nodes.push(none)
    }
  }

  graph.add_layer(registry.records, first_nodes)
  graph
}

fn Graph.add_layer(edit self, table: Table, first_nodes: [Size?]) {
  kept = table.columns.filter_map(column => (try first_nodes[column.pool], column.indexes[..]))
  @layers.push(Layer { first_node: @node_count, first_need: @needs.size, width: kept.size })
  @node_count += table.size()
  for row in 0..table.size() {
    for (first_node, indexes) in kept { @needs.push(u32(first_node + indexes[row])) }
  }
}

pub fn Graph.pool_count(self) -> Int { @layers.size - 1 }
pub fn Graph.entry_count(self) -> Size { @pool_of.size }
pub fn Graph.record_count(self) -> Int { @node_count - @entry_count() }

// Returns the entries that a node refers to directly.
pub inline fn Graph.needs_of(self, node: Int) -> [Node] {
  layer = @layers[if node < @entry_count() { Int(@pool_of[node]) } else { @pool_count() }]
  first = layer.first_need + (node - layer.first_node) * layer.width
  @needs[first..first + layer.width]
}
