// Who needs which entry, as far as it matters for what fits in a file.
//
// A pool that fits in a file whole can't make a file overflow, so its entries needn't be counted.
// The graph leaves such a pool out, unless it refers to one that's kept.
//
// A need is also a link if a record leads to it by way of overflowing pools alone. So a parcel may
// be linked to its own street, but it only needs the street where its owner category has an office.
import bitset { BitSet }
import ./tables { Registry, Table }

// The entries of the pools that are kept come first, in dependency order, and then the records.
pub type Node = u32

// The nodes of one table. Each has `width` needs, so finding them takes no lookup by node.
// The first `link_width` are in pools that overflow.
type Layer { first_node: Size, first_need: Size, width: Size, link_width: Size }

pub type Graph {
  pub readonly pool_of: List<u8> = [],  // For each entry, the position of its layer.
  pub readonly node_count: Size = 0,
  layers: List<Layer> = [],  // The last is for the records.
  needs: List<Node> = [],
  only_needed: BitSet = BitSet.new(),
}

pub fn Graph.new(registry: Registry, limit: Int) -> Graph {
  overflows = registry.pools.map(pool => pool.size() > limit)
  var graph = Graph {}
  var first_nodes = List<Size?>()  // This is none for a pool that's left out.
  for number, pool in registry.pools {
    if overflows[number] or pool.columns.any(column => first_nodes[column.pool] is not none) {
      first_nodes.push(graph.node_count)
      graph.pool_of.grow_by(pool.size(), u8(graph.layers.size))
      graph.add_layer(pool, first_nodes, overflows)
    } else {
      first_nodes.push(none)
    }
  }

  graph.add_layer(registry.records, first_nodes, overflows)
  if not graph.links_every_need() { graph.find_only_needed() }
  graph
}

fn Graph.add_layer(edit self, table: Table, first_nodes: [Size?], overflows: [Bool]) {
  order =
    List.filled_by(table.columns.size, i => i).sorted_by(i => not overflows[table.columns[i].pool])
  kept =
    order.filter_map(i => (try first_nodes[table.columns[i].pool], table.columns[i].indexes[..]))
  link_width = table.columns.count(column => overflows[column.pool])
  @layers.push(Layer {
    first_node: @node_count,
    first_need: @needs.size,
    width: kept.size,
    link_width,
  })

  @node_count += table.size()
  for row in 0..table.size() {
    for (first_node, indexes) in kept { @needs.push(u32(first_node + indexes[row])) }
  }
}

// A node's users come after it, so it's settled before its own links are read.
fn Graph.find_only_needed(edit self) {
  _ = @only_needed.add_range(0, @entry_count())
  for node in reverse 0..@node_count {
    for at in 0..@links_of(node).size { @only_needed.remove(@needs_of(node)[at]) }
  }
}

// This is false if a pool that fits refers to one that overflows, as owners may to their addresses.
pub fn Graph.links_every_need(self) -> Bool {
  @layers.all(layer => layer.link_width == layer.width)
}

// Whether this is an entry that records need, but that no link leads to.
pub fn Graph.is_only_needed(self, node: Int) -> Bool { @only_needed.has(node) }

pub fn Graph.pool_count(self) -> Int { @layers.size - 1 }
pub fn Graph.entry_count(self) -> Size { @pool_of.size }
pub fn Graph.record_count(self) -> Int { @node_count - @entry_count() }

// Returns the entries that a node refers to directly.
pub inline fn Graph.needs_of(self, node: Int) -> [Node] {
  layer = @layer_of(node)
  first = layer.first_need + (node - layer.first_node) * layer.width
  @needs[first..first + layer.width]
}

// Returns those of a node's needs that are links.
pub inline fn Graph.links_of(self, node: Int) -> [Node] {
  @needs_of(node)[..if @is_only_needed(node) { 0 } else { @layer_of(node).link_width }]
}

inline fn Graph.layer_of(self, node: Int) -> Layer {
  @layers[if node < @entry_count() { Int(@pool_of[node]) } else { @pool_count() }]
}
