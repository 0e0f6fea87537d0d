// Finds the groups of records that are linked by shared entries, directly or through other records.
//
// No two groups have an entry in common, so a file's load is the sum of its groups' loads.
import ./graph { Graph, Node }

pub type Groups {
  pub readonly count: Size,
  pub readonly group_of: List<u32>,  // for each record
  pool_count: Size,
  loads: List<u32>,  // a row for each group, and a column for each pool
}

// Returns how many entries of each of the graph's pools a group needs.
pub fn Groups.load_of(self, group: Int) -> [u32] { @loads.chunk(group, @pool_count) }

// The graph has to have at least one pool, and no unused entry, so that every record needs one.
pub fn Groups.new(graph: Graph) -> Groups {
  var parents = link_entries(graph), count: Size = 0, loads = List<u32>()

  // An entry's parent comes before it, so one pass can replace each parent by the group's number.
  for entry in 0..parents.size {
    if parents[entry] == entry {
      parents[entry] = u32(count)
      count += 1
      loads.grow_by(graph.pool_count(), 0)
    } else {
      parents[entry] = parents[parents[entry]]
    }

    loads[Int(parents[entry]) * graph.pool_count() + graph.pool_of[entry]] += 1
  }

  group_of = List.filled_by(graph.record_count(), record => {
    parents[graph.needs_of(graph.entry_count() + record)[0]]
  })

  Groups { count, group_of, pool_count: graph.pool_count(), loads }
}

// Returns a union-find forest, with a tree for each group. A root is its own parent.
fn link_entries(graph: Graph) -> List<Node> {
  var parents = List.filled_by(graph.entry_count(), entry => u32(entry))
  for node in 0..graph.node_count {
    needs = graph.needs_of(node)
    first = if node < graph.entry_count() { u32(node) } else { needs[0] }
    for need in needs {
      a = root_of(first, edit parents)
      b = root_of(need, edit parents)
      parents[max(a, b)] = min(a, b)
    }
  }

  parents
}

// Halves the path as it goes, which keeps later searches short.
fn root_of(entry: Node, edit parents: [Node]) -> Node {
  var at = entry
  while parents[at] != at {
    parents[at] = parents[parents[at]]
    at = parents[at]
  }

  at
}
