// Finds the groups of records that the graph links, directly or through other records.
import ./forest { Forest }
import ./graph { Graph }
import ./loads { Loads }

// The records of a group are to stay in one file.
pub data Groups {
  group_of: List<u32?>,  // for each record, unless it has to be cut
  loads: Loads,          // for each group
}

// Returns the records that are in no group, in order.
pub fn Groups.records_to_cut(self) -> List<u32> {
  var records = List<u32>()
  for record, group in @group_of {
    if group is none { records.push(u32(record)) }
  }

  records
}

// Puts every record in a group, however large. The loads count only the entries that links lead to.
// The graph has to have at least one pool, and no unused entry.
pub fn find(graph: Graph) -> Groups {
  // If the records refer directly to small pools alone, each is by itself, with no pool to count.
  if graph.links_of(graph.entry_count()).is_empty() {
    return Groups {
      group_of: List.filled_by(graph.record_count(), record => some(u32(record))),
      loads: Loads.new(pool_count: 0, size: graph.record_count()),
    }
  }

  (group_of_entry, count) = link_entries(graph).number_trees(root => not graph.is_only_needed(root))
  var loads = Loads.new(graph.pool_count(), size: count)
  for entry, number in group_of_entry {
    if number is some(group) { loads.add_entry(group, graph.pool_of[entry]) }
  }

  group_of = List.filled_by(graph.record_count(), record => {
    group_of_entry[graph.links_of(graph.entry_count() + record)[0]]
  })

  Groups { group_of, loads }
}

// Returns a tree of entries for each group. An entry that's only needed is left by itself.
fn link_entries(graph: Graph) -> Forest {
  var forest = Forest.new(graph.entry_count())
  for node in 0..graph.node_count {
    links = graph.links_of(node)
    first = if node < graph.entry_count() { u32(node) } else { links[0] }
    for link in links {
      if link != first { forest.join(first, link) }
    }
  }

  forest
}
