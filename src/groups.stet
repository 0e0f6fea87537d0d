// Finds the groups of records that are linked by shared entries, directly or through other records.
//
// A file's load is at most the sum of its groups' loads. It's just that sum if the graph links
// every need, since no two groups then have one of its entries in common.
import ./graph { Graph, Node }
import ./loads { Loads, fit_together, largest_count }
import ./recount { Stage }
import ./tables { Registry, Table }

pub data Groups {
  group_of: List<u32>,  // for each record
  loads: Loads,         // for each group
}

// Follows the graph's links, and counts only the entries that they lead to. The graph has to have
// at least one pool, and no unused entry, so that every record needs one.
pub fn Groups.new(graph: Graph) -> Groups {
  // If the records refer directly to small pools alone, each is by itself and has nothing to count.
  if graph.links_of(graph.entry_count()).is_empty() {
    group_of = List.filled_by(graph.record_count(), record => u32(record))
    return Groups { loads: Loads.new(pool_count: 0, size: group_of.size), group_of }
  }

  var parents = link_entries(graph)
  count = number_trees(edit parents)
  var loads = Loads.new(graph.pool_count(), size: count)
  for entry, group in parents {
    if graph.is_linked(entry) { loads.add_entry(group, graph.pool_of[entry]) }
  }

  group_of = List.filled_by(graph.record_count(), record => {
    parents[graph.links_of(graph.entry_count() + record)[0]]
  })

  Groups { group_of, loads }
}

// Replaces each parent by the number of its tree, and returns how many trees there are. One pass
// does it, since a parent comes before its children.
fn number_trees(edit parents: [u32]) -> Size {
  var count: Size = 0
  for at in 0..parents.size {
    if parents[at] == at {
      parents[at] = u32(count)
      count += 1
    } else {
      parents[at] = parents[parents[at]]
    }
  }

  count
}

// Returns a union-find forest, with a tree for each group. A root is its own parent. An entry
// that no link leads to joins nothing, and is put in the first tree so that it makes no group.
fn link_entries(graph: Graph) -> List<Node> {
  var parents = List.filled_by(
    graph.entry_count(),
    entry => u32(if graph.is_linked(entry) { entry } else { 0 }),
  )
  for node in 0..graph.node_count {
    links = graph.links_of(node)
    first = if node < graph.entry_count() { u32(node) } else { links[0] }
    for link in links {
      a = root_of(first, edit parents)
      b = root_of(link, edit parents)
      parents[max(a, b)] = min(a, b)
    }
  }

  parents
}

// Halves the path as it goes, which keeps later searches short.
fn root_of(start: u32, edit parents: [u32]) -> u32 {
  var at = start
  while parents[at] != at {
    parents[at] = parents[parents[at]]
    at = parents[at]
  }

  at
}

// ## Joining groups

// Joins groups that share entries which the graph doesn't link, for as long as they fit in a file.
// So the parcels of a street come together, and then the streets of a town. The result's loads
// count all that a group needs.
pub fn Groups.joined(take self, registry: Registry, graph: Graph, limit: Int) -> Groups {
  var joiner = Joiner {
    limit,
    parents: List.filled_by(@loads.size, group => u32(group)),
    loads: take @loads,
    linked_to: List.filled(registry.pools.size, List<u32>()),
  }

  needs_recount = not graph.links_every_need()
  var stages = List<Stage>()
  for pool in largest_first(registry.pools) {
    uses = uses_of(pool, registry, joiner.linked_to, @group_of)
    joiner.linked_to[pool] = List.filled(registry.pools[pool].size(), nobody)
    for use in uses { joiner.link(pool, use.entry, use.group) }
    if needs_recount { joiner.add_stage(@group_of, edit stages) }

    // Only now does an owner's address link its parcels to that street.
    for entry in 0..registry.pools[pool].size() { joiner.follow(pool, entry, registry.pools) }
    if needs_recount { joiner.add_stage(@group_of, edit stages) }
  }

  if not needs_recount { return joiner.into_groups(take @group_of) }
  recount.recount(graph, stages, limit)
}

// The fewer entries a pool has, the less it means to share one.
fn largest_first(pools: [Table]) -> List<Int> {
  List.filled_by(pools.size, pool => pool).sorted_by(pool => (-pools[pool].size(), -pool))
}

data Use { entry: u32, group: u32 }

const nobody = u32.max_value()

// Returns the references to one pool from the rows that are linked to a group, in the order of its
// entries.
fn uses_of(pool: Int, registry: Registry, linked_to: [List<u32>], group_of: [u32]) -> List<Use> {
  var uses = List<Use>()
  for number, table in registry.pools { add_uses(pool, table, linked_to[number], edit uses) }
  add_uses(pool, registry.records, group_of, edit uses)
  uses.sort_by_int(use => Int(use.entry))
  uses
}

fn add_uses(pool: Int, table: Table, groups: [u32], edit uses: List<Use>) {
  for column in table.columns {
    if column.pool != pool { continue }
    for row, group in groups {
      if group != nobody { uses.push(Use { entry: column.indexes[row], group }) }
    }
  }
}

// A union-find forest of groups. A root's load is that of its whole tree.
type Joiner {
  limit: Int,
  parents: List<u32>,
  loads: Loads,

  // For each entry, a group that leads to it by way of the pools that have had their turn, or
  // `nobody`. A pool's list is empty until its turn.
  linked_to: List<List<u32>>,
}

inline fn Joiner.link(edit self, pool: Int, entry: u32, group: u32) {
  other = @linked_to[pool][entry]
  @linked_to[pool][entry] = if other == nobody { group } else { @join(other, group) }
}

// Links an entry's group to what the entry refers to, in the pools that have had their turn. The
// depth is at most the number of pools.
fn Joiner.follow(edit self, pool: Int, entry: Int, pools: [Table]) {
  for column in pools[pool].columns {
    group = @linked_to[pool][entry]
    if group == nobody or @linked_to[column.pool].is_empty() { continue }
    target = column.indexes[entry]
    is_new = @linked_to[column.pool][target] == nobody
    @link(column.pool, target, group)
    if is_new { @follow(column.pool, target, pools) }
  }
}

// Returns the joined group, or if they don't fit in one file, the one that has more room.
fn Joiner.join(edit self, one: u32, other: u32) -> u32 {
  a = root_of(one, edit @parents)
  b = root_of(other, edit @parents)
  if a == b { return a }
  if not fit_together(@loads.at(a), @loads.at(b), @limit) {
    return if largest_count(@loads.at(a)) <= largest_count(@loads.at(b)) { a } else { b }
  }

  (root, child) = (min(a, b), max(a, b))
  @parents[child] = root
  @loads.add_within(to: root, from: child)
  root
}

// Adds each record's present group, unless that's just as in the last stage. The largest pool
// overflows and joins nothing, so the first stage has the groups as they were found.
fn Joiner.add_stage(edit self, group_of: [u32], edit stages: List<Stage>) {
  stage = group_of.map(group => root_of(group, edit @parents))
  if stages.last() != stage { stages.push(stage) }
}

fn Joiner.into_groups(take self, take group_of: List<u32>) -> Groups {
  var loads = Loads.new(@loads.pool_count)
  for group, parent in @parents {
    if parent == group { loads.push(@loads.at(parent)) }
  }

  _ = number_trees(edit @parents)
  for edit group in group_of { group = @parents[group] }
  Groups { group_of, loads }
}
