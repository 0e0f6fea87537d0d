// Finds the groups of records that are linked by shared entries, directly or through other records.
//
// A file's load is at most the sum of its groups' loads. It's just that sum if the graph links
// every need, since no two groups then have one of its entries in common.
import ./graph { Graph, Node }
import ./recount { Recount, Stage }
import ./tables { Registry, Table }

pub type Groups {
  pub readonly count: Size,
  pub readonly group_of: List<u32>,  // for each record
  pool_count: Size,
  loads: List<u32>,  // a row for each group, and a column for each pool
}

// Returns how many entries of each of the graph's pools a group needs.
pub fn Groups.load_of(self, group: Int) -> [u32] { @loads.chunk(group, @pool_count) }

// Follows the graph's links, and counts only the entries that they lead to. The graph has to have
// at least one pool, and no unused entry, so that every record needs one.
pub fn Groups.new(graph: Graph) -> Groups {
  // If the records refer directly to small pools alone, each is by itself and has nothing to count.
  if graph.links_of(graph.entry_count()).is_empty() {
    group_of = List.filled_by(graph.record_count(), record => u32(record))
    return Groups {
      count: group_of.size,
      group_of,
      pool_count: 1,
      loads: List.filled(group_of.size, 0),
    }
  }

  var parents = link_entries(graph)
  count = number_trees(edit parents)
  var loads = List.filled(count * graph.pool_count(), u32(0))
  for entry, group in parents {
    if graph.is_linked(entry) {
      loads[Int(group) * graph.pool_count() + graph.pool_of[entry]] += 1
    }
  }

  group_of = List.filled_by(graph.record_count(), record => {
    parents[graph.links_of(graph.entry_count() + record)[0]]
  })

  Groups { count, group_of, pool_count: graph.pool_count(), loads }
}

// Replaces each parent by the number of its tree, and returns how many trees there are. One pass
// does it, since a parent comes before its children.
fn number_trees(edit parents: [u32]) -> Size {
  var count: Size = 0
  for at in 0..parents.size {
    if parents[at] == at {
      parents[at] = u32(count)
      count += 1
    } else {
      parents[at] = parents[parents[at]]
    }
  }

  count
}

// Returns a union-find forest, with a tree for each group. A root is its own parent. An entry
// that no link leads to joins nothing, and is put in the first tree so that it makes no group.
fn link_entries(graph: Graph) -> List<Node> {
  var parents = List.filled_by(
    graph.entry_count(),
    entry => u32(if graph.is_linked(entry) { entry } else { 0 }),
  )
  for node in 0..graph.node_count {
    links = graph.links_of(node)
    first = if node < graph.entry_count() { u32(node) } else { links[0] }
    for link in links {
      a = root_of(first, edit parents)
      b = root_of(link, edit parents)
      parents[max(a, b)] = min(a, b)
    }
  }

  parents
}

// Halves the path as it goes, which keeps later searches short.
fn root_of(start: u32, edit parents: [u32]) -> u32 {
  var at = start
  while parents[at] != at {
    parents[at] = parents[parents[at]]
    at = parents[at]
  }

  at
}

// ## Joining groups

// Joins groups that share entries which the graph doesn't link, for as long as they fit in a file.
// So the parcels of a street come together, and then the streets of a town. The result's loads
// count all that a group needs.
pub fn Groups.joined(take self, registry: Registry, graph: Graph, limit: Int) -> Groups {
  var joiner = Joiner {
    limit,
    parents: List.filled_by(@count, group => u32(group)),
    pool_count: @pool_count,
    loads: take @loads,
    linked_to: List.filled(registry.pools.size, List<u32>()),
  }

  needs_recount = not graph.links_every_need()
  var stages = List<Stage>()
  for pool in largest_first(registry.pools) {
    uses = uses_of(pool, registry, joiner.linked_to, @group_of)
    joiner.linked_to[pool] = List.filled(registry.pools[pool].size(), nobody)
    for use in uses { joiner.link(pool, use.entry, use.group) }
    if needs_recount { joiner.add_stage(@group_of, edit stages) }

    // Only now does an owner's address link its parcels to that street.
    for entry in 0..registry.pools[pool].size() { joiner.follow(pool, entry, registry.pools) }
    if needs_recount { joiner.add_stage(@group_of, edit stages) }
  }

  if not needs_recount { return joiner.into_groups(take @group_of) }
  Recount { group_of, loads } = recount.recount(graph, stages, limit)
  Groups { count: loads.size / graph.pool_count(), group_of, pool_count: graph.pool_count(), loads }
}

// The fewer entries a pool has, the less it means to share one.
fn largest_first(pools: [Table]) -> List<Int> {
  List.filled_by(pools.size, pool => pool).sorted_by(pool => (-pools[pool].size(), -pool))
}

data Use { entry: u32, group: u32 }

const nobody = u32.max_value()

// Returns the references to one pool from the rows that are linked to a group, in the order of its
// entries.
fn uses_of(pool: Int, registry: Registry, linked_to: [List<u32>], group_of: [u32]) -> List<Use> {
  var uses = List<Use>()
  for number, table in registry.pools { add_uses(pool, table, linked_to[number], edit uses) }
  add_uses(pool, registry.records, group_of, edit uses)
  uses.sort_by_int(use => Int(use.entry))
  uses
}

fn add_uses(pool: Int, table: Table, groups: [u32], edit uses: List<Use>) {
  for column in table.columns {
    if column.pool != pool { continue }
    for row, group in groups {
      if group != nobody { uses.push(Use { entry: column.indexes[row], group }) }
    }
  }
}

// A union-find forest of groups. A root's row of `loads` is that of its whole tree.
type Joiner {
  limit: Int,
  parents: List<u32>,
  pool_count: Size,
  loads: List<u32>,

  // For each entry, a group that leads to it by way of the pools that have had their turn, or
  // `nobody`. A pool's list is empty until its turn.
  linked_to: List<List<u32>>,
}

fn Joiner.load_of(self, root: u32) -> [u32] { @loads.chunk(root, @pool_count) }

fn Joiner.largest_load_of(self, root: u32) -> u32 {
  @load_of(root).max() else panic("a graph has a pool")
}

inline fn Joiner.link(edit self, pool: Int, entry: u32, group: u32) {
  other = @linked_to[pool][entry]
  @linked_to[pool][entry] = if other == nobody { group } else { @join(other, group) }
}

// Links an entry's group to what the entry refers to, in the pools that have had their turn. The
// depth is at most the number of pools.
fn Joiner.follow(edit self, pool: Int, entry: Int, pools: [Table]) {
  for column in pools[pool].columns {
    group = @linked_to[pool][entry]
    if group == nobody or @linked_to[column.pool].is_empty() { continue }
    target = column.indexes[entry]
    is_new = @linked_to[column.pool][target] == nobody
    @link(column.pool, target, group)
    if is_new { @follow(column.pool, target, pools) }
  }
}

// Returns the joined group, or if they don't fit in one file, the one that has more room.
fn Joiner.join(edit self, one: u32, other: u32) -> u32 {
  a = root_of(one, edit @parents)
  b = root_of(other, edit @parents)
  if a == b { return a }
  for pool, count in @load_of(a) {
    if Int(count) + @load_of(b)[pool] > @limit {
      return if @largest_load_of(a) <= @largest_load_of(b) { a } else { b }
    }
  }

  (root, child) = (min(a, b), max(a, b))
  @parents[child] = root
  for pool in 0..@pool_count {
    @loads[Int(root) * @pool_count + pool] += @load_of(child)[pool]
  }

  root
}

// Adds each record's present group, unless that's just as in the last stage. The largest pool
// overflows and joins nothing, so the first stage has the groups as they were found.
fn Joiner.add_stage(edit self, group_of: [u32], edit stages: List<Stage>) {
  stage = group_of.map(group => root_of(group, edit @parents))
  if stages.last() != stage { stages.push(stage) }
}

fn Joiner.into_groups(take self, take group_of: List<u32>) -> Groups {
  var loads = List<u32>()
  for group, parent in @parents {
    if parent == group { loads.extend(@load_of(parent)) }
  }

  count = number_trees(edit @parents)
  for edit group in group_of { group = @parents[group] }
  Groups { count, group_of, pool_count: @pool_count, loads }
}
