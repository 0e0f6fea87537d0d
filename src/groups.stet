// Finds the groups of records that are linked by shared entries, directly or through other records.
//
// A file's load is at most the sum of its groups' loads. It's just that sum if the graph links
// every need, since no two groups then have one of its entries in common.
import ./forest { Forest }
import ./graph { Graph }
import ./loads { Loads, fit_together, largest_count }
import ./recount { Stage }
import ./tables { Registry, Table }

pub data Groups {
  group_of: List<u32?>,  // for each record, unless it has to be cut
  loads: Loads,          // for each group
}

// Returns the records that are in no group, in order.
pub fn Groups.records_to_cut(self) -> List<u32> {
  var records = List<u32>()
  for record, group in @group_of {
    if group is none { records.push(u32(record)) }
  }

  records
}

// Puts every record in a group, however large. The loads count only the entries that links lead to.
// The graph has to have at least one pool, and no unused entry.
pub fn find(graph: Graph) -> Groups {
  // If the records refer directly to small pools alone, each is by itself, with no pool to count.
  if graph.links_of(graph.entry_count()).is_empty() {
    return Groups {
      group_of: List.filled_by(graph.record_count(), record => some(u32(record))),
      loads: Loads.new(pool_count: 0, size: graph.record_count()),
    }
  }

  (group_of_entry, count) = link_entries(graph).number_trees(root => not graph.is_only_needed(root))
  var loads = Loads.new(graph.pool_count(), size: count)
  for entry, number in group_of_entry {
    if number is some(group) { loads.add_entry(group, graph.pool_of[entry]) }
  }

  group_of = List.filled_by(graph.record_count(), record => {
    group_of_entry[graph.links_of(graph.entry_count() + record)[0]]
  })

  Groups { group_of, loads }
}

// Returns a tree of entries for each group. An entry that's only needed is left by itself.
fn link_entries(graph: Graph) -> Forest {
  var forest = Forest.new(graph.entry_count())
  for node in 0..graph.node_count {
    links = graph.links_of(node)
    first = if node < graph.entry_count() { u32(node) } else { links[0] }
    for link in links { forest.join(first, link) }
  }

  forest
}

// ## Joining groups

// Joins groups that share entries which the graph doesn't link, for as long as they fit in a file.
// So the parcels of a street come together, and then the streets of a town. The result's loads
// count all that a group needs.
pub fn Groups.joined(take self, registry: Registry, graph: Graph, limit: Int) -> Groups {
  var joiner = Joiner {
    limit,
    forest: Forest.new(@loads.size),
    loads: take @loads,
    linked_to: List.filled(registry.pools.size, List<u32?>()),
  }

  needs_recount = not graph.links_every_need()
  var stages = List<Stage>()
  for pool in largest_first(registry.pools) {
    uses = uses_of(pool, registry, joiner.linked_to, @group_of)
    joiner.linked_to[pool] = List.filled(registry.pools[pool].size(), none)
    for use in uses { joiner.link(pool, use.entry, use.group) }
    if needs_recount { joiner.add_stage(@group_of, edit stages) }

    // Only now does an owner's address link its parcels to that street.
    for entry in 0..registry.pools[pool].size() { joiner.follow(pool, entry, registry.pools) }
    if needs_recount { joiner.add_stage(@group_of, edit stages) }
  }

  if not needs_recount { return joiner.into_groups(take @group_of) }
  recount.recount(graph, stages, limit)
}

// The fewer entries a pool has, the less it means to share one.
fn largest_first(pools: [Table]) -> List<Int> {
  List.filled_by(pools.size, pool => pool).sorted_by(pool => (-pools[pool].size(), -pool))
}

data Use { entry: u32, group: u32 }

// Returns the references to one pool from the rows that are linked to a group, in the order of its
// entries.
fn uses_of(pool: Int, registry: Registry, linked_to: [List<u32?>], group_of: [u32?]) -> List<Use> {
  var uses = List<Use>()
  for number, table in registry.pools { add_uses(pool, table, linked_to[number], edit uses) }
  add_uses(pool, registry.records, group_of, edit uses)
  uses.sort_by_int(use => Int(use.entry))
  uses
}

fn add_uses(pool: Int, table: Table, groups: [u32?], edit uses: List<Use>) {
  for column in table.columns {
    if column.pool != pool { continue }
    for row, linked in groups {
      if linked is some(group) { uses.push(Use { entry: column.indexes[row], group }) }
    }
  }
}

// A union-find forest of groups. A root's load is that of its whole tree.
type Joiner {
  limit: Int,
  forest: Forest,
  loads: Loads,

  // For each entry, a group that leads to it by way of the pools that have had their turn. A pool's
  // list is empty until its turn.
  linked_to: List<List<u32?>>,
}

inline fn Joiner.link(edit self, pool: Int, entry: u32, group: u32) {
  other = @linked_to[pool][entry]
  @linked_to[pool][entry] = if other is some(earlier) { @join(earlier, group) } else { group }
}

// Links an entry's group to what the entry refers to, in the pools that have had their turn. The
// depth is at most the number of pools.
fn Joiner.follow(edit self, pool: Int, entry: Int, pools: [Table]) {
  for column in pools[pool].columns {
    group = @linked_to[pool][entry] else return
    if @linked_to[column.pool].is_empty() { continue }
    target = column.indexes[entry]
    is_new = @linked_to[column.pool][target] is none
    @link(column.pool, target, group)
    if is_new { @follow(column.pool, target, pools) }
  }
}

// Returns the joined group, or if they don't fit in one file, the one that has more room.
fn Joiner.join(edit self, one: u32, other: u32) -> u32 {
  a = @forest.root_of(one)
  b = @forest.root_of(other)
  if a == b { return a }
  if not fit_together(@loads.at(a), @loads.at(b), @limit) {
    return if largest_count(@loads.at(a)) <= largest_count(@loads.at(b)) { a } else { b }
  }

  (root, child) = (min(a, b), max(a, b))
  @forest.join(root, child)
  @loads.add_within(to: root, from: child)
  root
}

// Adds each record's present group, unless that's just as in the last stage. The largest pool
// overflows and joins nothing, so the first stage has the groups as they were found.
fn Joiner.add_stage(edit self, group_of: [u32?], edit stages: List<Stage>) {
  stage = group_of.map(group => @forest.root_of(group else panic("each was found a group")))
  if stages.last() != stage { stages.push(stage) }
}

// Leaves out the groups that are too large.
fn Joiner.into_groups(take self, take group_of: List<u32?>) -> Groups {
  var loads = Loads.new(@loads.pool_count)
  (number_of, _) = @forest.number_trees(root => {
    fits = largest_count(@loads.at(root)) <= @limit
    if fits { loads.push(@loads.at(root)) }
    fits
  })

  for edit group in group_of {
    if group is some(found) { group = number_of[found] }
  }

  Groups { group_of, loads }
}
