// Joins groups that share entries which the graph doesn't link, for as long as they fit in a file.
// So the parcels of a street come together, and then the streets of a town.
//
// The pools take turns, from the largest. A turn has two rounds. The first joins the groups that
// lead to the same entry of that pool, and the second follows what those entries refer to.
import ./forest { Forest }
import ./groups { Groups }
import ./loads { Loads, fit_together, largest_count }
import ./tables { Registry, Table }

// The groups that were found, and how they've been joined. Like theirs, these loads count only the
// entries that links lead to.
pub type Joined {
  group_of: List<u32?>,  // for each record, the group that it was found in
  forest: Forest,
  loads: Loads,                   // A root's load is that of its whole tree.
  rounds: List<List<Join>> = [],  // only those that joined anything
}

data Join { root: u32, child: u32 }

// Every record has to be in one of the groups.
pub fn join(take found: Groups, registry: Registry, limit: Int) -> Joined {
  Groups { group_of, loads } = take found
  var joiner = Joiner {
    limit,
    joined: Joined { group_of, forest: Forest.new(loads.size), loads },
    linked_to: List.filled(registry.pools.size, List<u32?>()),
  }

  for pool in largest_first(registry.pools) {
    size = registry.pools[pool].size()
    uses = joiner.uses_of(pool, registry)
    joiner.linked_to[pool] = List.filled(size, none)
    for use in uses { joiner.link(pool, use.entry, use.group) }
    joiner.end_round()

    if registry.pools[pool].columns.is_empty() { continue }

    // Only now does an owner's address link its parcels to that street.
    for entry in 0..size { joiner.follow(pool, entry, registry.pools) }
    joiner.end_round()
  }

  joiner.joined
}

// The fewer entries a pool has, the less it means to share one.
fn largest_first(pools: [Table]) -> List<Int> {
  List.filled_by(pools.size, pool => pool).sorted_by(pool => (-pools[pool].size(), -pool))
}

// Returns the joined groups whose loads are within the limit.
pub fn Joined.into_groups(take self, limit: Int) -> Groups {
  var loads = Loads.new(@loads.pool_count)
  (number_of, _) = @forest.number_trees(root => {
    fits = largest_count(@loads.at(root)) <= limit
    if fits { loads.push(@loads.at(root)) }
    fits
  })

  var group_of = take @group_of
  for edit group in group_of {
    if group is some(found) { group = number_of[found] }
  }

  Groups { group_of, loads }
}

// For each record, a number that stands for its group at one time.
pub type Stage = List<u32>

// Returns the groups as they were found, and then as they were after each round.
pub fn Joined.into_stages(take self) -> List<Stage> {
  var stages: List<Stage> = [@group_of.map(group => group else panic("each record has a group"))]
  var forest = Forest.new(@loads.size)
  for round in @rounds {
    for Join { root, child } in round { _ = forest.join_roots(root, child) }
    stages.push(stages[stages.size - 1].map(group => forest.root_of(group)))
  }

  stages
}

type Joiner {
  limit: Int,
  joined: Joined,
  round: List<Join> = [],

  // For each entry, a group that leads to it by way of the pools that have had their turn. A pool's
  // list is empty until its turn.
  linked_to: List<List<u32?>>,
}

data Use { entry: u32, group: u32 }

// Returns the references to one pool from the rows that are linked to a group, in the order of its
// entries.
fn Joiner.uses_of(self, pool: Int, registry: Registry) -> List<Use> {
  var uses = List<Use>()
  for number, table in registry.pools { add_uses(pool, table, @linked_to[number], edit uses) }
  add_uses(pool, registry.records, @joined.group_of, edit uses)
  uses.sort_by_int(use => Int(use.entry))
  uses
}

fn add_uses(pool: Int, table: Table, groups: [u32?], edit uses: List<Use>) {
  for column in table.columns {
    if column.pool != pool { continue }
    for row, linked in groups {
      if linked is some(group) { uses.push(Use { entry: column.indexes[row], group }) }
    }
  }
}

inline fn Joiner.link(edit self, pool: Int, entry: u32, group: u32) {
  other = @linked_to[pool][entry]
  @linked_to[pool][entry] = if other is some(earlier) { @join(earlier, group) } else { group }
}

// Links an entry's group to what the entry refers to, in the pools that have had their turn. The
// depth is at most the number of pools.
fn Joiner.follow(edit self, pool: Int, entry: Int, pools: [Table]) {
  for column in pools[pool].columns {
    group = @linked_to[pool][entry] else return
    if @linked_to[column.pool].is_empty() { continue }
    target = column.indexes[entry]
    is_new = @linked_to[column.pool][target] is none
    @link(column.pool, target, group)
    if is_new { @follow(column.pool, target, pools) }
  }
}

// Returns the joined group, or if they don't fit in one file, the one that has more room.
inline fn Joiner.join(edit self, one: u32, other: u32) -> u32 {
  edit forest = @joined.forest
  edit loads = @joined.loads
  a = forest.root_of(one)
  b = forest.root_of(other)
  if a == b { return a }
  if not fit_together(loads.at(a), loads.at(b), @limit) {
    return if largest_count(loads.at(a)) <= largest_count(loads.at(b)) { a } else { b }
  }

  (root, child) = forest.join_roots(a, b)
  loads.add_within(to: root, from: child)
  @round.push(Join { root, child })
  root
}

fn Joiner.end_round(edit self) {
  if not @round.is_empty() { @joined.rounds.push(replace(edit @round, [])) }
}
