// Counts all that each joined group needs, and keeps the groups that fit in a file.
//
// Groups are joined without counting the entries that they need only through a small pool, such as
// the owners' addresses, since many groups may need the same one. So a group may turn out too
// large. It's then taken apart, into the groups that it was last joined from.
import ./contents { Contents }
import ./graph { Graph }
import ./groups { Groups }
import ./joining { Joined, Stage }
import ./loads { Loads }

// A group that fitted in a file at any stage of the joining stays whole. The records of one that
// never did are left to be cut.
pub fn groups_that_fit(take joined: Joined, graph: Graph, limit: Int) -> Groups {
  // This only saves time. The loads have left nothing out, so a recount would give the same groups.
  if graph.links_every_need() { return joined.into_groups(limit) }

  recount(graph, joined.into_stages(), limit)
}

// Each stage joins groups of the one before it.
fn recount(graph: Graph, stages: [Stage], limit: Int) -> Groups {
  var counter = Counter {
    contents: Contents.new(graph, limit),
    group_of: List.filled(graph.record_count(), none),
    loads: Loads.new(graph.pool_count()),
  }

  var records = List.filled_by(graph.record_count(), record => u32(record))
  last = stages[stages.size - 1]
  records.sort_by_int(record => Int(last[record]))
  var overfull = List<[u32]>()
  for group in records.chunks_by(record => last[record]) {
    if counter.add_whole(group) { counter.end_group() } else { overfull.push(group) }
  }

  for group in overfull { counter.add_pieces(group, stages[..stages.size - 1]) }
  counter.end_group()
  Groups { group_of: counter.group_of, loads: counter.loads }
}

// `contents` has what the current group needs.
type Counter { contents: Contents, group_of: List<u32?>, loads: Loads }

// Takes apart records that don't fit in a file. Each piece goes in the current group, or else
// begins the next, or else is taken apart in turn. The depth is at most the number of stages.
fn Counter.add_pieces(edit self, records: [u32], earlier: [Stage]) {
  stage = earlier.last() else return
  var sorted = copy records
  sorted.sort_by_int(record => Int(stage[record]))
  for piece in sorted.chunks_by(record => stage[record]) {
    if @add_whole(piece) { continue }
    @end_group()
    if not @add_whole(piece) { @add_pieces(piece, earlier[..earlier.size - 1]) }
  }
}

// Returns false, and changes nothing, if they don't all fit.
fn Counter.add_whole(edit self, records: [u32]) -> Bool {
  if not @contents.hold_records(records) { return false }
  group = u32(@loads.size)
  for record in records { @group_of[record] = group }
  true
}

fn Counter.end_group(edit self) {
  if @contents.held.is_empty() { return }
  @loads.push(@contents.load())
  @contents.release_from(0)
}
