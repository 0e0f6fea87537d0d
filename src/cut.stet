// Divides records that are too many for one file, so that few entries are stored twice.
//
// This is neighbor expansion, a heuristic from graph partitioning. A file starts with one record.
// Then, of the entries that it holds, it takes the one with the fewest users still to be placed,
// and brings those in too. So rare entries are finished in one file, and common ones are left for
// last. Only the graph's links are followed, though all that a record needs has to fit.
//
// A few entries that are shared everywhere can lead it astray. So the files are simply filled in
// the records' order, if that takes fewer.
import ./contents { Contents }
import ./division { RecordTooLarge }
import ./graph { Graph, Node }
import ./loads { Loads }

// How many users in a row may fail to fit before a file stops following an entry. Without this, an
// entry that most records use would have them all tried for every file.
const max_misses = 256

// A record may need thousands of entries, so even a few misses can be slow. Each step that places a
// record pays for this many steps of trying others, and while those are used up nothing is
// followed.
const steps_earned = 32

// Users are scattered in memory, so each is fetched this many visits early.
const look_ahead = 8

// Files are numbered from 1.
pub type FileNumber = u32
pub const nowhere: FileNumber = 0

pub data Placement { file_of: List<FileNumber>, loads: Loads }

type Entry {
  first_user: Size = 0,  // Its unfinished users are among `users[first_user..end_of_users]`.
  end_of_users: Size = 0,
  waiting: Size = 0,  // How many they are. A record is finished when it's placed, an entry at 0.
  reached_by: FileNumber = nowhere,
  followed_by: FileNumber = nowhere,
}

type Cutter {
  graph: read Graph,
  entries: List<Entry>,
  users: List<Node>,
  file_of: List<FileNumber>,
  file: FileNumber = 1,
  steps_left: Int = 0,
  contents: Contents,
  frontier: List<Deque<Node>>,  // The file's entries, by the bit width of their `waiting`.
}

// Places these records, which have to include all that the graph links to them. Others are left
// nowhere.
pub fn cut(graph: Graph, records: [u32], limit: Int) -> Placement fails RecordTooLarge {
  if records.is_empty() {
    file_of = List.filled(graph.record_count(), nowhere)
    return Placement { file_of, loads: Loads.new(graph.pool_count()) }
  }

  expanded = expand(graph, records, limit)
  filled = fill_in_order(graph, records, limit)
  if filled.loads.size < expanded.loads.size { filled } else { expanded }
}

fn fill_in_order(graph: Graph, records: [u32], limit: Int) -> Placement fails RecordTooLarge {
  var contents = Contents.new(graph, limit), loads = Loads.new(graph.pool_count())
  var file_of = List.filled(graph.record_count(), nowhere)
  for record in records {
    if not contents.hold_records([record]) {
      loads.push(contents.load())
      contents.release_from(0)
      if not contents.hold_records([record]) { fail RecordTooLarge { record } }
    }

    file_of[record] = u32(loads.size + 1)
  }

  loads.push(contents.load())
  Placement { file_of, loads }
}

fn expand(graph: Graph, records: [u32], limit: Int) -> Placement fails RecordTooLarge {
  var cutter = Cutter.new(graph, limit), loads = Loads.new(graph.pool_count())
  for record in records {
    if cutter.file_of[record] != nowhere { continue }
    if not cutter.place(record) {
      loads.push(cutter.contents.load())
      cutter.start_next_file()
      if not cutter.place(record) { fail RecordTooLarge { record } }
    }

    while cutter.next_in_frontier() is some(entry) {
      var misses = 0
      cutter.follow(entry, edit misses)
    }
  }

  loads.push(cutter.contents.load())
  Placement { file_of: cutter.file_of, loads }
}

fn Cutter.new(graph: Graph, limit: Int) -> Cutter {
  var entries = List.filled(graph.entry_count(), Entry {}), total = 0
  for node in 0..graph.node_count {
    for need in graph.links_of(node) { entries[need].waiting += 1 }
  }

  for edit entry in entries {
    entry.first_user = total
    entry.end_of_users = total
    total += entry.waiting
  }

  var users = List.filled(total, u32(0))
  for node in 0..graph.node_count {
    for need in graph.links_of(node) {
      users[entries[need].end_of_users] = u32(node)
      entries[need].end_of_users += 1
    }
  }

  Cutter {
    graph,
    entries,
    users,
    file_of: List.filled(graph.record_count(), nowhere),
    contents: Contents.new(graph, limit),
    frontier: List.filled(Size.largest().bit_width() + 1, Deque<Node>()),
  }
}

fn Cutter.start_next_file(edit self) {
  @contents.release_from(0)
  @file += 1
}

fn Cutter.next_in_frontier(edit self) -> Node? {
  for edit queue in @frontier {
    if not queue.is_empty() { return queue.pop_front() }
  }

  none
}

fn Cutter.add_to_frontier(edit self, entry: Node) {
  waiting = @entries[entry].waiting
  if waiting > 0 { @frontier[waiting.bit_width()].push_back(entry) }
}

// Places the records that fit, of those that use an entry directly or through other entries. The
// depth is at most the number of pools.
fn Cutter.follow(edit self, entry: Node, edit misses: Int) {
  if @entries[entry].followed_by == @file { return }
  @entries[entry].followed_by = @file

  first = @entries[entry].first_user
  end = @entries[entry].end_of_users
  for at in first..min(first + look_ahead, end) { @prefetch(@users[at]) }
  for at in first..end {
    if at + look_ahead < end { @prefetch(@users[at + look_ahead]) }
    if misses >= max_misses or @steps_left < 0 or @entries[entry].waiting == 0 { return }
    if @visit(@users[at], edit misses) {
      // No later file has to step over a finished user.
      @users[at] = @users[@entries[entry].first_user]
      @entries[entry].first_user += 1
    } else {
      misses += 1
    }
  }
}

inline fn Cutter.prefetch(self, user: Node) {
  @graph.needs_of(user).prefetch(0)
  @file_of.prefetch(Int(user) - @graph.entry_count())
}

// Tries to finish a user, and returns true if it's finished.
fn Cutter.visit(edit self, user: Node, edit misses: Int) -> Bool {
  if user < @graph.entry_count() {
    @follow(user, edit misses)
    return @entries[user].waiting == 0
  }

  record = Int(user) - @graph.entry_count()
  if @file_of[record] != nowhere { return true }
  if not @place(record) { return false }
  misses = 0
  true
}

// Puts a record in the current file, or returns false and changes nothing if it doesn't fit.
fn Cutter.place(edit self, record: Int) -> Bool {
  node = @graph.entry_count() + record
  held_before = @contents.held.size
  steps_before = @contents.steps
  if not @contents.hold_needs(node) {
    @steps_left -= @contents.steps - steps_before
    @contents.release_from(held_before)
    return false
  }

  @steps_left += steps_earned * (@contents.steps - steps_before)
  @file_of[record] = @file
  @finish(node)
  @reach(node)
  true
}

// Adds to the frontier what a node's links bring to the file. The depth is at most the number of
// pools.
fn Cutter.reach(edit self, node: Int) {
  for need in @graph.links_of(node) {
    if @entries[need].reached_by == @file { continue }
    @entries[need].reached_by = @file
    @add_to_frontier(need)
    @reach(need)
  }
}

fn Cutter.finish(edit self, node: Int) {
  for need in @graph.links_of(node) {
    @entries[need].waiting -= 1
    waiting = @entries[need].waiting
    if waiting == 0 {
      @finish(need)
    } else if (waiting + 1).is_power_of_two() {
      @add_to_frontier(need)  // It now belongs in an earlier queue. `follow` skips the old copy.
    }
  }
}
