import random
import ./loads { as_lists }
import ./model

// This doesn't call `cut`, where one way could make up for a fault in the other.
fn cut_all(
  shape: model.Shape,
  records: [model.Value],
  limit: Int,
  in_order: Bool = false,
) -> Placement {
  graph = Graph.new(model.registry_of(shape, records), limit)
  rows = List.filled_by(records.size, i => u32(i))
  if in_order { fill_in_order(graph, rows, limit) } else { expand(graph, rows, limit) }
}

// Each record has a street and a description.
const two_pools: model.Shape = [[], [], [0, 1]]

test "two clusters are parted at the record that links them" {
  records = model.values([
    "1,a,p", "2,c,r", "3,b,q", "4,d,s", "5,a,q", "6,c,s", "7,b,p", "8,d,r", "link,b,r",
  ])

  placement = cut_all(two_pools, records, 2)
  expect placement.file_of == [1, 2, 1, 2, 1, 2, 1, 2, 3]
  expect as_lists(placement.loads) == [[2, 2], [2, 2], [1, 1]]
}

test "records are followed through the entries of another pool" {
  // The streets fit either way, but only grouping by town keeps each town in one file.
  records = model.values(["1,a,Bath", "2,b,Hull", "3,c,York", "4,d,Bath", "5,e,Hull", "6,f,York"])
  expect cut_all([[], [0], [1]], records, 2).file_of == [1, 2, 3, 1, 2, 3]
}

test "an entry that many records share doesn't scatter those that share rare ones" {
  // Each of 40 streets has a house, and two descriptions of its own.
  var records = List<model.Value>()
  for kind in ["house", "barn", "field"] {
    for street in 0..40 {
      records.push(["", "{street}", if kind == "house" { "house" } else { "{kind} {street}" }])
    }
  }

  placement = cut_all(two_pools, records, 21)
  expect placement.loads.size == 4
}

test "an entry is still followed after many users that don't fit, if others between them do" {
  // There are four kinds of record, in turn, and a file has room for one kind.
  records = List.filled_by(8 * max_misses, i => model.values(["{i},{i % 2},{i / 2 % 2}"])[0])
  expect cut_all(two_pools, records, 1).loads.size == 4
}

test "an owner's address doesn't lead a file to that street's records" {
  // Shared descriptions chain the streets from a to f. The owner's office is on f.
  lines: [Str] = [
    "1,a,p", "2,b,p", "3,b,q", "4,c,q", "5,c,r", "6,d,r", "7,d,s", "8,e,s", "9,e,t", "10,f,t",
  ]
  records = model.values(lines).map(record => record + ["state", "f"])
  expect cut_all([[], [], [0], [0, 1, 2]], records, 4).file_of == [1, 1, 1, 1, 1, 2, 2, 2, 2, 2]
}

test "a record that no file can hold is refused" {
  expect cut_all(
    [[], [0, 0]],
    model.values(["1,a,a", "2,a,b"]),
    1,
    in_order: each(false, true),
  ) fails RecordTooLarge { record: 1 }
}

// Whole groups are later put in the room that these loads leave, so a low one would overfill a
// file.
test "each file's load is just what its records need" (seed: u32) {
  var rng = random.new(seed)
  shape: model.Shape = [[], [0, 0], [0], [1, 2, 0]]
  records = List.filled_by(1 + rng.below(40), _ => List.filled_by(7, _ => "{rng.below(7)}"))
  limit = 4 + rng.below(3)
  if model.needed(shape, records)[0].size <= limit { return }

  placement = cut_all(shape, records, limit, in_order: each(false, true))
  expect placement.file_of.all(file => 1 <= file <= placement.loads.size)
  for at, load in as_lists(placement.loads) {
    var held = List<model.Value>()
    for row, record in records {
      if placement.file_of[row] == at + 1 { held.push(record) }
    }

    expect not held.is_empty() and load.all(count => count <= limit)
    expect load == model.needed(shape, held).map(pool => u32(pool.size))
  }
}

// 16,843,010 records with 255 references each are enough, but that would take over 50 GB. So this
// adds to the count by hand.
test "an entry may have more users than four bytes can count" {
  graph = Graph.new(model.registry_of([[], [0]], model.values(["1,a", "2,b", "3,a"])), 1)
  var cutter = Cutter.new(graph, 1)
  cutter.entries[0].waiting += u32.max_value()
  expect cutter.place(0) and cutter.next_in_frontier() == 0
}

test "one file's misses don't stop the next from following its entries" {
  // Each of 20 streets has each of 20 descriptions, and a file has room for a square of 4 by 4.
  records = List.filled_by(400, i => model.values(["{i},{i / 20},{i % 20}"])[0])
  expect cut_all(two_pools, records, 4).loads.size == 25
}
