import ./model

test "texts read back as they were pushed" (pushed: List<List<u8>>) {
  var texts = Texts.new()
  for text in pushed { texts.push(text) }

  expect texts.count() == pushed.size
  for row, text in pushed { expect texts.at(row) == text }
}

fn table_of(rows: [(List<u8>, u32, u32)]) -> Table {
  var table = Table { name: "streets", columns: [Column { pool: 0 }, Column { pool: 1 }] }
  for (text, first, second) in rows {
    table.texts.push(text)
    table.columns[0].indexes.push(first)
    table.columns[1].indexes.push(second)
  }

  table
}

test "rows are ordered by text, and then by each reference" (rows: List<(List<Bool>, Bool, Bool)>) {
  plain = rows.map(((text, first, second)) => {
    (text.map(is_high => u8(255 * Int(is_high))), u32(Int(first)), u32(Int(second)))
  })

  table = table_of(plain)
  for i, left in plain {
    for j, right in plain {
      expected: Order = if left < right { :before } else if left == right { :same } else { :after }
      expect compare(table, i, table, j) == expected
    }
  }
}

test "a copied row keeps its text and references" {
  from = table_of([("Elm".bytes, 1, 2), ("Oak".bytes, 3, 4)])
  var to = from.emptied()
  to.push_row(from, 1)
  expect to == table_of([("Oak".bytes, 3, 4)])
}

test "a registry with a bad reference or an unsorted pool isn't sound" {
  var registry = model.district(["1,Elm,Bath,a", "2,Oak,York,b"])
  expect registry.is_sound()

  match each(0..5) {
    0 => registry.records.columns[1].indexes[0] = 2
    1 => registry.records.columns[1].indexes.push(0)
    2 => registry.pools[1].columns[0].pool = 1
    3 => registry.pools[2] = registry.pools[2].select([1, 0])
    else => registry.pools[2] = registry.pools[2].select([0, 0])
  }

  expect not registry.is_sound()
}
