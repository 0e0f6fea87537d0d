// Records and their pools, as they're held in memory.
//
// A pool and the records have the same shape: each row has a text of its own, and one reference in
// each of the table's columns. Indexes have four bytes here, so a pool may be larger than a file's.
import ./meaning { are_alike, is_linked_at, is_sound, tables_of }

// Byte strings, stored end to end.
pub type Texts { pub readonly bytes: List<u8> = [], pub readonly ends: List<Size> = [] }
  claim every i, end in @ends { end <= @bytes.size and (i == 0 or @ends[i - 1] <= end) }
  claim @bytes.size == (@ends.last() else 0)

pub fn Texts.new() -> Texts { Texts {} }

// `ends` says where each text stops in `bytes`.
pub fn Texts.of(take bytes: List<u8>, take ends: List<Size>) -> Texts {
  proved require every i, end in ends { end <= bytes.size and (i == 0 or ends[i - 1] <= end) }
  proved require bytes.size == (ends.last() else 0)
  claim result.bytes == old bytes and result.ends == old ends

  Texts { bytes, ends }
}

pub fn Texts.count(self) -> Size { @ends.size }

pub fn Texts.at(self, row: Int) -> [u8] {
  require 0 <= row < @count()
  claim result == @text(row)

  @bytes[if row == 0 { 0 } else { @ends[row - 1] }..@ends[row]]
}

// What `at` returns, for claims. Past the end it's empty.
pub spec fn Texts.text(self, row: Int) -> [u8] {
  opaque
  if 0 <= row < @ends.size {
    @bytes[if row == 0 { 0 } else { @ends[row - 1] }..@ends[row]]
  } else {
    []
  }
}

pub fn Texts.push(edit self, text: [u8]) {
  claim @count() == (old self).count() + 1
  claim every row in 0..(old self).count() { @text(row) == (old self).text(row) }
  claim @text((old self).count()) == text

  @bytes.extend(text)
  @ends.push(@bytes.size)
}

pub fn Texts.append(edit self, more: Texts) {
  spec had = (old self).count()
  claim @count() == had + more.count()
  claim every row in 0..had { @text(row) == (old self).text(row) }
  claim every row in 0..more.count() { @text(had + row) == more.text(row) }

  start = @bytes.size
  @bytes.extend(more.bytes)
  for end in more.ends { @ends.push(start + end) }
}

// For each row of a table, the index of an entry in one pool.
pub data Column { pool: Size, indexes: List<u32> = [] }

pub data Table { name: Text, texts: Texts = Texts.new(), columns: List<Column> }

// This order is only for finding tables that are equal. `compare` gives that of a pool's rows.
pub Texts is Ordered
pub Column is Ordered
pub Table is Ordered

pub fn Table.size(self) -> Size { @texts.count() }

// One row of a table, for claims: its text, and its index in each column.
pub spec data Row { text: List<u8>, indexes: List<Int> }

pub spec fn Column.index(self, row: Int) -> Int {
  if 0 <= row < @indexes.size { @indexes[row] } else { 0 }
}

pub spec fn Table.row(self, row: Int) -> Row {
  opaque

  claim result.text == @texts.text(row) and result.indexes.size == @columns.size
  claim every i in 0..@columns.size { result.indexes[i] == @columns[i].index(row) }

  Row { text: @texts.text(row), indexes: @columns.map(column => column.index(row)) }
}

// Whether two tables have the same name, and their columns refer to the same pools.
pub spec fn have_same_layout(a: Table, b: Table) -> Bool {
  a.name == b.name
    and a.columns.size == b.columns.size
    and every i in 0..a.columns.size { a.columns[i].pool == b.columns[i].pool }
}

// Returns a table with the same name and columns, and no rows.
pub fn Table.emptied(self) -> Table {
  claim have_same_layout(result, self) and is_rectangular(result) and result.size() == 0

  Table { name: @name, columns: @columns.map(column => Column { pool: column.pool }) }
}

// Adds a row of another table that has the same columns.
pub fn Table.push_row(edit self, from: Table, row: Int) {
  proved require is_rectangular(self) and @columns.size == from.columns.size
  spec had = (old self).size()
  claim have_same_layout(self, old self) and is_rectangular(self) and @size() == had + 1
  claim every earlier in 0..had { @row(earlier) == (old self).row(earlier) }
  claim @row(had) == from.row(row)

  @texts.push(from.texts.at(row))
  for i, column in from.columns { @columns[i].indexes.push(column.indexes[row]) }
}

// Adds every row of another table that has the same columns.
pub fn Table.append(edit self, from: Table) {
  proved require is_rectangular(self)
    and is_rectangular(from)
    and @columns.size == from.columns.size
  spec had = (old self).size()
  claim have_same_layout(self, old self) and is_rectangular(self) and @size() == had + from.size()
  claim every row in 0..had { @row(row) == (old self).row(row) }
  claim every row in 0..from.size() { @row(had + row) == from.row(row) }

  @texts.append(from.texts)
  for i, column in from.columns { @columns[i].indexes.extend(column.indexes) }
}

// Returns a table of just these rows. Their references are unchanged.
pub fn Table.select(self, rows: [u32]) -> Table {
  claim have_same_layout(result, self) and is_rectangular(result) and result.size() == rows.size
  claim every at, row in rows { row < @size() and result.row(at) == @row(row) }

  var texts = Texts.new()
  for row in rows { texts.push(@texts.at(row)) }
  columns = @columns.map(column => {
    Column { pool: column.pool, indexes: rows.map(row => column.indexes[row]) }
  })

  Table { name: @name, texts, columns }
}

// Whether each column has an index for every row.
pub spec fn is_rectangular(table: Table) -> Bool {
  every column in table.columns { column.indexes.size == table.size() }
}

// Whether each reference names an entry of one of these pools.
pub spec fn resolves_in(table: Table, pools: [Table]) -> Bool {
  every column in table.columns {
    column.pool < pools.size and every index in column.indexes { index < pools[column.pool].size() }
  }
}

// Whether one row is below another: by its text, or else at the first reference that differs.
pub spec fn precedes(left: Row, right: Row) -> Bool {
  opaque
  left.text < right.text
    or (left.text == right.text and any i in 0..min(left.indexes.size, right.indexes.size) {
      left.indexes[i] < right.indexes[i] and every j in 0..i { left.indexes[j] == right.indexes[j] }
    })
}

pub proof fn precedes_is_strict(a: Row, b: Row) {
  claim if precedes(a, b) { a != b and not precedes(b, a) }
}

pub proof fn precedes_is_transitive(a: Row, b: Row, c: Row) {
  claim if precedes(a, b) and precedes(b, c) { precedes(a, c) }
}

pub proof fn precedes_is_total(a: Row, b: Row) {
  require a.indexes.size == b.indexes.size
  claim precedes(a, b) or a == b or precedes(b, a)
}

// Whether each row is below all that follow it. So they're sorted, and no two are equal.
pub spec fn rises(table: Table) -> Bool {
  every later in 0..table.size() {
    every earlier in 0..later { precedes(table.row(earlier), table.row(later)) }
  }
}

pub type Order = before | same | after

// Pools are sorted by text, and then by each reference in turn. What a reference names is in a
// sorted pool too, so this is also the order of the values that the rows resolve to.
pub fn compare(left: Table, left_row: Int, right: Table, right_row: Int) -> Order {
  require 0 <= left_row < left.size(), 0 <= right_row < right.size()
  require left.columns.size == right.columns.size
  claim if is_rectangular(left) and is_rectangular(right) {
    match result {
      :before => precedes(left.row(left_row), right.row(right_row))
      :same => left.row(left_row) == right.row(right_row)
      :after => precedes(right.row(right_row), left.row(left_row))
    }
  }

  left_text = left.texts.at(left_row)
  right_text = right.texts.at(right_row)
  if left_text != right_text {
    return if left_text < right_text { :before } else { :after }
  }

  for i, column in left.columns {
    left_index = column.indexes[left_row]
    right_index = right.columns[i].indexes[right_row]
    if left_index != right_index {
      return if left_index < right_index { :before } else { :after }
    }
  }

  :same
}

// Whether each row comes strictly before the next, which rules out duplicates too.
pub fn Table.is_sorted(self) -> Bool {
  proved require is_rectangular(self)
  claim never panics
  claim result == rises(self)

  for row in 1..@size() {
    prove every earlier in 0..row - 1 {
      if precedes(@row(row - 1), @row(row)) { precedes(@row(earlier), @row(row)) }
    } by {
      precedes_is_transitive(@row(earlier), @row(row - 1), @row(row))
    }

    if compare(self, row - 1, self, row) is not :before { return false }
  }

  true
}

// The pools are in dependency order: each refers only to those before it.
pub data Registry { pools: List<Table>, records: Table }

// Returns the names and columns alone.
pub fn Registry.layout(self) -> Registry {
  Registry { pools: @pools.map(pool => pool.emptied()), records: @records.emptied() }
}

// Whether every reference names an entry, and each pool is sorted and has no duplicate.
pub fn Registry.is_sound(self) -> Bool {
  claim if result { is_sound(self) }

  for number, pool in @pools {
    if not (pool.resolves_in(@pools[..number]) and pool.is_sorted()) { return false }
  }

  if not @records.resolves_in(@pools) { return false }
  true
}

fn Table.resolves_in(self, pools: [Table]) -> Bool {
  claim if result { is_rectangular(self) and resolves_in(self, pools) }

  @columns.all(column => {
    pool = pools.get(column.pool) else return false
    column.indexes.size == @size() and column.indexes.all(index => index < pool.size())
  })
}

pub fn Registry.is_within(self, limit: Int) -> Bool { @pools.all(pool => pool.size() <= limit) }

// Registries can be merged only if this is true.
pub fn Registry.has_layout_of(self, other: Registry) -> Bool {
  claim result == are_alike(tables_of(self), tables_of(other))

  if @pools.size != other.pools.size { return false }
  for number, pool in @pools {
    if not pool.has_layout_of(other.pools[number]) { return false }
  }

  @records.has_layout_of(other.records)
}

fn Table.has_layout_of(self, other: Table) -> Bool {
  claim result == have_same_layout(self, other)

  if @name != other.name or @columns.size != other.columns.size { return false }
  for i, column in @columns {
    if column.pool != other.columns[i].pool { return false }
  }

  true
}
