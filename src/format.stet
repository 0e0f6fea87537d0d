// Reads and writes a pooled record file. Fixed-width numbers are little-endian, and a varint is
// unsigned LEB128.
//
//   5 bytes   "POOL", and the version, which is 1
//   1 byte    the number of pools
//   a table   for each pool, in dependency order
//   a table   for the records
//   4 bytes   the CRC-32 of everything before it
//
// A table is:
//
//   1 byte    the size of its name, and then the name
//   1 byte    the number of columns, and then for each a byte: the position of an earlier pool
//   varint    the number of rows, which in a pool is at most 65,536
//   2 bytes   for each row of the first column, an index in its pool. Then the next column, and so on
//   varint    for each row, the size of its text
//   the texts, end to end
part proofs/format

import crc
import cursor { Cursor }
import leb128
import ./meaning { is_sound, is_within_limit, tables_of }
import ./tables { Column, Registry, Table, Texts, is_rectangular, resolves_in, rises }

pub const max_entries = 1 << 16
pub const max_pools = 255
pub const max_columns = 255

const magic = "POOL"
const version = 1
const name_characters = ascii_set_where(c => c is 'a'..='z' | 'A'..='Z' | '0'..='9' | '_' | '-')

pub table Damaged | message: Str {
  not_a_pool_file | "it isn't a pooled record file"
  unknown_version | "it's in an unknown version of the format"
  bad_checksum    | "its checksum is wrong, so it's damaged or cut short"
  truncated       | "a table is incomplete"
  trailing_bytes  | "there's more data after the records"
  bad_name        | "a table's name is invalid, or is used twice"
  bad_column      | "a column doesn't refer to an earlier pool"
  pool_too_large  | "a pool has more than 65,536 entries"
  bad_index       | "an index is past the end of its pool"
  unsorted_pool   | "a pool is out of order, or has an entry twice"
}

// Whether a table that follows these pools may have this name.
pub fn is_free_name(name: Str, pools: [Table]) -> Bool {
  claim result == (is_name(name) and every pool in pools { pool.name != name })

  1 <= name.size <= 255
    and name.bytes.all(c => name_characters.has(c))
    and not pools.any(pool => pool.name == name)
}

// Whether the format has room for this registry's names and columns.
pub fn allows_layout(registry: Registry) -> Bool {
  claim if result { has_valid_layout(tables_of(registry)) }

  pools = registry.pools
  for number, pool in pools {
    if number == max_pools or not can_follow(pool, pools[..number]) { return false }
  }

  can_follow(registry.records, pools)
}

fn can_follow(table: Table, pools: [Table]) -> Bool {
  table.columns.size <= max_columns and is_free_name(table.name, pools)
}

// ## The format, for claims

// Whether the format has room for these tables' names and columns.
pub spec fn has_valid_layout(all: [Table]) -> Bool {
  all.size <= 256 and every number, table in all { is_valid_after(table, all[..number]) }
}

spec fn is_valid_after(table: Table, pools: [Table]) -> Bool {
  table.columns.size <= 255
    and is_name(table.name)
    and every pool in pools { pool.name != table.name }
}

spec fn is_name(name: Str) -> Bool {
  opaque

  claim if result { 1 <= name.size <= 255 }

  1 <= name.size <= 255 and name.bytes.all(c => name_characters.has(c))
}

pub proof fn alike_layout_is_valid(a: [Table], b: [Table]) {
  require meaning.are_alike(a, b), has_valid_layout(b)
  claim has_valid_layout(a)
}

// Whether a file can hold this registry.
pub spec fn is_valid(registry: Registry) -> Bool {
  is_sound(registry) and is_within_limit(registry, 65_536) and has_valid_layout(tables_of(registry))
}

pub spec fn file_bytes(registry: Registry) -> [u8] {
  opaque
  checked = "POOL\x01".bytes + body_bytes(registry)
  sum = crc.crc32_of(0, checked)
  checked + [u8.wrap(sum), u8.wrap(sum >> 8), u8.wrap(sum >> 16), u8.wrap(sum >> 24)]
}

// Whether a file starts as the format says, and ends with the right checksum.
spec fn has_frame(file: [u8]) -> Bool {
  if file.size < 9 { return false }
  sum = crc.crc32_of(0, file[..file.size - 4])
  file[..5] == "POOL\x01".bytes
    and file[file.size - 4..]
      == [u8.wrap(sum), u8.wrap(sum >> 8), u8.wrap(sum >> 16), u8.wrap(sum >> 24)]
}

spec fn body_bytes(registry: Registry) -> [u8] {
  [byte(registry.pools.size)] + registry.pools.flat_map(table_bytes) + table_bytes(registry.records)
}

spec fn table_bytes(table: Table) -> [u8] {
  opaque
  heading_bytes(table)
    + leb128.encoding(table.size())
    + table.columns.flat_map(column_bytes)
    + texts_bytes(table.texts)
}

spec fn heading_bytes(table: Table) -> [u8] {
  [byte(table.name.size)]
    + table.name.bytes
    + [byte(table.columns.size)]
    + table.columns.map(column => byte(column.pool))
}

spec fn column_bytes(column: Column) -> [u8] {
  opaque

  claim result.size == 2 * column.indexes.size
  claim every row, index in column.indexes {
    result[2 * row] == byte(index) and result[2 * row + 1] == byte(index / 256)
  }

  range_list(0, 2 * column.indexes.size).map(at => {
    byte(if at % 2 == 0 { column.index(at / 2) } else { column.index(at / 2) / 256 })
  })
}

spec fn texts_bytes(texts: Texts) -> [u8] { sizes_bytes(texts, 0, texts.count()) + texts.bytes }

spec fn sizes_bytes(texts: Texts, from: Int, to: Int) -> [u8] {
  decreases to - from
  claim result.size >= to - from

  if to <= from {
    []
  } else {
    leb128.encoding(texts.text(from).size) + sizes_bytes(texts, from + 1, to)
  }
}

spec fn byte(number: Int) -> u8 { u8(number.floor_mod(256)) }

// Reading a file gives back the very registry that was written.
pub proof fn reads_back(registry: Registry) {
  require is_valid(registry)
  claim if encode(registry) returns file { decode(file) == registry }
}

// ## Writing

pub fn encode(registry: Registry) -> List<u8> {
  require registry.pools.all(pool => pool.size() <= max_entries)
  claim result == file_bytes(registry)

  var out = copy magic.bytes
  out.extend([version, u8(registry.pools.size)])
  spec start = out
  for number, pool in registry.pools {
    invariant out == start + registry.pools[..number].flat_map(table_bytes)

    write_table(pool, edit out)
  }

  write_table(registry.records, edit out)
  out.put_le32(crc.crc32(0, out))
  out
}

fn write_table(table: Table, edit out: List<u8>) {
  claim out == old out + table_bytes(table)

  write_heading(table, edit out)
  leb128.put(edit out, u64(table.size()))
  spec start = out
  for i, column in table.columns {
    invariant out == start + table.columns[..i].flat_map(column_bytes)

    write_column(column, edit out)
  }

  write_texts(table.texts, edit out)
}

fn write_heading(table: Table, edit out: List<u8>) {
  claim out == old out + heading_bytes(table)

  out.push(u8(table.name.size))
  out.extend(table.name)
  out.push(u8(table.columns.size))
  for column in table.columns { out.push(u8(column.pool)) }
}

fn write_column(column: Column, edit out: List<u8>) {
  claim out == old out + column_bytes(column)

  out.put_le16s(column.indexes, index => u16(index))
}

fn write_texts(texts: Texts, edit out: List<u8>) {
  claim out == old out + texts_bytes(texts)

  for row in 0..texts.count() { leb128.put(edit out, u64(texts.at(row).size)) }
  out.extend(texts.bytes)
}

// ## Reading

// Whether each pool is strictly sorted and not too large, and refers only to entries of earlier
// pools.
spec fn are_sound(pools: [Table]) -> Bool {
  every number, pool in pools {
    pool.size() <= 65_536
      and is_rectangular(pool)
      and resolves_in(pool, pools[..number])
      and rises(pool)
  }
}

pub fn decode(file: [u8]) -> Registry fails Damaged {
  claim never panics
  claim if succeeds { has_frame(file) and is_valid(result) }

  // Every good file is accepted, and gives the registry that it holds.
  claim every held: Registry {
    if is_valid(held) and file == file_bytes(held) { succeeds and result == held }
  }

  body = checked_body(file)
  read_registry(body) catch cursor.Error(_) { fail :truncated }
}

fn checked_body(file: [u8]) -> [u8] fails Damaged {
  claim never panics
  claim succeeds == has_frame(file)
  claim if succeeds { result == file[5..file.size - 4] }

  if not file.starts_with(magic) { fail :not_a_pool_file }
  if file.get(magic.size) is some(found) and found != version { fail :unknown_version }
  body = file.slice(magic.size + 1, file.size - 4) else fail :bad_checksum
  if file.le32(file.size - 4) != crc.crc32(0, file[..file.size - 4]) { fail :bad_checksum }
  body
}

fn read_registry(body: [u8]) -> Registry {
  claim never panics
  claim if succeeds { is_valid(result) }
  claim every held: Registry {
    if is_valid(held) and body == body_bytes(held) { succeeds and result == held }
  }

  var input = cursor.new(body), pools = List<Table>()
  for _ in 0..Int(input.u8()) {
    invariant are_sound(pools) and has_valid_layout(pools)
    invariant every held: Registry {
      if is_valid(held) and body == body_bytes(held) { is_next(held, pools, input.rest) }
    }

    pool = read_pool(edit input, pools)
    pools.push(pool)
  }

  records = read_records(edit input, pools)
  Registry { pools, records }
}

fn read_pool(edit input: Cursor, pools: [Table]) -> Table {
  claim never panics
  claim if succeeds {
    fits_after(result, pools) and rises(result) and result.size() <= 65_536
  }

  claim every held: Registry {
    if is_valid(held) and is_next(held, pools, old input.rest) and pools.size < held.pools.size {
      succeeds and is_next(held, pools + [result], input.rest)
    }
  }

  prove every held: Registry {
    if is_valid(held) and is_next(held, pools, input.rest) and pools.size < held.pools.size {
      comes_next(held.pools[pools.size], pools, input.rest)
    }
  }

  pool = read_table(edit input, pools)
  if pool.size() > max_entries { fail Damaged.pool_too_large }
  if not pool.is_sorted() { fail Damaged.unsorted_pool }
  pool
}

fn read_records(edit input: Cursor, pools: [Table]) -> Table {
  claim never panics
  claim if succeeds { fits_after(result, pools) }
  claim every held: Registry {
    if is_valid(held) and is_next(held, pools, old input.rest) and pools.size == held.pools.size {
      succeeds and result == held.records
    }
  }

  records = read_table(edit input, pools)
  if not input.is_at_end() { fail Damaged.trailing_bytes }
  records
}

fn read_table(edit input: Cursor, pools: [Table]) -> Table {
  claim never panics
  claim if succeeds { fits_after(result, pools) }
  claim every held: Table {
    if comes_next(held, pools, old input.rest) {
      succeeds and result == held and old input.rest == table_bytes(held) + input.rest
    }
  }

  spec start = input.rest
  prove every held: Table {
    if comes_next(held, pools, start) { start.starts_with(heading_bytes(held)) }
  } by {
    unfold table_bytes(held)
  }

  (name, targets) = read_heading(edit input, pools)

  // Each row takes at least a byte, so a small file can't ask for much memory.
  rows = read_size(edit input)
  if rows > input.remaining() { fail Damaged.truncated }

  columns = read_columns(edit input, targets, rows, pools)
  Table { name, texts: read_texts(edit input, rows), columns }
}

fn read_heading(edit input: Cursor, pools: [Table]) -> (Text, List<u8>) {
  claim never panics
  claim if succeeds {
    is_name(result.0) and result.1.size <= 255 and every pool in pools { pool.name != result.0 }
  }

  claim every held: Table {
    if is_valid_after(held, pools) and (old input.rest).starts_with(heading_bytes(held)) {
      succeeds
        and result.0 == held.name
        and result.1 == held.columns.map(column => byte(column.pool))
        and old input.rest == heading_bytes(held) + input.rest
    }
  }

  name = input.bytes(Int(input.u8())).utf8() else fail Damaged.bad_name
  if not is_free_name(name, pools) { fail Damaged.bad_name }
  (name, input.bytes(Int(input.u8())))
}

inline fn read_size(edit input: Cursor) -> Size {
  claim never panics
  claim every size: Size {
    if (old input.rest).starts_with(leb128.encoding(size)) {
      succeeds and result == size and old input.rest == leb128.encoding(size) + input.rest
    }
  }

  input.varint_size()
}

fn read_columns(edit input: Cursor, targets: [u8], rows: Size, pools: [Table]) -> List<Column> {
  claim never panics
  claim if succeeds {
    result.size == targets.size and every column in result { column_fits(column, rows, pools) }
  }

  claim every held: List<Column> {
    if columns_come_next(held, targets, rows, pools, old input.rest) {
      succeeds and result == held and old input.rest == held.flat_map(column_bytes) + input.rest
    }
  }

  var columns = List<Column>()
  for i, target in targets {
    invariant every held: List<Column> {
      if columns_come_next(held, targets, rows, pools, old input.rest) {
        columns == held[..i] and old input.rest == held[..i].flat_map(column_bytes) + input.rest
      }
    }

    columns.push(read_column(edit input, target, rows, pools))
  }

  columns
}

fn read_column(edit input: Cursor, target: u8, rows: Size, pools: [Table]) -> Column {
  claim never panics
  claim if succeeds { column_fits(result, rows, pools) }
  claim every held: Column {
    if held.pool == target
        and column_fits(held, rows, pools)
        and pools[held.pool].size() <= 65_536
        and (old input.rest).starts_with(column_bytes(held)) {
      succeeds and result == held and old input.rest == column_bytes(held) + input.rest
    }
  }

  pool = pools.get(target) else fail Damaged.bad_column
  bytes = input.bytes(2 * rows)
  indexes = bytes.load_le16s(index => u32(index))

  if indexes.any(index => index >= pool.size()) { fail Damaged.bad_index }
  Column { pool: target, indexes }
}

fn read_texts(edit input: Cursor, rows: Size) -> Texts {
  claim never panics
  claim if succeeds { result.count() == rows }
  claim every held: Texts {
    if held.count() == rows and (old input.rest).starts_with(texts_bytes(held)) {
      succeeds and result == held and old input.rest == texts_bytes(held) + input.rest
    }
  }

  var ends = List<Size>(), end: Size = 0
  ends.reserve(rows)
  for row in 0..rows {
    invariant ends.size == row and end == (ends.last() else 0)

    // The ends never fall, as Texts requires.
    invariant every i, each in ends { each <= end and (i == 0 or ends[i - 1] <= each) }
    invariant every held: Texts {
      if held.count() == rows and (old input.rest).starts_with(texts_bytes(held)) {
        ends == held.ends[..row]
          and input.rest
            == sizes_bytes(held, row, rows)
              + held.bytes
              + (old input.rest)[texts_bytes(held).size..]
      }
    }

    size = read_size(edit input)
    if size > input.remaining() - end { fail Damaged.truncated }
    end += size
    ends.push(end)
  }

  Texts.of(copy input.bytes(end), ends)
}
