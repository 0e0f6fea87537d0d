// Records as text, with every reference resolved, for people and for other programs.
//
//   pool towns
//   pool streets towns
//   records parcels streets
//   P-17→Elm Street→Bath
//
// A line of the heading names a table, and then the earlier pools that it refers to. Each line
// after the `records` line is a record: its text and then its references, each written in the same
// way, with a tab (→) between fields. A field has \\ for a backslash, and \xHH for any byte.
// Every line ends with LF or CR LF, even the last. A note, which is a line that begins with #, and
// a blank line may come anywhere, and mean nothing. A note has no CR but that of its ending.
import ./tables { Registry, Table }

// The line for a record that has no text and no references, and would otherwise be blank.
pub const empty_record = `\-`

pub fn heading(registry: Registry) -> Text {
  var text = ""
  for pool in registry.pools { text.add("pool {declaration(pool, registry.pools)}\n") }
  text + "records {declaration(registry.records, registry.pools)}\n"
}

fn declaration(table: Table, pools: [Table]) -> Text {
  var text = copy table.name
  for column in table.columns { text.add(" {pools[column.pool].name}") }
  text
}

// No line begins with # or is blank, so every record is read back as one.
pub fn write_records<E>(registry: Registry, add: fn([u8]) fails E) {
  records = registry.records
  for row in 0..records.size() {
    var text = records.texts.at(row)
    if text.strip_prefix("#") is some(rest) {
      add(`\x23`)
      text = rest
    } else if text.is_empty() and records.columns.is_empty() {
      add(empty_record)
    }

    write_field(text, add)
    write_references(records, row, registry.pools, add)
    add("\n")
  }
}

// The depth is at most the number of pools.
pub fn write_row<E>(table: Table, row: Int, pools: [Table], add: fn([u8]) fails E) {
  write_field(table.texts.at(row), add)
  write_references(table, row, pools, add)
}

inline fn write_references<E>(table: Table, row: Int, pools: [Table], add: fn([u8]) fails E) {
  for column in table.columns {
    add("\t")
    write_row(pools[column.pool], column.indexes[row], pools, add)
  }
}

pub fn write_field<E>(text: [u8], add: fn([u8]) fails E) {
  var written = 0
  for at, byte in text {
    if byte >= ' ' and byte != '\\' and byte != 127 { continue }
    add(text[written..at])
    if byte == '\\' { add(`\\`) } else { add("\\x{Int(byte).hex(2)}") }
    written = at + 1
  }

  add(text[written..])
}
