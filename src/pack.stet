// Builds a registry from a listing, in the form that listing.stet describes.
import codec
import ./format
import ./listing { empty_record }
import ./meaning { is_sound, tables_of }
import ./tables { Column, Registry, Table }
import ./translation

pub table Problem  | message: Str {
  bad_heading      | "expected 'pool NAME POOL...' or 'records NAME POOL...'"
  bad_name         | "a name has to be new, and be 1 to 255 ASCII letters, digits, - or _"
  unknown_pool     | "a table can only refer to pools that are declared above it"
  too_many_pools   | "there are more than 255 pools"
  too_many_columns | "a table has more than 255 references"
  too_few_fields   | "the record has too few fields"
  too_many_fields  | "the record has too many fields"
  bad_escape       | `a backslash has to begin \\ or \xHH`
  no_ending        | "the line has no ending, so the listing may be cut short"
  carriage_return  | "a note can't hold a carriage return"
}

pub data BadLine { number: Int, problem: Problem }

// `lookalikes` has the line number of each note that may have been meant as a record.
pub data Packed { registry: Registry, lookalikes: List<Int> }

// The result's pools may be of any size. That they're sound is checked at the end, and the audit
// compares its records with the listing.
pub fn pack(listing: [u8]) -> Packed fails BadLine {
  claim if succeeds {
    is_sound(result.registry) and format.has_valid_layout(tables_of(result.registry))
  }

  claim if succeeds { listing.last() == '\n' }

  // There's one table or record for each line that's neither a note nor blank, and no more.
  claim if succeeds { lines_for(result.registry) == content_count(listing.lines()) }

  // No line that's skipped has another within it, as an editor would show it.
  claim if succeeds {
    every line in listing.lines() { is_content(line) or not line.has('\r') }
  }

  var pools = List<Table>(), builder: Builder? = none, lookalikes = List<Int>()
  lines = listing.lines()
  for i, line in lines {
    invariant if builder is not none { i < lines.size or listing.ends_with("\n") }
    invariant every done in lines[..i] { is_content(done) or not done.has('\r') }
    invariant content_count(lines[..i]) == match builder {
      some(started) => lines_for(started.registry)
      none => pools.size
    }

    {
      if i == lines.size - 1 and not listing.ends_with("\n") { fail Problem.no_ending }
      if line.is_empty() { continue }
      if line.starts_with("#") {
        if line.has('\r') { fail Problem.carriage_return }
        if builder is some(started) and started.looks_like_record(line) { lookalikes.push(i + 1) }
      } else if edit builder is some(started) {
        started.add_record(if line == empty_record { "" } else { line })
      } else if read_declaration(line, edit pools) is some(records) {
        builder = Builder.new(Registry { pools, records })
      }
    } catch problem {
      fail BadLine { number: i + 1, problem }
    }
  }

  finished = builder else fail BadLine { number: lines.size + 1, problem: :bad_heading }
  packed = sort_pools(finished.registry)
  if not (packed.is_sound() and format.allows_layout(packed)) {
    panic("the listing was pooled wrongly")
  }

  Packed { registry: packed, lookalikes }
}

spec fn is_content(line: [u8]) -> Bool { line.size > 0 and line[0] != '#' }
spec fn content_count(lines: [[u8]]) -> Int { lines.count(line => is_content(line)) }

spec fn lines_for(registry: Registry) -> Int { registry.pools.size + 1 + registry.records.size() }

// Adds a pool, or returns the table for the records, which ends the heading.
fn read_declaration(line: [u8], edit pools: List<Table>) -> Table? fails Problem {
  text = line.utf8() else fail :bad_heading
  words = text.words().list()
  [kind, name, ..] = words else fail :bad_heading
  if kind != "pool" and kind != "records" { fail :bad_heading }
  if not format.is_free_name(name, pools) { fail :bad_name }
  if words.size - 2 > format.max_columns { fail :too_many_columns }

  columns = words[2..].map(target => {
    Column { pool: pools.find_where(pool => pool.name == target) else fail Problem.unknown_pool }
  })

  if kind == "records" { return Table { name, columns } }
  if pools.size == format.max_pools { fail :too_many_pools }
  pools.push(Table { name, columns })
  none
}

data Row { text: List<u8>, references: List<u32> }

// The pools are in order of first appearance, and `seen` has the index of each of their entries.
type Builder { registry: Registry, seen: List<Map<Row, u32>> }

fn Builder.new(take layout: Registry) -> Builder {
  Builder { seen: List.filled(layout.pools.size, Map<Row, u32>()), registry: layout }
}

// If a record had just one field, every note would look like one. So there has to be a tab.
fn Builder.looks_like_record(self, note: [u8]) -> Bool {
  tabs = note.count(byte => byte == '\t')
  tabs > 0 and fields_after(@registry.records, @registry.pools, tabs + 1) == 0
}

// Returns how many fields are left after a row of this table, or none if they're too few. That
// stops early, since a layout's fields may be too many to count. The depth is at most the number of
// pools.
fn fields_after(table: Table, pools: [Table], fields: Int) -> Int? {
  if fields == 0 { return none }
  var left = fields - 1
  for column in table.columns { left = try fields_after(pools[column.pool], pools, left) }
  left
}

fn Builder.add_record(edit self, line: [u8]) fails Problem {
  var at = 0
  row = @read_row(@registry.records.columns.map(column => column.pool), line, edit at)
  if at <= line.size { fail :too_many_fields }
  push(edit @registry.records, row)
}

// `at` is where the next field starts, and is past the line's end once there are no more. The depth
// is at most the number of pools.
fn Builder.read_row(edit self, targets: [Size], line: [u8], edit at: Int) -> Row fails Problem {
  if at > line.size { fail :too_few_fields }
  field = line[at..].cut('\t').0
  at += field.size + 1
  text = unescape(field)
  var references = List<u32>()
  for pool in targets {
    entry = @read_row(@registry.pools[pool].columns.map(column => column.pool), line, edit at)
    references.push(@intern(pool, entry))
  }

  Row { text, references }
}

fn Builder.intern(edit self, pool: Int, take entry: Row) -> u32 {
  if @seen[pool].get(entry) is some(index) { return index }
  index = u32(@seen[pool].size)
  push(edit @registry.pools[pool], entry)
  @seen[pool][entry] = index
  index
}

fn push(edit table: Table, row: Row) {
  table.texts.push(row.text)
  for i, index in row.references { table.columns[i].indexes.push(index) }
}

fn unescape(field: [u8]) -> List<u8> fails Problem {
  var text = List<u8>(), rest = field
  loop {
    (plain, after) = rest.cut('\\')
    text.extend(plain)
    match after else return text {
      ['\\', ..] => {
        text.push('\\')
        rest = rest[plain.size + 2..]
      }
      ['x', high, low, ..] => {
        text.extend(codec.from_hex([high, low]) else fail :bad_escape)
        rest = rest[plain.size + 4..]
      }
      else => fail :bad_escape
    }
  }
}

// An entry's place depends on the final indexes of what it refers to, so the order of pools
// matters.
fn sort_pools(take registry: Registry) -> Registry {
  var maps = List<List<u32>>()
  for edit pool in registry.pools {
    translation.translate(edit pool, maps)
    var order = List.filled_by(pool.size(), row => u32(row))
    order.sort_with((a, b) => tables.compare(pool, a, pool, b) is :before)

    var places = List.filled(order.size, u32(0))
    for place, row in order { places[row] = u32(place) }
    pool = pool.select(order)
    maps.push(places)
  }

  translation.translate(edit registry.records, maps)
  registry
}
