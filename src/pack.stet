// Builds a registry from a listing, in the form that listing.stet describes.
import codec
import ./format
import ./listing { empty_record }
import ./meaning { is_sound, tables_of }
import ./tables { Column, Registry, Table }
import ./translation

pub table Problem  | message: Str {
  bad_heading      | "expected 'pool NAME POOL...' or 'records NAME POOL...'"
  bad_name         | "a name has to be new, and be 1 to 255 ASCII letters, digits, - or _"
  unknown_pool     | "a table can only refer to pools that are declared above it"
  too_many_pools   | "there are more than 255 pools"
  too_many_columns | "a table has more than 255 references"
  too_few_fields   | "the record has too few fields"
  too_many_fields  | "the record has too many fields"
  bad_escape       | `a backslash has to begin \\ or \xHH`
  no_ending        | "the line has no ending, so the listing may be cut short"
  carriage_return  | "a note can't hold a carriage return"
}

pub data BadLine { number: Int, problem: Problem }

// `lookalikes` has the line number of each note that may have been meant as a record.
pub data Packed { registry: Registry, lookalikes: List<Int> }

// The result's pools may be of any size. That they're sound is checked at the end, and the audit
// compares its records with the listing.
pub fn pack(listing: [u8]) -> Packed fails BadLine {
  claim if succeeds {
    is_sound(result.registry) and format.has_valid_layout(tables_of(result.registry))
  }

  claim if succeeds { listing.last() == '\n' }

  // There's one table or record for each line that's neither a note nor blank, and no more.
  claim if succeeds { lines_for(result.registry) == content_count(listing.lines()) }

  // No line that's skipped has another within it, as an editor would show it.
  claim if succeeds {
    every line in listing.lines() { is_content(line) or not line.has('\r') }
  }

  lines = Lines.of(listing)
  (layout, heading_size) = read_heading(lines)
  Packed { registry, lookalikes } = read_records(lines, heading_size, layout)
  sorted = sort_pools(registry)
  if not (sorted.is_sound() and format.allows_layout(sorted)) {
    panic("the listing was pooled wrongly")
  }

  Packed { registry: sorted, lookalikes }
}

spec fn is_content(line: [u8]) -> Bool { line.size > 0 and line[0] != '#' }
spec fn content_count(lines: [[u8]]) -> Int { lines.count(line => is_content(line)) }

spec fn lines_for(registry: Registry) -> Int { registry.pools.size + 1 + registry.records.size() }

// ## Lines

// A listing's lines, without their endings.
data Lines { all: List<[u8]>, has_last_ending: Bool }

fn Lines.of(listing: [u8]) -> Lines {
  Lines { all: listing.lines(), has_last_ending: listing.ends_with("\n") }
}

// Content is a declaration in the heading, and a record after it.
type Kind = blank | note | content

// Fails for the mistakes that a line may have wherever it is.
fn Lines.kind_at(self, at: Int) -> Kind fails BadLine {
  line = @all[at]
  if at == @all.size - 1 and not @has_last_ending { fail bad_line(at, :no_ending) }
  if line.is_empty() { return :blank }
  if not line.starts_with("#") { return :content }
  if line.has('\r') { fail bad_line(at, :carriage_return) }
  :note
}

// Whether the first `count` lines have their endings, and none that's skipped hides another.
spec fn Lines.are_clean(self, count: Int) -> Bool {
  0 <= count <= @all.size
    and (count == 0 or count < @all.size or @has_last_ending)
    and every line in @all[..count] { is_content(line) or not line.has('\r') }
}

fn bad_line(at: Int, problem: Problem) -> BadLine { BadLine { number: at + 1, problem } }

// ## The heading

// Returns the tables that it declares, with no rows, and how many lines it takes.
fn read_heading(lines: Lines) -> (Registry, Size) fails BadLine {
  claim if succeeds { result.1 > 0 and lines.are_clean(result.1) }
  claim if succeeds { lines_for(result.0) == content_count(lines.all[..result.1]) }

  var pools = List<Table>()
  for at, line in lines.all {
    invariant lines.are_clean(at) and pools.size == content_count(lines.all[..at])

    if lines.kind_at(at) is not :content { continue }
    last = read_declaration(line, edit pools) catch problem { fail bad_line(at, problem) }
    if last is some(records) { return (Registry { pools, records }, at + 1) }
  }

  fail bad_line(lines.all.size, :bad_heading)
}

// Adds a pool, or returns the table for the records, which ends the heading.
fn read_declaration(line: [u8], edit pools: List<Table>) -> Table? fails Problem {
  text = line.utf8() else fail :bad_heading
  words = text.words().list()
  [kind, name, ..] = words else fail :bad_heading
  if kind != "pool" and kind != "records" { fail :bad_heading }
  if not format.is_free_name(name, pools) { fail :bad_name }
  if words.size - 2 > format.max_columns { fail :too_many_columns }

  columns = words[2..].map(target => {
    Column { pool: pools.find_where(pool => pool.name == target) else fail Problem.unknown_pool }
  })

  if kind == "records" { return Table { name, columns } }
  if pools.size == format.max_pools { fail :too_many_pools }
  pools.push(Table { name, columns })
  none
}

// ## The records

// Reads the lines from `first` on. The result's pools aren't sorted yet.
fn read_records(lines: Lines, first: Size, take layout: Registry) -> Packed fails BadLine {
  proved require lines.are_clean(first) and lines_for(layout) == content_count(lines.all[..first])
  claim if succeeds { lines.are_clean(lines.all.size) }
  claim if succeeds { lines_for(result.registry) == content_count(lines.all) }

  var builder = Builder.new(layout), lookalikes = List<Int>()
  for at in first..lines.all.size {
    invariant lines.are_clean(at) and lines_for(builder.registry) == content_count(lines.all[..at])

    line = lines.all[at]
    match lines.kind_at(at) {
      :blank => {}
      :note => if builder.looks_like_record(line) { lookalikes.push(at + 1) }
      :content => builder.add_record(line) catch problem { fail bad_line(at, problem) }
    }
  }

  Packed { registry: builder.registry, lookalikes }
}

data Row { text: List<u8>, references: List<u32> }

// The pools are in order of first appearance, and `seen` has the index of each of their entries.
type Builder { registry: Registry, seen: List<Map<Row, u32>> }

fn Builder.new(take layout: Registry) -> Builder {
  Builder { seen: List.filled(layout.pools.size, Map<Row, u32>()), registry: layout }
}

// If a record had just one field, every note would look like one. So there has to be a tab.
fn Builder.looks_like_record(self, note: [u8]) -> Bool {
  tabs = note.count(byte => byte == '\t')
  tabs > 0 and fields_after(@registry.records, @registry.pools, tabs + 1) == 0
}

// Returns how many fields are left after a row of this table, or none if they're too few. That
// stops early, since a layout's fields may be too many to count. The depth is at most the number of
// pools.
fn fields_after(table: Table, pools: [Table], fields: Int) -> Int? {
  if fields == 0 { return none }
  var left = fields - 1
  for column in table.columns { left = try fields_after(pools[column.pool], pools, left) }
  left
}

fn Builder.add_record(edit self, written: [u8]) fails Problem {
  line = if written == empty_record { "" } else { written }
  var at = 0
  row = @read_row(@registry.records.columns.map(column => column.pool), line, edit at)
  if at <= line.size { fail :too_many_fields }
  push(edit @registry.records, row)
}

// `at` is where the next field starts, and is past the line's end once there are no more. The depth
// is at most the number of pools.
fn Builder.read_row(edit self, targets: [Size], line: [u8], edit at: Int) -> Row fails Problem {
  if at > line.size { fail :too_few_fields }
  field = line[at..].cut('\t').0
  at += field.size + 1
  text = unescape(field)
  var references = List<u32>()
  for pool in targets {
    entry = @read_row(@registry.pools[pool].columns.map(column => column.pool), line, edit at)
    references.push(@intern(pool, entry))
  }

  Row { text, references }
}

fn Builder.intern(edit self, pool: Int, take entry: Row) -> u32 {
  if @seen[pool].get(entry) is some(index) { return index }
  index = u32(@seen[pool].size)
  push(edit @registry.pools[pool], entry)
  @seen[pool][entry] = index
  index
}

fn push(edit table: Table, row: Row) {
  table.texts.push(row.text)
  for i, index in row.references { table.columns[i].indexes.push(index) }
}

fn unescape(field: [u8]) -> List<u8> fails Problem {
  var text = List<u8>(), rest = field
  loop {
    (plain, after) = rest.cut('\\')
    text.extend(plain)
    match after else return text {
      ['\\', ..] => {
        text.push('\\')
        rest = rest[plain.size + 2..]
      }
      ['x', high, low, ..] => {
        text.extend(codec.from_hex([high, low]) else fail :bad_escape)
        rest = rest[plain.size + 4..]
      }
      else => fail :bad_escape
    }
  }
}

// An entry's place depends on the final indexes of what it refers to, so the order of pools
// matters.
fn sort_pools(take registry: Registry) -> Registry {
  var maps = List<List<u32>>()
  for edit pool in registry.pools {
    translation.translate(edit pool, maps)
    var order = List.filled_by(pool.size(), row => u32(row))
    order.sort_with((a, b) => tables.compare(pool, a, pool, b) is :before)

    var places = List.filled(order.size, u32(0))
    for place, row in order { places[row] = u32(place) }
    pool = pool.select(order)
    maps.push(places)
  }

  translation.translate(edit registry.records, maps)
  registry
}
